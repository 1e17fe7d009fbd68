# Dosing the Lettuce Tank

A console for a simulated rooftop farm in Singapore. The sun concentrates the tank and downpours
dilute it, while a controller adds two nutrient concentrates and an acid in small doses. It waits
for each dose to mix, compares the response with what it expected, and works out whether odd
readings mean rain, a leak, a drifting probe or an empty bottle.

It's a web page with no server, written in Stet. Stet's pages are experimental, and this one has
been tried only in Chromium.

    stet run --watch    # serves it at http://127.0.0.1:8080, and needs Node 22.15 or later
    stet test
    stet prove

## Using it

- **Make trouble.** Call a downpour, open a leak, foul a probe or empty a bottle. The controller
  isn't told. Change the speed or skip an hour, and watch the evidence build.
- **Check it by hand.** Each suspect has a measurement, and the page says whether that confirms or
  contradicts the diagnosis. The controller is told what a pen reads, and when a probe is cleaned.
- **Dose by hand,** under the same rules as the controller. A refusal says why.
- **Show the truth** draws the real water on the charts, beside the sensor and the forecast.
- **Hide a fault** breaks one thing in secret, for you to name.

Nothing is saved, so a reload starts the same morning again. The chemistry is simplified, and its
figures aren't advice for a real farm.

## The rules

These are proved for every dose, whether it's the controller's or yours. The claims are in
`rules/ledger.stet`, and one in `farm.stet` says that the pumps make just the runs in that ledger.

1. **Parts A and B are never dosed together.** Their doses start more than 20 minutes apart.
2. **No dose follows another until it has mixed.** That's a minute of pumping, and then 20 minutes
   for a concentrate or 15 for acid.
3. **A pump whose doses repeatedly show no effect is locked out.** Each dose that's judged to have
   had no effect is a miss, and one that worked clears its pump's misses. At three the pump is
   refused, and only a reset ends that, which the controller never does by itself. Judging a
   response from the readings is only tested.
4. **Each pump stays within its daily limit, in whole milliliters.** That's 300 mL for a
   concentrate and 80 mL for acid, in any 24 hours, so midnight doesn't renew it. Nor does a reset.

It's also proved that the ledger accepts every dose that keeps those rules, is of its pump's size
and comes after the last one was judged. And the planner proposes no dose when it's told that it's
raining or that the probe is in doubt, no nutrient at a reading of EC 1.6 or more, and no acid at
pH 5.6 or less. What it's told is only tested, and those holds don't apply to doses by hand.

Where the brief was silent:

- A dose misses if less than 35% of its expected effect is seen. If the overflow hid the response,
  it neither counts as a miss nor clears one.
- A pump that has missed is tried again at once, if the water has room for the dose.
- While one concentrate is locked out, the controller holds the other, to keep them in balance.
- Dosing goes on during a leak, since the daily limits cap the waste.

## What's only tested

- **The diagnosis,** at many hours of the day and in different weather. Rain is found in 4 minutes,
  a leak in 90 and a fouled probe in 4 hours, and a healthy week raises no false alarm. An empty
  bottle is found only once its pump has tried three doses. Faults that overlap can fool it for a
  while, since rain hides a new leak and an overflow hides EC drift.
- **The simulation,** against figures worked out by hand.
- **The page:** its figures, charts, picture, hand checks and game, random clicks, and a phone's
  width.

## The code

It's all in site/src.

| | |
|-|-|
| `rules/` | The ledger, the pumps' limits, and the handbook's figures for an average day |
| `world/` | The truth: weather, tank and sensors |
| `control/` | The controller, which imports nothing from `world/` |
| `farm.stet` | Joins those two, and keeps the history and the journal |
| `session.stet` | The page's state and its clock |
| `scene/`, `charts/`, `views/` | What's drawn |

The page uses Stet's look, icons, tabs, dialog, toasts, tooltips and data_table. It leaves out
zoomable, which would magnify a chart's picture but not its time axis, and panes, since the layout
has nothing to resize. It has no use for shortcuts, as every control is one button.
