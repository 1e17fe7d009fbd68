# Dosing the Lettuce Tank

A console for a simulated rooftop farm in Singapore. The sun concentrates the tank and downpours
dilute it, while a controller adds two nutrient concentrates and an acid in small doses. It waits
for each dose to mix, compares the response with what it expected, and works out whether odd
readings mean rain, a leak, a drifting probe or an empty bottle.

It's a web page with no server, written in Stet. Stet's pages are experimental, and this one has
been tried only in Chromium.

    stet run --watch    # serves it at http://127.0.0.1:8080, and needs Node 22.15 or later
    stet test
    stet prove

## Using it

- **Make trouble.** Call a downpour, open a leak, foul a probe or empty a bottle. The controller
  isn't told. Change the speed or skip an hour, and watch the evidence build.
- **Check it by hand.** Each suspect has a measurement, and the page says whether that confirms or
  contradicts the diagnosis. The controller is told what a pen reads, and when a probe is cleaned.
- **Dose by hand,** under the six rules below. A refusal says why.
- **Top up** a bottle from its pump's card, at any level. The pump then primes itself.
- **Change the water** when the verdict warns that it's bad, or whenever the barrel is ready.
- **Show the truth** draws the real water on the charts, beside the sensor and the forecast.
- **Hide a fault** breaks one thing in secret, for you to name.

Point at a chart to read it at an earlier time, or Tab to its slider. The journal and the table of
doses each keep their latest 200 rows. The chemistry is simplified, and its figures aren't advice
for a real farm.

## The rules

Everything that this file calls proved shares two gaps. The proofs take the controller's findings as
given, so whether it's right about rain, a leak, drift or a dose's effect is only tested. And they
don't cover what the page says or draws, including the journal's words.

These six rules are proved for every dose, whether it's the controller's, yours or a priming.

1. **Parts A and B are never dosed together.** Their doses start more than 20 minutes apart, and
   the tank never holds two doses that haven't mixed.
2. **No dose follows another until it has mixed.** That's a minute of pumping, and then 20 minutes
   for a concentrate or 15 for acid.
3. **A pump whose doses repeatedly show no effect is locked out.** Each dose is judged in the minute
   that its wait ends. It's a miss if less than 35% of its expected effect was seen, and otherwise
   it clears its pump's misses. If the tank overflowed while a concentrate mixed, that dose counts
   neither way. At three misses the pump makes no more runs, until you reset that very pump. No
   wait, cleaning, refill, top-up or check by hand ends a lockout.
4. **Each pump stays within its daily limit, in whole milliliters.** That's 300 mL for a
   concentrate and 80 mL for acid, in any 24 hours, so midnight doesn't renew it. Nor does a reset.
5. **No concentrate starts while the tank overflows,** since that would hide the dose. Acid may go
   in, and so may a concentrate in rain that isn't overflowing. The refusal lasts for as long as the
   Rain row says "Water is going down the overflow", which is until 10 minutes have passed without
   a spill. Those 10 minutes are only tested.
6. **No acid starts at a reading of pH 5.6 or less, and no concentrate at EC 1.6 or more,** even if
   that probe is in doubt. This goes by the reading before it's rounded for the page, so EC 1.597
   shows as 1.60 and still takes a dose. A fouled probe reads too weak or not sour enough, so your
   doses on one can still take the real water out of range.

Rule 5 has a limit. A concentrate that began before the overflow is still hidden by it, and nothing
can tell whether it went in. It counts neither way and its partner matches it, so if its bottle was
empty, the lettuce gets that much of the partner alone.

These are proved too:

- A dose is accepted just when it keeps those rules, is of its pump's size, and no change of water is
  waiting or under way. The sizes are 40 to 60 mL for a concentrate, and 5 to 10 mL for acid.
- A refused dose changes nothing: it uses no allowance, starts no wait and is no miss.
- A pump takes no more than its dose, and only from its own bottle.

A refusal gives a true reason. That's proved when the reason is a change of water, the overflow or a
reading. When it's a lockout, a daily limit or a dose that's mixing, it's only tested.

It's also proved that the controller's own doses keep these holds. They don't bind you, so you may
dose on a probe in doubt, or give one concentrate while the other is locked out. It gives:

- nothing while it diagnoses rain, and so not even acid while the tank overflows;
- nothing on the word of a probe that it doubts, until that probe is cleaned or its own pen agrees
  with it, to within 0.05 of EC or 0.125 of pH;
- neither concentrate while one of them is locked out, to keep them in balance.

No dose that the controller plans is ever refused. Nor does the controller sit idle: at a reading
below EC 1.2 or above pH 6.4, some dose is under way, unless a hold, a lockout, a daily limit or a
change of water stops one of that probe's pumps. Which dose it picks, and how large, is only tested.
And the controller isn't told when you make trouble.

It's proved that these can come from just the places named:

- A dose comes from the controller, a priming or a pump's card.
- A top-up comes from a pump's card.
- A check by hand comes from its row in the diagnosis.
- A change of water comes from the row with "Change the water".

A fault is mended only by its own button, the dialog that ends a mystery, or a top-up of an empty
bottle. That's only partly proved: no other control can ask to mend one, but the proof would miss a
reset, say, that patched a leak as a side effect.

**A lockout lasts until you press to reset it, however long the page is open.** Just three buttons
can reset a pump: the one on its card, the one in the verdict, and the dialog's "Mend it", when the
hidden fault is that pump's empty bottle. It's proved that nothing else does, so a timer can't, at
any delay. The proof knows each button by its label, so it would miss a timer that was built into
the button or that used its label.

Claims about a page rest on Stet's experimental model of one. It's only tested that those controls
wait for a press, which is tried by leaving the page paused for a year, that each button names the
right pump, and that the page keeps the same farm and ledger until it's reloaded.

The owner has decided these:

- A miss counts while its probe is in doubt, or a dry pump would escape its lockout. The cost is that
  a full dose on a fouled EC probe misses about once in 500.
- Dosing goes on during a leak, within the daily limits.
- Idle pumps get no test dose. So an empty bottle can go unnoticed for over a day, or for as long as
  its pump is held.
- Nothing is saved. A reload starts the same morning afresh, with its allowances, a full barrel and
  no lockouts.
- An overflow doesn't prompt for a pen check.
- Warnings go by the reading to three places, and refusals by the unrounded one.

Where the brief was silent, the figures and the holds above were chosen. So were these two, which
are only tested:

- A pump that has missed is tried again without waiting for the water to need it, if the water has
  room for the dose. It still keeps the holds, and takes its turn.
- A dose is credited with what its probe does while it's arriving, from 4 minutes after it begins
  until 3 before it's judged. A leak is allowed for only in the minutes when rain doesn't hide it.

## Doubting the EC probe

The controller adds up how far the probe strays from the forecast, and doubts it at a gap of 0.1.
But the readings can't always tell a film from other things, so the probe gets the benefit of the
doubt: at least 0.04 of that gap has to be firm. A film only makes the probe read low, so what's
firm is a pen's measurement or a stray in that direction, except by these two rules.

- **The last drops.** A bottle runs out only once, but a film dulls every dose. So when a dose of a
  concentrate works but falls short, that's firm only as far as the last one that worked from its
  pump fell short too. A miss is never firm.
- **The rain.** Rain can hide a leak, or its patching. So nothing that the probe does while rain is
  falling is firm.

Until enough is firm, the probe is trusted, so its pumps and its warnings carry on. At a gap of 0.1
or more, the EC drift row says what else could explain it. The forecast keeps the whole gap, so on a
clean probe it can be about 0.1 out, which fades over a day or so.

A real film can be found later for these rules. The figures are from 60,000 random trials.

| While the film grows | It's found |
|-|-|
| No rain falls | no later, even if one dose follows another |
| One downpour | usually no later, and at worst about an hour later, but not so as to pass 4 hours |
| Two downpours | up to about 2 hours later |
| Rain goes on for hours | after an hour or two of dry weather. That can pass 4 hours if the tank overflows, or if a change of water makes room for more rain |
| Rain goes on for most of its 8 hours | by the doses that follow, about six of them. A daily limit can make that a day later, and a lockout holds it off until you reset the pump |

Dosing goes on meanwhile, and in those trials a late finding left the water as strong as EC 1.67. A
pen finds a film at once in any weather, once the probe is 0.05 out.

## The verdict

The most pressing trouble heads the verdict, with its advice, and the rest are listed beneath it. A
leak's advice is always to patch it, and says nothing of dosing, since any pump may be held.
Whenever a pump is locked out, the verdict says once to refill its bottle and reset it.

## Warnings

The verdict warns of bad water, with the reading. Every warning shows, beneath any diagnosis or in
place of "Nothing found". Warnings hold no pump, and don't stop "Hide a fault".

| The water is | From a reading of | Until it reads |
|-|-|-|
| too weak | below EC 1.2 | 1.22 or more |
| too strong | EC 1.6 or more | 1.58 or less |
| too sour | pH 5.6 or less | 5.62 or more |
| not sour enough | above pH 6.4 | 6.38 or less |

These go by the reading to three places, though two show. The journal notes each start and end. A
probe in doubt gives no warning. If it had one, the journal says that it's withdrawn, and not that
the water has recovered. Once the probe is trusted again, its water is judged afresh.

It's proved that each minute's reading starts and ends warnings just as the table says, that a probe
in doubt has none, and that the journal records no recovery for one. What a pen or a cleaning does
to a warning is only tested.

A pump that's held by its daily limit says until when. That's proved to be the first minute at which
its smallest dose fits.

## Changing the water

A change takes an hour. The tank drains evenly to 40 L for 20 minutes, fills evenly to 200 L for 20,
and mixes for 20. The barrel's water is at EC 1.4 and pH 6.0, blends by volume and takes nothing
from the bottles. The float valve is shut while the tank drains and fills. Sun, rain, roots and
leaks carry on, and the drain and the barrel make up for them, so the level keeps to its line.

- **It starts at once,** or if a dose is mixing, in the minute that dose is judged. Rain, a leak, a
  doubt or a lockout doesn't stop it. In a mystery it isn't a check by hand.
- **A change and a dose never overlap.** No dose starts from your press until the hour is over.
  Yours is refused with the time at which the change ends, ahead of any other reason.
- **The barrel is ready** when the page opens, and 24 hours after a change starts to drain. An
  earlier press is refused with that day and time, and changes nothing. So is one while a change
  waits.
- **A change never renews an allowance, ends a lockout or clears a doubt.** But once it's over, the
  controller no longer matches a concentrate that went in before it.
- **A change is never itself taken for rain, a leak or drift.** The drain and the barrel are metered,
  and the controller goes on finding real trouble.

Beside the button is the stage and its minutes left, or when the barrel is next ready. The picture
shows the barrel and the water moving, the charts mark the hour, and the journal notes its start and
end. While a change is in view, the level's chart starts at 0 L.

It's proved when a change starts, that it never overlaps a dose, when the barrel is ready, that a
change leaves allowances, lockouts and doubts alone, and that the valve stays shut. The rest is only
tested.

## Topping up

"Top up" fills its pump's bottle at once, to 2000 mL for a concentrate or 1000 mL for acid, and says
how much you poured in. Opening the bottle lets air into its tube, so the pump then primes itself,
with 40 mL of a concentrate or 5 mL of acid. The journal notes the top-up, and the priming when it
runs. "Empty" and "Refill" don't prime.

- **A top-up fills only its own bottle, and never past full.** If that's already full, you're told
  so and nothing changes.
- **In a mystery, every top-up is refused** in the same words, and nothing changes.
- **A priming is a dose.** It uses its pump's allowance, has its mixing time and is judged, and a
  concentrate's is matched by its partner as usual. Like a dose by hand, it keeps the six rules and
  stays clear of a change of water, but isn't bound by the controller's holds.
- **A priming waits when it would break one of the six rules,** or for a change of water, and
  otherwise starts at once. That's usually minutes, but it can be hours at a daily limit, and a
  locked-out pump waits for your reset. Its card says why. It's tried each minute, ahead of the
  controller's own doses, and those that may run go in the order of their top-ups.
- **A pump that's waiting primes just once,** however often its bottle is opened meanwhile. Nothing
  calls that off, so if you empty the bottle first, the priming runs dry and is a miss.
- **A priming is never taken for drift.** The forecast expects it, as it does any dose.

Topping up both concentrates adds about 0.1 to EC, whether or not the water needs it. In a trial
month of doing that every morning, the water went past EC 1.6 on about one day in three, and as far
as 1.68. With refills alone it stayed below 1.6.

This much is proved:

- A top-up fills just its own bottle, to exactly full. On a full bottle, it changes nothing.
- No top-up is made in a mystery.
- A priming keeps the six rules, and starts with its top-up if it may.
- Nothing that you do to the farm calls a priming off, and only a top-up calls for one.
- As each minute begins, a waiting priming either runs once or goes on waiting. It goes on waiting
  only if a rule stops it, as when another dose has just started.

So a priming that you free by a reset waits for the next minute, and a dose or a top-up before then
goes ahead of it. The owner accepts that.

The rest is only tested. That includes the order of primings, their going ahead of the controller's
doses, that none is lost as the clock runs on, the matching, and that a refusal in a mystery changes
nothing else. That a priming is never taken for drift is tried at many hours, in rain, an overflow
and a leak, and after a change of water.

## Known limits

The owner accepts these, and those given above for rule 5, for primings, and for a film in weak or
overflowing water.

- A double click on "Top up" can prime twice, since the first priming leaves the bottle short of
  full.
- The journal says that a pump was primed even if its bottle was empty and nothing went in.
- A second dip of the pen can clear a probe that's still fouled, if its film is near the pen's
  margin.
- A dry dose from just before a mystery can still lock its pump out, and so mislead you.
- After a long overflow, the forecast and the gap that are shown for a doubted EC probe can be far
  out.
- Below 360 px, as at 320, some buttons may be cut off.

## What's only tested

- **The diagnosis,** at many hours of the day and in different weather. Rain is found in 4 minutes,
  a leak in 90 and a fouled probe in 4 hours, and a healthy week raises no false alarm. An empty
  bottle is found only once its pump has tried three doses. Faults that overlap can fool it for a
  while, since rain hides a new leak and an overflow hides EC drift. A film on the EC probe takes
  longer to find in water weaker than about EC 0.7, or that a downpour takes below about 0.85. Below
  about 0.4 it isn't found until doses resume.
- **The diagnosis during a change,** against the same farm left unchanged. Rain, a leak and pH drift
  are found no later, and EC drift within 20 minutes of that. A leak that rain hides counts for more
  in a drained tank.
- **That a clean probe is never doubted,** with many different last drops in the bottles, and in
  random storms over a leak, with top-ups and a change of water. The benefit of the doubt doesn't
  take a film past 4 hours in weak water, among doses or with a downpour at any point.
- **That a dose is judged rightly,** against what really left its bottle, under each overlap of
  rain, a leak and a fouled probe, and through weeks of random meddling. No dose from an empty
  bottle passes in those, and no full dose misses on a clean probe. One can miss on a fouled EC
  probe, even before that's doubted, in strong water or when rain and a leak come too. The random
  runs also compare the farm with a plain notebook of the rules, which is tried too at each minute
  of a long storm, and against a grower who presses for a dose every minute, or keeps asking to
  change the water or topping up.
- **The forecast,** against the real water, and after a pen or a cleaning at any minute of a dose.
- **The simulation,** against figures worked out by hand. That includes what a dose does to the
  water, and what the sensors read.
- **The page:** its figures, charts, picture, hand checks and game, random clicks, the keyboard's
  way to the charts, and a phone's width. The clock and its controls show whole from 360 px up, by
  touch or mouse, with room for Day 999.

## The code

It's all in site/src.

| | |
|-|-|
| `rules/` | The ledger, the pumps' limits, a water change's stages, and the handbook's figures for an average day |
| `world/` | The truth: weather, tank and sensors |
| `control/` | The controller, which imports nothing from `world/` |
| `farm.stet` | Joins those two, and keeps the history and the journal. Its claims tie the rules to the pumps, the tank and the clock |
| `session.stet` | The page's state and its clock |
| `scene/`, `charts/`, `views/` | What's drawn |

The page uses Stet's look, icons, tabs, dialog, toasts, tooltips and data_table. It leaves out
zoomable, which would magnify a chart's picture but not its time axis, and panes, since the layout
has nothing to resize. It has no use for shortcuts, as every control is one button.
