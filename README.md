# Dosing the Lettuce Tank

This is a console for a simulated rooftop farm in Singapore, where lettuce grows in channels that
are fed from one tank. The sun concentrates the water and downpours dilute it, while a controller
corrects it in small doses. The controller compares what its sensors read with its own forecast, and
works out whether odd readings mean rain, a leak, a drifting probe or an empty bottle. You make the
trouble, and see whether it's right.

Two probes measure the water.

- **EC** is electrical conductivity, which shows how much nutrient the water holds. Lettuce does
  well from 1.2 to 1.6. Two concentrates, Part A and Part B, raise it.
- **pH** shows how sour the water is, and a lower pH is more sour. Lettuce does well from 5.6 to
  6.4. An acid lowers it.

The chemistry is simplified, so these figures aren't advice for a real farm.

## Starting it

It's a web page with no server, written in Stet. This command needs Node 22.15 or later, and serves
the page at http://127.0.0.1:8080.

    stet run --watch

The page opens on Day 2 at 09:45, with its clock running. Pause it, and try this.

1. **Make trouble.** Press "Open a leak", and then "Skip an hour". The controller isn't told.
2. **Read the verdict.** It now says "The tank is leaking", and the Leak row gives the evidence.
3. **Check it by hand.** Press "Hold a cup under". The page says "The cup caught 140 mL in a minute.
   Diagnosis confirmed."
4. **Mend it.** Press "Patch the leak", and then "Skip an hour". The verdict is "Nothing found".

In the same way you can call a downpour, foul a probe with a film, or empty a bottle. Each pump's
card lets you dose by hand or top up its bottle, and "Change the water" rescues a tank that has gone
bad. "Show the truth" draws the real water on the charts. To read a chart at an earlier time, point
at it or Tab to its slider. "Hide a fault" starts a mystery, in which one thing breaks in secret for
you to name.

## The rules

### Every dose

A dose comes from the controller, from a pump's card or from a priming. It's accepted just when it
keeps these seven rules. Otherwise it's refused with the reason, and changes nothing.

1. **No dose follows another until it has mixed.** That takes a minute of pumping, and then 20
   minutes for a concentrate or 15 for acid. So Parts A and B are never dosed together.
2. **A dose is of its pump's size,** which is 40 to 60 mL of a concentrate or 5 to 10 mL of acid.
3. **Each pump stays within its daily limit,** in whole milliliters. That's 300 mL of a concentrate
   or 80 mL of acid in any 24 hours. Midnight, a reset and a change of water don't renew it. A pump
   that's held by its limit says when its smallest dose will next fit.
4. **A pump that's locked out makes no run.**
5. **No concentrate starts while the tank overflows,** since that would hide the dose. This lasts
   until 10 minutes have passed without a spill, and all that time the Rain row says "Water is going
   down the overflow". Acid may go in, and so may a concentrate in rain that isn't overflowing.
6. **No acid starts at a reading of pH 5.6 or less, and no concentrate at EC 1.6 or more,** even if
   that probe is in doubt. This goes by the unrounded reading, so EC 1.597 shows as 1.60 and still
   takes a dose.
7. **No dose starts from your press for a change of water until that change is over.** This reason
   is given ahead of any other, with the time at which the change ends.

### Misses and lockouts

A dose is judged in the minute that its wait ends. It's credited with what its probe did from 4
minutes after it began until 3 before it's judged, and a leak is allowed for only in the minutes
when rain doesn't hide it. If less than 35% of its expected effect was seen, it's a miss, even if
its probe is in doubt. Otherwise it clears its pump's misses. But if the tank overflowed while a
concentrate mixed, that dose counts neither way.

Three misses lock a pump out until you reset that very pump, and nothing else ends a lockout,
however long the page is open. Just three buttons reset a pump: the one on its card, the one in the
verdict, and "Mend it" at the end of a mystery whose fault was that pump's empty bottle. A fault
itself is mended only by its own button, by "Mend it", or by a top-up of an empty bottle.

### The controller's own doses

The controller keeps three more holds, which don't bind your doses or a priming.

- It gives nothing while it diagnoses rain, and so not even acid while the tank overflows.
- It gives nothing on the word of a probe that it doubts.
- It gives neither concentrate while one of them is locked out, to keep them in balance.

Otherwise it doesn't sit idle at a reading below EC 1.2 or above pH 6.4, unless a rule stops one of
that probe's pumps. It goes on dosing during a leak. If the water has room, it also gives two kinds
of dose without waiting for the water to need them. It matches one concentrate's dose with the
other, unless that dose missed or the water has since been changed. And it tries a pump that has
missed again, in its turn.

### Doubting a probe

The controller adds up how far each probe strays from the forecast, and doubts it at a gap of 0.1 in
EC or 0.25 in pH. It's told what a pen reads, and when a probe is cleaned. A pen that disagrees with
its probe by 0.05 in EC or 0.125 in pH raises a doubt at once, in any weather. A doubt lasts until
that probe is cleaned, or until its own pen agrees with it more closely than that.

The readings can't always tell a film on the EC probe from other things, so that probe gets the
benefit of the doubt until at least 0.04 of its gap is firm. A film only makes it read low, so
what's firm is a pen's measurement or a stray in that direction, with two exceptions.

- A bottle has its last drops only once, but a film dulls every dose. So when a concentrate's dose
  works but falls short, that's firm only as far as its pump's last working dose fell short too. A
  miss is never firm.
- Rain can hide a leak or its patching, so nothing that the probe does while rain falls is firm.

Until enough is firm, the probe's pumps and warnings carry on. At a gap of 0.1 or more, the EC drift
row says what else could explain it. Until a probe is doubted, its gap and the firm part both fade.

### The verdict and its warnings

The most pressing trouble heads the verdict, with its advice, and the rest are listed beneath it. A
leak's advice is always to patch it, and says nothing of dosing, since any pump may be held.
Whenever a pump is locked out, the verdict says once to refill its bottle and reset it.

Every warning of bad water shows with its reading, beneath any diagnosis or in place of "Nothing
found". Warnings go by the reading to three places, though two show. They hold no pump, and don't
stop "Hide a fault".

| The water is | From a reading of | Until it reads |
|-|-|-|
| too weak | below EC 1.2 | 1.22 or more |
| too strong | EC 1.6 or more | 1.58 or less |
| too sour | pH 5.6 or less | 5.62 or more |
| not sour enough | above pH 6.4 | 6.38 or less |

The journal notes each start and end. A probe in doubt gives no warning. If it had one, the journal
says that it's withdrawn, and not that the water has recovered. Once the probe is trusted again, its
water is judged afresh.

### Changing the water

A change starts when you press for it, or if a dose is mixing, in the minute that dose is judged.
Only the barrel can stop it. That's ready when the page opens, and again 24 hours after a change
starts to drain. A press before then, or while a change waits, is refused with that day and time,
and changes nothing. In a mystery, a change isn't a check by hand.

The tank drains evenly to 40 L for 20 minutes, fills evenly to 200 L for 20, and mixes for 20. The
barrel's water is at EC 1.4 and pH 6.0, blends by volume and takes nothing from the bottles. The
float valve is shut while the tank drains and fills. Sun, rain, roots and leaks carry on, and the
drain and the barrel make up for them. Those two are metered, so a change is never itself taken for
rain, a leak or drift, and the controller goes on finding real trouble.

Beside the button is the stage and its minutes left, or when the barrel is next ready. The picture
shows the barrel and the water moving, the charts mark the hour, and the journal notes its start and
end. While a change is in view, the level's chart starts at 0 L.

### Topping up

"Top up" fills just its own bottle, to 2000 mL of a concentrate or 1000 mL of acid, and says how
much you poured in. If the bottle is already full, you're told so. In a mystery, every top-up is
refused in the same words. Neither refusal changes anything.

Opening a bottle lets air into its tube, so the pump then primes itself with 40 mL of a concentrate
or 5 mL of acid. "Empty" and "Refill" don't prime. A priming is a dose like any other, and the
forecast expects it, so it's never taken for drift. The journal notes the top-up and the priming.

A priming starts at once if the seven rules allow it. Otherwise it waits, and its card says why.
That can take hours at a daily limit, or until your reset. It's tried each minute, ahead of the
controller's doses, and those that may run go in the order of their top-ups. A pump that's waiting
primes just once, however often its bottle is opened meanwhile, and nothing calls that off.

## What's proved, and what's only tested

`stet prove` checks the proofs, and `stet test` runs the tests. Every proof takes the controller's
findings as given, so whether it's right about rain, a leak, drift or a dose's effect is only
tested. No proof covers what the page says or draws, and those about its controls rest on Stet's
experimental model of a page.

These are proved.

- **Every dose** is accepted just when it keeps the seven rules, and a refused one changes nothing.
  The tank never holds two doses that haven't mixed, and a pump takes no more than its dose, from
  its own bottle alone. A refusal for rule 5, 6 or 7 gives a true reason. A pump that's held by its
  limit is given the first minute at which its smallest dose fits.
- **Misses** are counted as the rules say, from what each dose is credited with. Only a reset ends a
  lockout, and only the three buttons can reset a pump, so a timer can't. That proof knows each
  button by its label, so it would miss a timer that was built into the button or used its label.
- **The controller** keeps its holds, doesn't sit idle, and never plans a dose that's refused. It
  isn't told when you make trouble. Only a cleaning or its own pen clears the doubt about a probe.
- **Warnings** start and end just as the table says, after a reading, a pen or a cleaning. A probe
  in doubt has none, and the journal records no recovery for one.
- **A change of water** starts when the rules say, never overlaps a dose, and needs the barrel. It
  leaves allowances, lockouts and doubts alone, and the valve stays shut.
- **A top-up** fills just its own bottle, to exactly full. It changes nothing on a full one, and
  isn't made in a mystery. Only a top-up calls for a priming, which starts with it if it may, and
  nothing that you do calls one off. As each minute begins, a waiting priming either runs once or
  goes on waiting because a rule stops it.
- **Each action comes from its own control.** A dose by hand and a top-up come only from a pump's
  card, a check by hand from its row, and a change of water from the row with its button. Only the
  controls that the rules name can ask to mend a fault, though that proof would miss another that
  mended one as a side effect.

The rest is only tested, and that includes the following.

- **The diagnosis** is tried at many hours and in different weather. Rain is found in 4 minutes, a
  leak in 90 and a fouled probe in 4 hours, and a healthy week raises no false alarm. During a
  change of water, EC drift is found within 20 minutes of when it would have been, and rain, a leak
  and pH drift no later.
- **The benefit of the doubt** is tried with many last drops, and in random storms over a leak, with
  top-ups and a change of water. No clean probe is doubted in those. Nor does it take a film past 4
  hours in weak water, among doses or with one downpour.
- **A dose's credit** is compared with what really left its bottle, under each overlap of rain, a
  leak and a film. No dry dose passes, and no full dose misses on a clean probe.
- **A plain notebook of the rules** is kept beside the farm through weeks of random meddling, a long
  storm, and growers who keep dosing, topping up or changing the water. That covers the other
  reasons for a refusal, the 10 minutes of rule 5, the order of primings, their going ahead of the
  controller, and that none is lost as the clock runs on.
- **The controller's choice of dose** is tested, with its size, the matching and the retries.
- **The forecast** is compared with the real water, including through a change or a priming, and
  after a pen or a cleaning at any minute of a dose.
- **The simulation** is compared with figures that were worked out by hand.
- **The page** is tested for its figures, charts, picture, checks by hand and mysteries, and with
  random clicks, the keyboard and a phone's width. The tests also show that each button acts on the
  right pump, that the page keeps the same farm until it's reloaded, that a top-up that's refused in
  a mystery changes nothing, and that no control acts by itself in a year of being paused.

## Known limits

The figures that are marked † come from trials that were run by hand, and aren't in the project.

- Nothing is saved. A reload starts the same morning afresh, with its allowances, a full barrel and
  no lockouts. The journal and the table of doses each keep their latest 200 rows.
- Stet's pages are experimental, and this one has been tried only in Chromium.
- Below 360 px, some buttons may be cut off. From there up, the clock and its controls show whole by
  touch or mouse, with room for Day 999.
- An empty bottle is found only once its pump has tried three doses, and idle pumps get no test
  dose. So it can go unnoticed for over a day, or for as long as its pump is held.
- A concentrate that began before an overflow is still hidden by it, and its partner matches it. So
  if its bottle was empty, the lettuce gets that much of the partner alone.
- A full dose on a fouled EC probe can miss, even before that's doubted, in strong water or when
  rain and a leak come too. That happens about once in 500†.
- A fouled probe reads too weak or not sour enough, so your doses on one can take the real water out
  of range.
- Faults that overlap can fool the diagnosis for a while. Rain hides a new leak, which counts for
  more in a drained tank. An overflow hides EC drift, and doesn't prompt you to dip the pen.
- A film on the EC probe takes longer to find in water that's weaker than about EC 0.7†, or that a
  downpour takes below about 0.85†. Below about 0.4† it isn't found until doses resume.
- The benefit of the doubt can delay the finding of a film. Dosing goes on meanwhile, and has left
  the water as strong as EC 1.67†. These delays are from 60,000 random films†.
  - If no rain falls, it's found no later, even if one dose follows another.
  - With one downpour, it's usually found no later. At worst it's about an hour later, but not so as
    to pass 4 hours.
  - With two downpours, it's found up to about 2 hours later.
  - If rain goes on for hours, it's found after an hour or two of dry weather. That can pass 4 hours
    if the tank overflows, or if a change of water makes room for more rain.
  - If rain goes on for most of the 8 hours in which it grows, it's found by about six later doses.
    A daily limit can make that a day later, and a lockout holds it off until you reset the pump.
- The forecast keeps the whole of a gap that isn't firm, so on a clean probe it can be about 0.1 out
  for a day or so. After a long overflow, a doubted EC probe's forecast and gap can be far out.
- A second dip of the pen can clear a probe that's still fouled, if its film is near the margin.
- Topping up both concentrates adds about 0.1 to EC, whether or not the water needs it. In a month
  of doing that every morning, the water passed EC 1.6 on about one day in three, and reached 1.68†.
  With refills alone it stayed below 1.6†.
- A double click on "Top up" can prime twice, since the first priming leaves the bottle short.
- A priming that you free by a reset waits for the next minute, so a dose or a top-up before then
  goes ahead of it.
- If you empty a bottle while its priming waits, the priming runs dry and is a miss. The journal
  still says that the pump was primed.
- A dry dose from just before a mystery can still lock its pump out, and so mislead you.

## The code

It's all in site/src.

| Where | What's there |
|-|-|
| `rules/` | The ledger, which keeps rules 1 to 4 and 7, and the figures for pumps, probes, a change of water and an average day |
| `world/` | The truth about the weather, the tank and the sensors |
| `control/` | The controller, which keeps rules 5 and 6 and imports nothing from `world/`. `Drift.judge` decides whether a probe is doubted |
| `farm.stet` | The farm, which joins those two. Its claims tie the rules to the pumps, the tank and the clock |
| `history.stet`, `journal.stet` | The farm's records |
| `suspect.stet`, `evidence.stet`, `hand_check.stet` | The rows of the diagnosis, with their evidence and their checks by hand |
| `verdict_words.stet`, `dose_words.stet`, `change_words.stet` | What the page says of the verdict, doses and changes of water |
| `session.stet`, `mystery.stet` | The page's state, its clock and its game |
| `app.stet`, `scene/`, `charts/`, `views/` | What's drawn. app.stet also has the claims about which control may do what |
| `farm_tests/`, `page_tests/` | Tests of one topic each, on the whole farm or through the page. Other tests sit beside their modules, and `helpers.tests` has the page tests' shared steps |

The spec functions, the figures in claims and the notebook repeat the code on purpose, so that one
slip can't change both. Keep each apart from what it checks.

The page uses Stet's look, icons, tabs, dialog, toasts, tooltips and data_table. It leaves out
zoomable, which would magnify a chart's picture but not its time axis, and panes, since the layout
has nothing to resize. It has no use for shortcuts, as every control is one button.
