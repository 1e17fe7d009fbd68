# Reviews

## 2027-01-09, of 1ee9017

I tried the page in the simulated browser and in Chromium: pressing twice, top-ups against lockouts,
limits, changes of water and mysteries, a reload, 600 random steps, and widths from 320 to 1280 px.
On the page's own farm I ran 12,000 sessions of random meddling, let the bottles run dry from some
12,000 different starts, and searched for the worst storm over a leak. Nothing panicked, and the
random sessions had no dry dose that passed, and no false drift. On the page, I saw no dose break
one of the six rules.

### Bugs

Each was seen on the page. Start from a fresh one, paused at Day 2, 09:45. The first two are rare,
and turned up only in those searches, so keep to the times given.

**1. Bottles that run dry are called a drifting EC probe, and are then not found.**

- **Input.** Skip 11 hours, and call a downpour. Skip 6 hours, and open a leak. Skip 140 hours, to
  Day 8, 22:45. Patch the leak, and skip 48 hours.
- **Right answer.** No drift, since no probe was ever fouled. Both concentrates have run out, so a
  pump should be locked out as an empty bottle, and the warning of weak water should stay.
- **What it did.** The last doses, of 60 mL at 21:38 and 21:59 on day 8, show 37% and 40% of their
  effect and pass. At 22:23 the journal says "The EC probe is drifting", and withdraws the warning.
  At 22:45 the probe and the truth are both 0.67. On Day 10 at 22:45 the lettuce is wilting at EC
  0.42, and drift is still the whole verdict. Both pumps are "Held: its probe is in doubt", and
  "No pump has a miss against it", though both bottles weigh 0 mL. The pen gives "Pen 0.42, probe
  0.42. That contradicts the diagnosis."

**2. Changing the water in a storm that hides a leak gets a clean EC probe blamed.**

- **Input.** Skip 49 hours, to Day 4, 10:45. Top up Part B at 10:55 and 11:10. At 12:45, open a leak
  and call a downpour. Top up Part A at 12:50 and 13:00. Call a downpour at 13:40. At 14:30, call
  another and change the water. At 17:30, patch the leak, and skip 12 hours.
- **Right answer.** Rain and a leak, and no drift. README.md says that a change is never itself taken
  for drift. The same steps without the change raise no doubt, and end at EC 1.25.
- **What it did.** At 14:50, as the draining ends, the journal says "The EC probe is drifting", and
  withdraws the warning of weak water. On Day 5 at 05:30 that's still the verdict, both concentrates
  are held, and the water is at EC 0.97. The pen gives "Pen 0.97, probe 0.97. That contradicts the
  diagnosis."

**3. A priming that a reset has freed doesn't start, and loses its turn.** This one is small.

- **Input.** Empty Acid, and skip 3 hours. Still paused at 12:45, top up the acid, reset its pump,
  and top up Part A.
- **Right answer.** The acid primes first. README.md says that primings that may run go in the order
  of their top-ups, and it said that none waits past a minute in which it could start.
- **What it did.** After the reset the card says "Waiting to prime with 5 mL.", with no reason. Part A
  primes at 12:45, and the acid at 13:06. "Dose 5 mL of Acid" in place of the last top-up is taken
  at 12:45 too, and the priming waits until 13:01.

### For the owner to decide

These look deliberate or are named as gaps, but each could hurt the lettuce or mislead the grower.

- **Should a double click on "Top up" prime twice?** A priming leaves its bottle short of full, so the
  second press is taken. At 09:56 on Part A, that pours 140 and then 40 mL and primes twice. Part B
  matches with 60 mL, and the water is too strong from 11:58 to 13:40.
- **Should a priming keep the controller's holds?** Foul the pH probe, skip 8 hours, and top up the
  acid every 16 minutes. It primes while "Held: its probe is in doubt", and the real pH reaches 5.45
  with no warning. With Part B locked out, five hourly top-ups of Part A put in 200 mL of it alone.
- **Should the journal say when a priming ran dry?** Top up Part A at 09:45, and empty it. At 09:56
  the journal says "Primed the Part A pump with 40 mL.", though none went in.
- **Is rule 5's limit acceptable?** Empty Part A and call a downpour. At 10:30, dose Part A and call
  another. The hidden dose is matched, so the lettuce gets 40 mL of Part B alone.
- **Should a film be found sooner in weak or overflowing water?** At a real EC of 0.19, one was still
  unfound after 12 hours. With a downpour each hour for eight hours, one took nine hours to find.
- **Should the page fit 320 px?** It fits 360. At 320, "Skip an hour" is off the screen, and "Empty
  Acid" is cut off.

### What the claims let through

In a copy, `stet prove` still passed with all four of these slips: a pump's reset also patches the
leak; a top-up that's refused in a mystery empties its bottle; `Farm.run` drops every waiting priming
as it ends; and a dose that's over its limit or too soon is refused as "locked out".

## 2027-01-09, a second look, of ffdaa82

I looked where the review above didn't: mysteries, checks by hand, the verdict's words, the charts,
the table of doses, touch screens, dark mode, double clicks on controls that move, and a page left
open for 100 days. On the page's own farm I tried each fault alone at 430 starting hours, and 16
daily routines for 120 days each. Every fault was named rightly, and no routine raised a false
alarm. In 40,000 random sessions, no dry dose passed and no sound pump was locked out. The one false
drift among them was bug 1 above. I also searched for top-ups that end in a false doubt.

### Bugs

Each was seen on the page. Start from a fresh one, paused at Day 2, 09:45. They're numbered on from
the three above, which are still open.

**4. Two top-ups, in storms that hide a leak, get a clean EC probe blamed.** This is like bug 2, but
with no change of water. It's rare, and turned up only in the search, so keep to the times given.

- **Input.** Skip 120 hours, to Day 7, 09:45. At 09:55, open a leak and call a downpour. Top up Part
  A at 11:55, and patch the leak at 14:10. At 14:45, open a leak and call a downpour. Top up Part A
  at 15:00, and call a downpour at 15:40. At 17:00, patch the leak, and skip 24 hours.
- **Right answer.** Rain and a leak, and no drift, since no probe was fouled. The ticket and
  README.md say that a priming is never taken for drift. Without either top-up, or without both, the
  same steps raise no doubt, and end with "Nothing found" and thriving lettuce.
- **What it did.** At 16:31 the journal says "The EC probe is drifting". On Day 8 at 17:00 that's
  still the verdict, both concentrates are held, and the lettuce is yellowing. The pen gives "Pen
  1.30, probe 1.30. That contradicts the diagnosis."

**5. The verdict says that dosing goes on, when every pump has stopped.**

- **Input.** Open a leak, empty Part A and the acid, and skip 4 hours.
- **Right answer.** The verdict shouldn't say that dosing goes on. No pump will run by itself until
  the grower resets one.
- **What it did.** It says "The tank is leaking. Dosing goes on within its limits", and then that
  Part A and the acid are locked out, with no word of refilling them. Part B is "Held: its partner is
  locked out". It says the same of a leak in a downpour, when all three cards say "Held until the
  rain stops": open a leak, skip an hour, call a downpour, and look at 11:00.

**6. On a small phone with a touch screen, "Skip an hour" is cut off.** This one is small.

- **Input.** Open the page 360 px wide in Chromium, with a touch screen (in a test, by
  `add_touch_screen`). Then skip 184 hours, to Day 10.
- **Right answer.** The whole button shows. The tickets ask that the page fit a phone, and its tests
  take that to be 360 px. With a mouse it does fit, as the review above found.
- **What it did.** The button runs from 338 to 370 px, and its bar doesn't scroll. From Day 10 it
  runs from 347 to 379, so only 13 of its 32 px show, and it's clipped at 375 px too. It fits at 390.

### For the owner to decide

- **Should a second dip of the pen clear a probe that's still fouled?** Foul the pH probe, and dip
  its pen at 10:33, which finds the drift. Dip it again at 10:36. The page says "Pen 5.94, probe 6.06.
  That contradicts the diagnosis", and trusts the probe again. That keeps README.md's margin of 0.125.
- **Should a mystery wait for an old fault's last dose?** Empty the acid. At 11:55, refill it and hide
  a fault. At 12:09 the verdict is "Acid is locked out", for doses from before the game, and a player
  who trusts it is told "Not this time", unless that's the hidden fault too.
- **Should a doubted probe's figures show after a long overflow?** Foul the EC probe, skip 8 hours,
  and call a downpour each hour for 12 hours. The page says "expected 0.50", and "The probe reads 0.33
  lower than it should". The pen gives 0.25, so the probe is just 0.08 low.

## Since these reviews

Bugs 1, 2, 4, 5 and 6 are fixed. The owner accepts bug 3 and the behavior in all nine questions,
which README.md now gives.
