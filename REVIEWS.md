# Reviews

## 2027-01-09, of 1ee9017

I tried the page in the simulated browser and in Chromium: pressing twice, top-ups against lockouts,
limits, changes of water and mysteries, a reload, 600 random steps, and widths from 320 to 1280 px.
On the page's own farm I ran 12,000 sessions of random meddling, let the bottles run dry from some
12,000 different starts, and searched for the worst storm over a leak. Nothing panicked, and the
random sessions had no dry dose that passed, and no false drift. On the page, I saw no dose break
one of the six rules.

### Bugs

Each was seen on the page. Start from a fresh one, paused at Day 2, 09:45. The first two are rare,
and turned up only in those searches, so keep to the times given.

**1. Bottles that run dry are called a drifting EC probe, and are then not found.**

- **Input.** Skip 11 hours, and call a downpour. Skip 6 hours, and open a leak. Skip 140 hours, to
  Day 8, 22:45. Patch the leak, and skip 48 hours.
- **Right answer.** No drift, since no probe was ever fouled. Both concentrates have run out, so a
  pump should be locked out as an empty bottle, and the warning of weak water should stay.
- **What it did.** The last doses, of 60 mL at 21:38 and 21:59 on day 8, show 37% and 40% of their
  effect and pass. At 22:23 the journal says "The EC probe is drifting", and withdraws the warning.
  At 22:45 the probe and the truth are both 0.67. On Day 10 at 22:45 the lettuce is wilting at EC
  0.42, and drift is still the whole verdict. Both pumps are "Held: its probe is in doubt", and
  "No pump has a miss against it", though both bottles weigh 0 mL. The pen gives "Pen 0.42, probe
  0.42. That contradicts the diagnosis."

**2. Changing the water in a storm that hides a leak gets a clean EC probe blamed.**

- **Input.** Skip 49 hours, to Day 4, 10:45. Top up Part B at 10:55 and 11:10. At 12:45, open a leak
  and call a downpour. Top up Part A at 12:50 and 13:00. Call a downpour at 13:40. At 14:30, call
  another and change the water. At 17:30, patch the leak, and skip 12 hours.
- **Right answer.** Rain and a leak, and no drift. README.md says that a change is never itself taken
  for drift. The same steps without the change raise no doubt, and end at EC 1.25.
- **What it did.** At 14:50, as the draining ends, the journal says "The EC probe is drifting", and
  withdraws the warning of weak water. On Day 5 at 05:30 that's still the verdict, both concentrates
  are held, and the water is at EC 0.97. The pen gives "Pen 0.97, probe 0.97. That contradicts the
  diagnosis."

**3. A priming that a reset has freed doesn't start, and loses its turn.** This one is small.

- **Input.** Empty Acid, and skip 3 hours. Still paused at 12:45, top up the acid, reset its pump,
  and top up Part A.
- **Right answer.** The acid primes first. README.md says that primings that may run go in the order
  of their top-ups, and it said that none waits past a minute in which it could start.
- **What it did.** After the reset the card says "Waiting to prime with 5 mL.", with no reason. Part A
  primes at 12:45, and the acid at 13:06. "Dose 5 mL of Acid" in place of the last top-up is taken
  at 12:45 too, and the priming waits until 13:01.

### For the owner to decide

These look deliberate or are named as gaps, but each could hurt the lettuce or mislead the grower.

- **Should a double click on "Top up" prime twice?** A priming leaves its bottle short of full, so the
  second press is taken. At 09:56 on Part A, that pours 140 and then 40 mL and primes twice. Part B
  matches with 60 mL, and the water is too strong from 11:58 to 13:40.
- **Should a priming keep the controller's holds?** Foul the pH probe, skip 8 hours, and top up the
  acid every 16 minutes. It primes while "Held: its probe is in doubt", and the real pH reaches 5.45
  with no warning. With Part B locked out, five hourly top-ups of Part A put in 200 mL of it alone.
- **Should the journal say when a priming ran dry?** Top up Part A at 09:45, and empty it. At 09:56
  the journal says "Primed the Part A pump with 40 mL.", though none went in.
- **Is rule 5's limit acceptable?** Empty Part A and call a downpour. At 10:30, dose Part A and call
  another. The hidden dose is matched, so the lettuce gets 40 mL of Part B alone.
- **Should a film be found sooner in weak or overflowing water?** At a real EC of 0.19, one was still
  unfound after 12 hours. With a downpour each hour for eight hours, one took nine hours to find.
- **Should the page fit 320 px?** It fits 360. At 320, "Skip an hour" is off the screen, and "Empty
  Acid" is cut off.

### What the claims let through

In a copy, `stet prove` still passed with all four of these slips: a pump's reset also patches the
leak; a top-up that's refused in a mystery empties its bottle; `Farm.run` drops every waiting priming
as it ends; and a dose that's over its limit or too soon is refused as "locked out".
