import test_tabs { BrowserTab, css, wait }
import ../helpers {
  day_and_time, journal_about, open_paused, play_minutes, skip_hours, text_of, verdict,
  warnings_shown,
}

with test_tabs

fn strengths(tab: BrowserTab) -> List<Text> {
  Suspect.all.map(
    suspect => tab.attribute(css(".suspect-{suspect.name} .bar"), "aria-valuenow") else ""
  )
}

test "a healthy farm has no evidence against anything" {
  tab = open_paused()
  expect verdict(tab) == "Nothing found" and strengths(tab) == ["0", "0", "0", "0", "0"]
}

// The rain brings 0.75 L a minute, and the level sensor's noise takes 0.1 off the total here.
test "a downpour is diagnosed as rain, until it has passed" {
  tab = open_paused()
  tab.click("Call a downpour")
  expect tab.is_disabled("Call a downpour") and tab.count(css(".rain")) == 1
  expect verdict(tab) == "Nothing found"
  tab.click("Play")
  wait(5s)
  tab.click("Pause")
  expect verdict(tab) == "Rain is diluting the tank"
    and strengths(tab) == ["100", "0", "0", "0", "0"]
  expect text_of(tab, ".suspect-rain .evidence")
    == "7.4 L came in 10 minutes, and not through the valve."
  skip_hours(tab, 1)
  expect verdict(tab) == "Nothing found" and tab.count(css(".rain")) == 0
}

// The leak lets out 8.4 L an hour, today's breeze takes 0.3 extra, and noise adds 0.1.
test "a leak is diagnosed and sized, until it's patched" {
  tab = open_paused()
  tab.click("Open a leak")
  expect tab.count(css(".puddle")) == 1
  skip_hours(tab, 1)
  expect verdict(tab) == "The tank is leaking" and strengths(tab) == ["0", "100", "0", "0", "0"]
  expect text_of(tab, ".suspect-leak .evidence")
    == "8.8 L an hour is going, beyond the sun's share."
  tab.click("Patch the leak")
  skip_hours(tab, 1)
  expect verdict(tab) == "Nothing found" and tab.count(css(".puddle")) == 0
}

// The film adds 0.15 to the pH each hour, of which the controller lets 4% fade.
test "evidence builds against a fouled probe, and cleaning it clears the charge" {
  tab = open_paused()
  tab.click("Foul pH probe")
  skip_hours(tab, 1)
  expect verdict(tab) == "Nothing found"
  expect text_of(tab, ".suspect-ph_drift .evidence")
    == "The probe reads 0.14 higher than it should."
  skip_hours(tab, 1)
  expect verdict(tab) == "The pH probe is drifting" and tab.count(css(".slime")) == 1
  tab.click("Clean pH probe")
  expect verdict(tab) == "Nothing found" and tab.count(css(".slime")) == 0
}

test "several faults are all named" {
  tab = open_paused()
  for button in ["Open a leak", "Foul EC probe", "Empty Acid"] { tab.click(button) }
  skip_hours(tab, 4)
  expect verdict(tab) == "The tank is leaking"
  expect tab.texts(css(".also")) == ["The EC probe is drifting, too.", "Acid is locked out, too."]
  expect text_of(tab, ".suspect-bottles .evidence") == "Acid has had no effect 3 times in a row."
}

test "a downpour's warning starts beneath the diagnosis, stands alone, and then gives way" {
  tab = open_paused()
  tab.click("Call a downpour")
  play_minutes(tab, 39)
  expect warnings_shown(tab).is_empty()
  play_minutes(tab, 1)
  expect day_and_time(tab) == "Day 2, 10:25"
  expect verdict(tab) == "Rain is diluting the tank"
  expect warnings_shown(tab) == ["The water is too weak, at EC 1.20"]
  play_minutes(tab, 13)
  expect verdict(tab) == "The water is too weak, at EC 1.18" and tab.count(css(".warned")) == 1
  play_minutes(tab, 12)
  expect verdict(tab).starts_with("The water is too weak")
  play_minutes(tab, 1)
  expect day_and_time(tab) == "Day 2, 10:51"
  expect verdict(tab) == "Nothing found" and tab.count(css(".warned, .bad-water")) == 0
}

test "both probes' warnings show, with a diagnosis or without, and don't stop a mystery" {
  tab = open_paused()
  for button in ["Open a leak", "Empty Acid"] { tab.click(button) }
  skip_hours(tab, 24)
  expect verdict(tab) == "The tank is leaking" and warnings_shown(tab).size == 2
  tab.click("Patch the leak")
  skip_hours(tab, 1)
  for button in ["Refill Acid", "Reset Acid"] { tab.click(button) }
  [ec, ph] = tab.texts(css(".readout")) else panic("there are two probes")
  expect warnings_shown(tab)
    == ["The water is too weak, at EC {ec}", "The water is not sour enough, at pH {ph}"]
  tab.click("Hide a fault")
  expect tab.is_visible("Something has gone wrong. What is it?")
}

// The last doses show 37% and 40% of their effect, and so pass.
test "bottles that run dry together end in a lockout and a warning, and not in drift" {
  set_time_limit(120s)
  tab = open_paused()
  skip_hours(tab, 11)
  tab.click("Call a downpour")
  skip_hours(tab, 6)
  tab.click("Open a leak")
  skip_hours(tab, 139)
  play_minutes(tab, 38)
  expect text_of(tab, ".suspect-ec_drift .evidence")
    == "The probe reads 0.10 lower than it should, but rain or a bottle's last drops could explain that."
  play_minutes(tab, 22)
  tab.click("Patch the leak")
  skip_hours(tab, 48)
  expect day_and_time(tab) == "Day 10, 22:45"
  expect journal_about(tab, "drifting").is_empty()
  expect verdict(tab) is "Part A is locked out" | "Part B is locked out"
  expect warnings_shown(tab).any(it => it.starts_with("The water is too weak"))
  tab.click("Weigh the bottles")
  expect tab.has_text(css(".suspect-bottles .checked"), "Part A 0 mL, Part B 0 mL")
}

// Plays on to each time of day, and presses its button.
fn press_at(tab: BrowserTab, presses: List<(Text, Text)>) {
  for (time, button) in presses {
    (_, some(now)) = day_and_time(tab).cut(',') else panic("the clock has a time")
    play_minutes(tab, minute_of(time) - minute_of(now.trim()))
    expect day_and_time(tab).ends_with(time)
    tab.click(button)
  }
}

fn minute_of(time: Str) -> Int {
  (hours, minutes) = (time[..2].to_int(), time[3..].to_int())
  60 * (hours else panic("no hours")) + (minutes else panic("no minutes"))
}

fn expect_just_rain_and_a_leak(tab: BrowserTab) {
  expect not journal_about(tab, "Rain is diluting the tank").is_empty()
  expect not journal_about(tab, "The tank is leaking").is_empty()
  expect journal_about(tab, "drifting").is_empty() and verdict(tab) == "Nothing found"
}

test "a change of water, in storms that hide a leak, isn't taken for drift" {
  set_time_limit(120s)
  tab = open_paused()
  skip_hours(tab, 49)
  press_at(tab, [
    ("10:55", "Top up Part B"), ("11:10", "Top up Part B"), ("12:45", "Open a leak"),
    ("12:45", "Call a downpour"), ("12:50", "Top up Part A"), ("13:00", "Top up Part A"),
    ("13:40", "Call a downpour"), ("14:30", "Call a downpour"), ("14:30", "Change the water"),
    ("17:30", "Patch the leak"),
  ])
  skip_hours(tab, 12)
  expect day_and_time(tab) == "Day 5, 05:30"
  expect_just_rain_and_a_leak(tab)
}

test "top-ups, in storms that hide a leak, aren't taken for drift" {
  set_time_limit(120s)
  tab = open_paused()
  skip_hours(tab, 120)
  press_at(tab, [
    ("09:55", "Open a leak"), ("09:55", "Call a downpour"), ("11:55", "Top up Part A"),
    ("14:10", "Patch the leak"), ("14:45", "Open a leak"), ("14:45", "Call a downpour"),
    ("15:00", "Top up Part A"), ("15:40", "Call a downpour"), ("17:00", "Patch the leak"),
  ])
  skip_hours(tab, 24)
  expect day_and_time(tab) == "Day 8, 17:00"
  expect_just_rain_and_a_leak(tab)
}

test "a film that starts in a downpour is still found within four hours" {
  tab = open_paused()
  for button in ["Foul EC probe", "Call a downpour"] { tab.click(button) }
  skip_hours(tab, 4)
  expect verdict(tab) == "The EC probe is drifting"
  tab.click("Dip the EC pen")
  expect tab.has_text(css(".suspect-ec_drift .checked"), "Diagnosis confirmed.")
}

test "what's firm of a gap fades during rain, so a film under two downpours is found later" {
  set_time_limit(120s)
  tab = open_paused()
  skip_hours(tab, 51)
  for button in ["Foul EC probe", "Call a downpour"] { tab.click(button) }
  skip_hours(tab, 1)
  tab.click("Call a downpour")
  skip_hours(tab, 2)
  expect day_and_time(tab) == "Day 4, 15:45" and journal_about(tab, "drifting").is_empty()
  expect text_of(tab, ".suspect-ec_drift .evidence")
    == "The probe reads 0.12 lower than it should, but rain or a bottle's last drops could explain that."
  skip_hours(tab, 1)
  expect journal_about(tab, "drifting") == ["Day 4, 16:31 The EC probe is drifting."]
}

const leak_advice = "Nutrients are running onto the roof, so patch the leak."

fn verdict_lines(tab: BrowserTab) -> List<Text> { tab.texts(css(".verdict p:not(.bad-water)")) }

test "the verdict takes its color and its first advice from whatever heads it" {
  (button, minutes, tone, advice) = each(
    (
      "Read the gauge",
      1,
      "calm",
      "It has no rain gauge and can't see the roof. It works everything out from its readings.",
    ),
    ("Call a downpour", 45, "wet", "Nothing is broken. Dosing waits until the rain has passed."),
    (
      "Call a downpour",
      55,
      "warned",
      "The controller has found no fault, but lettuce does badly in this water.",
    ),
    (
      "Foul pH probe",
      120,
      "bad",
      "The water didn't change as the probe says it did, so no dose relies on it now.",
    ),
    (
      "Empty Acid",
      180,
      "bad",
      "Its doses did nothing, so its bottle may be empty. Refill it, and reset the pump.",
    ),
  )

  tab = open_paused()
  tab.click(button)
  play_minutes(tab, minutes)
  expect tab.count(css(".verdict.{tone}")) == 1 and verdict_lines(tab) == [advice]
}

test "a reset button keeps the focus while lines come and go above it" {
  tab = open_paused()
  tab.click("Empty Acid")
  skip_hours(tab, 3)
  for button in ["Foul pH probe", "Fast"] { tab.click(button) }
  tab.focus("Reset Acid")
  expect verdict(tab) == "Acid is locked out"
  wait(5s)
  expect verdict(tab) == "The pH probe is drifting" and tab.is_focused("Reset Acid")
}

test "beneath a leak, the verdict says once what to do about the pumps that are locked out" {
  tab = open_paused()
  for button in ["Open a leak", "Empty Part A", "Empty Acid"] { tab.click(button) }
  skip_hours(tab, 4)
  expect verdict(tab) == "The tank is leaking"
  expect verdict_lines(tab) == [
    leak_advice,
    "Part A is locked out, too.",
    "Acid is locked out, too.",
    "A locked-out pump's bottle may be empty. Refill it, and reset the pump.",
  ]
  expect tab.texts(css(".verdict button")) == ["Reset Part A", "Reset Acid"]
}

test "a leak's advice is the same while a change of water holds every pump" {
  tab = open_paused()
  for button in ["Open a leak", "Change the water"] { tab.click(button) }
  play_minutes(tab, 31)
  expect tab.texts(css(".doing")) == List.filled(3, "Held by the water change")
  expect verdict(tab) == "The tank is leaking" and verdict_lines(tab) == [leak_advice]
}

test "a leak's advice is the same while rain holds every pump" {
  tab = open_paused()
  tab.click("Open a leak")
  skip_hours(tab, 1)
  tab.click("Call a downpour")
  play_minutes(tab, 15)
  expect tab.texts(css(".doing")) == List.filled(3, "Held until the rain stops")
  expect verdict_lines(tab) == [leak_advice, "Rain is diluting the tank, too."]
}

// Whatever heads the verdict, its advice has to fit the pumps' own cards.
fn expect_advice_to_fit_the_cards(tab: BrowserTab) {
  words = verdict_lines(tab).join(" ").lower_ascii()
  lockouts = tab.count(css(".pump-card.locked-out"))
  expect tab.count(css(".verdict button")) == lockouts
  for step in ["refill", "reset"] {
    expect words.split_text(step).list().size - 1 == min(lockouts, 1)
  }

  is_stopped = tab.texts(css(".doing")).all(it => it.starts_with("Held") or it == "Locked out")
  if is_stopped {
    expect not words.contains("dosing") or words.contains("dosing waits")
  }
}

test "under any headline, the verdict says to refill and reset just once, and only for a lockout" {
  set_time_limit(120s)
  tab = open_paused()
  emptied: List<Text> = each([], ["Acid"], ["Part A", "Acid"])
  for pump in emptied {
    tab.click("Empty {pump}")
    for _ in 0..3 {
      tab.click("Skip an hour")
      if pump == "Part A" { tab.click("Dose 40 mL of Part A") }
    }
  }

  skip_hours(tab, 1)
  expect tab.count(css(".pump-card.locked-out")) == emptied.size
  expect_advice_to_fit_the_cards(tab)

  // Each of these takes the headline from the one before.
  for (button, headline) in [
    ("Foul pH probe", "The pH probe is drifting"),
    ("Foul EC probe", "The EC probe is drifting"),
    ("Open a leak", "The tank is leaking"),
  ] {
    tab.click(button)
    skip_hours(tab, 4)
    expect verdict(tab) == headline
    expect_advice_to_fit_the_cards(tab)
  }

  tab.click("Call a downpour")
  play_minutes(tab, 10)
  expect verdict_lines(tab).has("Rain is diluting the tank, too.")
  expect_advice_to_fit_the_cards(tab)
}
