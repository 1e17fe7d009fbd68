import test_tabs { BrowserTab, css }
import ../helpers {
  day_and_time, journal_about, latest_dose, open_paused, play_minutes, reads_about, skip_hours,
  text_of, verdict, warnings_shown,
}

with test_tabs

fn status(tab: BrowserTab) -> Text { text_of(tab, "#change-status") }

test "a change rescues the water that a day's leak left weak, while every pump is at its limit" {
  tab = open_paused()
  tab.click("Open a leak")
  skip_hours(tab, 24)
  tab.click("Patch the leak")
  skip_hours(tab, 1)
  expect day_and_time(tab) == "Day 3, 10:45" and verdict(tab) == "The water is too weak, at EC 0.79"
  expect text_of(tab, ".pump-a .doing") == "Held by its daily limit until 11:29"
  expect text_of(tab, ".pump-acid .doing") == "Held by its daily limit until 11:13"
  dose_before = latest_dose(tab)
  tab.click("Change the water")
  expect status(tab) == "Draining the tank, 20 min left"
  play_minutes(tab, 20)
  expect text_of(tab, ".volume") == "40 L" and status(tab) == "Filling from the barrel, 20 min left"
  play_minutes(tab, 20)
  expect text_of(tab, ".volume") == "200 L" and status(tab) == "Mixing the new water, 20 min left"
  play_minutes(tab, 19)
  expect status(tab) == "Mixing the new water, 1 min left"
  expect latest_dose(tab) == dose_before
  play_minutes(tab, 1)
  expect reads_about(tab, "ec", 1.29) and verdict(tab) == "Nothing found"
  expect latest_dose(tab).ends_with("at 11:45")
  expect status(tab) == "The barrel is next ready on Day 4, 10:45"
}

test "a change waits for the acid, refuses doses for its hour, and has no barrel for a day" {
  tab = open_paused()
  expect status(tab) == "The barrel is ready"
  for _ in 0..2 { tab.click("Change the water") }
  expect status(tab) == "Waiting for a dose to mix, 11 min left"
  expect tab.has_text(
    css(".toast"),
    "A change is already waiting to start at 09:56. The barrel is next ready on Day 3, 09:56.",
  )

  held = "Held by the water change"
  expect tab.texts(css(".doing")) == [held, held, "Mixing, 11 min left"]
  play_minutes(tab, 11)
  expect text_of(tab, ".response .badge") == "Worked"
    and status(tab) == "Draining the tank, 20 min left"
  for minutes in [59, 1] {
    tab.click("Dose 40 mL of Part A")
    expect tab.has_text(
      css(".toast"),
      "The water change ends at 10:56, so nothing can go in before then.",
    )
    expect tab.texts(css(".doing")) == [held, held, held]
    play_minutes(tab, minutes)
  }

  tab.click("Dose 40 mL of Part A")
  expect latest_dose(tab) == "40 mL of Part A at 10:56"

  // The journal would have any other verdict.
  expect verdict(tab) == "Nothing found"
  expect journal_about(tab, "Day 2")
    == ["Day 2, 09:56 Began to change the water.", "Day 2, 10:56 Finished changing the water."]
  skip_hours(tab, 22)
  play_minutes(tab, 59)
  expect day_and_time(tab) == "Day 3, 09:55" and tab.count(css(".toast")) == 0
  tab.click("Change the water")
  expect tab.has_text(css(".toast"), "The barrel is next ready on Day 3, 09:56.")
  play_minutes(tab, 1)
  expect status(tab) == "The barrel is ready"
  tab.click("Change the water")
  expect status(tab) == "Draining the tank, 20 min left"
}

// At 23:45 some acid has 8 minutes left to mix.
test "a dose that's refused before midnight is told the day on which the change ends" {
  tab = open_paused()
  skip_hours(tab, 14)
  for button in ["Change the water", "Dose 5 mL of Acid"] { tab.click(button) }
  expect tab.has_text(css(".toast"), "The water change ends at 00:53 on day 3,")
}

test "a change goes ahead of Part B, which then has nothing to match" {
  tab = open_paused()
  play_minutes(tab, 11)
  for button in ["Dose 40 mL of Part A", "Change the water", "Dose 40 mL of Part B"] {
    tab.click(button)
  }

  expect tab.has_text(css(".toast"), "The water change ends at 11:17,")
  play_minutes(tab, 21)
  expect day_and_time(tab) == "Day 2, 10:17" and status(tab) == "Draining the tank, 20 min left"
  skip_hours(tab, 1)
  expect reads_about(tab, "ec", 1.42) and text_of(tab, ".pump-b .doing") == "Not needed now"
  expect tab.texts(css(".used"))[..2] == ["140 of 300 mL in 24 hours", "100 of 300 mL in 24 hours"]
}

test "a change ends a warning that the water is too sour, and renews no allowance" {
  tab = open_paused()
  skip_hours(tab, 1)
  for _ in 0..6 {
    tab.click("Dose 5 mL of Acid")
    play_minutes(tab, 16)
  }

  expect day_and_time(tab) == "Day 2, 12:21" and verdict(tab) == "The water is too sour, at pH 5.57"
  tab.click("Change the water")
  skip_hours(tab, 1)
  expect reads_about(tab, "ph", 5.96)
  [start, end] = journal_about(tab, "too sour") else panic("there should be one start and one end")
  expect start == "Day 2, 12:15 The water is too sour, at pH 5.59."
  expect end.contains("The water is no longer too sour")
  expect text_of(tab, ".pump-acid .used") == "61 of 80 mL in 24 hours"
}

test "a change ends no lockout, and takes nothing from the bottles" {
  tab = open_paused()
  tab.click("Empty Acid")
  skip_hours(tab, 8)
  expect verdict(tab) == "Acid is locked out"
  expect warnings_shown(tab) == ["The water is not sour enough, at pH 6.53"]
  tab.click("Change the water")
  expect tab.texts(css(".doing"))[1..] == ["Held by the water change", "Locked out"]
  skip_hours(tab, 1)
  expect reads_about(tab, "ph", 6.12) and warnings_shown(tab).is_empty()
  expect verdict(tab) == "Acid is locked out"
    and text_of(tab, ".pump-acid .misses") == "3 of 3 misses"
  tab.click("Weigh the bottles")
  expect tab.has_text(css(".checked"), "Part A 1820 mL, Part B 1820 mL, Acid 0 mL.")
}

test "a probe in doubt gives no warning, and a change doesn't clear the doubt" {
  tab = open_paused()
  tab.click("Foul EC probe")
  skip_hours(tab, 6)
  expect verdict(tab) == "The EC probe is drifting" and warnings_shown(tab).is_empty()
  expect tab.texts(css(".readout"))[0] == "1.18"
  tab.click("Change the water")
  skip_hours(tab, 1)
  expect verdict(tab) == "The EC probe is drifting"
  tab.click("Dip the EC pen")
  pen = text_of(tab, ".checked").cut(',').0.strip_prefix("16:45 Pen ")?.to_float()
  expect pen?.is_near(1.43, 0.03) == true
}

test "a leak or a downpour is found during a change, which still ends on time" {
  (button, starts_after, found_within, headline) = each(
    ("Open a leak", 15, 30, "The tank is leaking"),
    ("Call a downpour", 35, 4, "Rain is diluting the tank"),
  )

  tab = open_paused()
  tab.click("Change the water")
  play_minutes(tab, starts_after)
  tab.click(button)
  play_minutes(tab, found_within)
  expect verdict(tab) == headline
  skip_hours(tab, 1)
  found = journal_about(tab, "Day 2")
    .filter(entry => ["leaking", "diluting", "drifting"].any(word => entry.contains(word)))
  expect found.size == 1
  expect journal_about(tab, "Finished") == ["Day 2, 10:56 Finished changing the water."]
}

test "the evidence owns up to the drain and the barrel" {
  tab = open_paused()
  tab.click("Change the water")
  play_minutes(tab, 30)
  expect text_of(tab, ".suspect-leak .evidence")
    == "The sun and the drain explain all the water that's gone."
  tab.click("Call a downpour")
  play_minutes(tab, 10)
  expect text_of(tab, ".suspect-rain .evidence").ends_with("10 minutes, and not from the barrel.")
}

test "in a mystery, a change isn't a check by hand" {
  tab = open_paused()
  for button in ["Hide a fault", "Change the water"] { tab.click(button) }
  play_minutes(tab, 12)
  expect status(tab) == "Draining the tank, 19 min left"
  tab.click("A leak")
  expect tab.has_text(css(".timing"), "with 0 checks by hand")
}
