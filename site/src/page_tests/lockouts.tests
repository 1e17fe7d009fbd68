// Three misses lock a pump out, until the grower resets that very pump.
import test_tabs { BrowserTab, css, wait }
import ../helpers {
  allowances, expect_weights, has_style, journal_about, misses, open_paused, play_minutes,
  skip_hours, text_of, verdict,
}

with test_tabs

// Leaves Part B and the acid locked out.
fn lock_two_pumps_out() -> BrowserTab {
  tab = open_paused()
  for button in ["Empty Part B", "Empty Acid", "Open a leak"] { tab.click(button) }
  skip_hours(tab, 6)
  expect misses(tab) == "0 3 3"
  tab
}

test "an empty bottle's pump is locked out, and refilling it isn't enough without a reset" {
  tab = open_paused()
  tab.click("Empty Part A")
  expect tab.has_text(css(".toast"), "This won't show until Part A next doses.")
  play_minutes(tab, 11)
  tab.click("Dose 40 mL of Part A")
  play_minutes(tab, 21)
  expect text_of(tab, ".pump-a .misses") == "1 of 3 misses" and tab.count(css(".plume")) == 0
  expect tab.count(css(".missed")) == 1
    and has_style(tab, ".suspect-bottles .bar div", "width: 33%")
  play_minutes(tab, 42)
  expect verdict(tab) == "Part A is locked out" and text_of(tab, ".response .badge") == "No effect"
  expect tab.texts(css(".doing"))[..2] == ["Locked out", "Held: its partner is locked out"]
  expect tab.count(css(".cross")) == 1 and tab.count(css(".pump-a .cross")) == 1
  tab.click("Weigh the bottles")
  expect tab.has_text(
    css(".checked"),
    "Part A 0 mL, Part B 1860 mL, Acid 944 mL. Diagnosis confirmed.",
  )

  tab.click("Refill Part A")
  tab.click("Dose 40 mL of Part A")
  expect tab.has_text(css(".toast"), "Part A is locked out until you reset it.")
  tab.click("Reset the Part A pump")
  expect verdict(tab) == "Nothing found" and allowances(tab)[0] == "220 of 300 mL in 24 hours"
}

test "a pump that's reset with its bottle still empty is locked out again" {
  tab = open_paused()
  tab.click("Empty Acid")
  skip_hours(tab, 3)
  tab.click("Reset Acid")
  expect verdict(tab) == "Nothing found"
  skip_hours(tab, 1)
  expect verdict(tab) == "Acid is locked out"
}

test "each reset button frees its own pump, and no other" {
  (button, left) = each(
    ("Reset the Part B pump", "0 0 3"),
    ("Reset Part B", "0 0 3"),
    ("Reset the Acid pump", "0 3 0"),
    ("Reset Acid", "0 3 0"),
  )

  tab = lock_two_pumps_out()
  tab.click(button)
  expect misses(tab) == left
}

test "a reset clears its pump's misses, and mends nothing" {
  button = each("Reset the Acid pump", "Reset Acid")
  tab = open_paused()
  for trouble in ["Open a leak", "Foul EC probe", "Empty Acid"] { tab.click(trouble) }
  skip_hours(tab, 4)
  tab.click(button)
  expect text_of(tab, ".pump-acid .misses") == "0 of 3 misses"
  expect tab.texts(css(".faulty")) == ["Patch the leak", "Clean EC probe", "Refill Acid"]
  for check in ["Hold a cup under", "Dip the EC pen"] { tab.click(check) }
  expect tab.texts(css(".checked")) == [
    "13:45 The cup caught 140 mL in a minute. Diagnosis confirmed.",
    "13:45 Pen 1.37, probe 1.17. Diagnosis confirmed.",
  ]
  expect_weights(tab, 1773, 1820, 0)
}

test "Part A can be locked out by hand while Part B is, and each needs its own reset" {
  tab = lock_two_pumps_out()
  tab.click("Empty Part A")
  for _ in 0..3 {
    tab.click("Dose 40 mL of Part A")
    skip_hours(tab, 9)
  }

  expect misses(tab) == "3 3 3"
  (button, left) = each(("Reset Part A", "0 3 3"), ("Reset the Part B pump", "3 0 3"))
  tab.click(button)
  expect misses(tab) == left
}

test "mending, measuring, dosing by hand and letting the clock run all leave a lockout in place" {
  tab = lock_two_pumps_out()
  for button in [
    "Refill Part B", "Refill Acid", "Patch the leak", "Foul EC probe", "Clean EC probe",
    "Foul pH probe", "Clean pH probe", "Dip the pH pen", "Weigh the bottles",
    "Dose 40 mL of Part B", "Dose 5 mL of Acid",
  ] {
    tab.click(button)
    expect misses(tab) == "0 3 3"
  }

  play_minutes(tab, 30)
  skip_hours(tab, 24)
  expect misses(tab) == "0 3 3"
  expect allowances(tab)
    == ["0 of 300 mL in 24 hours", "0 of 300 mL in 24 hours", "0 of 80 mL in 24 hours"]
}

test "a lockout lasts, and nothing is dosed or mended, however long the page is left paused" {
  tab = open_paused()
  tab.click("Empty Acid")
  skip_hours(tab, 3)
  records = css(".pump-card, .journal li")
  left = tab.texts(records)
  for pause in [11m, 24h * 365] {
    wait(pause)
    expect tab.texts(records) == left
  }

  expect text_of(tab, ".pump-acid .misses") == "3 of 3 misses"
  expect allowances(tab)[2] == "54 of 80 mL in 24 hours"
  expect journal_about(tab, "Day").last() == "Day 2, 12:09 Acid is locked out."
  tab.click("Weigh the bottles")
  expect tab.has_text(css(".checked"), "Acid 0 mL.")
}
