// No concentrate starts while the tank overflows, and one that began earlier counts neither way.
import test_tabs { BrowserTab, css }
import ../helpers {
  allowances, day_and_time, latest_dose, misses, open_paused, play_minutes, text_of, verdict,
}

with test_tabs

// Leaves the page at 10:30, as the first downpour ends.
fn fill_the_tank_with_part_a_empty() -> BrowserTab {
  tab = open_paused()
  for button in ["Empty Part A", "Call a downpour"] { tab.click(button) }
  play_minutes(tab, 45)
  tab
}

fn expect_refusal_for_the_overflow(tab: BrowserTab, pump: Str) {
  expect text_of(tab, ".suspect-rain .evidence") == "Water is going down the overflow."
  tab.click("Dose 40 mL of {pump}")
  expect tab.has_text(css(".toast"), "The overflow would hide the dose, so {pump} has to wait.")
}

test "an overflow holds every pump, and refuses both concentrates by hand, but not acid" {
  tab = fill_the_tank_with_part_a_empty()
  tab.click("Call a downpour")
  play_minutes(tab, 15)
  expect tab.count(css(".spill")) == 1
  expect tab.texts(css(".doing")) == List.filled(3, "Held until the rain stops")
  for pump in ["Part A", "Part B"] { expect_refusal_for_the_overflow(tab, pump) }
  expect allowances(tab)[..2] == List.filled(2, "100 of 300 mL in 24 hours")
  tab.click("Dose 5 mL of Acid")
  play_minutes(tab, 16)
  expect day_and_time(tab) == "Day 2, 11:01" and misses(tab) == "0 0 0"
  expect latest_dose(tab) == "5 mL of Acid at 10:45"
  expect text_of(tab, ".response .badge") == "Worked"
}

test "an empty bottle can't pass in an overflow, so it's locked out before its partner doses" {
  tab = fill_the_tank_with_part_a_empty()
  tab.click("Call a downpour")
  play_minutes(tab, 54)
  expect_refusal_for_the_overflow(tab, "Part A")
  play_minutes(tab, 1)
  expect latest_dose(tab) == "60 mL of Part A at 11:25"
  play_minutes(tab, 62)
  expect misses(tab) == "2 0 0"
  play_minutes(tab, 1)
  expect day_and_time(tab) == "Day 2, 12:28" and verdict(tab) == "Part A is locked out"

  // Part B's bottle is as it was when the page opened.
  tab.click("Weigh the bottles")
  expect tab.has_text(css(".checked"), "Part A 0 mL, Part B 1860 mL")
}

test "a dose that began before the overflow is hidden, isn't a miss, and is matched by its partner" {
  tab = fill_the_tank_with_part_a_empty()
  expect text_of(tab, ".volume") == "239 L"
  for button in ["Dose 40 mL of Part A", "Call a downpour"] { tab.click(button) }
  play_minutes(tab, 21)
  expect text_of(tab, ".response .badge") == "Hidden by the overflow" and misses(tab) == "0 0 0"
  expect allowances(tab)[0] == "140 of 300 mL in 24 hours"
  play_minutes(tab, 34)
  expect latest_dose(tab) == "40 mL of Part B at 11:25"
}
