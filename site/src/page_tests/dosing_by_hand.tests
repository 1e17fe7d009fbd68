// A dose by hand keeps the rules for every dose, but not the controller's holds.
import test_tabs { css, wait }
import ../helpers {
  allowances, day_and_time, latest_dose, open_paused, play_minutes, skip_hours, text_of, verdict,
}

with test_tabs

test "a dose by hand waits for the mixing time like any other, however often it's pressed" {
  tab = open_paused()
  tab.click("Dose 40 mL of Part A")
  expect tab.has_text(css(".toast"), "Acid is still mixing, so nothing can go in before 09:56.")
  play_minutes(tab, 11)
  for _ in 0..2 { tab.click("Dose 40 mL of Part A") }
  tab.click("Dose 40 mL of Part B")
  expect tab.has_text(css(".toast"), "Part A is still mixing, so nothing can go in before 10:17.")
  expect allowances(tab)[..2] == ["140 of 300 mL in 24 hours", "100 of 300 mL in 24 hours"]
  expect tab.count(css(".plume")) == 1 and tab.count(css(".doser.pump-a.running")) == 1
}

test "doses by hand take turns, however they're pressed while the clock runs" {
  set_time_limit(120s)
  tab = open_paused()
  tab.click("Open a leak")
  tab.click("Fast")
  for _ in 0..12 {
    for button in ["Dose 40 mL of Part B", "Dose 5 mL of Acid", "Dose 40 mL of Part A"] {
      tab.click(button)
      expect tab.count(css(".plume")) <= 1
      wait(100ms)
    }
  }

  // The 36 presses make just six doses. One of Part A and five of acid take from 09:56 to 11:37.
  tab.click("Pause")
  tab.click("Weigh the bottles")
  expect tab.has_text(css(".checked"), "Part A 1820 mL, Part B 1860 mL, Acid 919 mL.")
}

test "acid by hand goes in until the probe reads too sour" {
  tab = open_paused()
  skip_hours(tab, 1)
  for time in ["10:45", "11:01", "11:17", "11:33", "11:49", "12:05"] {
    tab.click("Dose 5 mL of Acid")
    expect latest_dose(tab) == "5 mL of Acid at {time}"
    play_minutes(tab, 16)
  }

  tab.click("Dose 5 mL of Acid")
  expect allowances(tab)[2] == "66 of 80 mL in 24 hours" and tab.count(css(".plume")) == 0
  expect tab.has_text(
    css(".toast"),
    "The probe reads pH 5.57, so the water is already too sour for more acid.",
  )
}

test "concentrates by hand go in until the probe reads too strong" {
  tab = open_paused()
  play_minutes(tab, 11)
  tab.click("Dose 40 mL of Part A")
  play_minutes(tab, 21)
  expect latest_dose(tab) == "40 mL of Part B at 10:17"
  play_minutes(tab, 21)
  for (pump, time) in [("Part A", "10:38"), ("Part B", "10:59")] {
    tab.click("Dose 40 mL of {pump}")
    expect latest_dose(tab) == "40 mL of {pump} at {time}"
    play_minutes(tab, 21)
  }

  for pump in ["Part A", "Part B"] {
    tab.click("Dose 40 mL of {pump}")
    expect allowances(tab)[..2] == List.filled(2, "180 of 300 mL in 24 hours")
    expect tab.has_text(
      css(".toast"),
      "The probe reads EC 1.60, so the water is already too strong for more {pump}.",
    )
  }
}

test "one concentrate can be dosed by hand while the other is locked out" {
  tab = open_paused()
  tab.click("Empty Part A")
  play_minutes(tab, 11)
  tab.click("Dose 40 mL of Part A")
  play_minutes(tab, 63)
  expect verdict(tab) == "Part A is locked out"
  tab.click("Dose 40 mL of Part B")
  expect latest_dose(tab) == "40 mL of Part B at 10:59"
}

test "a probe that's in doubt holds its own pump, which can still be dosed by hand" {
  tab = open_paused()
  tab.click("Foul pH probe")
  skip_hours(tab, 3)
  expect tab.texts(css(".doing"))
    == ["Not needed now", "Not needed now", "Held: its probe is in doubt"]
  expect day_and_time(tab) == "Day 2, 12:45" and tab.texts(css(".readout"))[1] == "6.34"
  tab.click("Dose 5 mL of Acid")
  expect text_of(tab, ".pump-acid .doing") == "Mixing, 16 min left"
}
