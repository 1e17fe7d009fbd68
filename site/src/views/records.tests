import test_tabs { css }
import ../helpers { journal_about, open_paused, skip_hours, warnings_shown }

with test_tabs

// The leak's 0.14 L a minute takes about 14 minutes to pass 4 L an hour over half an hour.
test "the journal sets what the grower did beside what the controller found, newest first" {
  tab = open_paused()
  tab.click("Open a leak")
  skip_hours(tab, 1)
  tab.click("Hold a cup under")
  tab.click("Patch the leak")
  expect tab.texts(css(".journal .event")) == [
    "Patched the leak.",
    "The cup caught 140 mL in a minute. Diagnosis confirmed.",
    "The tank is leaking.",
    "Opened a leak.",
    "The rain has stopped.",
    "Rain is diluting the tank.",
  ]
  expect tab.texts(css(".journal .badge"))[..4] == ["You", "You", "Controller", "You"]
  expect tab.texts(css(".journal time"))[1..4] == ["Day 2, 10:45", "Day 2, 09:59", "Day 2, 09:45"]
}

test "the journal notes a warning's start and its end, once each" {
  tab = open_paused()
  tab.click("Call a downpour")
  skip_hours(tab, 2)
  expect journal_about(tab, "too weak") == [
    "Day 2, 10:25 The water is too weak, at EC 1.20.",
    "Day 2, 10:51 The water is no longer too weak, at EC 1.22.",
  ]
  expect tab.texts(css(".journal .badge"))[..3] == List.filled(3, "Controller")
}

test "a doubt withdraws a warning without saying that the water recovered, and a cleaning brings it back" {
  tab = open_paused()
  tab.click("Empty Acid")
  skip_hours(tab, 8)
  tab.click("Foul pH probe")
  skip_hours(tab, 2)
  expect warnings_shown(tab).is_empty() and journal_about(tab, "sour enough").size == 2
  expect tab.texts(css(".journal .event"))[0]
    == "The pH probe is in doubt, so its warning is withdrawn. The water may still be not sour enough."
  tab.click("Clean pH probe")
  [warning] = warnings_shown(tab) else panic("the warning should be back")
  expect journal_about(tab, "sour enough")[2..] == ["Day 2, 19:45 {warning}."]
}

// The page opens with two rows, for the start and the end of yesterday's storm.
test "the journal keeps its latest 200 rows" {
  set_time_limit(120s)
  tab = open_paused()
  for (readings, oldest) in [
    (199, "The rain has stopped."),
    (1, "The gauge is dry. All clear, as diagnosed."),
  ] {
    for _ in 0..readings { tab.click("Read the gauge") }
    rows = tab.texts(css(".journal .event"))
    expect rows.size == 200 and rows.last() == oldest
  }
}

test "the table has each dose once it has been judged, newest first" {
  tab = open_paused()
  tab.click("Doses")
  expect tab.texts(css("tbody td"))[..3] == ["Day 2, 06:54", "Acid", "5"]
  skip_hours(tab, 1)
  expect tab.texts(css("tbody td"))[..6]
    == ["Day 2, 09:40", "Acid", "5", "pH −0.097", "−0.096", "Worked"]
}

test "the explanation gives the real limits" {
  tab = open_paused()
  tab.click("How it works")
  expect tab.is_visible(
    "In any 24 hours, a nutrient pump gives at most 300 mL, and the acid pump 80 mL."
  )
  expect tab.is_visible(
    "No nutrient goes in while water is going down the overflow, which would hide the dose."
  )
  expect tab.is_visible(
    "No acid goes in at a reading of pH 5.6 or less, and no nutrient at EC 1.6 or more, even if the probe is in doubt. The water is already too sour or too strong."
  )
}

test "the explanation gives the figures for warnings and for changing the water" {
  tab = open_paused()
  tab.click("How it works")
  expect tab.is_visible(
    "The water is too weak below EC 1.2, and too strong at 1.6 or more. It's too sour at pH 5.6 or less, and not sour enough above 6.4."
  )
  expect tab.is_visible(
    "The tank drains to 40 L, fills to 200 L from a barrel at EC 1.4 and pH 6.0, and mixes, for 20 minutes each. The barrel is ready again 24 hours after draining starts."
  )
}

test "the explanation gives the figures for topping up" {
  tab = open_paused()
  tab.click("How it works")
  expect tab.has_text(css(".explanation"), "to 2000 mL for a nutrient or 1000 mL for acid")
  expect tab.has_text(css(".explanation"), "primes itself with 40 mL of a nutrient or 5 mL of acid")
}
