import test_tabs { css }
import ../helpers { open_paused, skip_hours }

with test_tabs

// The leak's 0.14 L a minute takes about 14 minutes to pass 4 L an hour over half an hour.
test "the journal sets what the grower did beside what the controller found, newest first" {
  tab = open_paused()
  tab.click("Open a leak")
  skip_hours(tab, 1)
  tab.click("Hold a cup under")
  tab.click("Patch the leak")
  expect tab.texts(css(".journal .event")) == [
    "Patched the leak.",
    "The cup caught 140 mL in a minute. Diagnosis confirmed.",
    "The tank is leaking.",
    "Opened a leak.",
    "The rain has stopped.",
    "Rain is diluting the tank.",
  ]
  expect tab.texts(css(".journal .badge"))[..4] == ["You", "You", "Controller", "You"]
  expect tab.texts(css(".journal time"))[1..4] == ["Day 2, 10:45", "Day 2, 09:59", "Day 2, 09:45"]
}

test "the table has each dose once it has been judged, newest first" {
  tab = open_paused()
  tab.click("Doses")
  expect tab.texts(css("tbody td"))[..3] == ["Day 2, 06:54", "Acid", "5"]
  skip_hours(tab, 1)
  expect tab.texts(css("tbody td"))[..6]
    == ["Day 2, 09:40", "Acid", "5", "pH −0.097", "−0.096", "Worked"]
}

test "the explanation gives the real limits" {
  tab = open_paused()
  tab.click("How it works")
  expect tab.is_visible(
    "In any 24 hours, a nutrient pump gives at most 300 mL, and the acid pump 80 mL."
  )
  expect tab.is_visible(
    "No nutrient goes in while water is going down the overflow, which would hide the dose."
  )
  expect tab.is_visible(
    "No acid goes in at a reading of pH 5.6 or less, and no nutrient at EC 1.6 or more, even if the probe is in doubt. The water is already too sour or too strong."
  )
}
