import test_tabs { BrowserTab, css }
import ../helpers {
  has_style, line_points, number_of, open_paused, play_minutes, skip_hours, text_of,
}

with test_tabs

// Whether a line ends at the right edge, at the height of `value` on a scale from `low` to `high`.
fn ends_at(tab: BrowserTab, selector: Str, value: F64, low: F64, high: F64) -> Bool {
  (x, y) = line_points(tab, selector).last() else return false
  x == 100.0 and y.is_near(100.0 * (high - value) / (high - low), 1.0)
}

test "each chart ends at its own sensor's reading" {
  tab = open_paused()
  expect tab.texts(css(".readout-column strong")) == ["1.37", "6.09", "206"]
  expect ends_at(tab, ".ec .reading", 1.37, 1.1, 1.7)
  expect ends_at(tab, ".ph .reading", 6.09, 5.5, 6.5)
  expect ends_at(tab, ".level .reading", 206.0, 180.0, 240.0)
}

test "the green band covers pH 5.6 to 6.4, and a pen's mark is at what it read" {
  tab = open_paused()
  expect number_of(tab, ".ph .healthy", "y") == 10.0
  expect number_of(tab, ".ph .healthy", "height") == 80.0
  tab.click("Dip the pH pen")  // It reads 6.10, on a scale from 5.5 to 6.5.
  expect has_style(tab, ".pen", "top: 40%") and has_style(tab, ".pen", "left: 100%")
}

test "the charts show yesterday's storm and doses, unless they're cut to six hours" {
  tab = open_paused()
  expect tab.count(css(".level .of-rain")) == 1 and tab.count(css(".of-leak")) == 0
  expect tab.count(css(".ec .dose-mark")) == 4 and tab.count(css(".ph .dose-mark")) == 9
  tab.click("6 hours")
  expect tab.texts(css(".ticks span")) == ["04:00", "05:00", "06:00", "07:00", "08:00", "09:00"]
  expect tab.count(css(".of-rain")) == 0
  expect tab.count(css(".ec .dose-mark")) == 0 and tab.count(css(".ph .dose-mark")) == 2
}

// Three hours of film take 11.25% off the probe's reading, so it shows 1.55 as 1.37.
test "a fouled probe parts from the expected line, which stays near the truth" {
  tab = open_paused()
  tab.click("Foul EC probe")
  skip_hours(tab, 3)
  expect tab.count(css(".truth")) == 0
  tab.click("Show the truth")
  expect text_of(tab, ".ec .readout-column strong") == "1.37"
  expect tab.texts(css(".ec .figure")) == ["expected 1.52", "truly 1.55"]
  expect ends_at(tab, ".ec .reading", 1.372, 1.1, 1.7)
  expect ends_at(tab, ".ec .expected", 1.52, 1.1, 1.7)
  expect ends_at(tab, ".ec .truth", 1.55, 1.1, 1.7)
  expect tab.count(css(".ec .of-drift")) == 1 and tab.count(css(".ph .of-drift")) == 0
}

test "a pen and a cleaning show on the chart at once, even while time is paused" {
  tab = open_paused()
  tab.click("Foul EC probe")
  skip_hours(tab, 3)
  tab.click("Dip the EC pen")
  expect tab.texts(css(".ec .figure")) == ["expected 1.55"]
  tab.click("Clean EC probe")

  // The pen rounded 1.546 up, and the probe has noise.
  expect text_of(tab, ".ec .readout-column strong") == "1.54"
  expect tab.count(css(".ec .pen")) == 1 and tab.count(css(".ph .pen")) == 0
}

// The chart runs from 04:45 to 10:45. The dose was at 09:40, and the leak was found at 09:59.
test "doses and diagnoses are drawn at their own times" {
  tab = open_paused()
  tab.click("Open a leak")
  skip_hours(tab, 1)
  tab.click("6 hours")
  expect has_style(tab, ".ph .dose-mark:last-of-type", "left: 81.94%")
  expect has_style(tab, ".level .of-leak", "left: 86.94%")
  expect has_style(tab, ".level .of-leak", "width: 13.06")
}

// The chart first runs from 04:14 to 10:14, and the change starts at 09:56.
test "each chart marks a change, from when it starts to drain until it has scrolled away" {
  tab = open_paused()
  for button in ["6 hours", "Change the water"] { tab.click(button) }
  expect tab.count(css(".of-change")) == 0
  play_minutes(tab, 29)
  expect tab.count(css(".of-change")) == 3
  expect has_style(tab, ".ec .of-change", "left: 95%")
    and has_style(tab, ".ec .of-change", "width: 5%")
  skip_hours(tab, 3)
  expect has_style(tab, ".ec .of-change", "left: 45%")
    and has_style(tab, ".ec .of-change", "width: 16.67")
  skip_hours(tab, 4)
  expect tab.count(css(".of-change")) == 0 and tab.texts(css(".level .gridline")) == ["200", "220"]
}

// A day's chart has only every fourth minute.
test "the level's chart reaches the bottom of a change's dip, whichever minute that falls on" {
  tab = open_paused()
  play_minutes(tab, each(11..15))
  tab.click("Change the water")
  skip_hours(tab, 2)
  bottom = line_points(tab, ".level .reading").map(point => point.1).max()
  expect bottom?.is_near(100.0 * (240.0 - 40.0) / 240.0, 0.2) == true
  expect tab.texts(css(".level .gridline")) == ["200", "40"]
}

test "pointing at a chart reads it at that time" {
  tab = open_paused()
  skip_hours(tab, 3)
  tab.click("6 hours")
  tab.hover(css(".ph .plot"))
  expect text_of(tab, "#charts-title") == "Readings at 09:45"
  expect tab.texts(css(".readout-column strong")) == ["1.37", "6.09", "206"]
  tab.hover(css("h1"))
  expect text_of(tab, "#charts-title") == "Readings"
}

test "the keyboard can read the charts at an earlier time, and learn what each one measures" {
  tab = open_paused()
  tab.focus("24 hours")
  tab.press("tab")
  expect tab.has_text(css("[role=tooltip]"), "Electrical conductivity")
  for _ in 0..3 { tab.press("tab") }
  tab.press("left")
  expect text_of(tab, "#charts-title") == "Readings at 09:44"
  tab.press("tab")
  expect text_of(tab, "#charts-title") == "Readings"
}

test "wherever the pointer can read the charts, the keyboard reads the same" {
  (span, minutes) = each(("6 hours", 360), ("24 hours", 1440))
  tab = open_paused()
  tab.click("Show the truth")
  tab.click(span)
  width = tab.bounding_box(css(".ph .plot")).width
  for x in [1.0, (width / 3.0).round(), width.floor() - 2.0] {
    tab.point_at(css(".ph .plot"), x, 10.0)
    pointed = tab.texts(css("#charts-title, .readout-column"))
    tab.hover(css("h1"))
    tab.type("Time to read", "{(x / width * F64(minutes)).to_fixed(0)}")
    expect tab.texts(css("#charts-title, .readout-column")) == pointed
  }
}
