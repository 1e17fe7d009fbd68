import test_tabs { BrowserTab, css }
import ../helpers { latest_dose, line_points, number_of, open_paused, play_minutes, text_of }

with test_tabs

fn last_height(tab: BrowserTab, selector: Str) -> F64 {
  line_points(tab, selector).last()?.1 else panic("no points")
}

// 5 mL of acid in 206 L should take 0.097 off the pH. The probe's noise is about 0.004.
test "the latest dose is followed as it mixes, and then judged" {
  tab = open_paused()
  expect latest_dose(tab) == "5 mL of Acid at 09:40"
  expect text_of(tab, ".response .badge") == "11 min left"
  expect tab.attribute(css(".elapsed"), "width") == "31.25"
  play_minutes(tab, 11)
  expect text_of(tab, ".response .badge") == "Worked"
  expect tab.texts(css(".figures span")) == ["Expected pH −0.097", "Seen −0.096"]
  expect last_height(tab, ".seen").is_near(last_height(tab, "polyline.hoped"), 5.0)

  // The curves start at 10, and the line to pass is 35% of the way to the expected end.
  way = last_height(tab, "polyline.hoped") - 10.0
  expect number_of(tab, ".pass-mark", "y1").is_near(10.0 + 0.35 * way, 1.0)
}

test "a dose from an empty bottle is drawn far short of what was expected" {
  tab = open_paused()
  tab.click("Empty Part A")
  play_minutes(tab, 11)
  tab.click("Dose 40 mL of Part A")
  play_minutes(tab, 63)
  expect text_of(tab, ".response .badge") == "No effect"
  expect last_height(tab, ".seen") > 70.0 and last_height(tab, "polyline.hoped") < 20.0
}
