// Steps that the page tests share.
import test_tabs { BrowserTab, css, open_tab, wait }

// The page opens on day 2 at 09:45, and stays there until the test moves it on.
pub fn open_paused() -> BrowserTab {
  tab = open_tab("/")
  tab.click("Pause")
  tab
}

pub fn skip_hours(tab: BrowserTab, hours: Int) {
  for _ in 0..hours { tab.click("Skip an hour") }
}

pub fn play_minutes(tab: BrowserTab, minutes: Int) {
  tab.click("Normal")
  wait(250ms * minutes + 125ms)
  tab.click("Pause")
}

// The text of the one element that matches a selector.
pub fn text_of(tab: BrowserTab, selector: Str) -> Text {
  [text] = tab.texts(css(selector)) else panic("{selector} should match just one element")
  text
}

// The number in an attribute, such as a shape's height.
pub fn number_of(tab: BrowserTab, selector: Str, attribute: Str) -> F64 {
  tab.attribute(css(selector), attribute)?.to_float() else panic("{selector} has no {attribute}")
}

// Whether an element has a style of its own, such as "width: 50%".
pub fn has_style(tab: BrowserTab, selector: Str, style: Str) -> Bool {
  tab.attribute(css(selector), "style")?.replace(" ", "").contains(style.replace(" ", "")) == true
}

// The points of a line on a chart, from left to right.
pub fn line_points(tab: BrowserTab, selector: Str) -> List<(F64, F64)> {
  text = tab.attribute(css(selector), "points") else panic("no line at {selector}")
  text.split(' ').list().map(point => {
    (x, some(y)) = point.cut(',') else panic("{point} isn't a point")
    (x.to_float() else panic("bad x"), y.to_float() else panic("bad y"))
  })
}

// The farm's clock, such as "Day 2, 09:45".
pub fn day_and_time(tab: BrowserTab) -> Text { text_of(tab, "[role=timer]") }

// The dose on the response chart, such as "5 mL of Acid at 09:40".
pub fn latest_dose(tab: BrowserTab) -> Text {
  text_of(tab, "#response-title").strip_prefix("Latest dose: ") else panic("the title has changed")
}

// Whether a probe's chart reads near a figure that was worked out by hand. Such a figure leaves out
// the sun, the roots and the probe's noise, so the margin is 0.02. The smallest dose moves a probe
// more than twice as far.
pub fn reads_about(tab: BrowserTab, probe: Str, value: F64) -> Bool {
  text_of(tab, ".{probe} .readout-column strong").to_float()?.is_near(value, 0.02) == true
}

// What Part A, Part B and the acid have used of their daily limits.
pub fn allowances(tab: BrowserTab) -> List<Text> { tab.texts(css(".used")) }

// How many misses Part A, Part B and the acid have.
pub fn misses(tab: BrowserTab) -> Text {
  tab.texts(css(".misses")).map(text => text.first_bytes(1)).join(" ")
}

// Weighs the bottles, and expects them to hold these many milliliters.
pub fn expect_weights(tab: BrowserTab, a: Int, b: Int, acid: Int) {
  tab.click("Weigh the bottles")
  expect tab.has_text(
    css(".suspect-bottles .checked"),
    "Part A {a} mL, Part B {b} mL, Acid {acid} mL.",
  )
}

pub fn verdict(tab: BrowserTab) -> Text { text_of(tab, ".verdict strong") }

pub fn warnings_shown(tab: BrowserTab) -> List<Text> { tab.texts(css(".verdict .bad-water")) }

// The journal's entries that have some words in them, oldest first, each after its time.
pub fn journal_about(tab: BrowserTab, words: Str) -> List<Text> {
  (times, events) = (tab.texts(css(".journal time")), tab.texts(css(".journal .event")))
  List
    .filled_by(times.size, i => "{times[i]} {events[i]}")
    .filter(it => it.contains(words))
    .reversed()
}
