// Steps that the page tests share.
import test_tabs { BrowserTab, css, open_tab, wait }

// The page opens on day 2 at 09:45, and stays there until the test moves it on.
pub fn open_paused() -> BrowserTab {
  tab = open_tab("/")
  tab.click("Pause")
  tab
}

pub fn skip_hours(tab: BrowserTab, hours: Int) {
  for _ in 0..hours { tab.click("Skip an hour") }
}

pub fn play_minutes(tab: BrowserTab, minutes: Int) {
  tab.click("Normal")
  wait(250ms * minutes + 125ms)
  tab.click("Pause")
}

// The text of the one element that matches a selector.
pub fn text_of(tab: BrowserTab, selector: Str) -> Text {
  [text] = tab.texts(css(selector)) else panic("{selector} should match just one element")
  text
}

// The number in an attribute, such as a shape's height.
pub fn number_of(tab: BrowserTab, selector: Str, attribute: Str) -> F64 {
  tab.attribute(css(selector), attribute)?.to_float() else panic("{selector} has no {attribute}")
}

// Whether an element has a style of its own, such as "width: 50%".
pub fn has_style(tab: BrowserTab, selector: Str, style: Str) -> Bool {
  tab.attribute(css(selector), "style")?.replace(" ", "").contains(style.replace(" ", "")) == true
}

pub fn verdict(tab: BrowserTab) -> Text { text_of(tab, ".verdict strong") }

pub fn warnings_shown(tab: BrowserTab) -> List<Text> { tab.texts(css(".verdict .bad-water")) }

// The journal's entries that have some words in them, oldest first, each after its time.
pub fn journal_about(tab: BrowserTab, words: Str) -> List<Text> {
  (times, events) = (tab.texts(css(".journal time")), tab.texts(css(".journal .event")))
  List
    .filled_by(times.size, i => "{times[i]} {events[i]}")
    .filter(it => it.contains(words))
    .reversed()
}
