// Steps that the page tests share.
import test_tabs { BrowserTab, css, open_tab, wait }

// The page opens on day 2 at 09:45, and stays there until the test moves it on.
pub fn open_paused() -> BrowserTab {
  tab = open_tab("/")
  tab.click("Pause")
  tab
}

pub fn skip_hours(tab: BrowserTab, hours: Int) {
  for _ in 0..hours { tab.click("Skip an hour") }
}

pub fn play_minutes(tab: BrowserTab, minutes: Int) {
  tab.click("Normal")
  wait(250ms * minutes + 125ms)
  tab.click("Pause")
}

// The text of the one element that matches a selector.
pub fn text_of(tab: BrowserTab, selector: Str) -> Text {
  [text] = tab.texts(css(selector)) else panic("{selector} should match just one element")
  text
}

pub fn verdict(tab: BrowserTab) -> Text { text_of(tab, ".verdict strong") }
