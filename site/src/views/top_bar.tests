import test_tabs { BrowserTab, css, open_blank_tab }
import ../helpers { day_and_time, skip_hours }

with test_tabs

fn open_on(is_touch: Bool) -> BrowserTab {
  tab = open_blank_tab()
  if is_touch { tab.add_touch_screen() }
  tab.visit("/")
  tab.click("Pause")
  tab
}

// The bar is fixed to the window, so the page's own overflow says nothing about it.
fn expect_bar_to_fit(tab: BrowserTab, width: Int) {
  tab.resize(width, 740)
  boxes = tab.bounding_boxes(css(".time [role=timer], .time button"))
  expect boxes.size == 6
  for i, box in boxes {
    expect 0.0 <= box.x and box.x + box.width <= F64(width)
    expect 0.0 <= box.y and box.y + box.height <= 740.0
    expect not boxes[..i].any(other => box.overlaps(other))
  }

  expect not tab.overflows_horizontally(css(".time, .time [role=timer], .time button"))
}

test "the clock and its controls fit a small phone with a touch screen" {
  set_time_limit(120s)
  tab = open_on(true)
  expect_bar_to_fit(tab, 360)
  skip_hours(tab, 184)
  expect day_and_time(tab) == "Day 10, 01:45"
  for width in [360, 375] { expect_bar_to_fit(tab, width) }
}

// Day 999 is too far to skip to. Its two extra digits take 20 px, so a screen of 340 stands in for
// one of 360 then. The other widths are on each side of a change in the layout.
test "the clock and its controls fit any screen from 360 px up, by touch or mouse" {
  set_time_limit(120s)
  tab = open_on(each(true, false))
  for width in [340, 360, 375, 390, 520, 521, 640, 641, 1000, 1001, 1180, 1181, 1920] {
    expect_bar_to_fit(tab, width)
  }
}
