import test_tabs { BrowserTab, css, open_blank_tab }
import ../helpers { skip_hours, text_of }

with test_tabs

fn open_on(is_touch: Bool) -> BrowserTab {
  tab = open_blank_tab()
  if is_touch { tab.add_touch_screen() }
  tab.visit("/")
  tab.click("Pause")
  tab
}

// The bar is fixed to the window, so the page's own overflow says nothing about it.
fn expect_bar_to_fit(tab: BrowserTab, width: Int) {
  tab.resize(width, 740)
  boxes = tab.bounding_boxes(css(".time [role=timer], .time button"))
  expect boxes.size == 6
  for i, box in boxes {
    expect 0.0 <= box.x and box.x + box.width <= F64(width)
    expect 0.0 <= box.y and box.y + box.height <= 740.0
    expect not boxes[..i].any(other => box.overlaps(other))
  }

  expect not tab.overflows_horizontally(css(".time, .time [role=timer], .time button"))
}

test "the clock and its controls fit a small phone with a touch screen" {
  set_time_limit(120s)
  tab = open_on(true)
  expect_bar_to_fit(tab, 360)
  skip_hours(tab, 184)
  expect text_of(tab, "[role=timer]") == "Day 10, 01:45"
  for width in [360, 375] { expect_bar_to_fit(tab, width) }
}
