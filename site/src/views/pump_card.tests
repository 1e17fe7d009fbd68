import test_tabs { css }
import ../helpers { allowances, has_style, open_paused, skip_hours, text_of }

with test_tabs

// Since yesterday morning each concentrate has given 60 + 40 mL, and the acid 8 × 5 + 6.
test "each pump says what it's doing, and what it has used" {
  tab = open_paused()
  expect tab.texts(css(".doing")) == ["Not needed now", "Not needed now", "Mixing, 11 min left"]
  expect allowances(tab)
    == ["100 of 300 mL in 24 hours", "100 of 300 mL in 24 hours", "46 of 80 mL in 24 hours"]
  expect has_style(tab, ".pump-a .bar div", "width: 33%")
    and has_style(tab, ".pump-acid .bar div", "width: 57%")
  expect text_of(tab, "figcaption .mixing") == "Acid is mixing, 11 min left"
}

// The 20 mL that are left wouldn't make the smallest dose. The oldest that counts was at 11:29.
test "a leak runs the pumps up to their limits, and no further" {
  tab = open_paused()
  tab.click("Open a leak")
  skip_hours(tab, 15)
  expect text_of(tab, ".pump-a .doing") == "Held by its daily limit until 11:29"
  expect allowances(tab)[0] == "280 of 300 mL in 24 hours"
  tab.click("Dose 40 mL of Part A")
  expect tab.has_text(css(".toast"), "That would take Part A past 300 mL in 24 hours.")
}
