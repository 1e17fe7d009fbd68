import test_tabs { css, open_tab, wait }
import ./helpers {
  day_and_time, number_of, open_paused, play_minutes, skip_hours, text_of, verdict,
}

with test_tabs

// A newcomer takes a moment to pause, and the page opens at four minutes a second.
test "the README's example runs as shown" {
  tab = open_paused()
  play_minutes(tab, each(0, 10, 60))
  for button in ["Open a leak", "Skip an hour"] { tab.click(button) }
  expect verdict(tab) == "The tank is leaking"
  tab.click("Hold a cup under")
  expect tab.has_text(css(".checked"), "The cup caught 140 mL in a minute. Diagnosis confirmed.")
  for button in ["Patch the leak", "Skip an hour"] { tab.click(button) }
  expect verdict(tab) == "Nothing found"
}

test "time stands still while paused, and runs at the speed that's chosen" {
  tab = open_paused()
  wait(5s)
  expect day_and_time(tab) == "Day 2, 09:45"
  tab.click("Play")
  wait(2.1s)
  expect day_and_time(tab) == "Day 2, 09:53"
  tab.click("Pause")
  tab.click("Slow")
  wait(3.5s)
  expect day_and_time(tab) == "Day 2, 09:56"
}

test "the fast speed runs half an hour a second" {
  tab = open_paused()
  tab.click("Fast")
  wait(2.05s)
  expect day_and_time(tab) is "Day 2, 10:45" | "Day 2, 10:46"
}

test "skipping ahead brings the night, and then the next day" {
  tab = open_paused()
  expect tab.count(css(".sun")) == 1 and tab.count(css(".moon")) == 0
  skip_hours(tab, 15)
  expect day_and_time(tab) == "Day 3, 00:45"
  expect tab.count(css(".sun")) == 0 and tab.count(css(".moon")) == 1
}

test "the picture opens on a sunny morning, with acid spreading through the tank" {
  tab = open_paused()
  expect tab.texts(css(".weather, .crop")) == ["Sunny", "The lettuce is thriving"]
  expect tab.texts(css(".readout")) == ["1.37", "6.09"] and text_of(tab, ".volume") == "206 L"
  expect tab.count(css(".plume")) == 1 and tab.count(css(".plume.pump-acid")) == 1
  skip_hours(tab, 1)
  expect tab.count(css(".plume")) == 0
}

test "the lettuce yellows and then wilts, once Part A has run out" {
  tab = open_paused()
  tab.click("Empty Part A")
  for (hours, time, state) in [
    (30, "15:45", "thriving"), (1, "16:45", "yellowing"), (6, "22:45", "yellowing"),
    (1, "23:45", "wilting"),
  ] {
    skip_hours(tab, hours)
    expect day_and_time(tab) == "Day 3, {time}"
      and text_of(tab, ".crop") == "The lettuce is {state}"
  }
}

// A liter is 0.55 units tall above the floor at 318, and a full bottle is 60.
test "the picture draws the tank and each bottle at its own level" {
  tab = open_paused()
  tab.click("Empty Part B")
  expect number_of(tab, ".water", "y").is_near(318.0 - 0.55 * 206.0, 0.4)
  expect ["a", "b", "acid"].map(pump => number_of(tab, ".pump-{pump} .liquid", "height"))
    == [55.0, 0.0, 56.0]
}

// A full barrel is 88 units deep.
test "the picture shows the water leaving, and then arriving from the barrel" {
  tab = open_paused()
  tab.click("Change the water")
  for (minutes, leaving, arriving, depth) in [
    (10, 0, 0, 88.0), (1, 1, 0, 88.0), (20, 0, 1, 88.0), (15, 0, 1, 22.0), (5, 0, 0, 0.0),
  ] {
    play_minutes(tab, minutes)
    expect tab.count(css(".leaving")) == leaving and tab.count(css(".arriving")) == arriving
    expect number_of(tab, ".ready-mixed", "height") == depth
  }

  expect text_of(tab, "figcaption .stage") == "Mixing the new water, 20 min left"
  skip_hours(tab, 24)
  expect number_of(tab, ".ready-mixed", "height") == 88.0 and tab.count(css(".stage")) == 0
}

test "two warnings and each stage of a change fit a small phone" {
  set_time_limit(120s)
  tab = open_paused()
  tab.resize(360, 740)
  for button in ["Open a leak", "Empty Acid"] { tab.click(button) }
  skip_hours(tab, 16)
  expect tab.count(css(".bad-water")) == 2
  for _ in 0..4 {
    tab.click("Change the water")
    for part in ["html", ".verdict", ".changing", "figcaption", ".pump-card.pump-a"] {
      expect not tab.overflows_horizontally(css(part))
    }

    play_minutes(tab, 20)
  }
}

test "the cards fit a small phone, with every button and a priming that waits" {
  set_time_limit(120s)
  tab = open_paused()
  tab.resize(360, 740)
  tab.click("Empty Acid")
  skip_hours(tab, 3)
  for button in ["Change the water", "Top up Part A", "Top up Acid"] { tab.click(button) }
  expect tab.count(css(".unprimed")) == 2 and tab.count(css(".pump-card.pump-acid button")) == 3
  for part in ["html", ".pump-card.pump-a", ".pump-card.pump-b", ".pump-card.pump-acid"] {
    expect not tab.overflows_horizontally(css(part))
  }
}

test "the page fits a small phone, even with everything wrong" {
  set_time_limit(120s)
  tab = open_paused()
  tab.resize(360, 740)
  for button in ["Open a leak", "Foul EC probe", "Empty Acid"] { tab.click(button) }
  skip_hours(tab, 3)
  tab.click("Weigh the bottles")
  for part in ["html", ".time", ".mischief", ".diagnosis"] {
    expect not tab.overflows_horizontally(css(part))
  }
}

// A fresh farm would renew every allowance and end every lockout, and no claim can rule that out.
test "no control starts the farm afresh" {
  set_time_limit(120s)
  tab = open_paused()
  skip_hours(tab, 1)
  used = tab.texts(css(".used"))
  for button in [
    "Open a leak", "Patch the leak", "Foul EC probe", "Clean EC probe", "Empty Acid", "Refill Acid",
    "Call a downpour", "Change the water", "Top up Part A", "Dip the pH pen", "Show the truth",
    "6 hours", "How it works", "Fast", "Pause", "Hide a fault", "A leak", "Mend it", "Hide a fault",
    "A leak", "Leave it broken",
  ] {
    tab.click(button)
    expect day_and_time(tab) == "Day 2, 10:45" and tab.texts(css(".used")) == used
  }
}

test "the keyboard can reach every tooltip" {
  tab = open_paused()
  for button in ["Journal", "Doses", "How it works", "Hide a fault", "A leak"] {
    tab.click(button)
    expect tab.count(css("[data-tip]")) > 0
    expect tab.count(css("[data-tip]:not(button, [tabindex='0'])")) == 0
  }
}

test "no run of clicks breaks the page" {
  set_time_limit(120s)
  tab = open_tab("/")
  tab.set_frame_rate(4)
  tab.run_random_steps(60)
}
