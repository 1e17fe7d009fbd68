// A top-up fills a bottle, and its pump then primes as soon as it may.
import test_tabs { css }
import ../helpers {
  allowances, day_and_time, expect_weights, journal_about, latest_dose, open_paused, play_minutes,
  reads_about, skip_hours, text_of, verdict,
}

with test_tabs

test "a top-up fills Part A and primes its pump, which Part B then matches" {
  tab = open_paused()
  play_minutes(tab, 11)
  tab.click("Top up Part A")
  expect text_of(tab, ".toast")
    .contains("You poured 140 mL into the Part A bottle. Its pump is priming.")
  expect latest_dose(tab) == "40 mL of Part A at 09:56" and tab.count(css(".unprimed")) == 0
  expect allowances(tab)[0] == "140 of 300 mL in 24 hours"
  expect_weights(tab, 1960, 1860, 944)
  play_minutes(tab, 21)
  expect reads_about(tab, "ec", 1.43) and latest_dose(tab) == "40 mL of Part B at 10:17"
  skip_hours(tab, 1)

  // The journal would have any other verdict.
  expect verdict(tab) == "Nothing found"
  expect journal_about(tab, "Day 2") == [
    "Day 2, 09:56 Topped up the Part A bottle with 140 mL.",
    "Day 2, 09:56 Primed the Part A pump with 40 mL.",
    "Day 2, 09:56 Part A 1960 mL, Part B 1860 mL, Acid 944 mL. All clear, as diagnosed.",
  ]
}

test "a top-up leaves the other bottles alone, and works on an empty one" {
  tab = open_paused()
  tab.click("Empty Part B")
  play_minutes(tab, 11)
  tab.click("Top up Part B")
  expect tab.has_text(css(".toast"), "You poured 2000 mL into the Part B bottle.")
  expect_weights(tab, 1860, 1960, 944)
  expect tab.is_visible("Empty Part B") and not tab.is_visible("Refill Part B")
}

test "the acid's priming isn't taken for drift" {
  tab = open_paused()
  skip_hours(tab, 1)
  tab.click("Top up Acid")
  expect tab.has_text(css(".toast"), "You poured 56 mL into the Acid bottle.")
  expect_weights(tab, 1860, 1860, 995)
  for _ in 0..4 {
    play_minutes(tab, 4)
    expect text_of(tab, ".suspect-ph_drift .evidence")
      == "The probe follows the weather and the doses."
  }

  expect day_and_time(tab) == "Day 2, 11:01" and reads_about(tab, "ph", 5.98)
}

test "Part A matches the priming of Part B" {
  set_time_limit(120s)
  tab = open_paused()
  skip_hours(tab, 72)
  tab.click("Top up Part B")
  expect tab.has_text(css(".toast"), "You poured 464 mL into the Part B bottle.")
  expect_weights(tab, 1536, 1960, 815)
  play_minutes(tab, 21)
  expect day_and_time(tab) == "Day 5, 10:06" and latest_dose(tab) == "40 mL of Part A at 10:06"
}

test "a refill doesn't prime, and a full bottle takes no top-up" {
  tab = open_paused()
  play_minutes(tab, 11)
  for button in ["Empty Part A", "Refill Part A", "Top up Part A"] { tab.click(button) }
  expect tab.has_text(css(".toast"), "The Part A bottle is already full.")
  play_minutes(tab, 21)
  expect journal_about(tab, "Topped").is_empty() and journal_about(tab, "Primed").is_empty()
  expect_weights(tab, 2000, 1860, 944)
  expect latest_dose(tab) == "5 mL of Acid at 09:40"
}

test "primings wait for a dose to mix and take turns, and two concentrates match each other" {
  tab = open_paused()
  for pump in ["Part B", "Part A", "Acid"] { tab.click("Top up {pump}") }
  expect tab.has_text(
    css(".toast"),
    "You poured 56 mL into the Acid bottle. Its pump has to wait to prime.",
  )
  expect_weights(tab, 2000, 2000, 1000)
  expect text_of(tab, ".pump-a .unprimed")
    == "Waiting to prime with 40 mL. Acid is still mixing, so nothing can go in before 09:56."
  skip_hours(tab, 2)
  expect journal_about(tab, "Primed") == [
    "Day 2, 09:56 Primed the Part B pump with 40 mL.",
    "Day 2, 10:17 Primed the Part A pump with 40 mL.",
    "Day 2, 10:38 Primed the Acid pump with 5 mL.",
  ]
  expect_weights(tab, 1960, 1960, 995)
  expect tab.count(css(".unprimed")) == 0
}

test "a locked-out pump's bottle can be topped up, but it primes only after a reset" {
  tab = open_paused()
  tab.click("Empty Acid")
  skip_hours(tab, 3)
  tab.click("Top up Acid")
  skip_hours(tab, 1)
  expect verdict(tab) == "Acid is locked out" and journal_about(tab, "Primed").is_empty()
  expect text_of(tab, ".unprimed")
    == "Waiting to prime with 5 mL. Acid is locked out until you reset it."
  tab.click("Reset the Acid pump")
  expect text_of(tab, ".unprimed") == "Waiting to prime with 5 mL."
  play_minutes(tab, 1)
  expect journal_about(tab, "Primed") == ["Day 2, 13:46 Primed the Acid pump with 5 mL."]
}

test "a second press tops up what the first priming took, and primes again" {
  tab = open_paused()
  play_minutes(tab, 11)
  for ml in [140, 40] {
    tab.click("Top up Part A")
    expect tab.has_text(css(".toast"), "You poured {ml} mL into the Part A bottle.")
  }

  skip_hours(tab, 1)
  expect journal_about(tab, "Primed") == [
    "Day 2, 09:56 Primed the Part A pump with 40 mL.",
    "Day 2, 10:17 Primed the Part A pump with 40 mL.",
  ]
  expect day_and_time(tab) == "Day 2, 10:56" and latest_dose(tab) == "60 mL of Part B at 10:38"
}

test "a priming that a reset frees waits for the next minute, so a top-up before then goes first" {
  tab = open_paused()
  tab.click("Empty Acid")
  skip_hours(tab, 3)
  for button in ["Top up Acid", "Reset the Acid pump", "Top up Part A"] { tab.click(button) }
  skip_hours(tab, 1)
  expect journal_about(tab, "Primed") == [
    "Day 2, 12:45 Primed the Part A pump with 40 mL.",
    "Day 2, 13:06 Primed the Acid pump with 5 mL.",
  ]
}
