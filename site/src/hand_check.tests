import test_tabs { BrowserTab, css, wait }
import ./farm { Farm }
import ./helpers { journal_about, open_paused, play_minutes, skip_hours, text_of, verdict }

with test_tabs

fn check_by_hand(tab: BrowserTab, suspect: Suspect) -> Text {
  tab.click(suspect.hand_check)
  text_of(tab, ".suspect-{suspect.name} .checked")
}

// So far each concentrate has given 60 + 40 + 40 mL, and the acid ten doses of 5 mL and one of 6.
test "on a healthy farm, every check agrees with the controller" {
  tab = open_paused()
  expect Suspect.all.map(suspect => check_by_hand(tab, suspect)) == [
    "09:45 The gauge is dry. All clear, as diagnosed.",
    "09:45 The cup stays dry. All clear, as diagnosed.",
    "09:45 Pen 1.37, probe 1.37. All clear, as diagnosed.",
    "09:45 Pen 6.10, probe 6.09. All clear, as diagnosed.",
    "09:45 Part A 1860 mL, Part B 1860 mL, Acid 944 mL. All clear, as diagnosed.",
  ]
}

test "the cup is ahead of the controller, both when a leak starts and when it stops" {
  tab = open_paused()
  tab.click("Open a leak")
  expect check_by_hand(tab, :leak)
    == "09:45 The cup caught 140 mL in a minute. The controller hadn't found this."
  skip_hours(tab, 1)
  expect check_by_hand(tab, :leak)
    == "10:45 The cup caught 140 mL in a minute. Diagnosis confirmed."
  tab.click("Patch the leak")
  expect check_by_hand(tab, :leak) == "10:45 The cup stays dry. That contradicts the diagnosis."
}

test "the gauge confirms rain" {
  tab = open_paused()
  tab.click("Call a downpour")
  tab.click("Play")
  wait(5.1s)
  expect check_by_hand(tab, :rain)
    == "10:05 The gauge caught 7.5 mm in 10 minutes. Diagnosis confirmed."
}

test "the last of a storm in the gauge isn't rain that the controller missed" {
  tab = open_paused()
  tab.click("Call a downpour")
  play_minutes(tab, 53)
  expect tab.texts(css(".journal .event"))[..3]
    == ["The rain has stopped.", "The water is too weak, at EC 1.20.", "Rain is diluting the tank."]
  expect check_by_hand(tab, :rain)
    == "10:38 The gauge caught 1.5 mm in 10 minutes. All clear, as diagnosed."
}

// After an hour the film adds 0.15.
test "a pen that catches a probe out early convinces the controller" {
  tab = open_paused()
  tab.click("Foul pH probe")
  skip_hours(tab, 1)
  expect check_by_hand(tab, :ph_drift)
    == "10:45 Pen 5.94, probe 6.09. The controller hadn't found this."
  expect verdict(tab) == "The pH probe is drifting"
  expect check_by_hand(tab, :ph_drift) == "10:45 Pen 5.94, probe 6.09. Diagnosis confirmed."
}

// The film adds 0.125, which is the pen's margin, at 10:35. The pen's rounding does the rest.
test "a second dip of the pen can clear a probe whose film is near the margin" {
  tab = open_paused()
  tab.click("Foul pH probe")
  play_minutes(tab, 48)
  expect check_by_hand(tab, :ph_drift)
    == "10:33 Pen 5.93, probe 6.06. The controller hadn't found this."
  expect text_of(tab, ".pump-acid .doing") == "Held: its probe is in doubt"
  play_minutes(tab, 3)
  expect check_by_hand(tab, :ph_drift)
    == "10:36 Pen 5.94, probe 6.06. That contradicts the diagnosis."
  expect journal_about(tab, "trusted") == ["Day 2, 10:36 The pH probe is trusted again."]
  expect verdict(tab) == "Nothing found"
}

test "from a trouble's start until after its end, a check says it was missed only before it's found" {
  set_time_limit(120s)
  (suspect, trouble, minutes) = each(
    (Suspect.rain, Trouble.rain, 45),
    (Suspect.leak, Trouble.leak, 100),
    (Suspect.ec_drift, Trouble.fouled(:ec), 240),
    (Suspect.ph_drift, Trouble.fouled(:ph), 240),
    (Suspect.bottles, Trouble.empty(:acid), 480),
  )

  var farm = Farm(each(0..3)), was_found = false
  farm.run(300)
  farm.cause(trouble)
  for minute in 0..minutes + 60 {
    if minute == minutes { farm.mend(trouble) }
    farm.run(1)
    is_suspected = farm.controller.suspects(trouble)
    was_found = was_found or is_suspected
    outcome = make(suspect, farm.rooftop, farm.controller).outcome
    if was_found { expect outcome != :missed }
    if is_suspected and farm.rooftop.has(trouble) { expect outcome == :confirmed }
  }

  expect was_found
}

test "a check goes from the panel once it's three hours old" {
  tab = open_paused()
  tab.click("Read the gauge")
  skip_hours(tab, 2)
  expect tab.count(css(".checked")) == 1
  skip_hours(tab, 1)
  expect tab.count(css(".checked")) == 0
}
