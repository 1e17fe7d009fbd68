import test_tabs { BrowserTab, css, wait }
import ./helpers {
  journal_about, latest_dose, open_paused, play_minutes, skip_hours, text_of, verdict,
}

with test_tabs

table fault_behind(headline: Str) -> Str {
  "The tank is leaking"      => "A leak"
  "The EC probe is drifting" => "Fouled EC probe"
  "The pH probe is drifting" => "Fouled pH probe"
  "Part A is locked out"     => "Part A is empty"
  "Part B is locked out"     => "Part B is empty"
  "Acid is locked out"       => "Acid is empty"
  else                       => ""
}

// Lets time pass until the controller blames a fault, and returns the matching answer.
fn wait_for_diagnosis(tab: BrowserTab) -> Text {
  for _ in 0..24 {
    skip_hours(tab, 1)
    expect tab.count(css(".puddle, .slime, .liquid, .plume, .truth, .faulty")) == 0
    answer = fault_behind(verdict(tab))
    if answer != "" { return answer }
  }

  panic("nothing was diagnosed in a day")
}

test "nothing gives a mystery away, and trusting the diagnosis wins it, round after round" {
  set_time_limit(120s)
  tab = open_paused()
  tab.click("Show the truth")
  for _ in 0..4 {
    tab.click("Hide a fault")
    expect tab.is_disabled("Show the truth")
    expect tab.texts(css(".journal .event"))[0] == "Had a fault hidden on the rooftop."
    answer = wait_for_diagnosis(tab)
    tab.click(answer)
    expect text_of(tab, "#reveal-title") == "You're right"
      and text_of(tab, ".fault strong") == answer
    expect tab.has_text(css(".timing"), "The controller suspected it by then.")
    tab.click("Mend it")
    skip_hours(tab, 2)
    expect tab.count(css(".faulty")) == 0 and tab.count(css(".liquid")) == 3
  }
}

test "a wrong answer reveals the fault, which can be left for later" {
  tab = open_paused()
  tab.click("Hide a fault")
  answer = wait_for_diagnosis(tab)
  tab.click(if answer == "A leak" { "Acid is empty" } else { "A leak" })
  expect text_of(tab, "#reveal-title") == "Not this time"
    and text_of(tab, ".fault strong") == answer
  tab.press("escape")
  expect tab.count(css(".faulty")) == 1 and tab.is_focused("Hide a fault")
}

// Plays until a hidden empty bottle has locked its pump out, and gives that answer.
fn solve_an_empty_bottle(tab: BrowserTab) {
  for _ in 0..12 {
    tab.click("Hide a fault")
    answer = wait_for_diagnosis(tab)
    tab.click(answer)
    if answer.ends_with("is empty") { return }
    tab.click("Mend it")
    skip_hours(tab, 2)
  }

  panic("no bottle was emptied in 12 rounds")
}

test "mending a hidden empty bottle resets its pump, and leaving it broken doesn't" {
  set_time_limit(120s)
  (button, locked_out) = each(("Mend it", 0), ("Leave it broken", 1))
  tab = open_paused()
  solve_an_empty_bottle(tab)
  expect tab.count(css(".locked-out")) == 1
  tab.click(button)
  expect tab.count(css(".locked-out")) == locked_out
}

test "a hidden empty bottle's lockout lasts, however long its dialog is left open" {
  set_time_limit(120s)
  tab = open_paused()
  solve_an_empty_bottle(tab)
  wait(24h * 365)
  expect tab.count(css(".locked-out")) == 1 and tab.is_visible("Mend it")
}

test "a mystery counts only its own time and checks" {
  tab = open_paused()
  tab.click("Read the gauge")
  tab.click("Hide a fault")
  tab.click("Read the gauge")
  play_minutes(tab, 5)
  tab.click("A leak")
  expect text_of(tab, ".timing")
    == "You answered after 5 min, with 1 check by hand. The controller didn't suspect it yet."
}

test "every top-up is refused in the same words, whichever fault is hidden" {
  set_time_limit(120s)
  tab = open_paused()
  play_minutes(tab, 11)
  var hidden = Set<Text>()
  while hidden.size < faults.size {
    tab.click("Hide a fault")
    for pump in ["Part A", "Part B", "Acid"] {
      wait(10s)
      expect tab.count(css(".toast")) == 0
      tab.click("Top up {pump}")
      expect text_of(tab, ".toast")
        == "No top-ups during a mystery, since the amount would give it away. ×"
    }

    expect tab.texts(css(".journal .event"))[0] == "Had a fault hidden on the rooftop."
    tab.click("A leak")
    hidden.add(text_of(tab, ".fault strong"))
    tab.click("Leave it broken")
    tab.click(css(".faulty"))
  }

  play_minutes(tab, 1)
  expect journal_about(tab, "Topped").is_empty() and tab.count(css(".unprimed")) == 0
  expect latest_dose(tab) == "5 mL of Acid at 09:40"
}

test "any fault that's really there is a right answer" {
  var farm = Farm(4)
  for fault in [Trouble.leak, :empty(:b)] { farm.cause(fault) }
  played = Mystery { fault: :leak, since: 0 }
  expect faults.filter(guess => played.solve(guess, farm).is_right) == [:leak, :empty(:b)]
}

test "a mystery can't begin until an old diagnosis has cleared" {
  var farm = Farm(4)
  farm.cause(:leak)
  farm.run(60)
  farm.mend(:leak)
  expect not can_begin(farm)
  farm.run(60)
  expect can_begin(farm)
}

test "a mystery can't begin while something is already wrong" {
  tab = open_paused()
  tab.click("Open a leak")
  tab.click("Hide a fault")
  expect tab.has_text(css(".toast"), "First mend what's wrong") and tab.is_visible("Patch the leak")
}
