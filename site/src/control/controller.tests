fn reading(ec: F64, ph: F64 = 6.0) -> Reading {
  Reading { probes: PerProbe { ec, ph }, liters: 200.0 }
}

// Lets a dose mix. Ten minutes in, the EC probe moves to `ec`.
fn see_through(edit controller: Controller, dose: Dose, ec: F64, is_spilling: Bool = false) {
  controller.begin(dose)
  earlier = controller.reading.probes.ec
  for minute in 0..21 {
    controller.observe(Reading { ..reading(if minute < 10 { earlier } else { ec }), is_spilling })
  }

  expect controller.next_dose(dose.at + 1) is none
  expect controller.conclude(dose.mixed_at() - 1) is none
  expect controller.conclude(dose.mixed_at())?.dose == dose
}

test "Part B follows a dose of Part A that worked" {
  var controller = Controller(reading(1.27))
  expect controller.next_dose(0) == Dose { pump: :a, ml: 52, at: 0 }
  see_through(edit controller, Dose { pump: :a, ml: 52, at: 0 }, 1.335)
  expect controller.next_dose(21) == Dose { pump: :b, ml: 52, at: 21 }
}

test "Part A is tried three times, and then both concentrates stop" {
  var controller = Controller(reading(1.0))
  for at in [0, 21, 42] {
    dose = Dose { pump: :a, ml: 60, at }
    expect controller.next_dose(at) == dose
    see_through(edit controller, dose, 1.0)
  }

  expect controller.diagnosis() == [:empty(:a)]
  expect controller.plan(:b, 63) == :hold(:partner_locked_out)
  expect controller.next_dose(63) is none
}

test "a dose that the overflow hid neither adds a miss nor clears one, but one that worked clears it" {
  var controller = Controller(reading(1.0))
  see_through(edit controller, Dose { pump: :a, ml: 40, at: 0 }, 1.0)
  expect controller.ledger.misses.a == 1
  see_through(edit controller, Dose { pump: :a, ml: 40, at: 21 }, 1.0, is_spilling: true)
  expect controller.ledger.misses.a == 1
  for _ in 0..10 { controller.observe(reading(1.0)) }
  see_through(edit controller, Dose { pump: :a, ml: 40, at: 52 }, 1.05)
  expect controller.ledger.misses.a == 0
}

test "Part B matches a dose of Part A that the overflow hid, but not one that missed" {
  var hidden = Controller(reading(1.4)), missed = Controller(reading(1.4))
  see_through(edit hidden, Dose { pump: :a, ml: 52, at: 0 }, 1.4, is_spilling: true)
  see_through(edit missed, Dose { pump: :a, ml: 52, at: 0 }, 1.4)
  for _ in 0..10 { hidden.observe(reading(1.4)) }
  expect hidden.next_dose(31) == Dose { pump: :b, ml: 52, at: 31 }
  expect missed.next_dose(21) == Dose { pump: :a, ml: 40, at: 21 }
}

test "Part B's lockout holds Part A too, but not the acid" {
  var controller = Controller(reading(1.0))
  for at in [0, 21, 42] {
    see_through(edit controller, Dose { pump: :b, ml: 40, at }, 1.0)
  }

  expect controller.plan(:a, 63) == :hold(:partner_locked_out) and controller.next_dose(63) is none
  controller.observe(reading(1.0, ph: 6.14))
  expect controller.next_dose(64) == Dose { pump: :acid, ml: 7, at: 64 }
}

// In the lowest water that the valve allows, 10 mL of acid should lower the pH by 0.21.
test "the last drops of acid don't get the pH probe doubted, however few they are" {
  drop = 4.0 * F64(each(0..=10)) / 188.0
  var controller = Controller(Reading { ..reading(1.4, ph: 6.3), liters: 188.0 })
  controller.begin(Dose { pump: :acid, ml: 10, at: 0 })
  for minute in 0..16 {
    controller.observe(Reading {
      ..reading(1.4, ph: if minute < 8 { 6.3 } else { 6.3 - drop }),
      liters: 188.0,
    })
  }

  expect controller.conclude(16) is not none and controller.diagnosis().is_empty()
}

test "a probe that's in doubt holds its own pumps, and no others" {
  var doubts_ph = Controller(reading(1.0, ph: 7.0)), doubts_ec = Controller(reading(1.0, ph: 7.0))
  doubts_ph.hear_measurement(:ph, 6.0)
  doubts_ec.hear_measurement(:ec, 1.4)
  held = Plan.hold(:probe_suspected)
  expect Pump.all.map(pump => doubts_ph.plan(pump, 0)) == [:dose(60), :hold(:partner_first), held]
  expect Pump.all.map(pump => doubts_ec.plan(pump, 0)) == [held, held, :dose(10)]
}

fn outcome_at(water: Reading, pump: Pump, is_doubted: Bool) -> Text {
  var controller = Controller(water)
  for probe in Probe.all {
    if is_doubted { controller.hear_measurement(probe, probe.target) }
  }

  expect controller.diagnosis().size == (if is_doubted { 2 } else { 0 })
  controller.begin(Dose { pump, ml: pump.smallest_dose, at: 0 }) catch why { return why.name }
  "given"
}

test "a dose is refused from the very edge of its own probe's range, whether or not that's in doubt" {
  is_doubted = each(true, false)
  expect Pump.all.map(pump => outcome_at(reading(1.6, ph: 5.601), pump, is_doubted))
    == ["too_strong", "too_strong", "given"]
  expect Pump.all.map(pump => outcome_at(reading(1.599, ph: 5.6), pump, is_doubted))
    == ["given", "given", "too_sour"]
}

test "acid goes before the concentrates" {
  expect Controller(reading(1.0, ph: 6.14)).next_dose(0) == Dose { pump: :acid, ml: 7, at: 0 }
}

test "a measurement that disagrees with a probe stops its pumps until it's cleaned" {
  var controller = Controller(reading(1.3))
  controller.hear_measurement(:ec, 1.4)
  expect controller.diagnosis() == [:fouled(:ec)] and controller.next_dose(0) is none
  expect controller.expected(:ec).is_near(1.4, 0.0001)
  controller.hear_of_cleaning(:ec, 1.4)
  controller.observe(reading(1.4))
  expect controller.diagnosis().is_empty() and controller.expected(:ec).is_near(1.4, 0.001)
}

// Takes in a reading of one probe, and has a pen agree so that its jump isn't taken for drift.
fn warnings_at(edit controller: Controller, probe: Probe, value: F64) -> List<Warning> {
  var water = reading(1.4)
  water.probes.of(probe) = value
  controller.observe(water)
  controller.hear_measurement(probe, value)
  controller.warnings
}

test "a warning starts at the edge of the range, and ends 0.02 inside it" {
  (warning, good, bad, nearly_over, over) = each(
    (Warning.too_weak, 1.2, 1.199, 1.219, 1.22),
    (Warning.too_strong, 1.599, 1.6, 1.581, 1.58),
    (Warning.too_sour, 5.601, 5.6, 5.619, 5.62),
    (Warning.not_sour_enough, 6.4, 6.401, 6.381, 6.38),
  )

  var controller = Controller(reading(1.4))
  expect warnings_at(edit controller, warning.probe, good).is_empty()
  for value in [bad, good, nearly_over] {
    expect warnings_at(edit controller, warning.probe, value) == [warning]
  }

  for value in [over, nearly_over, good] {
    expect warnings_at(edit controller, warning.probe, value).is_empty()
  }
}

test "a doubt silences only its own probe's warning, which then has to start afresh" {
  var controller = Controller(reading(1.19, ph: 6.5))
  controller.observe(reading(1.21, ph: 6.5))
  expect controller.warnings == [:too_weak, :not_sour_enough]
  controller.hear_measurement(:ec, 1.4)
  expect controller.warnings == [:not_sour_enough]
  controller.hear_measurement(:ec, 1.21)
  expect controller.diagnosis().is_empty() and controller.warnings == [:not_sour_enough]
  controller.hear_of_cleaning(:ec, 1.7)
  expect controller.warnings == [:too_strong, :not_sour_enough]
}

test "a change holds every pump that isn't locked out, and is the reason for every refusal" {
  var controller = Controller(reading(1.0))
  for at in [0, 21, 42] {
    see_through(edit controller, Dose { pump: :b, ml: 40, at }, 1.0)
  }

  controller.observe(Reading { ..reading(1.7, ph: 5.5), is_spilling: true })
  controller.book_change(64)
  held = Plan.hold(:changing_water)
  expect Pump.all.map(pump => controller.plan(pump, 123)) == [held, :hold(:locked_out), held]
  for pump in Pump.all {
    expect controller.begin(Dose {
      pump,
      ml: pump.smallest_dose,
      at: 123,
    }) fails Refusal.changing_water

    expect controller.plan(pump, 124) != held
  }
}

test "after a change, neither concentrate matches what its partner gave before it" {
  var controller = Controller(reading(1.4))
  see_through(edit controller, Dose { pump: each(Pump.a, Pump.b), ml: 40, at: 0 }, 1.45)
  expect controller.next_dose(21) is not none
  controller.book_change(21)
  controller.finish_change()
  expect controller.next_dose(81) is none
}

test "a doubt that's raised as a dose is judged withdraws a warning for good" {
  var controller = Controller(reading(1.4, ph: 6.5))
  controller.begin(Dose { pump: :acid, ml: 5, at: 0 })

  // The dose misses, and the probe strays by more than 0.25 while it's arriving.
  for minute in 0..16 {
    controller.observe(reading(1.4, ph: if minute < 8 { 6.5 } else { 6.8 }))
  }

  expect controller.warnings == [:not_sour_enough]
  expect controller.conclude(16)?.response() == :no_effect
  expect controller.diagnosis() == [:fouled(:ph)] and controller.warnings.is_empty()
  controller.hear_of_cleaning(:ph, 6.39)
  expect controller.warnings.is_empty()
}
