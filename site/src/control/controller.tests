fn reading(ec: F64, ph: F64 = 6.0) -> Reading {
  Reading { probes: PerProbe { ec, ph }, liters: 200.0 }
}

// Lets a dose mix while the EC probe shows `ec`.
fn see_through(edit controller: Controller, dose: Dose, ec: F64, is_spilling: Bool = false) {
  controller.begin(dose)
  controller.observe(Reading { ..reading(ec), is_spilling })
  expect controller.next_dose(dose.at + 1) is none
  expect controller.conclude(dose.mixed_at() - 1) is none
  expect controller.conclude(dose.mixed_at())?.dose == dose
}

test "Part B follows a dose of Part A that worked" {
  var controller = Controller(reading(1.27))
  expect controller.next_dose(0) == Dose { pump: :a, ml: 52, at: 0 }
  see_through(edit controller, Dose { pump: :a, ml: 52, at: 0 }, 1.335)
  expect controller.next_dose(21) == Dose { pump: :b, ml: 52, at: 21 }
}

test "Part A is tried three times, and then both concentrates stop" {
  var controller = Controller(reading(1.0))
  for at in [0, 21, 42] {
    dose = Dose { pump: :a, ml: 60, at }
    expect controller.next_dose(at) == dose
    see_through(edit controller, dose, 1.0)
  }

  expect controller.diagnosis() == [:empty(:a)]
  expect controller.plan(:b, 63) == :hold(:partner_locked_out)
  expect controller.next_dose(63) is none
}

test "a dose that the overflow hid neither adds a miss nor clears one, but one that worked clears it" {
  var controller = Controller(reading(1.0))
  see_through(edit controller, Dose { pump: :a, ml: 40, at: 0 }, 1.0)
  expect controller.ledger.misses.a == 1
  see_through(edit controller, Dose { pump: :a, ml: 40, at: 21 }, 1.0, is_spilling: true)
  expect controller.ledger.misses.a == 1
  see_through(edit controller, Dose { pump: :a, ml: 40, at: 42 }, 1.05)
  expect controller.ledger.misses.a == 0
}

test "acid goes before nutrients" {
  expect Controller(reading(1.0, ph: 6.14)).next_dose(0) == Dose { pump: :acid, ml: 7, at: 0 }
}

test "a measurement that disagrees with a probe stops its pumps until it's cleaned" {
  var controller = Controller(reading(1.3))
  controller.hear_measurement(:ec, 1.4)
  expect controller.diagnosis() == [:fouled(:ec)] and controller.next_dose(0) is none
  expect controller.expected(:ec).is_near(1.4, 0.0001)
  controller.hear_of_cleaning(:ec, 1.4)
  controller.observe(reading(1.4))
  expect controller.diagnosis().is_empty() and controller.expected(:ec).is_near(1.4, 0.001)
}
