import ../rules/probes { PerProbe, Reading }

// The water goes from 1.4 to 1.25, and the probe shows 70% of each.
test "the rain narrows a fouled EC probe's gap, and no dose is credited with that" {
  minute = Observation {
    before: Reading { probes: PerProbe { ec: 0.98, ph: 6.0 }, liters: 200.0 },
    after: Reading { probes: PerProbe { ec: 0.875, ph: 6.0 }, liters: 224.0 },
  }

  var drift = Drift(:ec)
  drift.correct(-0.04)
  expect drift.credit_to_dose(minute) == minute.surprise(:ec, drift.gap)
  drift.correct(-0.42)
  expect (minute.surprise(:ec, drift.gap) - drift.credit_to_dose(minute)).is_near(0.045, 0.001)
}

test "small surprises add up to a suspicion, which only a measurement clears" {
  var drift = Drift(:ph)
  for _ in 0..90 { drift.add(0.0025) }
  expect not drift.is_doubted()
  for _ in 0..30 { drift.add(0.0025) }
  expect drift.is_doubted()
  drift.add(-0.2)
  expect drift.is_doubted()
  drift.correct(0.01)
  expect not drift.is_doubted() and drift.gap == 0.01
}

test "a wide gap on the EC probe is excused until enough is firm, and no excuse clears a doubt" {
  var drift = Drift(:ec)
  drift.add(-0.12)
  expect drift.standing == :excused
  drift.correct(-0.045)
  expect drift.standing == :trusted
  drift.add(-0.06)
  expect drift.standing == :doubted

  // None of a gap on the high side is firm.
  drift.correct(0.12)
  drift.add(0.0)
  expect drift.standing == :doubted
}
