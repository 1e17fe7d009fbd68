import ../rules/pumps { Pump }

fn trial_that_saw(pump: Pump, moved: F64, is_spilling: Bool = false) -> Trial {
  var trial = Trial(Dose { pump, ml: pump.smallest_dose, at: 0 }, 200.0)
  trial.add_minute(moved / 2.0, is_spilling)
  trial.add_minute(moved / 2.0, false)
  while trial.minutes() < trial.dose.mixed_at() { trial.add_minute(0.0, false) }
  trial
}

// The smallest doses should raise EC by 0.05, and lower pH by 0.1.
test "a dose worked if the probe went far enough in the right direction" {
  expect trial_that_saw(:a, each(0.018, 0.05, 0.2)).response() == :worked
  expect trial_that_saw(:acid, -0.036).response() == :worked
}

test "a dose had no effect if the probe stayed put, or went the wrong way" {
  expect trial_that_saw(:b, each(0.017, 0.0, -0.05)).response() == :no_effect
  expect trial_that_saw(:acid, each(-0.034, 0.0, 0.1)).response() == :no_effect
}

test "an overflow spoils the trial of a concentrate, but not of acid" {
  expect trial_that_saw(:a, 0.0, is_spilling: true).response() == :unclear
  expect trial_that_saw(:acid, 0.0, is_spilling: true).response() == :no_effect
}

test "a dose that never came isn't held against the probe" {
  expect trial_that_saw(:a, 0.0).unexplained(0) == 0.0
  expect trial_that_saw(:a, 0.04).unexplained(0).is_near(-0.01, 0.0001)
}

test "what a probe did during a miss counts as drift, but not if the overflow hid the dose" {
  expect trial_that_saw(:a, -0.03).unexplained(0) == -0.03
  expect trial_that_saw(:a, -0.03, is_spilling: true).unexplained(0) == 0.0
}

test "a dose arrives from 4 minutes after it began until 3 before it's judged" {
  (pump, last) = each((Pump.a, 18), (Pump.acid, 13))
  var trial = Trial(Dose { pump, ml: pump.smallest_dose, at: 0 }, 200.0)
  for minute in 0..trial.dose.mixed_at() {
    expect trial.is_arriving() == (4 <= minute < last)
    trial.add_minute(0.0, false)
  }
}
