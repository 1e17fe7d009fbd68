import ../rules/ledger { Dose }
import ../rules/pumps { Pump }

// Follows a dose of 40 mL, which should raise EC by 0.05, and shows `share` of that.
fn see_through(edit firm: FirmGap, pump: Pump, share: F64) {
  var trial = Trial(Dose { pump, ml: 40, at: 0 }, 200.0)
  while trial.minutes() < trial.dose.mixed_at() {
    surprise = share * trial.arriving()
    firm.add_minute(surprise, if trial.is_arriving() { trial.arriving() } else { none })
    trial.add_minute(surprise, false)
  }

  firm.conclude(trial)
}

test "a dose's shortfall counts only as far as its own pump's last one fell short too" {
  var firm = FirmGap(0.0)
  for (pump, share, size) in [
    (Pump.a, 0.4, 0.0),
    (Pump.b, 0.4, 0.0),
    (Pump.a, 0.8, 0.01),
    (Pump.a, 0.6, 0.02),
    (Pump.b, 1.0, 0.02),
  ] {
    see_through(edit firm, pump, share)
    expect firm.size.is_near(size, 0.0001)
  }
}

test "the misses that follow a bottle's last drops don't count against the probe" {
  var firm = FirmGap(0.0)
  for share in [0.4, 0.0, 0.0, 0.0] { see_through(edit firm, :a, share) }
  expect firm.size == 0.0
}

test "a probe that reads high earns no credit against a later film" {
  var firm = FirmGap(0.03)
  for surprise in [0.03, -0.039] { firm.add_minute(surprise, none) }
  expect not firm.is_enough()
  firm.add_minute(-0.002, none)
  expect firm.is_enough()
}
