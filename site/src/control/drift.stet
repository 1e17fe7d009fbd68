// Finds a drifting probe. Every minute its reading is compared with what the weather, the valve and
// the barrel should have done, and the surprises are added up. Noise cancels out, but drift
// doesn't.
import ../rules/probes { PerProbe, Probe, Reading }
import ./observation { Observation }

// The smallest gap that counts as drift.
pub table threshold(probe: Probe) -> F64 {
  :ec => 0.1
  :ph => 0.25
}

// A measurement by hand is surer than the sums, so half the gap is enough.
table measured_threshold(probe: Probe) -> F64 {
  :ec => 0.05
  :ph => 0.125
}

pub fn is_off(probe: Probe, measured_gap: F64) -> Bool {
  measured_gap.abs() >= measured_threshold(probe)
}

expect is_off(:ec, -0.05) and not is_off(:ec, 0.049)
expect is_off(:ph, 0.125) and not is_off(:ph, -0.124)

// A small gap fades over this long, or the handbook's own errors would add up to a false alarm.
pub const fading_minutes = 720.0

pub type Drift {
  pub readonly probe: Probe,
  // How much higher the probe is thought to read than the truth.
  pub readonly gap: F64 = 0.0,
  // This stays true until the probe is cleaned, or a measurement by hand clears it.
  pub readonly is_suspected: Bool = false,
}

pub fn Drift.new(probe: Probe) -> Drift { Drift { probe } }

// Whether the gap is enough for a doubt, if nothing else could explain it.
pub fn Drift.is_wide(self) -> Bool { @gap.abs() >= threshold(@probe) }

// How much of a minute's surprise is put down to a dose that's arriving. Two things could pass for
// its effect even if its bottle was empty, so they're left for the gap. One is a leak that's only
// assumed. The other is that a fouled EC probe reads a share of the truth, so its gap narrows as
// rain dilutes the water.
pub fn Drift.credit_to_dose(self, minute: Observation) -> F64 {
  measured = minute.without_assumed_leak()
  may_narrow = @probe == :ec and (@is_suspected or @is_wide())
  if may_narrow { measured.surprise_at_face_value(@probe) } else { measured.surprise(@probe, @gap) }
}

pub fn Drift.add(edit self, surprise: F64, is_excused: Bool) {
  if not @is_suspected { @gap -= @gap / fading_minutes }
  @gap += surprise
  if @is_wide() and not is_excused { @is_suspected = true }
}

// A gap that was measured replaces the one that was worked out.
pub fn Drift.correct(edit self, measured_gap: F64) {
  @gap = measured_gap
  @is_suspected = is_off(@probe, measured_gap)
}

// The water goes from 1.4 to 1.25, and the probe shows 70% of each.
test "the rain narrows a fouled EC probe's gap, and no dose is credited with that" {
  minute = Observation {
    before: Reading { probes: PerProbe { ec: 0.98, ph: 6.0 }, liters: 200.0 },
    after: Reading { probes: PerProbe { ec: 0.875, ph: 6.0 }, liters: 224.0 },
  }

  var drift = Drift(:ec)
  drift.correct(-0.04)
  expect drift.credit_to_dose(minute) == minute.surprise(:ec, drift.gap)
  drift.correct(-0.42)
  expect (minute.surprise(:ec, drift.gap) - drift.credit_to_dose(minute)).is_near(0.045, 0.001)
}

test "small surprises add up to a suspicion, which only a measurement clears" {
  var drift = Drift(:ph)
  for _ in 0..90 { drift.add(0.0025, false) }
  expect not drift.is_suspected
  for _ in 0..30 { drift.add(0.0025, false) }
  expect drift.is_suspected
  drift.add(-0.2, true)
  expect drift.is_suspected
  drift.correct(0.01)
  expect not drift.is_suspected and drift.gap == 0.01
}
