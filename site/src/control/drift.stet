// Finds a drifting probe. Every minute its reading is compared with what the weather, the valve and
// the barrel should have done, and the surprises are added up. Noise cancels out, but drift
// doesn't.
import ../rules/handbook
import ../rules/probes { PerProbe, Probe, Reading }
import ../rules/water_change

// The smallest gap that counts as drift.
pub table threshold(probe: Probe) -> F64 {
  :ec => 0.1
  :ph => 0.25
}

// A measurement by hand is surer than the sums, so half the gap is enough.
table measured_threshold(probe: Probe) -> F64 {
  :ec => 0.05
  :ph => 0.125
}

pub fn is_off(probe: Probe, measured_gap: F64) -> Bool {
  measured_gap.abs() >= measured_threshold(probe)
}

expect is_off(:ec, -0.05) and not is_off(:ec, 0.049)
expect is_off(:ph, 0.125) and not is_off(:ph, -0.124)

// A small gap fades over this long, or the handbook's own errors would add up to a false alarm.
pub const fading_minutes = 720.0

pub type Drift {
  pub readonly probe: Probe,
  // How much higher the probe is thought to read than the truth.
  pub readonly gap: F64 = 0.0,
  // This stays true until the probe is cleaned, or a measurement by hand clears it.
  pub readonly is_suspected: Bool = false,
}

pub fn Drift.new(probe: Probe) -> Drift { Drift { probe } }

// Whether the gap is enough for a doubt, if nothing else could explain it.
pub fn Drift.is_wide(self) -> Bool { @gap.abs() >= threshold(@probe) }

// How much further the probe moved in a minute than it should have, leaving doses aside.
pub fn Drift.surprise(self, before: Reading, after: Reading, leaked: F64) -> F64 {
  believed = before.probes.of(@probe) - @gap
  moved = after.probes.of(@probe) - before.probes.of(@probe)
  match @probe {
    // Nobody knows how much salt goes down the overflow, so any change is taken at its word.
    :ec if after.is_spilling => 0.0
    :ec => moved - (next_ec(believed, before, after, leaked) - believed)
    :ph => {
      rise = handbook.ph_rise(believed, after.sun, after.tap_liters / after.liters)
      moved - rise - from_barrel(:ph, believed + rise, after)
    }
  }
}

// A fouled EC probe reads a share of the truth, so its gap narrows as rain dilutes the water. This
// is that part of a minute's surprise, or none for a pH probe or a trusted one with a small gap.
pub fn Drift.narrowing(self, before: Reading, after: Reading, leaked: F64) -> F64? {
  if @probe != :ec or not (@is_suspected or @is_wide()) { return none }
  @surprise(before, after, leaked) - Drift(:ec).surprise(before, after, leaked)
}

fn next_ec(ec: F64, before: Reading, after: Reading, leaked: F64) -> F64 {
  salt = ec * (before.liters - leaked) + handbook.tap_ec * after.tap_liters - handbook.uptake(ec)

  // The drain takes salt with its water, so it leaves the EC as it is.
  unblended = salt / (after.liters + after.drain_liters - after.barrel_liters)
  unblended + from_barrel(:ec, unblended, after)
}

fn from_barrel(probe: Probe, value: F64, after: Reading) -> F64 {
  water_change.blend(probe, value, after.barrel_liters / after.liters)
}

pub fn Drift.add(edit self, surprise: F64, is_excused: Bool) {
  if not @is_suspected { @gap -= @gap / fading_minutes }
  @gap += surprise
  if @is_wide() and not is_excused { @is_suspected = true }
}

// A gap that was measured replaces the one that was worked out.
pub fn Drift.correct(edit self, measured_gap: F64) {
  @gap = measured_gap
  @is_suspected = is_off(@probe, measured_gap)
}

fn reading(ec: F64, liters: F64) -> Reading { Reading { probes: PerProbe { ec, ph: 6.0 }, liters } }

test "a fall in EC is no surprise if enough water came to cause it" {
  (drift, before) = (Drift(:ec), reading(1.4, 200.0))
  expect drift.surprise(before, reading(1.25, 224.0), 0.0).is_near(0.0, 0.001)
  expect drift.surprise(before, reading(1.25, 200.0), 0.0).is_near(-0.15, 0.001)
}

test "a leak isn't expected to concentrate the water, as the sun would" {
  (drift, before, after) = (Drift(:ec), reading(1.4, 200.0), reading(1.4, 175.0))
  expect drift.surprise(before, after, 25.0).is_near(0.0, 0.001)
  expect drift.surprise(before, after, 0.0).is_near(-0.2, 0.001)
}

// The water goes from 1.4 to 1.25, and the probe shows 70% of each.
test "the rain narrows a fouled EC probe's gap" {
  (before, after) = (reading(0.98, 200.0), reading(0.875, 224.0))
  var drift = Drift(:ec)
  expect drift.narrowing(before, after, 0.0) is none
  drift.correct(-0.42)
  expect drift.narrowing(before, after, 0.0)?.is_near(0.045, 0.001) == true
}

test "small surprises add up to a suspicion, which only a measurement clears" {
  var drift = Drift(:ph)
  for _ in 0..90 { drift.add(0.0025, false) }
  expect not drift.is_suspected
  for _ in 0..30 { drift.add(0.0025, false) }
  expect drift.is_suspected
  drift.add(-0.2, true)
  expect drift.is_suspected
  drift.correct(0.01)
  expect not drift.is_suspected and drift.gap == 0.01
}
