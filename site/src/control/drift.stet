// Finds a drifting probe, by adding up each minute's surprise into a gap. Noise cancels out, but
// drift doesn't. `Drift.judge` alone decides whether a probe is doubted.
import ../rules/probes { Probe }
import ./firm_gap { FirmGap }
import ./observation { Observation }
import ./trial { Arrival, Trial }

// The smallest gap that counts as drift.
pub table threshold(probe: Probe) -> F64 {
  :ec => 0.1
  :ph => 0.25
}

// A measurement by hand is surer than the sums, so half the gap is enough.
table measured_threshold(probe: Probe) -> F64 {
  :ec => 0.05
  :ph => 0.125
}

pub fn is_off(probe: Probe, measured_gap: F64) -> Bool {
  measured_gap.abs() >= measured_threshold(probe)
}

expect is_off(:ec, -0.05) and not is_off(:ec, 0.049)
expect is_off(:ph, 0.125) and not is_off(:ph, -0.124)

// A small gap fades over this long, or the handbook's own errors would add up to a false alarm.
const fading_minutes = 720.0

// An excused probe has a wide gap, but too little of that is firm. It's given the benefit of the
// doubt, and is relied on just as a trusted one is.
pub type Standing = trusted | excused | doubted

// Where a gap came from. A cleaning counts as a measurement that found no gap.
type Source = sums | measurement

pub type Drift {
  pub readonly probe: Probe,
  // How much higher the probe is thought to read than the truth.
  pub readonly gap: F64 = 0.0,
  // Only the EC probe has one, so the pH probe is never excused.
  firm_gap: FirmGap?,
  pub readonly standing: Standing = :trusted,
}

pub fn Drift.new(probe: Probe) -> Drift {
  Drift { probe, firm_gap: if probe == :ec { FirmGap(0.0) } else { none } }
}

pub fn Drift.is_doubted(self) -> Bool { @standing == :doubted }

// Whether the gap is enough for a doubt, if nothing else could explain it.
pub fn Drift.is_wide(self) -> Bool { @gap.abs() >= threshold(@probe) }

// A measurement settles the matter either way. The sums can raise a doubt, but never clear one.
fn Drift.judge(edit self, source: Source) {
  @standing = match source {
    :measurement => if is_off(@probe, @gap) { :doubted } else { :trusted }
    :sums if @is_doubted() => :doubted
    :sums if not @is_wide() => :trusted
    :sums => if @firm_gap is some(firm) and not firm.is_enough() { :excused } else { :doubted }
  }
}

// How much of a minute's surprise is put down to a dose that's arriving. Two things could pass for
// its effect even if its bottle was empty, so they're left for the gap. One is a leak that's only
// assumed. The other is that a fouled EC probe reads a share of the truth, so its gap narrows as
// rain dilutes the water.
pub fn Drift.credit_to_dose(self, minute: Observation) -> F64 {
  measured = minute.without_assumed_leak()
  may_narrow = @probe == :ec and (@is_doubted() or @is_wide())
  if may_narrow { measured.surprise_at_face_value(@probe) } else { measured.surprise(@probe, @gap) }
}

// Takes in a minute's surprise, less what was credited to any dose that's arriving at this probe.
pub fn Drift.observe(edit self, minute: Observation, arrival: Arrival?) {
  if edit @firm_gap is some(firm) {
    firm.fade(fading_minutes)

    // Rain can hide a leak or its patching, so only a dry minute is firm. It takes the last reading
    // at its word, since the rest of the gap may be a mistake.
    if minute.is_dry {
      firm.add_minute(minute.surprise_at_face_value(@probe), arrival?.expected)
    }
  }

  @add(minute.surprise(@probe, @gap) - (arrival?.seen else 0.0))
}

// Takes in what a judged dose leaves unexplained, from minute `since` of its trial.
pub fn Drift.conclude(edit self, trial: Trial, since: Int) {
  if edit @firm_gap is some(firm) { firm.conclude(trial) }
  @add(trial.unexplained(since))
}

fn Drift.add(edit self, surprise: F64) {
  if not @is_doubted() { @gap -= @gap / fading_minutes }
  @gap += surprise
  @judge(:sums)
}

// A gap that was measured replaces the one that was worked out.
pub fn Drift.correct(edit self, measured_gap: F64) {
  @gap = measured_gap
  if @firm_gap is not none { @firm_gap = FirmGap(measured_gap) }
  @judge(:measurement)
}
