// The part of the EC probe's gap that only a film could explain. The readings can't always tell a
// film from a bottle's last drops or from a leak under rain, so the probe isn't doubted until
// there's enough of this too.
import ../rules/pumps { PerPump }
import ./trial { Trial }

// The breeze and the noise can give a clean probe about 0.03.
pub const least_firm_gap = 0.04

pub type FirmGap {
  // How much too low the probe reads. A film never makes it read high, so this stops at zero.
  pub readonly size: F64,
  // How far short the concentrate that's mixing has fallen so far.
  shortfall: F64 = 0.0,
  // The same for each pump's latest dose that worked.
  last_shortfalls: PerPump<F64> = PerPump { a: 0.0, b: 0.0, acid: 0.0 },
}

// `measured_gap` is how much higher the probe reads than the truth.
pub fn FirmGap.new(measured_gap: F64) -> FirmGap { FirmGap { size: max(-measured_gap, 0.0) } }

pub fn FirmGap.is_enough(self) -> Bool { @size >= least_firm_gap }

pub fn FirmGap.fade(edit self, fading_minutes: F64) { @size -= @size / fading_minutes }

// Takes in a dry minute's surprise. If a concentrate is arriving, `from_dose` is how far it should
// have moved the probe.
pub fn FirmGap.add_minute(edit self, surprise: F64, from_dose: F64?) {
  if from_dose is some(expected) { @shortfall += expected - surprise } else { @add(-surprise) }
}

// A film dulls every dose, but a bottle has its last drops only once. So a dose's shortfall counts
// only as far as its pump's last one fell short too.
pub fn FirmGap.conclude(edit self, trial: Trial) {
  shortfall = replace(edit @shortfall, 0.0)
  if trial.response() != :worked { return }
  last = replace(edit @last_shortfalls.of(trial.dose.pump), shortfall)
  @add(min(shortfall, last))
}

fn FirmGap.add(edit self, too_low_by: F64) { @size = max(@size + too_low_by, 0.0) }
