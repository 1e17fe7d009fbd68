// A change of the tank's water: its stages, their times and the barrel that it's filled from.
import ./clock { Minute, minutes_a_day }
import ./probes { PerProbe, Probe }

pub const stage_minutes = 20
pub const change_minutes = 3 * stage_minutes
pub const low_liters = 40.0
pub const barrel_water: PerProbe<F64> = PerProbe { ec: 1.4, ph: 6.0 }

// `at` is when it starts to drain, which is still to come while it waits for a dose.
pub data Change { at: Minute }

pub fn Change.ends_at(self) -> Minute { @at + change_minutes }

pub fn Change.barrel_ready_at(self) -> Minute { @at + minutes_a_day }

pub type Stage = draining | filling | mixing

// How many minutes ago a change that's under way began to drain.
pub type Elapsed = Int where 0 <= it < change_minutes

pub fn stage_after(elapsed: Elapsed) -> Stage { Stage.all[elapsed / stage_minutes] }

pub fn left_in_stage(elapsed: Elapsed) -> Int { stage_minutes - elapsed % stage_minutes }

// How far a probe moves from `value`, when water from the barrel comes to make up `share` of the
// tank.
pub fn blend(probe: Probe, value: F64, share: F64) -> F64 {
  (barrel_water.of(probe) - value) * share
}

expect [0, 19, 20, 39, 40, 59].map(it => stage_after(it))
  == [:draining, :draining, :filling, :filling, :mixing, :mixing]

expect [0, 19, 20, 59].map(it => left_in_stage(it)) == [20, 1, 20, 1]
