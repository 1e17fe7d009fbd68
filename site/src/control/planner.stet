// Decides what each pump should do next. It only proposes, and `Controller.refusal` has the last
// word.
import ../rules/handbook
import ../rules/ledger { misses_to_lock_out }
import ../rules/probes { Probe }
import ../rules/pumps { Pump }

// All that matters to one pump's plan.
pub data Situation {
  pump: Pump,
  // What the pump's own probe reads.
  reading: F64,
  liters: F64 = 200.0,
  allowance_left: Int,
  misses: Int = 0,
  // How many more milliliters the other concentrate has put in than this one has.
  behind: Int = 0,
  is_partner_locked_out: Bool = false,
  is_probe_suspected: Bool = false,
  is_raining: Bool = false,
  is_changing_water: Bool = false,
}

pub type Hold =
  | locked_out
  | changing_water
  | probe_suspected
  | partner_locked_out
  | raining
  | partner_first
  | at_limit

pub type Plan = dose(ml: Int) | rest | hold(Hold)

// Dosing starts at the first of each pair, and no dose at all is planned beyond the second.
const weak_ec = 1.35
const strong_ec = 1.52
const high_ph = 6.1
const low_ph = 5.8

pub fn plan(situation: Situation) -> Plan {
  // Nothing is dosed on the word of a probe that's in doubt, or into rain.
  claim if situation.is_probe_suspected or situation.is_raining { result is not :dose(_) }

  // Water that reads too strong gets no concentrate, and water that reads too sour gets no acid.
  claim if situation.pump != :acid and situation.reading >= 1.6 { result is not :dose(_) }
  claim if situation.pump == :acid and situation.reading <= 5.6 { result is not :dose(_) }

  if situation.misses >= misses_to_lock_out { return :hold(:locked_out) }
  if situation.is_changing_water { return :hold(:changing_water) }
  if situation.is_probe_suspected { return :hold(:probe_suspected) }
  if situation.is_partner_locked_out { return :hold(:partner_locked_out) }
  if situation.is_raining { return :hold(:raining) }
  wish = if situation.pump == :acid { acid_wish(situation) } else { concentrate_wish(situation) }
  :dose(wanted) = wish else return wish
  pump = situation.pump
  if situation.allowance_left < pump.smallest_dose { return :hold(:at_limit) }
  :dose(min(wanted.clamp(pump.smallest_dose, pump.largest_dose), situation.allowance_left))
}

fn acid_wish(situation: Situation) -> Plan {
  if situation.reading <= low_ph { return :rest }
  if situation.reading > high_ph { return :dose(ml_to_target(situation, :ph)) }
  retest(situation)
}

// Lettuce needs both concentrates alike, so Part A leads and Part B matches it.
fn concentrate_wish(situation: Situation) -> Plan {
  if situation.reading >= strong_ec { return :rest }
  if situation.behind >= situation.pump.smallest_dose { return :dose(situation.behind) }
  if situation.reading >= weak_ec { return retest(situation) }
  is_its_turn = situation.behind > 0 or (situation.behind == 0 and situation.pump == :a)
  if is_its_turn { :dose(ml_to_target(situation, :ec) / 2) } else { :hold(:partner_first) }
}

// A pump that has missed is tried again at once, so that a fault is found before the crop needs it.
fn retest(situation: Situation) -> Plan {
  if situation.misses > 0 { :dose(situation.pump.smallest_dose) } else { :rest }
}

fn ml_to_target(situation: Situation, probe: Probe) -> Int {
  ml = (probe.target - situation.reading) / handbook.effect(situation.pump, 1.0, situation.liters)
  ml.round().to_int_clamped(0, 10_000)
}
