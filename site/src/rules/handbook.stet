// How the tank behaves on an average day. The simulation varies these figures, and the controller
// works out what to expect from them as they stand. Rates are for one minute.
//
// "Salt" is the nutrient in the water, in units of EC times liters.
import ./ledger { pumping_minutes }
import ./probes { Probe }
import ./pumps { Pump }

pub const full_liters = 200.0
pub const overflow_liters = 240.0
pub const tap_ec = 0.1

const tap_ph = 7.6
const highest_ph = 8.2

// The water that the leaves and the open channels give off.
pub fn evaporation(sun: F64) -> F64 { (0.3 + 4.7 * sun) / 60.0 }

// The salt that the roots take up.
pub fn uptake(ec: F64) -> F64 { 1.5 * ec / 60.0 }

// Roots that feed in the sun raise the pH, and so does tap water.
pub fn ph_rise(ph: F64, sun: F64, tap_share: F64) -> F64 {
  (0.008 + 0.025 * sun) * (highest_ph - ph) / 60.0 + 0.5 * (tap_ph - ph) * tap_share
}

pub table probe_for(pump: Pump) -> Probe {
  :a or :b => :ec
  :acid    => :ph
}

// How far a dose moves its probe, once it has mixed into this much water.
pub fn effect(pump: Pump, ml: F64, liters: F64) -> F64 {
  strength = if pump == :acid { -4.0 } else { 0.25 }
  strength * ml / liters
}

// The share of a dose that has reached the probes, this many minutes after it began. None does
// until it has been round the channels, and all of it has before its mixing time is over.
pub fn mixed_share(pump: Pump, minutes: Int) -> F64 {
  (first, last) = (pumping_minutes + 3, pump.mixing_minutes - 2)
  progress = (F64(minutes - first) / F64(last - first)).clamp(0.0, 1.0)
  progress * progress * (3.0 - 2.0 * progress)
}

expect effect(:a, 40.0, 200.0) == 0.05 and effect(:acid, 5.0, 200.0) == -0.1

test "a dose shows late, and has all shown before its mixing time is over" (pump: Pump) {
  expect mixed_share(pump, 4) == 0.0
  expect mixed_share(pump, pump.mixing_minutes) == 1.0
}
