// The two probes, and all else that the controller can sense. EC is electrical conductivity, in
// mS/cm, which rises with the nutrients in the water.

// Lettuce does well from `low` to `high`.
pub table Probe | label: Str | low: F64 | target: F64 | high: F64 {
  ec            | "EC"       | 1.2      | 1.4         | 1.6
  ph            | "pH"       | 5.6      | 6.0         | 6.4
}

pub fn Probe.with_reading(self, reading: F64) -> Text { "{@label} {reading.to_fixed(2)}" }

// A value for each probe.
pub data PerProbe<T> { ec: T, ph: T }

pub fn PerProbe.of<T>(self, probe: Probe) -> edit T {
  match probe {
    :ec => @ec
    :ph => @ph
  }
}

// One minute's readings. There's no rain sensor and no leak sensor.
pub data Reading {
  probes: PerProbe<F64>,
  liters: F64,
  // This is 0 at night, and 1 at a clear noon.
  sun: F64 = 0.0,
  // What the float valve let in during the minute, by its meter.
  tap_liters: F64 = 0.0,
  // The drain and the barrel have meters too.
  drain_liters: F64 = 0.0,
  barrel_liters: F64 = 0.0,
  // A switch in the overflow pipe says whether water is going down it, but not how much.
  is_spilling: Bool = false,
}
