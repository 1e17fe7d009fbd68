// Says when the water reads bad for lettuce. A warning is only for the grower, and holds no pump.
import ../rules/probes { PerProbe, Probe, Reading }
import ./drift { Drift }

// Each ends 0.02 inside its probe's range, so that it can't flicker.
pub table Warning | probe: Probe | ends_at: F64 | words: Str        | recovery: Str {
  too_weak        | :ec          | 1.22         | "too weak"        | "no longer too weak"
  too_strong      | :ec          | 1.58         | "too strong"      | "no longer too strong"
  too_sour        | :ph          | 5.62         | "too sour"        | "no longer too sour"
  not_sour_enough | :ph          | 6.38         | "not sour enough" | "sour enough again"
}

// The warnings that show at a reading, given those that were showing.
pub fn showing_at(reading: Reading, drift: PerProbe<Drift>, earlier: [Warning]) -> List<Warning> {
  claim every warning: Warning {
    result.has(warning) == warning.shows(reading, drift, earlier.has(warning))
  }

  Warning.all.filter(warning => warning.shows(reading, drift, earlier.has(warning)))
}

fn Warning.shows(self, reading: Reading, drift: PerProbe<Drift>, was_showing: Bool) -> Bool {
  if drift.of(@probe).is_doubted() { return false }

  // The owner has decided that warnings go by three places, though refusals don't.
  rounded = reading.probes.of(@probe).round_to(3)
  if was_showing { @lasts(rounded) } else { @starts(rounded) }
}

fn Warning.starts(self, reading: F64) -> Bool {
  match self {
    :too_weak => reading < @probe.low
    :too_strong => reading >= @probe.high
    :too_sour => reading <= @probe.low
    :not_sour_enough => reading > @probe.high
  }
}

fn Warning.lasts(self, reading: F64) -> Bool {
  match self {
    :too_weak | :too_sour => reading < @ends_at
    :too_strong | :not_sour_enough => reading > @ends_at
  }
}
