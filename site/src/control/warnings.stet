// Says when the water reads bad for lettuce. A warning is only for the grower, and holds no pump.
import ../rules/probes { Probe }

// Each ends 0.02 inside its probe's range, so that it can't flicker.
pub table Warning | probe: Probe | ends_at: F64 | words: Str        | recovery: Str {
  too_weak        | :ec          | 1.22         | "too weak"        | "no longer too weak"
  too_strong      | :ec          | 1.58         | "too strong"      | "no longer too strong"
  too_sour        | :ph          | 5.62         | "too sour"        | "no longer too sour"
  not_sour_enough | :ph          | 6.38         | "not sour enough" | "sour enough again"
}

pub fn Warning.starts(self, reading: F64) -> Bool {
  match self {
    :too_weak => reading < @probe.low
    :too_strong => reading >= @probe.high
    :too_sour => reading <= @probe.low
    :not_sour_enough => reading > @probe.high
  }
}

pub fn Warning.lasts(self, reading: F64) -> Bool {
  match self {
    :too_weak | :too_sour => reading < @ends_at
    :too_strong | :not_sour_enough => reading > @ends_at
  }
}
