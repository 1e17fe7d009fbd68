// Every dose is a small experiment. A trial follows the probe while the dose mixes, and then
// compares what it saw with what was expected.
import ../rules/handbook
import ../rules/ledger { Dose, Response }
import ../rules/probes { Probe }

// A dose has worked if at least this much of its expected effect was seen.
pub const passing_share = 0.35

// One minute of a dose's arrival: how far it should have moved its probe, and how far it's credited
// with moving it.
pub data Arrival { expected: F64, seen: F64 }

pub type Trial {
  pub readonly dose: Dose,
  pub readonly expected: F64,
  // For each minute so far, how far the probe has moved beyond what the weather explains, while the
  // dose was arriving.
  pub readonly trace: List<F64> = [0.0],
  // The overflow ran during the trial, and took an unknown amount of the concentrate with it.
  pub readonly is_spoiled: Bool = false,
}
  claim not @trace.is_empty()
  claim every method { @dose == old @dose and identical(@expected, old @expected) }

pub fn Trial.new(dose: Dose, liters: F64) -> Trial {
  claim result.dose == dose and not result.is_spoiled

  Trial { dose, expected: handbook.effect(dose.pump, F64(dose.ml), liters) }
}

pub fn Trial.probe(self) -> Probe { handbook.probe_for(@dose.pump) }

pub fn Trial.seen(self) -> F64 { @trace.last() else panic("a trace starts with a zero") }

pub fn Trial.minutes(self) -> Int { @trace.size - 1 }

pub fn Trial.expected_after(self, minutes: Int) -> F64 {
  @expected * handbook.mixed_share(@dose.pump, minutes)
}

// How far the dose should move the probe in the coming minute.
pub fn Trial.arriving(self) -> F64 {
  @expected_after(@minutes() + 1) - @expected_after(@minutes())
}

// Whether some of the dose reaches the probe in the coming minute. In any other minute the probe's
// movement is drift, and a growing film would only take it off the dose's effect.
pub fn Trial.is_arriving(self) -> Bool { @arriving() != 0.0 }

pub fn Trial.add_minute(edit self, surprise: F64, is_spilling: Bool) {
  claim @is_spoiled == (old @is_spoiled or (is_spilling and @dose.pump != :acid))

  @trace.push(@seen() + surprise)
  if is_spilling and @probe() == :ec { @is_spoiled = true }
}

pub fn Trial.response(self) -> Response {
  claim never panics
  claim (result == :unclear) == @is_spoiled
  claim (result == :worked) == (not @is_spoiled and @trace[@trace.size - 1] / @expected >= 0.35)

  if @is_spoiled { return :unclear }
  if @seen() / @expected >= passing_share { :worked } else { :no_effect }
}

// The part of the probe's movement after minute `since` that a working dose doesn't account for.
// Nothing can be said of it once the overflow has run.
pub fn Trial.beyond_expected(self, since: Int) -> F64 {
  if @is_spoiled { return 0.0 }
  @seen() - @trace[since] - (@expected_after(@minutes()) - @expected_after(since))
}

// The same for a dose that has been judged, which accounts for nothing if it missed.
pub fn Trial.unexplained(self, since: Int) -> F64 {
  if @response() == :no_effect { @seen() - @trace[since] } else { @beyond_expected(since) }
}
