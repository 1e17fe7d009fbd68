// What the grower did and what the controller concluded, so that the two can be compared.
import ./control/controller { Controller }
import ./control/warnings { Warning }
import ./hand_check { HandCheck }
import ./recent
import ./rules/clock { Minute }
import ./rules/pumps { Pump }
import ./rules/trouble { Trouble }
import ./verdict_words

const most_entries = 200

pub type Event =
  | caused(Trouble)
  | hid_a_fault
  | mended(Trouble)
  | reset(Pump)
  | topped_up(Pump, ml: Int)
  | primed(Pump)
  | began_change
  | finished_change
  | checked(HandCheck)
  | found(Trouble)
  | cleared(Trouble)
  | warned(Warning, F64)
  | recovered(Warning, F64)
  | withdrew(Warning)

pub data Entry { key number: Int, at: Minute, event: Event }

pub type Journal {
  pub readonly entries: List<Entry> = [],
  // What the entries so far leave standing. The controller says what holds now, and these are only
  // compared with that, to find what's still to be written.
  written_diagnosis: List<Trouble> = [],
  written_warnings: List<Warning> = [],
}

pub fn Journal.new() -> Journal { Journal {} }

pub fn Journal.write(edit self, at: Minute, take event: Event) {
  number = (@entries.last()?.number else 0) + 1
  recent.push(edit @entries, Entry { number, at, event }, most_entries)
}

// Writes down whatever has changed since the last diagnosis.
pub fn Journal.write_diagnosis(edit self, at: Minute, take diagnosis: List<Trouble>) {
  earlier = replace(edit @written_diagnosis, copy diagnosis)
  for trouble in earlier {
    if not diagnosis.has(trouble) { @write(at, :cleared(trouble)) }
  }

  for trouble in diagnosis {
    if not earlier.has(trouble) { @write(at, :found(trouble)) }
  }
}

// A warning that ends because its probe is in doubt says nothing about the water.
pub fn Journal.write_warnings(edit self, at: Minute, controller: Controller) {
  claim before Journal.write(_, _, event) {
    if event is :recovered(warning, _) { not controller.suspects(:fouled(warning.probe)) }
  }

  showing = controller.warnings
  earlier = replace(edit @written_warnings, copy showing)
  readings = controller.reading.probes
  for warning in earlier.filter(it => not showing.has(it)) {
    if controller.suspects(:fouled(warning.probe)) {
      @write(at, :withdrew(warning))
    } else {
      @write(at, :recovered(warning, readings.of(warning.probe)))
    }
  }

  for warning in showing.filter(it => not earlier.has(it)) {
    @write(at, :warned(warning, readings.of(warning.probe)))
  }
}

pub fn Event.is_controllers(self) -> Bool {
  self is :found(_) | :cleared(_) | :warned(_, _) | :recovered(_, _) | :withdrew(_)
}

pub fn Event.words(self) -> Text {
  match self {
    :caused(:rain) => "Called a downpour."
    :caused(:leak) => "Opened a leak."
    :caused(:fouled(probe)) => "Fouled the {probe.label} probe."
    :caused(:empty(pump)) => "Emptied the {pump.label} bottle."
    :hid_a_fault => "Had a fault hidden on the rooftop."
    :mended(:rain) => "Waited for the rain to stop."
    :mended(:leak) => "Patched the leak."
    :mended(:fouled(probe)) => "Cleaned the {probe.label} probe."
    :mended(:empty(pump)) => "Refilled the {pump.label} bottle."
    :reset(pump) => "Reset the {pump.label} pump."
    :topped_up(pump, ml) => "Topped up the {pump.label} bottle with {ml} mL."
    :primed(pump) => "Primed the {pump.label} pump with {pump.priming_ml} mL."
    :began_change => "Began to change the water."
    :finished_change => "Finished changing the water."
    :checked(made) => "{made.measured} {made.outcome.words}"
    :found(trouble) => "{verdict_words.headline(trouble)}."
    :cleared(:rain) => "The rain has stopped."
    :cleared(:leak) => "The leak has stopped."
    :cleared(:fouled(probe)) => "The {probe.label} probe is trusted again."
    :cleared(:empty(pump)) => "{pump.label} can dose again."
    :warned(warning, reading) =>
      "The water is {warning.words}, at {warning.probe.with_reading(reading)}."
    :recovered(warning, reading) =>
      "The water is {warning.recovery}, at {warning.probe.with_reading(reading)}."
    :withdrew(warning) => "The {warning.probe.label} probe is in doubt, so its warning is withdrawn. The water may still be {warning.words}."
  }
}

test "a diagnosis is written once when it's made, and once when it ends" {
  var journal = Journal()
  journal.write_diagnosis(1, [:rain])
  journal.write_diagnosis(2, [:rain])
  journal.write_diagnosis(3, [:leak])
  expect journal.entries.map(entry => (entry.at, entry.event))
    == [(1, :found(:rain)), (3, :cleared(:rain)), (3, :found(:leak))]
}
