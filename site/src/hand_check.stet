// Measurements by hand. They go to the rooftop itself, so they can show the controller to be wrong.
import ./control/controller { Controller }
import ./control/drift
import ./rules/clock { Minute }
import ./rules/probes { Probe }
import ./rules/pumps { Pump }
import ./rules/trouble { Trouble }
import ./suspect { Suspect }
import ./world/rooftop { Rooftop }
import ./world/tank { leak_liters_a_minute }

pub table Outcome | words: Str {
  all_clear       | "All clear, as diagnosed."
  confirmed       | "Diagnosis confirmed."
  missed          | "The controller hadn't found this."
  contradicted    | "That contradicts the diagnosis."
}

pub data HandCheck { suspect: Suspect, at: Minute, measured: Text, outcome: Outcome }

pub fn make(suspect: Suspect, rooftop: Rooftop, controller: Controller) -> HandCheck {
  diagnosed = suspect.troubles().filter(trouble => controller.suspects(trouble))
  found = suspect.troubles().filter(trouble => finds(trouble, rooftop, controller))
  measured = measure(suspect, rooftop, controller)
  HandCheck { suspect, at: rooftop.now, measured, outcome: compare(diagnosed, found) }
}

fn compare(diagnosed: [Trouble], found: [Trouble]) -> Outcome {
  // The grower is told that the controller was right just when it was right about everything.
  claim (result is :confirmed | :all_clear)
    == (every trouble: Trouble { diagnosed.has(trouble) == found.has(trouble) })

  if diagnosed.any(trouble => not found.has(trouble)) { return :contradicted }
  if found.any(trouble => not diagnosed.has(trouble)) { return :missed }
  if found.is_empty() { :all_clear } else { :confirmed }
}

// A pen can't tell that a probe is fouled until the film has begun to matter. The gauge still holds
// the last of a storm after it has ended, and then the controller is right to call it either way.
fn finds(trouble: Trouble, rooftop: Rooftop, controller: Controller) -> Bool {
  match trouble {
    :rain => rooftop.gauge_mm() > 0.0 and (rooftop.has(:rain) or controller.suspects(:rain))
    :fouled(probe) => drift.is_off(probe, controller.reading.probes.of(probe) - rooftop.pen(probe))
    :leak | :empty(_) => rooftop.has(trouble)
  }
}

fn measure(suspect: Suspect, rooftop: Rooftop, controller: Controller) -> Text {
  match suspect {
    :rain if rooftop.gauge_mm() == 0.0 => "The gauge is dry."
    :rain => "The gauge caught {rooftop.gauge_mm().to_fixed(1)} mm in 10 minutes."
    :leak if not rooftop.has(:leak) => "The cup stays dry."
    :leak => "The cup caught {(leak_liters_a_minute * 1000.0).to_fixed(0)} mL in a minute."
    :ec_drift => pen_and_probe(:ec, rooftop, controller)
    :ph_drift => pen_and_probe(:ph, rooftop, controller)
    :bottles =>
      Pump.all.map(pump => "{pump.label} {rooftop.tank.bottles.of(pump)} mL").join(", ") + "."
  }
}

fn pen_and_probe(probe: Probe, rooftop: Rooftop, controller: Controller) -> Text {
  "Pen {rooftop.pen(probe).to_fixed(2)}, probe {controller.reading.probes.of(probe).to_fixed(2)}."
}

expect compare([], []) == :all_clear
expect compare([:empty(:a)], [:empty(:a)]) == :confirmed
expect compare([:empty(:a)], [:empty(:a), :empty(:b)]) == :missed
expect compare([:empty(:a)], [:empty(:b)]) == :contradicted
