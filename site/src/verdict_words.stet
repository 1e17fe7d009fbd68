// What the verdict says, and in what order.
import ./control/controller { Controller }
import ./control/warnings { Warning }
import ./rules/pumps { Pump }
import ./rules/trouble { Trouble }

// The verdict's color and icon.
pub type Tone = calm | warned | wet | bad

pub type Head = words(Text) | bad_water(Warning)

// What goes beneath the head. A `reset` is the button for a pump that's locked out.
pub type Line = advice(Text) | also(Text) | reset(Pump) | bad_water(Warning)

pub data Verdict { tone: Tone, head: Head, lines: List<Line> }

// The most pressing trouble heads the verdict. Without one, the first warning does.
pub fn of(controller: Controller) -> Verdict {
  found = controller.diagnosis()
  warned = controller.warnings.map(warning => Line.bad_water(warning))
  if found.first() is some(first) {
    tone: Tone = if first == :rain { :wet } else { :bad }
    Verdict { tone, head: :words(headline(first)), lines: lines_beneath(first, found) + warned }
  } else if controller.warnings.first() is some(first) {
    lines = warned[1..] + [Line.advice(no_fault)]
    Verdict { tone: :warned, head: :bad_water(first), lines }
  } else {
    Verdict { tone: :calm, head: :words("Nothing found"), lines: [:advice(nothing_found)] }
  }
}

fn lines_beneath(head: Trouble, found: [Trouble]) -> List<Line> {
  var lines: List<Line> = [:advice(advice(head))]
  for other in found[1..] { lines.push(:also("{headline(other)}, too.")) }
  locked_out = Pump.all.filter(pump => found.has(:empty(pump)))

  // It says just once what to do about lockouts, and a lockout at the head has said it.
  if not locked_out.is_empty() and head is not :empty(_) {
    lines.push(:advice(lockout_advice("A locked-out pump's")))
  }

  lines + locked_out.map(pump => Line.reset(pump))
}

pub fn headline(trouble: Trouble) -> Text {
  match trouble {
    :rain => "Rain is diluting the tank"
    :leak => "The tank is leaking"
    :fouled(probe) => "The {probe.label} probe is drifting"
    :empty(pump) => "{pump.label} is locked out"
  }
}

fn advice(trouble: Trouble) -> Text {
  match trouble {
    :rain => "Nothing is broken. Dosing waits until the rain has passed."
    :leak => "Nutrients are running onto the roof, so patch the leak."
    :fouled(_) => "The water didn't change as the probe says it did, so no dose relies on it now."
    :empty(_) => "Its doses did nothing, so {lockout_advice("its")}"
  }
}

fn lockout_advice(whose: Str) -> Text {
  "{whose} bottle may be empty. Refill it, and reset the pump."
}

const no_fault = "The controller has found no fault, but lettuce does badly in this water."

const nothing_found =
  "It has no rain gauge and can't see the roof. It works everything out from its readings."
