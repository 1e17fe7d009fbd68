import ./rules/trouble { Trouble }

// The lines of inquiry. Each has its own evidence, and its own way to be checked by hand.
pub table Suspect | label: Str     | hand_check: Str {
  rain            | "Rain"         | "Read the gauge"
  leak            | "Leak"         | "Hold a cup under"
  ec_drift        | "EC drift"     | "Dip the EC pen"
  ph_drift        | "pH drift"     | "Dip the pH pen"
  bottles         | "Empty bottle" | "Weigh the bottles"
}

pub fn Suspect.troubles(self) -> List<Trouble> {
  match self {
    :rain => [:rain]
    :leak => [:leak]
    :ec_drift => [:fouled(:ec)]
    :ph_drift => [:fouled(:ph)]
    :bottles => [:empty(:a), :empty(:b), :empty(:acid)]
  }
}
