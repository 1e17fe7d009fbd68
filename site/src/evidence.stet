// Puts the controller's evidence against each suspect into words.
import ./control/controller { Controller }
import ./control/drift { Drift }
import ./control/water_books { WaterBooks, leak_threshold, rain_threshold, rain_window }
import ./rules/ledger { Ledger, misses_to_lock_out }
import ./rules/probes { Probe, Reading }
import ./rules/pumps { Pump }
import ./suspect { Suspect }

// The strength goes from 0 to 100, and is 100 once the controller is convinced.
pub data Evidence { strength: Int, words: Text }

pub fn against(suspect: Suspect, controller: Controller) -> Evidence {
  (share, words) = match suspect {
    :rain => of_rain(controller.books, controller.reading)
    :leak => of_leak(controller.books, controller.reading)
    :ec_drift => of_drift(controller.drift.ec)
    :ph_drift => of_drift(controller.drift.ph)
    :bottles => of_misses(controller.ledger)
  }

  is_convinced = suspect.troubles().any(trouble => controller.suspects(trouble))
  Evidence {
    strength: if is_convinced { 100 } else { (share * 100.0).to_int_clamped(0, 99) },
    words,
  }
}

fn of_rain(books: WaterBooks, reading: Reading) -> (F64, Text) {
  if books.is_spilling() { return (1.0, "Water is going down the overflow.") }
  gain = books.gain()
  if gain == 0.0 { return (0.0, "No water has come from nowhere.") }
  inlet = if reading.barrel_liters > 0.0 { "from the barrel" } else { "through the valve" }
  (gain / rain_threshold, "{gain.to_fixed(1)} L came in {rain_window} minutes, and not {inlet}.")
}

fn of_leak(books: WaterBooks, reading: Reading) -> (F64, Text) {
  loss = books.loss_an_hour()
  causes = if reading.drain_liters > 0.0 {
    "The sun and the drain explain"
  } else {
    "The sun explains"
  }

  if loss < 1.0 { return (0.0, "{causes} all the water that's gone.") }
  (loss / leak_threshold, "{loss.to_fixed(1)} L an hour is going, beyond the sun's share.")
}

fn of_drift(sums: Drift) -> (F64, Text) {
  share = sums.gap.abs() / drift.threshold(sums.probe)
  if share < 0.2 { return (0.0, "The probe follows the weather and the doses.") }
  side = if sums.gap < 0.0 { "lower" } else { "higher" }
  excuse = match sums.standing {
    :excused => ", but rain or a bottle's last drops could explain that"
    :trusted | :doubted => ""
  }

  (share, "The probe reads {sums.gap.abs().to_fixed(2)} {side} than it should{excuse}.")
}

fn of_misses(ledger: Ledger) -> (F64, Text) {
  worst = Pump.all.max_by(pump => ledger.misses.of(pump)) else panic("there are pumps")
  misses = ledger.misses.of(worst)
  if misses == 0 { return (0.0, "No pump has a miss against it.") }
  words = "{worst.label} has had no effect {if misses == 1 { "once" } else { "{misses} times in a row" }}."
  (F64(misses) / F64(misses_to_lock_out), words)
}
