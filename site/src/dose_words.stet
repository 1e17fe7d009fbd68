// Sentences about pumps and doses.
import ./control/controller { Controller }
import ./control/planner { Hold }
import ./rules/clock { Minute }
import ./rules/ledger { Dose, Refusal, Response }
import ./rules/pumps { Pump }

pub fn status(pump: Pump, controller: Controller, now: Minute) -> Text {
  if controller.ledger.pending() is some(dose) and dose.pump == pump {
    return "Mixing, {minutes_left(dose, now)}"
  }

  match controller.plan(pump, now) {
    :rest => "Not needed now"
    :dose(_) => "Waiting for its turn"
    :hold(:at_limit) =>
      "{reason(:at_limit)} until {clock.when(controller.ledger.next_fit(pump, now), now)}"
    :hold(hold) => reason(hold)
  }
}

table reason(hold: Hold) -> Str {
  :locked_out         => "Locked out"
  :changing_water     => "Held by the water change"
  :probe_suspected    => "Held: its probe is in doubt"
  :partner_locked_out => "Held: its partner is locked out"
  :raining            => "Held until the rain stops"
  :partner_first      => "Held: its partner goes first"
  :at_limit           => "Held by its daily limit"
}

pub fn minutes_left(dose: Dose, now: Minute) -> Text { "{dose.mixed_at() - now} min left" }

pub fn refusal(why: Refusal, pump: Pump, controller: Controller, now: Minute) -> Text {
  reading = controller.reading.probes
  match why {
    :changing_water => {
      open = controller.ledger.open_change(now) else panic("only an open change refuses a dose")
      "The water change ends at {clock.when(open.ends_at(), now)}, so nothing can go in before then."
    }
    :locked_out => "{pump.label} is locked out until you reset it."
    :over_limit => "That would take {pump.label} past {pump.daily_limit} mL in 24 hours."
    :wrong_size => "{pump.label} gives {pump.smallest_dose} to {pump.largest_dose} mL at a time."
    :still_mixing => {
      last = controller.ledger.doses.last() else panic("only a dose can be mixing")
      "{last.pump.label} is still mixing, so nothing can go in before {clock.time_of_day(last.mixed_at())}."
    }
    :overflowing => "The overflow would hide the dose, so {pump.label} has to wait."
    :too_sour =>
      "The probe reads pH {reading.ph.to_fixed(2)}, so the water is already too sour for more acid."
    :too_strong => "The probe reads EC {reading.ec.to_fixed(2)}, so the water is already too strong for more {pump.label}."
  }
}

pub table response(judged: Response) -> Str {
  :worked    => "Worked"
  :no_effect => "No effect"
  :unclear   => "Hidden by the overflow"
}

// A change in a reading, with its sign.
pub fn change(amount: F64) -> Text {
  size = amount.abs().to_fixed(3)
  if size == "0.000" { size } else if amount < 0.0 { "−{size}" } else { "+{size}" }
}

expect change(0.05) == "+0.050" and change(-0.1) == "−0.100" and change(-0.0004) == "0.000"
