// The controller knows only its readings, its own doses and what the grower tells it.
import ../rules/clock { Minute }
import ../rules/handbook
import ../rules/ledger {
  Dose, Ledger, Refusal, are_changes_over, is_counted, is_reset_alone, is_settled, is_within_limit,
  fits_the_ledger, safe_from,
}
import ../rules/probes { PerProbe, Probe, Reading }
import ../rules/pumps { Pump }
import ../rules/trouble { Trouble, troubles }
import ./drift { Drift }
import ./observation { Observation }
import ./planner { Plan, Situation }
import ./trial { Arrival, Trial }
import ./warnings { Warning }
import ./water_books { WaterBooks }

pub type Controller {
  pub readonly reading: Reading,
  pub readonly ledger: Ledger,
  pub readonly books: WaterBooks,
  pub readonly drift: PerProbe<Drift>,
  pub readonly trial: Trial? = none,
  // How many more milliliters of Part A than of Part B are thought to have gone in.
  part_a_lead: Int = 0,
  // The minute of the trial at which the grower last measured or cleaned its probe. The probe's gap
  // already has all that the trial saw until then.
  corrected_at: Int = 0,
  // The warnings that are showing now. They're kept, since one lasts past the reading that starts
  // it.
  pub readonly warnings: List<Warning>,
}
  claim @drift.ec.probe == :ec and @drift.ph.probe == :ph
  // Every dose is on trial until it has been judged.
  claim @trial?.dose == @ledger.pending()
  claim every method except [begin, conclude, reset_pump, book_change] {
    identical(@ledger, old @ledger)
  }
  claim every method except [begin, observe, conclude] { identical(@trial, old @trial) }
  // Only the grower can put a doubt about a probe to rest.
  claim every method except [hear_measurement, hear_of_cleaning, correct] {
    every probe: Probe {
      if old @drift.of(probe).is_doubted() { @drift.of(probe).is_doubted() }
    }
  }
  // The warnings are up to date, and each call moves them on from those that it found. So a method
  // that changes a reading or a doubt, and forgets the warnings, can't be proved.
  claim are_warnings_due(self, @warnings)
  claim every method { are_warnings_due(self, old @warnings) }
  // A probe in doubt has no warning.
  claim every warning in @warnings {
    not @suspects(:fouled(if warning is :too_weak | :too_strong { :ec } else { :ph }))
  }

// Whether a dose may start, whoever asks for it.
pub spec fn is_allowed(controller: Controller, dose: Dose) -> Bool {
  reading = controller.reading.probes
  can_only_harm = match dose.pump {
    :acid => reading.ph <= 5.6
    :a | :b => reading.ec >= 1.6 or controller.books.is_spilling()
  }

  fits_the_ledger(controller.ledger, dose) and not can_only_harm
}

// Whether the controller has to leave a pump alone. This names each pump's probe and partner again,
// so that a slip in the code's can't change them too.
pub spec fn is_held(controller: Controller, pump: Pump, now: Minute) -> Bool {
  (reading, misses) = (controller.reading.probes, controller.ledger.misses)
  not are_changes_over(controller.ledger, now) or controller.suspects(:rain) or match pump {
    :acid => controller.suspects(:fouled(:ph)) or reading.ph <= 5.6 or misses.acid >= 3
    :a | :b =>
      controller.suspects(:fouled(:ec)) or reading.ec >= 1.6 or misses.a >= 3 or misses.b >= 3
  }
}

// Whether the water reads out of the lettuce's range, and nothing stands in the way of a dose.
pub spec fn is_dose_due(controller: Controller, now: Minute) -> Bool {
  reading = controller.reading.probes
  (reading.ph > 6.4 and is_free(controller, :acid, 5, now))
    or (reading.ec < 1.2 and is_free(controller, :a, 40, now) and is_free(controller, :b, 40, now))
}

spec fn is_free(controller: Controller, pump: Pump, ml: Int, now: Minute) -> Bool {
  not is_held(controller, pump, now)
    and is_within_limit(controller.ledger, Dose { pump, ml, at: now })
}

spec fn are_warnings_due(controller: Controller, earlier: [Warning]) -> Bool {
  every warning: Warning {
    controller.warnings.has(warning) == is_warning_due(controller, warning, earlier.has(warning))
  }
}

// Whether a warning should show, given whether it was showing.
spec fn is_warning_due(controller: Controller, warning: Warning, was_showing: Bool) -> Bool {
  (ec, ph) = (controller.reading.probes.ec.round_to(3), controller.reading.probes.ph.round_to(3))
  trusts_ec = not controller.suspects(:fouled(:ec))
  trusts_ph = not controller.suspects(:fouled(:ph))
  match warning {
    :too_weak => trusts_ec and (if was_showing { ec < 1.22 } else { ec < 1.2 })
    :too_strong => trusts_ec and (if was_showing { ec > 1.58 } else { ec >= 1.6 })
    :too_sour => trusts_ph and (if was_showing { ph < 5.62 } else { ph <= 5.6 })
    :not_sour_enough => trusts_ph and (if was_showing { ph > 6.38 } else { ph > 6.4 })
  }
}

pub fn Controller.new(reading: Reading) -> Controller {
  claim result.ledger.doses.is_empty() and result.ledger.changes.is_empty()

  drift = PerProbe { ec: Drift(:ec), ph: Drift(:ph) }
  showing = warnings.showing_at(reading, drift, [])
  Controller { reading, ledger: Ledger(), books: WaterBooks(), drift, warnings: showing }
}

// Takes in one minute's readings.
pub fn Controller.observe(edit self, reading: Reading) {
  claim identical(@reading, reading)
  claim if reading.is_spilling { @books.is_spilling() and @suspects(:rain) }

  // Only an overflow hides a dose, and then only a concentrate's.
  claim if old @trial is some(was) and @trial is some(trial) {
    trial.is_spoiled == (was.is_spoiled or (reading.is_spilling and was.dose.pump != :acid))
  }

  leaked = @books.enter(@reading, reading)
  minute = Observation { before: @reading, after: reading, leaked, is_dry: @books.is_dry() }
  for probe in Probe.all {
    arrival = arrival_at(@drift.of(probe), minute, @trial)
    @drift.of(probe).observe(minute, arrival)
    if edit @trial is some(trial) and trial.probe() == probe {
      trial.add_minute(arrival?.seen else 0.0, reading.is_spilling)
    }
  }

  @reading = reading
  @warnings = warnings.showing_at(@reading, @drift, @warnings)
}

// The pending dose's part in a minute, or none if it isn't arriving at this drift's probe.
fn arrival_at(drift: Drift, minute: Observation, pending: Trial?) -> Arrival? {
  trial = try pending
  if trial.probe() != drift.probe or not trial.is_arriving() { return none }
  Arrival { expected: trial.arriving(), seen: drift.credit_to_dose(minute) }
}

// Judges the pending dose if its mixing time is over, and returns its trial.
pub fn Controller.conclude(edit self, now: Minute) -> Trial? {
  claim @ledger.doses == old @ledger.doses
  claim (result is not none) == (old @trial is some(trial) and now >= safe_from(trial.dose))
  claim if result is none { identical(self, old self) }
  claim if result is not none { identical(result, old @trial) and @trial is none }

  // The ledger is told the very response that the trial shows.
  claim if result is some(trial) {
    is_counted(trial.response(), trial.dose.pump, old @ledger.misses, @ledger.misses)
  }

  trial = copy try @trial
  if now < trial.dose.mixed_at() { return none }
  response = trial.response()
  @trial = none
  @ledger.judge(response)
  @drift.of(trial.probe()).conclude(trial, @corrected_at)
  @warnings = warnings.showing_at(@reading, @drift, @warnings)
  if response != :no_effect { @part_a_lead += side(trial.dose.pump) * trial.dose.ml }
  trial
}

table side(pump: Pump) -> Int {
  :a    => 1
  :b    => -1
  :acid => 0
}

// Says why a dose can't start, or returns none if it can.
pub fn Controller.refusal(self, dose: Dose) -> Refusal? {
  claim (result is none) == is_allowed(self, dose)

  // This comes ahead of the readings, since it's about to change them.
  if @ledger.open_change(dose.at) is not none { return :changing_water }
  if dose.pump == :acid {
    if @reading.probes.ph <= Probe.ph.low { return :too_sour }
  } else {
    if @books.is_spilling() { return :overflowing }
    if @reading.probes.ec >= Probe.ec.high { return :too_strong }
  }

  @ledger.refusal(dose)
}

// Enters a dose in the ledger, or fails with a refusal.
pub fn Controller.begin(edit self, dose: Dose) {
  claim succeeds == is_allowed(old self, dose)
  claim if succeeds { @ledger.doses == old @ledger.doses + [dose] }
  claim if succeeds { @trial is some(trial) and not trial.is_spoiled }
  claim @ledger.misses == old @ledger.misses
  claim if fails { identical(self, old self) }

  // The reason that the grower is given is a true one.
  claim (fails Refusal.changing_water) == not are_changes_over(old @ledger, dose.at)
  claim if fails Refusal.overflowing { dose.pump != :acid and @books.is_spilling() }
  claim if fails Refusal.too_strong { dose.pump != :acid and @reading.probes.ec >= 1.6 }
  claim if fails Refusal.too_sour { dose.pump == :acid and @reading.probes.ph <= 5.6 }

  if @refusal(dose) is some(refusal) { fail refusal }
  @ledger.give(dose)
  @trial = Trial(dose, @reading.liters)
  @corrected_at = 0
}

pub fn Controller.book_change(edit self, now: Minute) {
  claim @ledger.doses == old @ledger.doses and @ledger.misses == old @ledger.misses

  @ledger.book_change(now)
}

// The barrel's water has both concentrates alike, so neither has anything left to match.
pub fn Controller.finish_change(edit self) { @part_a_lead = 0 }

pub fn Controller.plan(self, pump: Pump, now: Minute) -> Plan {
  probe = handbook.probe_for(pump)
  planner.plan(Situation {
    pump,
    reading: @reading.probes.of(probe),
    liters: @reading.liters,
    allowance_left: pump.daily_limit - @ledger.used(pump, now),
    misses: @ledger.misses.of(pump),
    behind: -side(pump) * @part_a_lead,
    is_partner_locked_out: pump != :acid
      and @ledger.is_locked_out(if pump == :a { :b } else { :a }),
    is_probe_suspected: @drift.of(probe).is_doubted(),
    is_raining: @books.is_raining(),
    is_changing_water: @ledger.open_change(now) is not none,
  })
}

// Acid goes first, since a leak can keep the concentrates busy for hours.
pub fn Controller.next_dose(self, now: Minute) -> Dose? {
  claim if result is some(dose) { dose.at == now and not is_held(self, dose.pump, now) }
  claim if result is some(dose) and is_settled(@ledger, now) { is_allowed(self, dose) }
  claim if @ledger.is_waiting { result is none }
  claim if is_dose_due(self, now) and not @ledger.is_waiting { result is not none }

  if @ledger.is_waiting { return none }
  for pump in [Pump.acid, :a, :b] {
    if @plan(pump, now) is :dose(ml) { return Dose { pump, ml, at: now } }
  }

  none
}

// What a probe should be reading, if it's clean and the pending dose is working.
pub fn Controller.expected(self, probe: Probe) -> F64 {
  believed = @reading.probes.of(probe) - @drift.of(probe).gap
  if @trial is some(trial) and trial.probe() == probe {
    return believed - trial.beyond_expected(@corrected_at)
  }

  believed
}

pub fn Controller.suspects(self, trouble: Trouble) -> Bool {
  match trouble {
    :rain => @books.is_raining()
    :leak => @books.is_leaking
    :fouled(probe) => @drift.of(probe).is_doubted()
    :empty(pump) => @ledger.is_locked_out(pump)
  }
}

pub fn Controller.diagnosis(self) -> List<Trouble> {
  troubles.filter(trouble => @suspects(trouble))
}

pub fn Controller.reset_pump(edit self, pump: Pump) {
  claim @ledger.doses == old @ledger.doses
  claim is_reset_alone(pump, old @ledger.misses, @ledger.misses)

  @ledger.reset(pump)
}

// The grower has measured the water by hand.
pub fn Controller.hear_measurement(edit self, probe: Probe, measured: F64) {
  claim every other: Probe {
    other == probe or identical(@drift.of(other), old @drift.of(other))
  }

  @correct(probe, @reading.probes.of(probe), measured)
}

// A cleaned probe's reading jumps, which mustn't be taken for drift or for a dose's effect.
pub fn Controller.hear_of_cleaning(edit self, probe: Probe, fresh_reading: F64) {
  claim every other: Probe {
    other == probe or identical(@drift.of(other), old @drift.of(other))
  }

  @correct(probe, fresh_reading, fresh_reading)
}

// Takes in what a probe reads now, and what the water is known to be.
fn Controller.correct(edit self, probe: Probe, reads: F64, truth: F64) {
  @reading.probes.of(probe) = reads
  @drift.of(probe).correct(reads - truth)
  @warnings = warnings.showing_at(@reading, @drift, @warnings)
  if @trial is some(trial) and trial.probe() == probe { @corrected_at = trial.minutes() }
}
