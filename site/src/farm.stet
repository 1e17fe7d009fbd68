// Joins the controller to the rooftop. Readings go one way, and doses the other.
import ./control/controller { Controller, is_allowed, is_dose_due, is_held }
import ./control/trial { Trial }
import ./hand_check { HandCheck }
import ./history { History }
import ./journal { Event, Journal }
import ./recent
import ./rules/clock { Minute, minutes_a_day }
import ./rules/ledger {
  Dose, Ledger, Refusal, are_changes_over, is_barrel_ready, is_counted, is_reset_alone, is_settled,
  safe_from,
}
import ./rules/probes { Probe }
import ./rules/pumps { Pump }
import ./rules/trouble { Trouble }
import ./suspect { Suspect }
import ./world/rooftop { Rooftop }
import ./world/tank { bottle_size }

const most_trials = 200

pub data AlreadyFull {}

pub type Farm {
  pub readonly rooftop: Rooftop,
  pub readonly controller: Controller,
  pub readonly history: History = History(),
  pub readonly journal: Journal = Journal(),
  // The latest doses to have been judged, oldest first.
  pub readonly trials: List<Trial> = [],
  // The latest check of each suspect.
  pub readonly hand_checks: Map<Suspect, HandCheck> = Map(),
  // The pumps that have air in their tubes, in the order that their bottles were opened.
  pub readonly unprimed: List<Pump> = [],
}
  // The pumps have made just the runs that are in the ledger, so its rules hold for the real water.
  claim @rooftop.tank.runs == @controller.ledger.doses
  // The ledger waits for just as long as the last dose is mixing, by the rooftop's own clock.
  claim match @controller.ledger.pending() {
    some(dose) => dose.at <= @rooftop.now < safe_from(dose)
    none => is_settled(@controller.ledger, @rooftop.now)
  }
  // The harm that the wait prevents: the tank never holds two doses that haven't mixed. And what
  // it does hold is the dose that the ledger is waiting for.
  claim @rooftop.tank.plumes.size <= 1
  claim every plume in @rooftop.tank.plumes {
    @controller.ledger.pending() is some(dose)
      and plume.pump == dose.pump
      and plume.ml <= dose.ml
      and dose.at + plume.minutes == @rooftop.now
  }
  // The tank's water is being changed for just the hour that the ledger says.
  claim match @controller.ledger.changes.last() {
    some(change) if change.at <= @rooftop.now < change.at + 60 =>
      @rooftop.tank.changing_for is some(elapsed) and change.at + elapsed == @rooftop.now
    else => @rooftop.tank.changing_for is none
  }
  // A change waits only for a dose that's mixing, and only until that's judged.
  claim every change in @controller.ledger.changes {
    change.at <= @rooftop.now
      or (@controller.ledger.pending() is some(dose) and change.at == safe_from(dose))
  }
  // The harm that this prevents: no dose is washed away, or judged by the barrel's water.
  claim if @rooftop.tank.changing_for is not none {
    @rooftop.tank.plumes.is_empty() and @controller.trial is none
  }
  claim every method except [ask_for_change] {
    @controller.ledger.changes == old @controller.ledger.changes
  }
  // The controller knows of an overflow in the minute that it starts.
  claim if @rooftop.tank.is_spilling { @controller.books.is_spilling() }
  claim every method except [run, step] { @rooftop.now == old @rooftop.now }
  // Whatever else the grower does, and however long she waits, a pump that's locked out stays so
  // and makes no run.
  claim every method except [reset_pump] { keeps_lockouts(old self, self) }
  // Only a dose's response or a reset changes a pump's misses.
  claim every method except [run, step, reset_pump] {
    @controller.ledger.misses == old @controller.ledger.misses
  }
  // Nothing that the grower does runs a pump, unless she asks for a dose or tops up a bottle.
  claim every method except [run, step, give, give_planned, top_up, prime] {
    @rooftop.tank.runs == old @rooftop.tank.runs
  }
  // Only a top-up calls for a priming, and nothing else that she does calls one off.
  claim every method except [run, step, top_up, prime] { @unprimed == old @unprimed }
  claim every method except [mend, check_by_hand] { keeps_doubts(old self, self, []) }

spec fn keeps_doubts(earlier: Farm, later: Farm, but_for: [Trouble]) -> Bool {
  every probe: Probe {
    if earlier.controller.suspects(:fouled(probe)) and not but_for.has(:fouled(probe)) {
      later.controller.suspects(:fouled(probe))
    }
  }
}

spec fn keeps_lockouts(earlier: Farm, later: Farm) -> Bool {
  every pump: Pump {
    if earlier.controller.ledger.misses.of(pump) >= 3 {
      later.controller.ledger.misses.of(pump) >= 3
        and runs_of(later, pump) == runs_of(earlier, pump)
    }
  }
}

spec fn runs_of(farm: Farm, pump: Pump) -> Int {
  farm.rooftop.tank.runs.count(run => run.pump == pump)
}

// The claims spell these amounts out again, so that a slip in the code's can't change them too.
spec fn priming_of(pump: Pump, at: Minute) -> Dose {
  Dose { pump, ml: if pump == :acid { 5 } else { 40 }, at }
}

spec fn full_ml(pump: Pump) -> Int {
  if pump == :acid { 1000 } else { 2000 }
}

pub fn Farm.new(seed: Int) -> Farm {
  var rooftop = Rooftop(seed)
  reading = rooftop.read()
  Farm { rooftop, controller: Controller(reading) }
}

// The page opens on day 2 at 09:45, in the sun, with a dose mixing and yesterday's storm on the
// charts.
pub fn Farm.at_opening() -> Farm {
  var opening = Farm(4)
  opening.run(minutes_a_day + 9 * 60 + 45)
  opening
}

pub fn Farm.now(self) -> Minute { @rooftop.now }

pub fn Farm.run(edit self, minutes: Int) {
  // The controller never ends a lockout by itself.
  claim never uses Ledger.reset
  claim @now() == old @now() + max(minutes, 0)

  // A dose that starts by itself is either a priming or the controller's.
  claim never uses Farm.give except [Farm.prime, Farm.give_planned]

  // Each dose that the controller gives keeps its holds, by the latest reading.
  claim before Farm.give_planned(farm, dose) {
    not is_held(farm.controller, dose.pump, farm.now())
      and last Rooftop.read returned reading
      and identical(farm.controller.reading, reading)
  }

  // It starts no dose while the tank is really overflowing.
  claim before Farm.give_planned(farm, _) { not farm.rooftop.tank.is_spilling }

  for minute in 0..minutes {
    invariant @now() == old @now() + minute and keeps_lockouts(old self, self)

    @step()
  }
}

fn Farm.step(edit self) {
  claim @now() == old @now() + 1

  // Neither the controller's own plan nor a priming is ever refused, so their panics can't be
  // reached.
  claim Farm.give never failed

  // A dose is judged once it has mixed, and counts just as the table of doses shows it.
  claim if old @controller.ledger.pending() is some(dose) and @now() >= safe_from(dose) {
    @trials.last() is some(trial)
      and trial.dose == dose
      and is_counted(
        trial.response(),
        dose.pump,
        old @controller.ledger.misses,
        @controller.ledger.misses,
      )
  } else {
    @controller.ledger.misses == old @controller.ledger.misses and identical(@trials, old @trials)
  }

  // The overflow that hides a dose is a real one.
  claim @controller.reading.is_spilling == @rooftop.tank.is_spilling

  // A dose that's due is given that minute, unless another is still mixing.
  claim if is_dose_due(@controller, @now()) { @controller.ledger.is_waiting }

  // A pump stops waiting to prime just when its priming runs, and none is left that could run now.
  claim every pump: Pump {
    if old @unprimed.has(pump) {
      @unprimed.has(pump)
        or @rooftop.tank.runs == old @rooftop.tank.runs + [priming_of(pump, @now())]
    } else {
      not @unprimed.has(pump)
    }
  }

  claim every pump in @unprimed { not is_allowed(@controller, priming_of(pump, @now())) }

  @rooftop.step()
  @controller.observe(@rooftop.read())
  if @controller.conclude(@rooftop.now) is some(trial) {
    recent.push(edit @trials, trial, most_trials)
  }

  start_or_finish_change(edit @rooftop, edit @controller, edit @journal)
  @update_records()
  if @unprimed.first_where(pump => @priming_refusal(pump) is none) is some(pump) { @prime(pump) }
  if @controller.next_dose(@now()) is some(dose) { @give_planned(dose) }
}

// The claims in `run` know the controller's own doses by this.
fn Farm.give_planned(edit self, dose: Dose) {
  claim @controller.ledger.is_waiting  // So no other dose is due, and no priming could run.

  @give(dose.pump, dose.ml) catch refusal { panic("the plan was refused: {refusal.name}") }
}

// Gives a dose now, or fails with a refusal. Primings and the grower's own doses come this way too.
pub fn Farm.give(edit self, pump: Pump, ml: Int) {
  claim succeeds == is_allowed(old @controller, Dose { pump, ml, at: @now() })
  claim if succeeds {
    @rooftop.tank.runs == old @rooftop.tank.runs + [Dose { pump, ml, at: @now() }]
  }

  claim if succeeds { @controller.ledger.is_waiting }
  claim if fails { identical(self, old self) }

  // Whoever asks, no concentrate starts while the tank really overflows, or is said to.
  claim if succeeds and pump != :acid {
    not old @rooftop.tank.is_spilling and not old @controller.books.is_spilling()
  }

  // No dose starts from the press for a change of water until its hour is over.
  claim (fails Refusal.changing_water) == not are_changes_over(old @controller.ledger, @now())

  // Nor does any dose start in water that already reads too sour or too strong for it.
  claim if pump == :acid and old @controller.reading.probes.ph <= 5.6 { fails }
  claim if pump != :acid and old @controller.reading.probes.ec >= 1.6 { fails }

  dose = Dose { pump, ml, at: @now() }
  @controller.begin(dose)
  @rooftop.run_pump(dose)
}

// Fills a bottle, and returns how much that took. Its pump primes now, or else as soon as it may.
pub fn Farm.top_up(edit self, pump: Pump) -> Int {
  spec room = full_ml(pump) - old @rooftop.tank.bottles.of(pump)
  spec priming = priming_of(pump, old @now())
  claim fails == (room == 0)
  claim Farm.give never failed  // So the panic in `prime` can't be reached.
  claim if fails { identical(self, old self) } else { result == room }

  // It never overfills its own bottle, and leaves the others alone.
  claim @rooftop.tank.bottles.of(pump) <= full_ml(pump)
  claim every other: Pump {
    other == pump
      or (@rooftop.tank.bottles.of(other) == old @rooftop.tank.bottles.of(other)
        and @unprimed.has(other) == old @unprimed.has(other))
  }

  // The pump primes at once just when a dose by hand would be taken.
  claim if succeeds and is_allowed(old @controller, priming) {
    @rooftop.tank.runs == old @rooftop.tank.runs + [priming]
      and @rooftop.tank.bottles.of(pump) == full_ml(pump) - priming.ml
      and not @unprimed.has(pump)
  }

  claim if succeeds and not is_allowed(old @controller, priming) {
    @rooftop.tank.runs == old @rooftop.tank.runs
      and @rooftop.tank.bottles.of(pump) == full_ml(pump)
      and @unprimed.has(pump)
  }

  ml = bottle_size(pump) - @rooftop.tank.bottles.of(pump)
  if ml == 0 { fail AlreadyFull {} }
  @rooftop.refill_bottle(pump)
  if not @unprimed.has(pump) { @unprimed.push(pump) }
  @note(:topped_up(pump, ml))
  if @priming_refusal(pump) is none { @prime(pump) }
  ml
}

// Says what a priming would have to wait for. It reaches the water as a dose does, so it keeps the
// same rules.
pub fn Farm.priming_refusal(self, pump: Pump) -> Refusal? {
  @controller.refusal(Dose { pump, ml: pump.priming_ml, at: @now() })
}

fn Farm.prime(edit self, pump: Pump) {
  // A pump primes only for a top-up, and only once.
  proved require @unprimed.has(pump)
  claim not @unprimed.has(pump)
  claim @rooftop.tank.runs == old @rooftop.tank.runs + [priming_of(pump, @now())]
  claim every other: Pump {
    other == pump
      or (@rooftop.tank.bottles.of(other) == old @rooftop.tank.bottles.of(other)
        and @unprimed.has(other) == old @unprimed.has(other))
  }

  @give(pump, pump.priming_ml) catch refusal { panic("a priming was refused: {refusal.name}") }
  @unprimed.retain(other => other != pump)

  // This needs no `note`. Both callers have just brought the records up to date, and starting a
  // dose changes no reading or finding.
  @journal.write(@now(), :primed(pump))
}

// Books a change of water, which starts now or once the dose that's mixing is judged. Fails if the
// barrel isn't ready.
pub fn Farm.ask_for_change(edit self) {
  // Nothing but the barrel can stop it.
  claim succeeds == is_barrel_ready(old @controller.ledger, @now())
  claim if succeeds {
    @controller.ledger.changes.last() is some(change) and change.at >= @now()
  }

  claim if fails { identical(self, old self) }

  @controller.book_change(@now())
  start_or_finish_change(edit @rooftop, edit @controller, edit @journal)
}

// Starts or finishes the latest change of water, if this is its minute. This can't be a method,
// which would need the farm's claims to hold already: until it has run, the ledger may have a
// change under way that the tank hasn't begun.
fn start_or_finish_change(
  edit rooftop: Rooftop,
  edit controller: Controller,
  edit journal: Journal,
) {
  change = controller.ledger.changes.last() else return
  if rooftop.now == change.at {
    rooftop.start_change()
    journal.write(rooftop.now, :began_change)
  } else if rooftop.now == change.ends_at() {
    controller.finish_change()
    journal.write(rooftop.now, :finished_change)
  }
}

pub fn Farm.cause(edit self, trouble: Trouble) {
  claim identical(@controller, old @controller)  // It isn't told.

  @rooftop.cause(trouble)
  @note(:caused(trouble))
}

pub fn Farm.cause_in_secret(edit self, trouble: Trouble) {
  claim identical(@controller, old @controller)

  @rooftop.cause(trouble)
  @note(:hid_a_fault)
}

pub fn Farm.mend(edit self, trouble: Trouble) {
  claim keeps_doubts(old self, self, [trouble])

  @rooftop.mend(trouble)
  if trouble is :fouled(probe) {
    @controller.hear_of_cleaning(probe, @rooftop.read().probes.of(probe))
  }

  @note(:mended(trouble))
}

pub fn Farm.reset_pump(edit self, pump: Pump) {
  claim is_reset_alone(pump, old @controller.ledger.misses, @controller.ledger.misses)

  @controller.reset_pump(pump)
  @note(:reset(pump))
}

// The controller is told what a pen read, but only after its own diagnosis has been compared.
pub fn Farm.check_by_hand(edit self, suspect: Suspect) {
  // A probe is in doubt afterward just if its own pen disagrees with it. No other check has a say.
  claim every probe: Probe {
    (its_pen, margin) = if probe == :ec {
      (Suspect.ec_drift, 0.05)
    } else {
      (Suspect.ph_drift, 0.125)
    }

    @controller.suspects(:fouled(probe))
      == if suspect == its_pen {
        (@controller.reading.probes.of(probe) - @rooftop.pen(probe)).abs() >= margin
      } else {
        old @controller.suspects(:fouled(probe))
      }
  }

  made = hand_check.make(suspect, @rooftop, @controller)
  @hand_checks[suspect] = made
  if suspect.troubles() is [:fouled(probe)] {
    @controller.hear_measurement(probe, @rooftop.pen(probe))
    @history.mark_pen(probe, @rooftop.pen(probe))
  }

  @note(:checked(made))
}

// Writes down what the grower did, and then anything that it changed.
fn Farm.note(edit self, take event: Event) {
  @journal.write(@now(), event)
  @update_records()
}

fn Farm.update_records(edit self) {
  @history.record(@rooftop, @controller)
  @journal.write_diagnosis(@now(), @controller.diagnosis())
  @journal.write_warnings(@now(), @controller)
}
