// Runs the farm beside a slow, plain model of the rules, and compares them at every step.
import random { Rng }
import ../evidence
import ../farm { AlreadyFull, Farm }
import ../rules/clock { minutes_a_day }
import ../rules/ledger { Dose }
import ../rules/probes { Probe }
import ../rules/pumps { PerPump, Pump }
import ../rules/trouble { Trouble, troubles }
import ../suspect { Suspect }

// The README's rules, kept by hand beside the farm. It shares nothing with the ledger or its
// claims.
type Notebook {
  doses: List<Dose> = [],
  misses: PerPump<Int> = PerPump { a: 0, b: 0, acid: 0 },
  // When the latest change of water starts to drain.
  drains_at: Int? = none,
  // The pumps that are still to prime, oldest first.
  to_prime: List<Pump> = [],
  // What really went into the water for the last dose, and whether its probe was trusted then.
  poured: Int = 0,
  was_trusted: Bool = true,
  // What a run came across, to show that it wasn't too quiet to try the rules.
  seen: Set<Text> = Set(),
}

fn mixed_by(dose: Dose) -> Int {
  dose.at + (if dose.pump == :acid { 16 } else { 21 })
}

fn priming(pump: Pump, farm: Farm) -> Dose {
  Dose { pump, ml: if pump == :acid { 5 } else { 40 }, at: farm.now() }
}

fn Notebook.verdict(self, dose: Dose, farm: Farm) -> Str {
  (least, most, limit) = if dose.pump == :acid { (5, 10, 80) } else { (40, 60, 300) }
  today = @doses.filter(other => other.pump == dose.pump and dose.at - other.at < 24 * 60)
  if @drains_at is some(start) and dose.at < start + 60 { return "changing_water" }
  rain_row = evidence.against(:rain, farm.controller).words
  if dose.pump != :acid and rain_row == "Water is going down the overflow." { return "overflowing" }
  reading = farm.controller.reading.probes
  if dose.pump == :acid and reading.ph <= 5.6 { return "too_sour" }
  if dose.pump != :acid and reading.ec >= 1.6 { return "too_strong" }
  if @misses.of(dose.pump) >= 3 { return "locked_out" }
  if dose.ml < least or dose.ml > most { return "wrong_size" }
  if today.sum(other => other.ml) + dose.ml > limit { return "over_limit" }
  if @doses.any(other => dose.at < mixed_by(other)) { "still_mixing" } else { "given" }
}

fn Notebook.watch_a_minute(edit self, edit farm: Farm) {
  farm.run(1)
  if @doses.last() is some(dose) and mixed_by(dose) == farm.now() {
    trial = farm.trials.last() else panic("the dose wasn't judged")
    expect trial.dose == dose
    if trial.response() == :worked { @misses.of(dose.pump) = 0 }
    if trial.response() == :no_effect { @misses.of(dose.pump) += 1 }
    @seen.add(trial.response().name)

    // The judgment is right, except that a probe in doubt may be too dull to show a good dose.
    if @poured == 0 { expect trial.response() != :worked }
    if @poured == dose.ml and @was_trusted { expect trial.response() != :no_effect }
  }

  for probe in Probe.all {
    if farm.controller.suspects(:fouled(probe)) { expect farm.rooftop.has(:fouled(probe)) }
  }

  (tank, minutes) = (farm.rooftop.tank, farm.now() - (@drains_at else farm.now()))
  expect (tank.drain_liters > 0.0) == (0 < minutes <= 20)
  expect (tank.barrel_liters > 0.0) == (20 < minutes <= 40)
  if minutes == 20 { expect tank.liters.is_near(40.0, 0.001) }
  if minutes == 40 { expect tank.liters.is_near(200.0, 0.001) }
  if @to_prime.first_where(pump => @verdict(priming(pump, farm), farm) == "given") is some(pump) {
    @enter_priming(pump, farm)
  } else if farm.rooftop.tank.runs.get(@doses.size) is some(dose) {
    expect dose.at == farm.now() and @verdict(dose, farm) == "given"
    holds: List<Trouble> = if dose.pump == :acid {
      [:rain, :fouled(:ph)]
    } else {
      [:rain, :fouled(:ec), :empty(:a), :empty(:b)]
    }

    expect not farm.controller.diagnosis().any(found => holds.has(found))
    @enter(dose, farm)
  }
}

fn Notebook.enter(edit self, dose: Dose, farm: Farm) {
  @doses.push(dose)
  @poured = farm.rooftop.tank.plumes.sum(plume => plume.ml)
  @was_trusted = not farm.controller.suspects(:fouled(if dose.pump == :acid { :ph } else { :ec }))
}

fn Notebook.enter_priming(edit self, pump: Pump, farm: Farm) {
  expect farm.rooftop.tank.runs[@doses.size..] == [priming(pump, farm)]
  expect farm.journal.entries.last()?.event == :primed(pump)
  @to_prime.retain(other => other != pump)
  @enter(priming(pump, farm), farm)
}

fn Notebook.dose_by_hand(edit self, edit farm: Farm, pump: Pump, ml: Int) {
  dose = Dose { pump, ml, at: farm.now() }
  var outcome: Text = "given"
  farm.give(pump, ml) catch refusal { outcome = refusal.name }
  expect outcome == @verdict(dose, farm)
  if outcome == "given" { @enter(dose, farm) }
  @seen.add(outcome)
}

// Tries each pump by hand on a copy of the farm, so that the run goes on as it would have.
fn Notebook.try_every_pump(edit self, farm: Farm) {
  for pump in Pump.all {
    var tried = copy farm, notes = copy self
    notes.dose_by_hand(edit tried, pump, pump.smallest_dose)
    @seen = notes.seen
  }
}

fn Notebook.top_up(edit self, edit farm: Farm, pump: Pump) {
  var bottles = copy farm.rooftop.tank.bottles
  room = (if pump == :acid { 1000 } else { 2000 }) - bottles.of(pump)
  if room == 0 {
    expect farm.top_up(pump) fails AlreadyFull {}
    @seen.add("top-up: full")
  } else {
    outcome: Text = @verdict(priming(pump, farm), farm)
    expect farm.top_up(pump) == room
    bottles.of(pump) += room
    if not @to_prime.has(pump) { @to_prime.push(pump) }
    if outcome == "given" {
      bottles.of(pump) -= priming(pump, farm).ml
      @enter_priming(pump, farm)
    }

    @seen.add("top-up: {outcome}")
  }

  expect farm.rooftop.tank.bottles == bottles
}

fn Notebook.ask_for_change(edit self, edit farm: Farm) {
  if @drains_at is some(start) and farm.now() < start + 24 * 60 {
    expect farm.ask_for_change() fails _
    @seen.add("no barrel")
    return
  }

  farm.ask_for_change()
  mixing = @doses.first_where(dose => farm.now() < mixed_by(dose))
  @drains_at = mixing.map(mixed_by) else farm.now()
  @seen.add(if mixing is none { "changed at once" } else { "change waited" })
}

fn Notebook.do_something(edit self, edit farm: Farm, edit rng: Rng) {
  (pump, trouble) = (Pump.all[rng.below(3)], troubles[rng.below(troubles.size)])
  match rng.below(12) {
    0 => farm.cause(trouble)
    1 => farm.cause(:rain)
    2 | 3 => farm.mend(trouble)
    4 => farm.check_by_hand(Suspect.all[rng.below(Suspect.all.size)])
    5 => {
      farm.reset_pump(pump)
      @misses.of(pump) = 0
    }
    6..=8 => @dose_by_hand(
      edit farm,
      pump,
      if pump == :acid { 4 + rng.below(8) } else { 39 + rng.below(23) },
    )
    else => for _ in 0..rng.below(40) { @watch_a_minute(edit farm) }
  }
}

// What the grower keeps doing, besides her random meddling.
type Habit = nothing_more | changing_water | topping_up

// Returns what the two weeks came across.
fn meddle_for_two_weeks(seed: Int, habit: Habit) -> Set<Text> {
  var farm = Farm(seed), notebook = Notebook {}, rng = random.new(seed)
  while farm.now() < 14 * minutes_a_day {
    match habit {
      :nothing_more => {}
      :changing_water => if rng.chance(0.2) { notebook.ask_for_change(edit farm) }
      :topping_up => {
        if rng.chance(0.15) { notebook.top_up(edit farm, Pump.all[rng.below(3)]) }
        if rng.chance(0.005) { notebook.ask_for_change(edit farm) }
      }
    }

    notebook.do_something(edit farm, edit rng)
    expect farm.rooftop.tank.runs == notebook.doses and farm.unprimed == notebook.to_prime
    expect farm.controller.ledger.misses == notebook.misses
  }

  notebook.seen
}

// Tests below reach the two refusals that this doesn't, changing_water and too_strong.
test "through two weeks of meddling, the farm agrees with a notebook of the rules" {
  set_time_limit(120s)
  responses: List<Text> = ["worked", "no_effect", "unclear"]
  doses_by_hand: List<Text> = [
    "given", "locked_out", "still_mixing", "wrong_size", "over_limit", "overflowing", "too_sour",
  ]

  expect meddle_for_two_weeks(each(0..4), :nothing_more) == Set.of(responses + doses_by_hand)
}

test "the farm still agrees with the notebook when the grower keeps asking to change the water" {
  set_time_limit(120s)
  seen = meddle_for_two_weeks(each(0..4), :changing_water)
  for sight in ["changed at once", "change waited", "no barrel", "changing_water"] {
    expect seen.has(sight)
  }
}

test "the farm still agrees with the notebook when the grower keeps topping up" {
  set_time_limit(120s)
  seen = meddle_for_two_weeks(each(0..4), :topping_up)
  for outcome in ["full", "given", "still_mixing", "over_limit", "changing_water", "overflowing"] {
    expect seen.has("top-up: {outcome}")
  }
}

test "at each minute of a long storm and after it, a dose by hand is taken just as the notebook says" {
  set_time_limit(120s)
  var farm = Farm(each(0..3)), notebook = Notebook {}
  for minute in 0..240 {
    if minute < 120 { farm.cause(:rain) }
    notebook.watch_a_minute(edit farm)
    notebook.try_every_pump(farm)
  }

  expect notebook.seen.has("overflowing") and notebook.seen.has("given")
}

type Button = dose | top_up

// Presses a button every minute for eight hours, on each of `pumps` in turn. Returns what that came
// across.
fn press_every_minute(seed: Int, button: Button, pumps: [Pump]) -> Set<Text> {
  var farm = Farm(seed), notebook = Notebook {}
  for minute in 0..480 {
    pump = pumps[minute % pumps.size]
    match button {
      :dose => notebook.dose_by_hand(edit farm, pump, pump.smallest_dose)
      :top_up => {
        farm.cause(:empty(pump))  // A full bottle would take no top-up.
        notebook.top_up(edit farm, pump)
      }
    }

    notebook.watch_a_minute(edit farm)
    if button == :dose { notebook.try_every_pump(farm) }

    // The water goes past its range by one dose at most.
    expect farm.rooftop.tank.water.ph > 5.49 and farm.rooftop.tank.water.ec < 1.66
  }

  notebook.seen
}

test "a grower who presses every minute is stopped once the water reads too sour or too strong" {
  set_time_limit(120s)
  (pumps, refusal) = each(([Pump.acid, :acid], "too_sour"), ([Pump.a, :b], "too_strong"))
  expect press_every_minute(each(0..3), :dose, pumps).has(refusal)
}

test "a grower who tops up every minute is left waiting once the water reads too sour or too strong" {
  set_time_limit(120s)
  (pumps, refusal) = each(([Pump.acid, :acid], "too_sour"), ([Pump.a, :b], "too_strong"))
  expect press_every_minute(each(0..3), :top_up, pumps).has("top-up: {refusal}")
}
