// A dose from an empty bottle misses and a full one passes, whatever else is going on.
import ../farm { Farm }
import ../rules/probes { Probe }
import ../rules/pumps { Pump }
import ../rules/trouble { Trouble }
import ./helpers { farm_at_some_hour, faults_found, let_dose_mix, rain_to_the_brim }

test "rain on a fouled EC probe doesn't pass for a dose from an empty bottle" {
  var farm = farm_at_some_hour(each(0..4))
  farm.cause(:fouled(:ec))
  farm.run(600)
  let_dose_mix(edit farm)
  while farm.rooftop.tank.liters > 215.0 {
    farm.run(1)
    let_dose_mix(edit farm)
  }

  farm.cause(:empty(:a))
  farm.cause(:rain)
  farm.give(:a, 40)
  farm.run(21)
  expect farm.trials.last()?.response() == :no_effect and farm.controller.ledger.misses.a == 1
}

// The barrel's water shows up the whole film at once, but in the rain none of that is firm.
test "nor does rain on a fouled EC probe that's still given the benefit of the doubt" {
  var farm = farm_at_some_hour(each(0..4))
  rain_to_the_brim(edit farm)
  farm.cause(:fouled(:ec))
  for minute in 0..540 {
    if minute == 480 { farm.ask_for_change() }
    farm.cause(:rain)
    farm.run(1)
  }

  expect farm.controller.drift.ec.is_wide() and not farm.controller.suspects(:fouled(:ec))
  let_dose_mix(edit farm)
  farm.cause(:empty(:a))
  farm.give(:a, 40)
  farm.run(21)
  trial = farm.trials.last() else panic("the dose wasn't judged")
  expect trial.response() == :no_effect and trial.seen() / trial.expected < 0.2
}

test "a leak that's patched in the rain doesn't pass for a dose from an empty bottle" {
  var farm = Farm.at_opening()
  farm.cause(:leak)
  farm.run(40)
  farm.mend(:leak)
  farm.cause(:rain)
  farm.cause(:empty(:a))
  farm.give(:a, 40)
  farm.run(21)
  expect farm.trials.last()?.response() == :no_effect and farm.controller.ledger.misses.a == 1
}

test "a film on the EC probe doesn't get a sound pump locked out" {
  var farm = Farm.at_opening()
  farm.cause(:fouled(:ec))
  farm.run(375)
  for _ in 0..4 {
    let_dose_mix(edit farm)
    farm.give(:a, 40)
    farm.run(21)
  }

  expect faults_found(farm) == [:fouled(:ec)] and farm.controller.ledger.misses.a == 0
}

// When a fault comes and goes, as seen from a dose.
type Course = absent | old | new | just_mended | starts_midway | mended_midway

fn cause_or_mend(edit farm: Farm, trouble: Trouble, course: Course, is_midway: Bool) {
  match (course, is_midway) {
    (:new, false) | (:starts_midway, true) => farm.cause(trouble)
    (:just_mended, false) | (:mended_midway, true) => farm.mend(trouble)
    else => {}
  }
}

// Random meddling seldom brings three troubles together within one dose, so this tries every way.
test "however troubles overlap, a dry dose shows next to nothing, and a full one passes" {
  set_time_limit(120s)
  (pump, probe) = each((Pump.a, Probe.ec), (Pump.acid, Probe.ph))
  (leak, film) = (each(Course.all), each(Course.all))
  var start = farm_at_some_hour(each(0, 7))
  courses: List<(Trouble, Course)> = [(:leak, leak), (:fouled(probe), film)]
  for (trouble, course) in courses {
    if course is :old | :just_mended | :mended_midway { start.cause(trouble) }
  }

  start.run(180)
  let_dose_mix(edit start)
  for rain in [Course.absent, :new, :starts_midway] {
    for is_dry in [true, false] {
      var farm = copy start
      if is_dry { farm.cause(:empty(pump)) }
      for is_midway in [false, true] {
        for (trouble, course) in courses + [(Trouble.rain, rain)] {
          cause_or_mend(edit farm, trouble, course, is_midway)
        }

        if not is_midway { farm.give(pump, pump.smallest_dose) }
        farm.run(if is_midway { pump.mixing_minutes - 4 } else { 5 })
      }

      trial = farm.trials.last() else panic("the dose wasn't judged")
      expect trial.dose.at == start.now()
      if is_dry {
        expect trial.response() == :no_effect and trial.seen() / trial.expected < 0.2
      } else if rain == :absent or [leak, film].any(it => it is :absent | :just_mended) {
        // Only all three troubles at once can hide a full dose.
        expect trial.response() == :worked
      }
    }
  }
}

// The doses make the water stronger, and the film then takes more off each one.
test "at any age of a film, a run of full doses by hand costs its pump one miss at most" {
  set_time_limit(120s)
  (pump, probe) = each((Pump.a, Probe.ec), (Pump.acid, Probe.ph))
  var fouled = farm_at_some_hour(3 * each(0..5))
  fouled.cause(:fouled(probe))
  for _ in 0..12 {
    fouled.run(45)
    var farm = copy fouled, misses = 0
    for _ in 0..5 {
      let_dose_mix(edit farm)
      farm.give(pump, pump.smallest_dose) catch :over_limit { break }
      farm.run(pump.mixing_minutes + 1)
      if farm.trials.last()?.response() == :no_effect { misses += 1 }
    }

    expect misses <= 1
  }
}
