// The EC probe's benefit of the doubt spares a clean probe, and still lets a film be found.
import random
import ../farm { Farm }
import ../rules/clock { minutes_a_day }
import ../rules/pumps { Pump }
import ../rules/trouble { Trouble }
import ./helpers { farm_at_some_hour, faults_found, first_faults_found, rain_to_the_brim }

// Leaks the water down to a given EC, with the concentrates locked out to keep it there.
fn farm_with_weak_water(number: Int, ec: F64) -> Farm {
  var farm = farm_at_some_hour(number)
  for trouble in [Trouble.leak, :empty(:a)] { farm.cause(trouble) }
  while farm.rooftop.tank.water.ec > ec { farm.run(1) }
  farm.mend(:leak)
  farm
}

test "a film is found within four hours in weak water too, even if one dose follows another" {
  set_time_limit(120s)
  var farm = farm_with_weak_water(each(0..15), each(0.75, 1.0))
  farm.mend(:empty(:a))
  farm.reset_pump(:a)
  farm.cause(:fouled(:ec))
  farm.run(240)
  expect faults_found(farm) == [:fouled(:ec)]
}

test "whenever a downpour comes, the benefit of the doubt doesn't take a film past four hours" {
  set_time_limit(120s)
  number = each(0..8)
  (is_weak, is_leaking) = (each(true, false), each(true, false))
  var start = if is_weak { farm_with_weak_water(number, 1.0) } else { farm_at_some_hour(number) }
  if is_leaking { start.cause(:leak) }
  start.cause(:fouled(:ec))
  for rains_at in 0..180 by 30 {
    var farm = copy start
    farm.run(rains_at)
    farm.cause(:rain)
    var was_wide = false
    for _ in rains_at..240 {
      farm.run(1)
      if farm.controller.drift.ec.is_wide() { was_wide = true }
    }

    // Rain can dilute weak water so far that the gap itself is still short of 0.1.
    expect farm.controller.suspects(:fouled(:ec)) == (was_wide or not is_weak)
  }
}

// The film stops growing after eight hours, so only the doses can show it.
test "a film that grew in an overflow is found by the doses that follow" {
  set_time_limit(120s)
  var farm = farm_at_some_hour(each(0..8))
  rain_to_the_brim(edit farm)
  farm.cause(:fouled(:ec))
  for _ in 0..12 {
    farm.cause(:rain)
    farm.run(45)
  }

  expect first_faults_found(edit farm, 240) == [:fouled(:ec)]
}

// Doses by hand until a concentrate's bottle holds `left`, which has to take 80 mL or more.
fn run_down(edit farm: Farm, pump: Pump, left: Int) {
  while farm.rooftop.tank.bottles.of(pump) > left {
    spare = farm.rooftop.tank.bottles.of(pump) - left
    farm.give(pump, spare / spare.ceil_div(60)) catch _ {}
    farm.run(21)
  }
}

// The leak makes room for the doses, and the doubt keeps the controller from giving its own.
fn farm_with_low_bottles(number: Int) -> Farm {
  var farm = farm_at_some_hour(number)
  for trouble in [Trouble.leak, :fouled(:ec)] { farm.cause(trouble) }
  farm.run(300)
  for left in reverse 1..=8 {
    for pump in [Pump.a, :b] { run_down(edit farm, pump, 200 * left) }
  }

  farm
}

test "whatever is left in the bottles, their last drops end in a lockout or a top-up, and no doubt" {
  set_time_limit(120s)
  low = farm_with_low_bottles(each(0..4))
  var rng = random.new(low.now())

  // A dose of 60 mL just passes with 22, and falls furthest short of those that do.
  for left in [10, 20, 22, 23, 24, 26, 40, 82] {
    var start = copy low
    for pump in [Pump.a, :b] { run_down(edit start, pump, left + rng.below(2)) }
    start.run(minutes_a_day + rng.below(minutes_a_day))
    start.mend(:fouled(:ec))
    for (tops_up, is_raining) in [(false, false), (true, false), (false, true), (true, true)] {
      var farm = copy start

      // The controller takes the leak to go on beneath this rain, or never learns of it.
      if is_raining {
        farm.mend(:leak)
        farm.run(rng.below(2) * 30)
        farm.cause(:rain)
        if not farm.controller.suspects(:leak) { farm.cause(:leak) }
      }

      for _ in 0..600 {
        farm.run(1)
        expect not faults_found(farm).any(found => found is :fouled(_))
        for pump in [Pump.a, :b] {
          if tops_up and farm.rooftop.has(:empty(pump)) { _ = farm.top_up(pump) }
        }
      }

      expect faults_found(farm).any(found => found is :empty(:a | :b)) == not tops_up
    }
  }
}

// A hidden leak counts for most in strong water, and for longest if the tank starts low.
fn farm_with_strong_water(number: Int) -> Farm {
  var farm = farm_at_some_hour(number)
  while farm.rooftop.tank.liters > 195.0 { farm.run(1) }
  for minute in 0..90 {
    farm.give(Pump.all[minute % 2], 60) catch _ {}
    farm.run(1)
  }

  farm
}

test "however rain, a leak, top-ups and a change fall together, a clean probe is never doubted" {
  set_time_limit(120s)
  start = farm_with_strong_water(each(0..8))
  var rng = random.new(start.now())
  for _ in 0..30 {
    var farm = copy start
    farm.cause(:leak)

    // The rain hides the leak from its start, or else hides its patching.
    if rng.chance(0.3) {
      farm.run(40)
      farm.mend(:leak)
    }

    (rains_for, changes_at, top_ups) = (rng.below(240), rng.below(120), 0.05 * rng.float())
    for minute in 0..360 {
      if minute <= rains_for { farm.cause(:rain) }
      if minute == changes_at { farm.ask_for_change() }
      if rng.chance(top_ups) {
        _ = farm.top_up(Pump.all[rng.below(3)]) catch _ {}
      }

      farm.run(1)
      expect faults_found(farm).all(found => found == :leak)
    }
  }
}
