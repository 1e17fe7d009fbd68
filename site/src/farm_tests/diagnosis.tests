// Each trouble is found in time, and nothing else is blamed for it.
import ../farm { Farm }
import ../rules/clock { minutes_a_day }
import ../rules/probes { Probe }
import ../rules/pumps { Pump }
import ../rules/trouble { troubles }
import ./helpers { farm_at_some_hour, faults_found, first_faults_found }

test "a healthy farm stays near its targets for a week, with no false alarm" {
  var farm = Farm(each(0..4))
  for _ in 0..7 * minutes_a_day {
    farm.run(1)
    water = farm.rooftop.tank.water
    expect 1.1 < water.ec < 1.65 and 5.8 < water.ph < 6.3
    expect faults_found(farm).is_empty()
  }

  expect farm.trials.size > 40 and farm.trials.all(trial => trial.response() != :no_effect)
}

test "hours of rain are found in minutes, and are never taken for a fault" {
  var farm = farm_at_some_hour(each(0..15))
  for _ in 0..5 {
    farm.cause(:rain)
    expect first_faults_found(edit farm, 4).is_empty() and farm.controller.suspects(:rain)
    expect first_faults_found(edit farm, 41).is_empty()
  }

  expect first_faults_found(edit farm, 600).is_empty()
}

test "a leak is found within 90 minutes, and nothing else is blamed for it" {
  var farm = farm_at_some_hour(each(0..15))
  farm.cause(:leak)
  expect first_faults_found(edit farm, 90) == [:leak]
  for _ in 0..minutes_a_day {
    farm.run(1)
    expect faults_found(farm) == [:leak]
  }

  farm.mend(:leak)
  farm.run(90)
  expect faults_found(farm).is_empty()
}

test "a fouled probe is found within four hours, before it has done harm" {
  (number, probe) = (each(0..15), each(Probe.ec, Probe.ph))
  var farm = farm_at_some_hour(number)
  farm.cause(:fouled(probe))
  expect first_faults_found(edit farm, 240) == [:fouled(probe)]
  expect farm.rooftop.tank.water.ec < 1.65 and farm.rooftop.tank.water.ph > 5.6
  farm.run(300)
  farm.mend(:fouled(probe))
  expect first_faults_found(edit farm, minutes_a_day).is_empty()
}

test "an empty bottle's pump is locked out after three doses, and gives no more" {
  (number, pump) = (each(0..8), each(Pump.a, Pump.b, Pump.acid))
  var farm = farm_at_some_hour(number)
  farm.cause(:empty(pump))
  before = farm.controller.ledger.doses.count(dose => dose.pump == pump)
  expect first_faults_found(edit farm, 2 * minutes_a_day) == [:empty(pump)]
  farm.run(minutes_a_day)
  expect faults_found(farm) == [:empty(pump)]
  expect farm.controller.ledger.doses.count(dose => dose.pump == pump) == before + 3
}

test "with everything wrong at once, the farm recovers once it's all been mended" {
  var farm = farm_at_some_hour(each(0..4))
  for trouble in troubles { farm.cause(trouble) }
  farm.run(minutes_a_day)
  for trouble in troubles { farm.mend(trouble) }
  for pump in Pump.all { farm.reset_pump(pump) }
  farm.run(4 * minutes_a_day)
  expect faults_found(farm).is_empty()
  expect 1.1 < farm.rooftop.tank.water.ec < 1.65 and 5.8 < farm.rooftop.tank.water.ph < 6.3
}
