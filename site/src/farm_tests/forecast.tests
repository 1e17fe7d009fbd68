// What the controller expects of each probe stays near the real water.
import ../evidence
import ../farm { Farm }
import ../rules/probes { Probe }
import ../rules/pumps { Pump }
import ../suspect { Suspect }
import ./helpers { farm_at_some_hour, is_forecast_true, let_dose_mix, rain_to_the_brim }

test "a probe that's cleaned while a dose mixes isn't blamed for its old film" {
  var farm = Farm.at_opening()
  farm.cause(:fouled(:ec))
  farm.run(360)
  let_dose_mix(edit farm)
  farm.give(:a, 40)
  farm.run(20)
  farm.mend(:fouled(:ec))
  farm.run(1)
  expect evidence.against(:ec_drift, farm.controller).words
    == "The probe follows the weather and the doses."
}

test "a dose that the overflow hides isn't forecast twice" {
  var farm = Farm.at_opening()
  rain_to_the_brim(edit farm)
  farm.give(:a, 40)
  farm.run(20)
  expect farm.controller.trial?.is_spoiled == true
  expect farm.controller.expected(:ec).is_near(farm.rooftop.tank.water.ec, 0.02)
}

type Attention = pen_on_a_film | cleaning | pen_in_an_overflow

test "a pen or a cleaning at any minute of a dose makes the forecast true, and judging it keeps that" {
  set_time_limit(120s)
  (pump, probe, suspect) =
    each((Pump.a, Probe.ec, Suspect.ec_drift), (Pump.acid, Probe.ph, Suspect.ph_drift))
  (attention, is_dry) = (each(Attention.all), each(true, false))
  var mixing = farm_at_some_hour(4)
  if attention == :pen_in_an_overflow {
    rain_to_the_brim(edit mixing)
  } else {
    mixing.cause(:fouled(probe))
    mixing.run(360)
  }

  let_dose_mix(edit mixing)
  if is_dry { mixing.cause(:empty(pump)) }
  mixing.give(pump, pump.smallest_dose)
  for minutes_left in reverse 1..=pump.mixing_minutes + 1 {
    var farm = copy mixing
    if attention == :cleaning { farm.mend(:fouled(probe)) } else { farm.check_by_hand(suspect) }
    expect is_forecast_true(farm, probe)
    farm.run(minutes_left)
    expect is_forecast_true(farm, probe)
    mixing.run(1)
  }
}

test "the history keeps one day, in which the expected EC follows the truth and not a fouled probe" {
  var farm = Farm(4)
  farm.run(2000)
  farm.cause(:fouled(:ec))
  farm.run(300)
  samples = farm.history.since(0)
  expect samples.size == 1441 and samples[0].at == 860 and farm.history.since(2299).size == 2
  expect samples.all(it => it.probes.ec.expected?.is_near(it.probes.ec.truth, 0.04) == true)
  expect samples[1440].probes.ec.reading < samples[1440].probes.ec.truth - 0.2
}
