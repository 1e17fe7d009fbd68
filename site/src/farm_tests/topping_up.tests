// A top-up and its priming are never taken for trouble.
import ../farm { Farm }
import ../rules/clock { minutes_a_day }
import ../rules/ledger { Dose }
import ../rules/probes { Probe }
import ../rules/pumps { PerPump, Pump }
import ./helpers {
  farm_at_some_hour, faults_found, first_faults_found, is_forecast_true, rain_to_the_brim,
}

type Setting = calm | storm | overflow | leak | change

test "at any hour, a priming is never taken for drift, and the forecast follows it" {
  set_time_limit(120s)
  var start = farm_at_some_hour(2 * each(0..8))
  setting = each(Setting.all)
  match setting {
    :calm => {}
    :storm => start.cause(:rain)
    :overflow => rain_to_the_brim(edit start)
    :leak => start.cause(:leak)
    :change => start.ask_for_change()
  }

  for pumps in [[Pump.a, :b, :acid], [Pump.acid, :b, :a]] {
    var farm = copy start
    for pump in pumps {
      farm.cause(:empty(pump))
      _ = farm.top_up(pump)
    }

    for _ in 0..240 {
      farm.run(1)
      expect faults_found(farm).all(found => found == :leak and setting == :leak)
      for probe in Probe.all {
        expect farm.controller.expected(probe).is_near(farm.rooftop.tank.water.of(probe), 0.03)
      }
    }

    expect farm.unprimed.is_empty()
      and farm.controller.ledger.misses == PerPump { a: 0, b: 0, acid: 0 }
  }
}

test "a priming whose bottle was emptied while it waited is a miss, and isn't taken for drift" {
  pump = each(Pump.all)
  var farm = Farm.at_opening()
  _ = farm.top_up(pump)
  farm.cause(:empty(pump))

  // The farm opens with some acid that has 11 minutes left to mix.
  primes_at = farm.now() + 11
  farm.run(11 + pump.mixing_minutes + 1)
  expect farm.trials.last()?.dose == Dose { pump, ml: pump.priming_ml, at: primes_at }
  expect farm.controller.ledger.misses.of(pump) == 1 and farm.unprimed.is_empty()
  expect Probe.all.all(probe => is_forecast_true(farm, probe))
}

test "a daily round of top-ups keeps the bottles from running dry for a month, with no false alarm" {
  set_time_limit(120s)
  var farm = Farm.at_opening()
  for _ in 0..30 {
    for pump in Pump.all { _ = farm.top_up(pump) }
    expect first_faults_found(edit farm, minutes_a_day).is_empty()
    expect farm.unprimed.is_empty() and Pump.all.all(pump => not farm.rooftop.has(:empty(pump)))
  }
}
