// The whole simulated world: the time, the weather, the tank and the sensors in it.
import random { Rng }
import ../recent
import ../rules/clock { Minute }
import ../rules/ledger { Dose }
import ../rules/probes { Probe, Reading }
import ../rules/pumps { Pump }
import ../rules/trouble { Trouble }
import ./sensors { Sensors }
import ./tank { Sky, Tank }
import ./weather { Weather }

// Lettuce wilts or recovers over about this many minutes.
const crop_minutes = 600.0

const gauge_minutes = 10

pub type Rooftop {
  rng: Rng,
  pub readonly now: Minute = 0,
  pub readonly weather: Weather,
  pub readonly tank: Tank,
  pub readonly sensors: Sensors,
  // How well the lettuce is, from 0 to 1.
  pub readonly vigor: F64 = 1.0,
  // The rain that fell in each of the last few minutes.
  gauge: List<F64> = [],
}

pub fn Rooftop.new(seed: Int) -> Rooftop {
  Rooftop { rng: random.new(seed), weather: Weather(), tank: Tank(), sensors: Sensors() }
}

pub fn Rooftop.step(edit self) {
  claim @now == old @now + 1

  @weather.step(@now, edit @rng)
  rain_liters = @weather.rain_liters(@now)
  recent.push(edit @gauge, rain_liters, gauge_minutes)
  @now += 1
  @tank.step(Sky { sun: @weather.sun(@now), breeze: @weather.breeze, rain_liters })
  @sensors.step()
  is_good_water = Probe.all.all(probe => probe.low <= @tank.water.of(probe) <= probe.high)
  @vigor += ((if is_good_water { 1.0 } else { 0.0 }) - @vigor) / crop_minutes
}

pub fn Rooftop.read(edit self) -> Reading { @sensors.read(@tank, @weather.sun(@now), edit @rng) }

// A hand-held pen is true to two places.
pub fn Rooftop.pen(self, probe: Probe) -> F64 { @tank.water.of(probe).round_to(2) }

pub fn Rooftop.gauge_mm(self) -> F64 { @gauge.sum() }

pub fn Rooftop.run_pump(edit self, dose: Dose) {
  proved require dose.ml > 0

  @tank.run_pump(dose)
}

pub fn Rooftop.start_change(edit self) { @tank.start_change() }

pub fn Rooftop.refill_bottle(edit self, pump: Pump) { @tank.refill_bottle(pump) }

pub fn Rooftop.has(self, trouble: Trouble) -> Bool {
  match trouble {
    :rain => @weather.is_raining(@now)
    :leak => @tank.is_leaking
    :fouled(probe) => @sensors.is_fouled(probe)
    :empty(pump) => @tank.bottles.of(pump) == 0
  }
}

pub fn Rooftop.cause(edit self, trouble: Trouble) {
  match trouble {
    :rain => @weather.start_downpour(@now)
    :leak => @tank.is_leaking = true
    :fouled(probe) => @sensors.foul(probe)
    :empty(pump) => @tank.empty_bottle(pump)
  }
}

pub fn Rooftop.mend(edit self, trouble: Trouble) {
  match trouble {
    :rain => {}  // Nobody can stop the rain.
    :leak => @tank.is_leaking = false
    :fouled(probe) => @sensors.clean(probe)
    :empty(pump) => @tank.refill_bottle(pump)
  }
}
