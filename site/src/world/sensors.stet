// Turns the truth about the tank into the readings that the controller gets.
import random { Rng }
import ../rules/probes { PerProbe, Probe, Reading }
import ./tank { Tank }

// A film on a probe thickens for eight hours. It makes EC read low and pH read high, and either
// mistake calls for doses that the tank doesn't need.
const minutes_to_thicken = 480
const worst_ec_loss = 0.3
const worst_ph_gain = 1.2

pub type Sensors {
  // For how many minutes each probe has been fouled.
  fouled_for: PerProbe<Int?> = PerProbe { ec: none, ph: none },
}

pub fn Sensors.new() -> Sensors { Sensors {} }

pub fn Sensors.is_fouled(self, probe: Probe) -> Bool { @fouled_for.of(probe) is not none }

pub fn Sensors.foul(edit self, probe: Probe) {
  if not @is_fouled(probe) { @fouled_for.of(probe) = 0 }
}

pub fn Sensors.clean(edit self, probe: Probe) { @fouled_for.of(probe) = none }

pub fn Sensors.step(edit self) {
  for probe in Probe.all {
    if @fouled_for.of(probe) is some(minutes) {
      @fouled_for.of(probe) = min(minutes + 1, minutes_to_thicken)
    }
  }
}

// How thick a probe's film is, from 0 to 1.
pub fn Sensors.film(self, probe: Probe) -> F64 {
  F64(@fouled_for.of(probe) else 0) / F64(minutes_to_thicken)
}

pub fn Sensors.read(self, tank: Tank, sun: F64, edit rng: Rng) -> Reading {
  ec = tank.water.ec * (1.0 - worst_ec_loss * @film(:ec)) + 0.0015 * rng.normal()
  ph = tank.water.ph + worst_ph_gain * @film(:ph) + 0.003 * rng.normal()
  Reading {
    probes: PerProbe { ec, ph },
    liters: tank.liters + 0.04 * rng.normal(),
    sun,
    tap_liters: tank.tap_liters,
    drain_liters: tank.drain_liters,
    barrel_liters: tank.barrel_liters,
    is_spilling: tank.is_spilling,
  }
}

test "a fouled probe strays slowly, and is true again once it's cleaned" {
  var sensors = Sensors(), rng = random.new(1)
  sensors.foul(:ec)
  for _ in 0..240 { sensors.step() }
  sensors.foul(:ec)
  halfway = sensors.read(Tank(), 0.0, edit rng).probes
  expect halfway.ec.is_near(1.19, 0.01) and halfway.ph.is_near(6.0, 0.02)
  sensors.clean(:ec)
  expect sensors.read(Tank(), 0.0, edit rng).probes.ec.is_near(1.4, 0.01)
}
