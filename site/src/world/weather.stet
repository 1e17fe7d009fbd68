// Singapore's weather: twelve hours of sun, and on many afternoons a short, heavy storm.
import math { pi }
import random { Rng }
import ../rules/clock { Minute, minutes_a_day }

const sunrise_hour = 7.0
const storm_chance = 0.55
const gathering_minutes = 40
const downpour_minutes = 45

// The channels catch a square meter of rain, so each millimeter puts a liter in the tank.
const rain_liters_a_minute = 0.75

data Storm { start: Int, end: Int }

pub type Weather {
  storms: List<Storm> = [],
  // This is 0 for a clear sky, and 1 in a storm.
  pub readonly cloud: F64 = 0.0,
  // The day's wind multiplies the evaporation.
  pub readonly breeze: F64 = 1.0,
}

pub fn Weather.new() -> Weather { Weather {} }

// The sun's height, which is 1 at noon, 0 on the horizon and negative at night.
pub fn sun_height(at: Minute) -> F64 { (pi * (clock.hour(at) - sunrise_hour) / 12.0).sin() }

pub fn Weather.sun(self, now: Minute) -> F64 { max(sun_height(now), 0.0) * (1.0 - 0.9 * @cloud) }

pub fn Weather.is_raining(self, now: Minute) -> Bool {
  @storms.any(storm => storm.start <= now < storm.end)
}

pub fn Weather.rain_liters(self, now: Minute) -> F64 {
  if @is_raining(now) { rain_liters_a_minute } else { 0.0 }
}

pub fn Weather.start_downpour(edit self, now: Minute) {
  @storms.push(Storm { start: now, end: now + downpour_minutes })
  @cloud = 1.0
}

pub fn Weather.step(edit self, now: Minute, edit rng: Rng) {
  if now % minutes_a_day == 0 { @plan_day(now, edit rng) }
  @storms.retain(storm => now < storm.end)
  is_stormy = @storms.any(storm => now >= storm.start - gathering_minutes)
  @cloud += ((if is_stormy { 1.0 } else { 0.0 }) - @cloud) * 0.06
}

fn Weather.plan_day(edit self, midnight: Minute, edit rng: Rng) {
  @breeze = 0.9 + 0.2 * rng.float()
  if rng.chance(storm_chance) {
    start = midnight + rng.between(13 * 60, 17 * 60)
    @storms.push(Storm { start, end: start + rng.between(25, 50) })
  }
}
