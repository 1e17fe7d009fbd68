// What's really in the tank and the bottles. The controller never sees this.
import ../rules/handbook { full_liters, overflow_liters }
import ../rules/ledger { Dose }
import ../rules/probes { PerProbe, Probe }
import ../rules/pumps { PerPump, Pump }
import ../rules/water_change { Elapsed, Stage, low_liters }

pub const leak_liters_a_minute = 0.14

const valve_opens_at = 188.0
const valve_liters_a_minute = 0.6

pub table bottle_size(pump: Pump) -> Int {
  :a or :b => 2000
  :acid    => 1000
}

// What came out of a bottle for a dose, while it spreads through the water.
pub data Plume { pump: Pump, ml: Int, minutes: Int = 0 }

// The weather during one minute.
pub data Sky { sun: F64 = 0.0, breeze: F64 = 1.0, rain_liters: F64 = 0.0 }

pub type Tank {
  pub readonly liters: F64 = full_liters,
  pub readonly water: PerProbe<F64> = PerProbe { ec: 1.4, ph: 6.0 },
  pub readonly bottles: PerPump<Int>,
  pub readonly plumes: List<Plume> = [],
  // What the float valve let in during the last minute.
  pub readonly tap_liters: F64 = 0.0,
  // What the drain let out and the barrel let in, during the last minute.
  pub readonly drain_liters: F64 = 0.0,
  pub readonly barrel_liters: F64 = 0.0,
  // This is none unless the water is being changed.
  pub readonly changing_for: Elapsed? = none,
  pub readonly is_spilling: Bool = false,
  // Every run that a pump has made.
  pub readonly runs: List<Dose> = [],
  pub is_leaking: Bool = false,
}
  claim every pump: Pump { 0 <= @bottles.of(pump) <= bottle_size(pump) }
  // Only a pump's run puts anything from a bottle into the water.
  claim every method except [run_pump] { @runs == old @runs }
  claim every method except [run_pump, step, mix] { @plumes == old @plumes }

// The plumes that are left a minute later. Each lasts for its whole mixing time.
spec fn is_a_minute_on(earlier: [Plume], later: [Plume]) -> Bool {
  later
    == earlier
      .filter(plume => plume.minutes + 1 < (if plume.pump == :acid { 15 } else { 20 }))
      .map(plume => Plume { ..plume, minutes: plume.minutes + 1 })
}

pub fn Tank.new() -> Tank {
  Tank { bottles: PerPump { a: bottle_size(:a), b: bottle_size(:b), acid: bottle_size(:acid) } }
}

pub fn Tank.empty_bottle(edit self, pump: Pump) { @bottles.of(pump) = 0 }

pub fn Tank.refill_bottle(edit self, pump: Pump) { @bottles.of(pump) = bottle_size(pump) }

// Runs a pump, which turns just the same if its bottle is dry.
pub fn Tank.run_pump(edit self, dose: Dose) {
  proved require dose.ml > 0
  claim @runs == old @runs + [dose]

  // The water gets the dose, or as much of it as its own bottle held, and nothing else.
  spec drawn = min(dose.ml, old @bottles.of(dose.pump))
  claim every pump: Pump {
    @bottles.of(pump) == old @bottles.of(pump) - (if pump == dose.pump { drawn } else { 0 })
  }

  claim if drawn == 0 {
    @plumes == old @plumes
  } else {
    @plumes == old @plumes + [Plume { pump: dose.pump, ml: drawn, minutes: 0 }]
  }

  @runs.push(dose)
  ml = min(dose.ml, @bottles.of(dose.pump))
  @bottles.of(dose.pump) -= ml
  if ml > 0 { @plumes.push(Plume { pump: dose.pump, ml }) }
}

pub fn Tank.start_change(edit self) { @changing_for = 0 }

pub fn Tank.stage(self) -> Stage? { water_change.stage_after(try @changing_for) }

pub fn Tank.step(edit self, sky: Sky) {
  claim is_a_minute_on(old @plumes, @plumes)

  // A change lasts for an hour, and the valve is shut while it drains and fills.
  claim match old @changing_for {
    some(elapsed) if elapsed < 59 => @changing_for is some(later) and later == elapsed + 1
    else => @changing_for is none
  }

  claim if old @changing_for is some(elapsed) and elapsed < 40 { @tap_liters == 0.0 }
  claim if old @changing_for is none { @drain_liters == 0.0 and @barrel_liters == 0.0 }

  liters_before = @liters
  @tap_liters = if @wants_tap_water() { valve_liters_a_minute } else { 0.0 }
  if @is_leaking { @liters -= leak_liters_a_minute }

  // A leak and the overflow take salt with their water, but the sun and the rain leave it alone.
  salt = @water.ec * @liters + handbook.tap_ec * @tap_liters - handbook.uptake(@water.ec)
  @liters += @tap_liters + sky.rain_liters - handbook.evaporation(sky.sun) * sky.breeze
  @water.ec = salt / @liters
  @water.ph += handbook.ph_rise(@water.ph, sky.sun, @tap_liters / @liters)
  @drain_or_fill(liters_before)
  @is_spilling = @liters > overflow_liters
  @liters = min(@liters, overflow_liters)
  @mix()
}

// One minute of any change that's under way. The drain and the barrel make up for the weather and
// any leak, so the level moves evenly from where it was a minute ago.
fn Tank.drain_or_fill(edit self, liters_before: F64) {
  @drain_liters = 0.0
  @barrel_liters = 0.0
  elapsed = @changing_for else return
  minutes_left = F64(water_change.left_in_stage(elapsed))
  gained = @liters - liters_before
  match water_change.stage_after(elapsed) {
    :draining => @drain_liters = gained + (liters_before - low_liters) / minutes_left
    :filling => @barrel_liters = (full_liters - liters_before) / minutes_left - gained
    :mixing => {}
  }

  @liters += @barrel_liters - @drain_liters
  for probe in Probe.all {
    @water.of(probe) += water_change.blend(probe, @water.of(probe), @barrel_liters / @liters)
  }

  @changing_for = Elapsed.of(elapsed + 1)
}

// Once the valve has opened, it stays open until the tank is full, or a change shuts it.
fn Tank.wants_tap_water(self) -> Bool {
  if @stage() is some(:draining | :filling) { return false }
  @liters < (if @tap_liters > 0.0 { full_liters } else { valve_opens_at })
}

fn Tank.mix(edit self) {
  claim is_a_minute_on(old @plumes, @plumes)

  for edit plume in @plumes {
    before = handbook.mixed_share(plume.pump, plume.minutes)
    plume.minutes += 1
    ml = F64(plume.ml) * (handbook.mixed_share(plume.pump, plume.minutes) - before)
    @water.of(handbook.probe_for(plume.pump)) += handbook.effect(plume.pump, ml, @liters)
  }

  @plumes.retain(plume => plume.minutes < plume.pump.mixing_minutes)
}
