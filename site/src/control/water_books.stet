// Tells rain from a leak by keeping accounts of the water. The valve, the drain and the barrel are
// metered and the sun's share can be worked out, so whatever is left over came from the sky or went
// onto the roof.
import ../recent
import ../rules/handbook
import ../rules/probes { Reading }

pub const rain_window = 10
pub const leak_window = 30

// These are the least that count as rain, in liters, and as a leak, in liters an hour.
pub const rain_threshold = 2.0
pub const leak_threshold = 4.0

// A leak has to fall well below its threshold to be called over, so that the verdict can't flicker.
const leak_over_below = 2.5

// A minute that gains more than this has gained more than the level sensor's noise.
const wet_minute_liters = 0.35

// What the books make of one minute. The amounts are the liters that nothing else explains.
pub type Balance = dry(lost: F64) | wet(gained: F64) | spilling

pub type WaterBooks {
  balances: List<Balance> = [],
  // Rain hides a leak, so a leak is judged by the latest dry minutes alone.
  dry_losses: List<F64> = [],
  pub readonly is_leaking: Bool = false,
}

pub fn WaterBooks.new() -> WaterBooks { WaterBooks {} }

fn balance(before: Reading, after: Reading) -> Balance {
  if after.is_spilling { return :spilling }
  metered = after.tap_liters + after.barrel_liters - after.drain_liters
  explained = metered - handbook.evaporation(after.sun)
  surplus = after.liters - before.liters - explained
  if surplus > wet_minute_liters { :wet(surplus) } else { :dry(-surplus) }
}

// Enters a minute, and returns the liters that are thought to have leaked during it.
pub fn WaterBooks.enter(edit self, before: Reading, after: Reading) -> F64 {
  latest = balance(before, after)
  recent.push(edit @balances, latest, rain_window)
  :dry(lost) = latest else return if @is_leaking { @loss_an_hour() / 60.0 } else { 0.0 }
  recent.push(edit @dry_losses, lost, leak_window)
  @is_leaking = @loss_an_hour() >= (if @is_leaking { leak_over_below } else { leak_threshold })
  lost
}

// Whether the latest minute was dry, so that its leak was measured and not assumed.
pub fn WaterBooks.is_dry(self) -> Bool { @balances.last() is some(:dry(_)) }

// The liters that have lately arrived from nowhere.
pub fn WaterBooks.gain(self) -> F64 {
  @balances.sum(minute => if minute is :wet(gained) { gained } else { 0.0 })
}

pub fn WaterBooks.is_spilling(self) -> Bool { @balances.has(:spilling) }

pub fn WaterBooks.is_raining(self) -> Bool { @gain() >= rain_threshold or @is_spilling() }

pub fn WaterBooks.loss_an_hour(self) -> F64 { @dry_losses.sum() * 60.0 / F64(leak_window) }
