import ../rules/probes { PerProbe }

// Enters some minutes, in each of which the level changes by the same amount.
fn run(edit books: WaterBooks, minutes: Int, change: F64, sun: F64 = 0.0, tap_liters: F64 = 0.0) {
  before = Reading { probes: PerProbe { ec: 1.4, ph: 6.0 }, liters: 200.0 }
  after = Reading { ..before, liters: 200.0 + change, sun, tap_liters }
  for _ in 0..minutes { _ = books.enter(before, after) }
}

test "losing 5 L an hour is normal at noon, and a leak at night" {
  var noon = WaterBooks(), night = WaterBooks()
  run(edit noon, 60, -5.0 / 60.0, sun: 1.0)
  run(edit night, 60, -5.0 / 60.0)
  expect not noon.is_leaking and noon.loss_an_hour().is_near(0.0, 0.001)
  expect night.is_leaking and night.loss_an_hour().is_near(4.7, 0.001)
}

test "a rise is rain only if the valve didn't supply it" {
  var filled = WaterBooks(), rained_on = WaterBooks()
  run(edit filled, 20, 0.595, tap_liters: 0.6)
  run(edit rained_on, 20, 0.595)
  expect not filled.is_raining() and not filled.is_leaking
  expect rained_on.is_raining() and rained_on.gain().is_near(6.0, 0.001)
  run(edit rained_on, 7, -0.005)
  expect not rained_on.is_raining()
}

test "a leak is found even while the valve hides it" {
  var books = WaterBooks()
  run(edit books, 30, 0.455, tap_liters: 0.6)
  expect books.is_leaking and books.loss_an_hour().is_near(8.4, 0.001)
}

test "a leak is remembered through a storm, and is over after dry minutes without it" {
  var books = WaterBooks()
  run(edit books, 30, -0.145)
  run(edit books, 45, 0.605)
  expect books.is_leaking and books.is_raining()
  run(edit books, 20, -0.005)
  expect books.is_leaking
  run(edit books, 2, -0.005)
  expect not books.is_leaking
}

test "an overflow is rain, though the level stands still" {
  var books = WaterBooks()
  brimming = Reading { probes: PerProbe { ec: 1.4, ph: 6.0 }, liters: 240.0, is_spilling: true }
  _ = books.enter(brimming, brimming)
  expect books.is_raining()
}

test "a known leak is taken to go on while rain hides it" {
  var leaking = WaterBooks(), sound = WaterBooks()
  run(edit leaking, 30, -0.145)
  before = Reading { probes: PerProbe { ec: 1.4, ph: 6.0 }, liters: 200.0 }
  after = Reading { ..before, liters: 200.6 }
  expect leaking.enter(before, after).is_near(0.14, 0.001) and sound.enter(before, after) == 0.0
}
