fn after(take tank: Tank, minutes: Int, sky: Sky = Sky {}) -> Tank {
  for _ in 0..minutes { tank.step(sky) }
  tank
}

// In two hours 10 L go, and the roots take 4.2 of the 280 units of salt.
test "the sun concentrates the water" {
  tank = after(Tank(), 120, sky: Sky { sun: 1.0 })
  expect tank.liters.is_near(190.0, 0.001)
  expect tank.water.ec.is_near(275.8 / 190.0, 0.002)
  expect tank.water.ph > 6.1
}

test "rain dilutes the water, and then overflows" {
  rain = Sky { rain_liters: 0.75 }
  tank = after(Tank(), 40, sky: rain)
  expect tank.liters.is_near(229.8, 0.001)
  expect tank.water.ec.is_near(278.7 / 229.8, 0.002)
  brimming = after(tank, 60, sky: rain)
  expect brimming.liters == 240.0 and brimming.is_spilling and not tank.is_spilling
}

test "a leak lowers the level, and only dilutes the water once the valve makes up for it" {
  var leaking = Tank()
  leaking.is_leaking = true
  tank = after(leaking, 60)
  expect tank.liters.is_near(191.3, 0.001)
  expect tank.water.ec.is_near(after(Tank(), 60).water.ec, 0.001)
  later = after(tank, 50)
  expect later.liters > 199.0 and later.water.ec < 1.3
}

test "a dose comes out of its bottle at once, and reaches the probe later" {
  var tank = Tank()
  tank.run_pump(Dose { pump: :b, ml: 40, at: 0 })
  expect tank.bottles == PerPump { a: 2000, b: 1960, acid: 1000 }
  expect after(tank, 4).water == after(Tank(), 4).water
  expect (after(tank, 20).water.ec - after(Tank(), 20).water.ec).is_near(0.05, 0.001)
  expect after(tank, 20).plumes.is_empty()
}

test "a pump with an empty bottle changes nothing" (pump: Pump) {
  var tank = Tank()
  tank.empty_bottle(pump)
  tank.run_pump(Dose { pump, ml: pump.largest_dose, at: 0 })
  expect tank.bottles.of(pump) == 0
  expect after(tank, 30).water == after(Tank(), 30).water
}

test "a change drains evenly to 40 L and fills evenly to 200 with the valve shut, in any weather" {
  sky = each(Sky { sun: 1.0, breeze: 1.1 }, Sky { rain_liters: 0.75 })
  (liters, tap_liters) = each((190.0, 0.6), (240.0, 0.0))
  var tank = Tank { ..Tank(), liters, tap_liters, is_leaking: each(true, false) }
  tank.start_change()
  for minute in 1..=40 {
    tank.step(sky)
    level = if minute <= 20 {
      liters - (liters - 40.0) * F64(minute) / 20.0
    } else {
      40.0 + 8.0 * F64(minute - 20)
    }

    expect tank.liters.is_near(level, 0.001) and tank.tap_liters == 0.0 and not tank.is_spilling
  }

  expect after(tank, 19).stage() == :mixing and after(tank, 20).stage() is none
  expect tank.bottles == Tank().bottles
}

// A fifth of the old water stays.
test "the barrel's water blends by volume" {
  var tank = Tank { ..Tank(), water: PerProbe { ec: 0.9, ph: 7.0 } }
  tank.start_change()
  (drained, filled) = (after(tank, 20).water, after(tank, 40).water)
  expect drained.ec.is_near(0.9, 0.005) and drained.ph.is_near(7.0, 0.005)
  expect filled.ec.is_near(1.3, 0.01) and filled.ph.is_near(6.2, 0.005)
}

// In 20 minutes 15 L of rain fall, 2.8 L leak and 0.1 L evaporates.
test "rain and a leak carry on through a change" {
  var tank = Tank { ..Tank(), is_leaking: true }, drained = 0.0, poured = 0.0
  tank.start_change()
  for _ in 0..60 {
    tank.step(Sky { rain_liters: 0.75 })
    drained += tank.drain_liters
    poured += tank.barrel_liters
  }

  expect drained.is_near(172.1, 0.001) and poured.is_near(147.9, 0.001)
  expect tank.liters.is_near(212.1, 0.001)
}
