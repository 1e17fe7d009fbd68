// The tests that run the farm to try one of its jobs are in farm_tests/.
import ./rules/trouble { troubles }

test "causing or mending one fault leaves the others alone" {
  (fault, other) = (troubles[each(0..7)], troubles[each(0..7)])
  if fault == :rain or other == fault { return }
  var farm = Farm(1)
  farm.cause(fault)
  expect farm.rooftop.has(fault) and not farm.rooftop.has(other)
  farm.cause(other)
  farm.mend(fault)
  expect farm.rooftop.has(other) and not farm.rooftop.has(fault)
}

type Meddling = wait(u8) | cause(Trouble) | mend(Trouble) | dose(Pump) | reset(Pump)

fn meddle(edit farm: Farm, meddling: Meddling) {
  match meddling {
    :wait(minutes) => farm.run(minutes)
    :cause(trouble) => farm.cause(trouble)
    :mend(trouble) => farm.mend(trouble)
    :dose(pump) => farm.give(pump, pump.smallest_dose) catch _ {}
    :reset(pump) => farm.reset_pump(pump)
  }
}

test "whatever the grower does, the water holds one unmixed dose at most" (steps: List<Meddling>) {
  var farm = Farm(steps.size)
  for step in steps {
    meddle(edit farm, step)
    tank = farm.rooftop.tank
    expect tank.plumes.size <= 1
    expect 180.0 < tank.liters <= 240.0 and 0.0 < tank.water.ec < 3.0 and 3.0 < tank.water.ph < 8.3
  }
}

test "the lettuce wilts if its bottle stays empty for days" {
  var fed = Farm(4), starved = Farm(4)
  starved.cause(:empty(:a))
  fed.run(3 * minutes_a_day)
  starved.run(3 * minutes_a_day)
  expect fed.rooftop.vigor > 0.9 and starved.rooftop.vigor < 0.2
}
