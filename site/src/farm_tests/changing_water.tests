// A change of water is never taken for trouble, and doesn't hide any.
import ../rules/clock { minutes_a_day }
import ../rules/probes { Probe }
import ../rules/trouble { Trouble }
import ./helpers { farm_at_some_hour, faults_found }

test "at any hour, a change is never taken for rain, a leak or drift, and the forecast follows it" {
  set_time_limit(120s)
  var farm = farm_at_some_hour(each(0..15))

  // A day's leak with no acid leaves water that the barrel moves a long way.
  if each(true, false) {
    for trouble in [Trouble.leak, :empty(:acid)] { farm.cause(trouble) }
    farm.run(minutes_a_day)
    farm.mend(:leak)
    farm.run(120)
  }

  var unchanged = copy farm
  farm.ask_for_change()
  for _ in 0..180 {
    farm.run(1)
    unchanged.run(1)
    expect faults_found(farm).all(found => found == :empty(:acid))
    expect farm.controller.books.gain().is_near(unchanged.controller.books.gain(), 0.001)
    expect farm.controller.suspects(:rain) == unchanged.controller.suspects(:rain)
    for probe in Probe.all {
      expect farm.controller.expected(probe).is_near(farm.rooftop.tank.water.of(probe), 0.03)
    }
  }
}

test "trouble that comes to a head during a change is found no later than without it, and alone" {
  set_time_limit(120s)
  trouble = each(Trouble.rain, Trouble.leak, Trouble.fouled(:ec), Trouble.fouled(:ph))
  var start = farm_at_some_hour(2 * each(0..8))
  while start.controller.suspects(:rain) { start.run(1) }
  start.cause(trouble)
  var unchanged = copy start
  while not unchanged.controller.suspects(trouble) { unchanged.run(1) }
  for head_start in [15, 30, 50] {
    var farm = copy start
    farm.run(unchanged.now() - farm.now() - head_start)
    farm.ask_for_change()

    // An EC film takes a share of the reading, so it shows later if the new water is weaker.
    farm.run(unchanged.now() - farm.now() + (if trouble == :fouled(:ec) { 20 } else { 0 }))
    expect farm.controller.suspects(trouble) and faults_found(farm).all(found => found == trouble)
  }
}

// The controller can't measure a leak in the rain, and its mistake counts for more in less water.
test "a change in a long storm that hides a leak, or its patching, isn't taken for drift" {
  set_time_limit(120s)
  var farm = farm_at_some_hour(each(0..15))
  farm.cause(:leak)
  if each(true, false) {
    farm.run(90)
    farm.mend(:leak)
  }

  pressed_at = each(0, 45, 90)
  for minute in 0..300 {
    if minute < 150 { farm.cause(:rain) }
    if minute == pressed_at { farm.ask_for_change() }
    farm.run(1)
    expect faults_found(farm).all(found => found == :leak)
  }
}
