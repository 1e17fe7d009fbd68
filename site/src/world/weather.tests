test "the sun is up from seven to seven, and highest at one" {
  weather = Weather()
  expect weather.sun(6 * 60 + 59) == 0.0 and weather.sun(19 * 60 + 1) == 0.0
  expect weather.sun(13 * 60).is_near(1.0, 0.0001)
}

test "a downpour hides the sun, and lasts 45 minutes" {
  var weather = Weather()
  weather.start_downpour(780)
  expect weather.sun(780).is_near(0.1, 0.0001)
  expect weather.rain_liters(824) == 0.75 and weather.rain_liters(825) == 0.0
}

test "storms come on about half of the days, and only in the afternoon" {
  var weather = Weather(), rng = random.new(1), wet_days = Set<Int>()
  for now in 0..40 * minutes_a_day {
    weather.step(now, edit rng)
    if weather.is_raining(now) {
      expect 13.0 <= clock.hour(now) < 18.0
      wet_days.add(clock.day(now))
    }
  }

  expect 14 <= wet_days.size <= 30
}
