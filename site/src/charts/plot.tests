import ../rules/probes { PerProbe }

fn sample(at: Int, ec: F64, truth: F64 = 1.4, diagnosis: List<Trouble> = []) -> Sample {
  Sample {
    at,
    probes: PerProbe {
      ec: Values { reading: ec, expected: 1.4, truth },
      ph: Values { reading: 6.0, expected: 6.0, truth: 6.0 },
    },
    level: Values { reading: 200.0, expected: none, truth: 200.0 },
    sun: 0.0,
    diagnosis,
  }
}

test "time runs to the right, and values run up" {
  (timeline, scale) = (Timeline { start: 100, end: 300 }, Scale { low: 1.0, high: 2.0 })
  samples = [sample(100, 1.0), sample(150, 1.9), sample(300, 1.25)]
  expect line(samples, timeline, it => scale.y(Measure.ec.of(it).reading)) == "0,100 25,10 100,75"
  expect line([], timeline, it => it.sun) == ""
  expect timeline.minute_at(0.25) == 150 and timeline.minute_at(1.2) == 300
}

test "a thinned line still ends at the latest reading" {
  samples = [sample(1440, 1.4), sample(1441, 1.4), sample(1442, 1.4)]
  expect line(samples, Timeline { start: 2, end: 1442 }, it => it.sun) == "99.86,0 100,0"
}

test "ticks fall on whole hours" {
  expect Timeline { start: 585, end: 2025 }.ticks() == [720, 960, 1200, 1440, 1680, 1920]
}

test "a scale grows to fit the readings, and the truth only if that's shown" {
  samples = [sample(0, 0.95, truth: 1.85)]
  hidden = scale_for(:ec, samples, false)
  expect hidden.low.is_near(0.9, 0.001) and hidden.high == 1.7
  expect scale_for(:ec, samples, true).high.is_near(1.9, 0.001)
}

test "each spell of a diagnosis is found" {
  samples = List.filled_by(
    9,
    at => sample(at, 1.4, diagnosis: if at is 2 | 3 | 8 { [:rain] } else { [:leak] }),
  )
  expect spells(samples, :rain) == [Timeline { start: 1, end: 3 }, Timeline { start: 7, end: 8 }]
}
