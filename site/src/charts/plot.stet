// The geometry of the charts. Every place is a percentage of its chart's width or height.
import ../history { Sample, Values }
import ../rules/probes { Probe }
import ../rules/trouble { Trouble }

// A chart always shows from `low` to `high`, and grows by whole steps to fit its lines.
pub table Measure | label: Str | unit: Str | places: Int | low: F64 | high: F64 | step: F64 {
  ec              | "EC"       | "mS/cm"   | 2           | 1.1      | 1.7       | 0.1
  ph              | "pH"       | ""        | 2           | 5.5      | 6.5       | 0.1
  level           | "Level"    | "liters"  | 0           | 180.0    | 240.0     | 10.0
}

pub table probe_of(measure: Measure) -> Probe? {
  :ec    => some(:ec)
  :ph    => some(:ph)
  :level => none
}

pub fn Measure.of(self, sample: Sample) -> Values {
  if probe_of(self) is some(probe) { sample.probes.of(probe) } else { sample.level }
}

// The lines of a chart, from back to front.
pub type Series = truth | expected | reading

pub fn Series.of(self, values: Values) -> F64? {
  match self {
    :truth => values.truth
    :expected => values.expected
    :reading => values.reading
  }
}

pub data Timeline { start: Int, end: Int }

pub fn Timeline.x(self, at: Int) -> F64 {
  (100.0 * F64(at - @start) / F64(@end - @start)).round_to(2)
}

pub fn Timeline.minute_at(self, share: F64) -> Int {
  @start + (share * F64(@end - @start)).round().to_int_clamped(0, @end - @start)
}

// The whole hours at which to label the time.
pub fn Timeline.ticks(self) -> List<Int> {
  apart = (@end - @start) / 6
  var ticks = List<Int>()
  for tick in @start.ceil_div(apart)..=@end / apart { ticks.push(tick * apart) }
  ticks
}

pub data Scale { low: F64, high: F64 }

pub fn Scale.y(self, value: F64) -> F64 { (100.0 * (@high - value) / (@high - @low)).round_to(1) }

// The truth counts only if it's drawn, or the scale would give it away.
pub fn scale_for(measure: Measure, samples: [Sample], shows_truth: Bool) -> Scale {
  var low = measure.low, high = measure.high
  for sample in samples {
    if measure == :level and sample.is_changing_water { low = 0.0 }
    values = measure.of(sample)
    truth = if shows_truth { values.truth } else { values.reading }
    for value in [values.reading, values.expected else truth, values.pen else truth, truth] {
      // The level sensor's noise at the brim isn't worth a step.
      slack = if measure == :level { 0.5 } else { 0.0 }
      while value < low - slack { low -= measure.step }
      while value > high + slack { high += measure.step }
    }
  }

  Scale { low, high }
}

// The points of a line. A long one is thinned by the clock, so that it doesn't shimmer as it moves.
// A change of water keeps every minute, or it could lose the bottom of its dip.
pub fn line(samples: [Sample], timeline: Timeline, y: fn(Sample) -> F64?) -> Text {
  stride = max((timeline.end - timeline.start) / 360, 1)
  var points = List<Text>()
  for sample in samples {
    if sample.at % stride != 0 and sample.at != timeline.end and not sample.is_changing_water {
      continue
    }

    if y(sample) is some(height) { points.push("{timeline.x(sample.at)},{height}") }
  }

  points.join(" ")
}

// The stretches of time in which a trouble was diagnosed.
pub fn spells(samples: [Sample], trouble: Trouble) -> List<Timeline> {
  var found = List<Timeline>()
  for sample in samples {
    if not sample.diagnosis.has(trouble) { continue }
    if found.last()?.end == sample.at - 1 {
      found[found.size - 1].end = sample.at
    } else {
      found.push(Timeline { start: sample.at - 1, end: sample.at })
    }
  }

  found
}
