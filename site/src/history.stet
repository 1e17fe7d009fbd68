// The last day's readings, a minute apart, for the charts.
import ./control/controller { Controller }
import ./recent
import ./rules/clock { Minute, minutes_a_day }
import ./rules/probes { PerProbe, Probe }
import ./rules/trouble { Trouble }
import ./world/rooftop { Rooftop }

// One measure at one moment. The controller makes no forecast of the level.
pub data Values { reading: F64, expected: F64?, truth: F64, pen: F64? = none }

pub data Sample {
  at: Minute,
  probes: PerProbe<Values>,
  level: Values,
  sun: F64,
  diagnosis: List<Trouble>,
  is_changing_water: Bool = false,
}

pub type History { pub readonly samples: List<Sample> = [] }

pub fn History.new() -> History { History {} }

// If this minute already has a sample, it's brought up to date and keeps what the pens read.
pub fn History.record(edit self, rooftop: Rooftop, controller: Controller) {
  var sample = Sample {
    at: rooftop.now,
    probes: PerProbe { ec: values(:ec, rooftop, controller), ph: values(:ph, rooftop, controller) },
    level: Values {
      reading: controller.reading.liters,
      expected: none,
      truth: rooftop.tank.liters,
    },
    sun: controller.reading.sun,
    diagnosis: controller.diagnosis(),
    is_changing_water: rooftop.tank.changing_for is not none,
  }

  if @samples.last()?.at == sample.at and @samples.pop() is some(replaced) {
    for probe in Probe.all { sample.probes.of(probe).pen = replaced.probes.of(probe).pen }
  }

  recent.push(edit @samples, sample, minutes_a_day + 1)
}

fn values(probe: Probe, rooftop: Rooftop, controller: Controller) -> Values {
  Values {
    reading: controller.reading.probes.of(probe),
    expected: controller.expected(probe),
    truth: rooftop.tank.water.of(probe),
  }
}

pub fn History.mark_pen(edit self, probe: Probe, measured: F64) {
  if not @samples.is_empty() { @samples[@samples.size - 1].probes.of(probe).pen = measured }
}

pub fn History.since(self, start: Int) -> [Sample] {
  @samples[@samples.partition_point(sample => sample.at < start)..]
}
