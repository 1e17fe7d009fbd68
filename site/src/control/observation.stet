// Works out a minute's surprise, which is how much further a probe moved than the weather, the
// valve and the barrel should have moved it. Doses are left aside.
import ../rules/handbook
import ../rules/probes { PerProbe, Probe, Reading }
import ../rules/water_change

// What the controller saw in one minute.
pub data Observation {
  before: Reading,
  after: Reading,
  // The liters that are thought to have leaked. They're measured in a dry minute, and only assumed
  // in any other.
  leaked: F64 = 0.0,
  is_dry: Bool = true,
}

// The surprise, if the probe reads `gap` higher than the truth.
pub fn Observation.surprise(self, probe: Probe, gap: F64) -> F64 {
  believed = @before.probes.of(probe) - gap
  moved = @after.probes.of(probe) - @before.probes.of(probe)
  match probe {
    // Nobody knows how much salt goes down the overflow, so no change is a surprise.
    :ec if @after.is_spilling => 0.0
    :ec => moved - (@next_ec(believed) - believed)
    :ph => {
      rise = handbook.ph_rise(believed, @after.sun, @after.tap_liters / @after.liters)
      moved - rise - @from_barrel(:ph, believed + rise)
    }
  }
}

// The surprise, if the probe was reading the truth when the minute began.
pub fn Observation.surprise_at_face_value(self, probe: Probe) -> F64 { @surprise(probe, 0.0) }

pub fn Observation.without_assumed_leak(self) -> Observation {
  Observation { ..self, leaked: if @is_dry { @leaked } else { 0.0 } }
}

fn Observation.next_ec(self, ec: F64) -> F64 {
  salt = ec * (@before.liters - @leaked) + handbook.tap_ec * @after.tap_liters - handbook.uptake(ec)

  // The drain takes salt with its water, so it leaves the EC as it is.
  unblended = salt / (@after.liters + @after.drain_liters - @after.barrel_liters)
  unblended + @from_barrel(:ec, unblended)
}

fn Observation.from_barrel(self, probe: Probe, value: F64) -> F64 {
  water_change.blend(probe, value, @after.barrel_liters / @after.liters)
}

fn reading(ec: F64, liters: F64) -> Reading { Reading { probes: PerProbe { ec, ph: 6.0 }, liters } }

test "a fall in EC is no surprise if enough water came to cause it" {
  diluted = Observation { before: reading(1.4, 200.0), after: reading(1.25, 224.0) }
  undiluted = Observation { ..diluted, after: reading(1.25, 200.0) }
  expect diluted.surprise_at_face_value(:ec).is_near(0.0, 0.001)
  expect undiluted.surprise_at_face_value(:ec).is_near(-0.15, 0.001)
}

test "a leak isn't expected to concentrate the water, as the sun would" {
  sunny = Observation { before: reading(1.4, 200.0), after: reading(1.4, 175.0) }
  leaky = Observation { ..sunny, leaked: 25.0 }
  expect leaky.surprise_at_face_value(:ec).is_near(0.0, 0.001)
  expect sunny.surprise_at_face_value(:ec).is_near(-0.2, 0.001)
}
