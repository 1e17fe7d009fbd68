// Steps that the tests of the whole farm share.
import ../farm { Farm }
import ../rules/probes { Probe }
import ../rules/trouble { Trouble }

// Each number gives different weather, and a different hour of the day.
pub fn farm_at_some_hour(number: Int) -> Farm {
  var farm = Farm(number)
  farm.run(600 + 97 * number)
  farm
}

// Runs until no dose is waiting to be judged.
pub fn let_dose_mix(edit farm: Farm) {
  while farm.controller.ledger.is_waiting { farm.run(1) }
}

// Keeps a storm going, and stops in the last minute before the tank overflows.
pub fn rain_to_the_brim(edit farm: Farm) {
  loop {
    farm.cause(:rain)
    var later = copy farm
    later.run(1)
    if later.rooftop.tank.is_spilling { return }
    farm = later
  }
}

// What the controller blames, apart from the rain, which comes when it likes.
pub fn faults_found(farm: Farm) -> List<Trouble> {
  farm.controller.diagnosis().filter(found => found != :rain)
}

// Runs until something is blamed, or the time is up.
pub fn first_faults_found(edit farm: Farm, minutes: Int) -> List<Trouble> {
  for _ in 0..minutes {
    farm.run(1)
    if not faults_found(farm).is_empty() { break }
  }

  faults_found(farm)
}

// The pen rounds to 0.01, and the probes have noise.
pub fn is_forecast_true(farm: Farm, probe: Probe) -> Bool {
  margin = if probe == :ec { 0.012 } else { 0.02 }
  farm.controller.expected(probe).is_near(farm.rooftop.tank.water.of(probe), margin)
}
