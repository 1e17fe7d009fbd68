// Sentences about changing the water.
import ./rules/clock { Minute }
import ./rules/ledger { Ledger }
import ./rules/water_change { Change, Elapsed, Stage }

pub fn status(ledger: Ledger, now: Minute) -> Text {
  if ledger.open_change(now) is some(change) { return progress(change, now) }
  used_by = ledger.barrel_used_by(now) else return "The barrel is ready"
  next_barrel(used_by)
}

fn progress(change: Change, now: Minute) -> Text {
  if now < change.at {
    return "Waiting for a dose to mix, {change.at - now} min left"
  }

  stage(now - change.at)
}

pub fn stage(elapsed: Elapsed) -> Text {
  "{name(water_change.stage_after(elapsed))}, {water_change.left_in_stage(elapsed)} min left"
}

table name(stage: Stage) -> Str {
  :draining => "Draining the tank"
  :filling  => "Filling from the barrel"
  :mixing   => "Mixing the new water"
}

fn next_barrel(used_by: Change) -> Text {
  "The barrel is next ready on {clock.day_and_time(used_by.barrel_ready_at())}"
}

pub fn refusal(used_by: Change, now: Minute) -> Text {
  if now >= used_by.at { return "{next_barrel(used_by)}." }
  "A change is already waiting to start at {clock.when(used_by.at, now)}. {next_barrel(used_by)}."
}
