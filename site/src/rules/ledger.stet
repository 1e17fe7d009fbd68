// The ledger has every dose and every change of water. It keeps the rules that need no reading: the
// mixing times, lockouts, daily limits, sizes of dose and the timing of changes. The rules about
// the overflow and the probes' readings are kept by `Controller.refusal`.
import ./clock { Minute, minutes_a_day }
import ./pumps { PerPump, Pump }
import ./water_change { Change }

pub const misses_to_lock_out = 3

// A pump delivers any dose within this time, and the mixing time starts when it stops.
pub const pumping_minutes = 1

pub data Dose { pump: Pump, ml: Int, at: Minute }

pub fn Dose.mixed_at(self) -> Int { @at + pumping_minutes + @pump.mixing_minutes }

// A response is unclear if something kept the probe from showing it, such as an overflow.
pub type Response = worked | no_effect | unclear

// The ledger finds the first five. The rest depend on the readings, so the controller finds them.
pub type Refusal =
  | changing_water
  | locked_out
  | still_mixing
  | wrong_size
  | over_limit
  | overflowing
  | too_sour
  | too_strong

pub data BarrelNotReady { used_by: Change }

pub type Ledger {
  pub readonly doses: List<Dose> = [],
  // This is true from the start of the last dose until its response has been judged.
  pub readonly is_waiting: Bool = false,
  // How many of each pump's doses have shown no effect, since one worked or the pump was reset.
  pub readonly misses: PerPump<Int> = PerPump { a: 0, b: 0, acid: 0 },
  // A change is entered when the grower asks for it.
  pub readonly changes: List<Change> = [],
}
  // No dose follows another until that one's mixing time has passed.
  claim every later in 0..@doses.size {
    every earlier in 0..later { safe_from(@doses[earlier]) <= @doses[later].at }
  }
  // A change and a dose never overlap, counting the mixing time of each.
  claim every change in @changes {
    every dose in @doses { safe_from(dose) <= change.at or change.at + 60 <= dose.at }
  }
  // The barrel is used once in 24 hours at most.
  claim every later in 0..@changes.size {
    every earlier in 0..later { @changes[earlier].at + 24 * 60 <= @changes[later].at }
  }
  // No pump passes its limit in any 24 hours, wherever they start.
  claim every pump: Pump {
    every start: Int { given_in_day_from(@doses, pump, start) <= limit_for(pump) }
  }
  claim every dose in @doses { is_right_size(dose) }
  claim every pump: Pump { 0 <= @misses.of(pump) <= 3 }
  claim if @is_waiting {
    not @doses.is_empty() and @misses.of(@doses[@doses.size - 1].pump) < 3
  }
  // A dose is never struck out, so nothing can renew an allowance or cut a mixing time short.
  claim every method except [give] { @doses == old @doses }
  claim every method except [judge, reset] { @misses == old @misses }
  claim every method except [book_change] { @changes == old @changes }

// The claims spell these times and amounts out again, so that a slip in the code's can't change
// them too.
pub spec fn safe_from(dose: Dose) -> Int {
  dose.at + 1 + (if dose.pump == :acid { 15 } else { 20 })
}

pub spec fn limit_for(pump: Pump) -> Int {
  if pump == :acid { 80 } else { 300 }
}

pub spec fn is_right_size(dose: Dose) -> Bool {
  if dose.pump == :acid { 5 <= dose.ml <= 10 } else { 40 <= dose.ml <= 60 }
}

// Whether a dose fits into what's left of its pump's limit, for the 24 hours that end with it.
pub spec fn is_within_limit(ledger: Ledger, dose: Dose) -> Bool {
  given_since(ledger.doses, dose.pump, dose.at - 1439) + dose.ml <= limit_for(dose.pump)
}

spec fn has_room(ledger: Ledger, pump: Pump, at: Int) -> Bool {
  given_since(ledger.doses, pump, at - 1439) + (if pump == :acid { 5 } else { 40 })
    <= limit_for(pump)
}

// Whether every dose so far has been judged, and has mixed by this time.
pub spec fn is_settled(ledger: Ledger, at: Int) -> Bool {
  not ledger.is_waiting and every other in ledger.doses { safe_from(other) <= at }
}

// Whether no change of water is waiting or under way at this time.
pub spec fn are_changes_over(ledger: Ledger, at: Int) -> Bool {
  every change in ledger.changes { change.at + 60 <= at }
}

pub spec fn is_barrel_ready(ledger: Ledger, at: Int) -> Bool {
  every change in ledger.changes { change.at + 24 * 60 <= at }
}

// Whether a dose keeps the ledger's own rules. `controller.is_allowed` adds the rest.
pub spec fn fits_the_ledger(ledger: Ledger, dose: Dose) -> Bool {
  ledger.misses.of(dose.pump) < 3
    and is_right_size(dose)
    and is_within_limit(ledger, dose)
    and is_settled(ledger, dose.at)
    and are_changes_over(ledger, dose.at)
}

// A dose that worked clears its pump's misses, one that had no effect adds a miss, and one that was
// hidden counts neither way. None of them counts for another pump.
pub spec fn is_counted(
  response: Response,
  judged: Pump,
  earlier: PerPump<Int>,
  later: PerPump<Int>,
) -> Bool {
  misses = match response {
    :worked => 0
    :no_effect => earlier.of(judged) + 1
    :unclear => earlier.of(judged)
  }

  every pump: Pump {
    later.of(pump) == (if pump == judged { misses } else { earlier.of(pump) })
  }
}

pub spec fn is_reset_alone(pump: Pump, earlier: PerPump<Int>, later: PerPump<Int>) -> Bool {
  later.of(pump) == 0
    and every other: Pump { other == pump or later.of(other) == earlier.of(other) }
}

spec fn given_since(doses: [Dose], pump: Pump, start: Int) -> Int {
  doses.sum(dose => if dose.pump == pump and start <= dose.at { dose.ml } else { 0 })
}

spec fn given_in_day_from(doses: [Dose], pump: Pump, start: Int) -> Int {
  doses.sum(dose => if dose.pump == pump and start <= dose.at < start + 24 * 60 {
    dose.ml
  } else {
    0
  })
}

pub fn Ledger.new() -> Ledger {
  claim result.doses.is_empty() and result.changes.is_empty() and not result.is_waiting
  claim every pump: Pump { result.misses.of(pump) == 0 }

  Ledger {}
}

// The dose whose response hasn't been judged yet.
pub fn Ledger.pending(self) -> Dose? {
  if @is_waiting { @doses.last() } else { none }
}

// The change of water that's waiting or under way.
pub fn Ledger.open_change(self, now: Minute) -> Change? {
  claim (result is none) == are_changes_over(self, now)

  last = try @changes.last()
  if now < last.ends_at() { last } else { none }
}

// The change that keeps the barrel from being ready.
pub fn Ledger.barrel_used_by(self, now: Minute) -> Change? {
  claim (result is none) == is_barrel_ready(self, now)

  last = try @changes.last()
  if now < last.barrel_ready_at() { last } else { none }
}

pub fn Ledger.is_locked_out(self, pump: Pump) -> Bool {
  claim result == (@misses.of(pump) >= 3)

  @misses.of(pump) >= misses_to_lock_out
}

// How much a pump has given in the 24 hours up to now.
pub fn Ledger.used(self, pump: Pump, now: Minute) -> Int {
  claim result == given_since(@doses, pump, now - 1439)

  @doses.sum(dose => if dose.pump == pump and dose.at > now - minutes_a_day { dose.ml } else { 0 })
}

// The first minute from now at which a pump's smallest dose fits within its limit.
pub fn Ledger.next_fit(self, pump: Pump, now: Minute) -> Minute {
  claim result >= now and has_room(self, pump, result)
  claim every minute in now..result { not has_room(self, pump, minute) }

  var at = now
  for done, dose in @doses {
    // No skipped minute had room, and while there's none, every dose so far has dropped out.
    invariant at >= now and every minute in now..at { not has_room(self, pump, minute) }
    invariant has_room(self, pump, at) or every i in 0..done { @doses[i].at + 24 * 60 <= at }

    drops_out_at = dose.at + minutes_a_day
    if drops_out_at > at and @used(pump, at) + pump.smallest_dose > pump.daily_limit {
      at = drops_out_at
    }
  }

  at
}

// Says why the ledger can't take a dose, or returns none if it can. Mixing comes last, since it's
// the reason that will be over soonest.
pub fn Ledger.refusal(self, dose: Dose) -> Refusal? {
  claim (result is none) == fits_the_ledger(self, dose)

  // The reason that the grower is given is a true one.
  claim (result == :changing_water) == not are_changes_over(self, dose.at)
  claim if result == :locked_out { @misses.of(dose.pump) >= 3 }
  claim if result == :wrong_size { not is_right_size(dose) }
  claim if result == :over_limit { not is_within_limit(self, dose) }
  claim if result == :still_mixing { not is_settled(self, dose.at) }

  pump = dose.pump
  if @open_change(dose.at) is not none { return :changing_water }
  if @is_locked_out(pump) { return :locked_out }
  if not (pump.smallest_dose <= dose.ml <= pump.largest_dose) { return :wrong_size }
  if dose.ml > pump.daily_limit - @used(pump, dose.at) { return :over_limit }
  if @is_waiting { return :still_mixing }
  if @doses.last() is some(last) and dose.at < last.mixed_at() { return :still_mixing }
  none
}

pub fn Ledger.give(edit self, dose: Dose) {
  // A dose that keeps the ledger's rules is given, and no other is.
  claim succeeds == fits_the_ledger(old self, dose)
  claim if succeeds {
    @doses == old @doses + [dose] and @is_waiting and @misses == old @misses
  }

  claim if fails { identical(self, old self) }

  if @refusal(dose) is some(refusal) { fail refusal }
  @doses.push(dose)
  @is_waiting = true
}

// Enters a change of water, which starts as soon as the last dose has mixed.
pub fn Ledger.book_change(edit self, now: Minute) {
  claim succeeds == is_barrel_ready(old self, now)
  claim identical(self, Ledger { ..old self, changes: @changes })
  claim if fails { identical(self, old self) }

  if @barrel_used_by(now) is some(used_by) { fail BarrelNotReady { used_by } }
  @changes.push(Change { at: max(now, @doses.last()?.mixed_at() else now) })
}

// Records what the pending dose did.
pub fn Ledger.judge(edit self, response: Response) {
  require @is_waiting
  spec judged = old @doses[old @doses.size - 1].pump
  claim @doses == old @doses and not @is_waiting

  // No response can end a lockout. Only a reset does.
  claim every pump: Pump {
    if old @is_locked_out(pump) { @is_locked_out(pump) }
  }

  claim is_counted(response, judged, old @misses, @misses)

  pump = @doses[@doses.size - 1].pump
  match response {
    :worked => @misses.of(pump) = 0
    :no_effect => @misses.of(pump) += 1
    :unclear => {}
  }

  @is_waiting = false
}

// The grower has seen to a pump. Its allowance and any mixing time stay as they were.
pub fn Ledger.reset(edit self, pump: Pump) {
  claim @doses == old @doses and @is_waiting == old @is_waiting
  claim is_reset_alone(pump, old @misses, @misses)

  @misses.of(pump) = 0
}

// The harm that the wait prevents is two concentrates meeting undiluted, where they turn to chalk.
pub proof fn concentrates_never_meet(ledger: Ledger, first: Int, second: Int) {
  require 0 <= first < ledger.doses.size and 0 <= second < ledger.doses.size
  require ledger.doses[first].pump == :a and ledger.doses[second].pump == :b
  claim ledger.doses[first].at + 20 < ledger.doses[second].at
    or ledger.doses[second].at + 20 < ledger.doses[first].at
}
