// The page's state: the farm, how fast its time runs, and any mystery that's being played.
import widgets/toasts
import ./change_words
import ./dose_words
import ./farm { Farm }
import ./mystery { Mystery, Solution }
import ./rules/pumps { Pump }
import ./rules/trouble { Trouble }
import ./suspect { Suspect }

pub table Speed | label: Str | minutes_a_second: Int {
  slow          | "Slow"     | 1
  normal        | "Normal"   | 4
  fast          | "Fast"     | 30
}

pub var farm = Farm.at_opening()
pub var speed = Speed.normal
pub var is_paused = false
pub var solution: Solution? = none

var unsolved: Mystery? = none

pub live is_guessing = @unsolved is not none

task keep_time {
  run while not @is_paused

  var last_frame = await Window.next_frame(), minutes_due = 0.0
  loop {
    frame = await Window.next_frame()

    // A hidden tab gets no frames, so a long gap counts as a short one.
    minutes_due += min(frame - last_frame, 250.0) / 1000.0 * F64(@speed.minutes_a_second)
    last_frame = frame
    whole = minutes_due.floor()
    minutes_due -= whole
    if whole > 0.0 { @farm.run(whole.to_int_clamped()) }
  }
}

pub fn toggle_pause() { @is_paused = not @is_paused }

pub fn play_at(chosen: Speed) {
  @speed = chosen
  @is_paused = false
}

pub fn skip_an_hour() { @farm.run(60) }

pub fn cause(trouble: Trouble) {
  claim never uses Farm.mend  // The controller would hear of a cleaning.

  @farm.cause(trouble)

  // These faults are slow to show, and a newcomer might think that nothing had happened.
  match trouble {
    :fouled(_) => toasts.show("A film builds slowly. Give it two or three hours.")
    :empty(pump) =>
      toasts.show("This won't show until {pump.label} next doses. You can dose it by hand below.")
    :rain | :leak => {}
  }
}

pub fn mend(trouble: Trouble) { @farm.mend(trouble) }

pub fn check_by_hand(suspect: Suspect) {
  @farm.check_by_hand(suspect)
  if edit @unsolved is some(played) { played.hand_checks += 1 }
}

pub fn dose_by_hand(pump: Pump) {
  claim before Farm.give(_, dosed, _) { dosed == pump }
  claim never uses Farm.reset_pump

  @farm.give(pump, pump.smallest_dose) catch why {
    toasts.show(dose_words.refusal(why, pump, @farm.controller, @farm.now()), kind: :warning)
  }
}

pub fn top_up(pump: Pump) {
  claim before Farm.top_up(_, filled) { filled == pump }
  claim if old @unsolved is not none { Farm.top_up never called }
  claim never uses Farm.reset_pump

  // Even "already full" would say which bottle isn't the empty one.
  if @unsolved is not none {
    toasts.show("No top-ups during a mystery, since the amount would give it away.", kind: :warning)
    return
  }

  ml = @farm.top_up(pump) catch _ {
    toasts.show("The {pump.label} bottle is already full.")
    return
  }

  priming = if @farm.unprimed.has(pump) { "has to wait to prime" } else { "is priming" }
  toasts.show(
    "You poured {ml} mL into the {pump.label} bottle. Its pump {priming}.",
    kind: :success,
  )
}

pub fn ask_for_change() {
  @farm.ask_for_change() catch why {
    toasts.show(change_words.refusal(why.used_by, @farm.now()), kind: :warning)
  }
}

pub fn reset_pump(pump: Pump) {
  claim before Farm.reset_pump(_, reset) { reset == pump }

  @farm.reset_pump(pump)
}

pub fn begin_mystery() {
  if not mystery.can_begin(@farm) {
    toasts.show("First mend what's wrong, and let the diagnosis clear.", kind: :warning)
    return
  }

  fault = mystery.faults[Random.below(mystery.faults.size)]
  @farm.cause_in_secret(fault)
  @unsolved = Mystery { fault, since: @farm.now() }
}

pub fn guess(fault: Trouble) {
  played = @unsolved.take() else return
  @solution = played.solve(fault, @farm)
}

pub fn close_mystery(mends: Bool = false) {
  // Asking to mend a hidden empty bottle counts as a reset of its pump, and of no other.
  claim before Farm.reset_pump(_, reset) { mends and Farm.mend(trouble: :empty(reset)) returned _ }

  solved = @solution.take() else return
  return_focus()
  if not mends { return }
  @farm.mend(solved.fault)
  if solved.fault is :empty(pump) { @farm.reset_pump(pump) }
}

// The answer that had the focus is gone, so the dialog has nowhere to put it back.
action return_focus() {
  restart if running

  await next_draw()
  Window.focus("hide-a-fault")
}
