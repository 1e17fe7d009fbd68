// One pump: what it's doing, what it has used, and its buttons.
import icons { Icon }
import ../dose_words
import ../rules/ledger { misses_to_lock_out }
import ../rules/pumps { Pump }
import ../session

table contents(pump: Pump) -> Str {
  :a    => "Calcium mix, to raise EC"
  :b    => "Phosphate mix, to raise EC"
  :acid => "Corrector, to lower pH"
}

pub view PumpCard(pump: Pump) {
  live used = session.farm.controller.ledger.used(pump, session.farm.now())
  live misses = session.farm.controller.ledger.misses.of(pump)
  live is_locked_out = session.farm.controller.ledger.is_locked_out(pump)

  <section
    class="panel pump-card pump-{pump.name}"
    class.locked-out={@is_locked_out}
    aria-label="{pump.label} pump"
  >
    <div>
      <h2><span class="dot"></span>" {pump.label}"</h2>
      <small class="muted">{contents(pump)}</small>
    </div>
    <p class="doing">{dose_words.status(pump, session.farm.controller, session.farm.now())}</p>
    if session.farm.unprimed.has(pump) { <Unprimed pump={pump}/> }
    <div>
      <div class="bar"><div style.width="{100 * @used / pump.daily_limit}%"></div></div>
      <small class="used">"{@used} of {pump.daily_limit} mL in 24 hours"</small>
    </div>
    <small class="misses">
      for miss in 0..misses_to_lock_out { <i class.missed={miss < @misses}></i> }
      "{@misses} of {misses_to_lock_out} misses"
    </small>
    <footer>
      <button
        aria-label="Dose {pump.smallest_dose} mL of {pump.label}"
        on.click={session.dose_by_hand(pump)}
      >
        <Icon name={icons.pipette}/>"Dose {pump.smallest_dose} mL"
      </button>
      <button aria-label="Top up {pump.label}" on.click={session.top_up(pump)}>
        <Icon name={icons.milk}/>"Top up"
      </button>
      if @is_locked_out { <ResetButton pump={pump}/> }
    </footer>
  </section>
}

view Unprimed(pump: Pump) {
  <small class="unprimed">
    "Waiting to prime with {pump.priming_ml} mL."
    if session.farm.priming_refusal(pump) is some(why) {
      " {dose_words.refusal(why, pump, session.farm.controller, session.farm.now())}"
    }
  </small>
}

// A claim in app.stet knows the button below by this, so use it nowhere else.
fn reset_label(pump: Pump) -> Text { "Reset the {pump.label} pump" }

view ResetButton(pump: Pump) {
  label = reset_label(pump)

  <button class="primary" aria-label={label} on.click={session.reset_pump(pump)}>"Reset"</button>
}
