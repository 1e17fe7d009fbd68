// What the controller thinks is going on, and its evidence against each suspect.
import icons { Icon }
import ../control/warnings { Warning }
import ../evidence { Suspect }
import ../rules/clock
import ../rules/pumps { Pump }
import ../session
import ./changing { Changing }

const minutes_a_check_is_shown = 180

pub view Diagnosis() {
  <section class="panel diagnosis" aria-labelledby="diagnosis-title">
    <h2 id="diagnosis-title">"The controller's diagnosis"</h2>
    <Verdict/>
    <Changing/>
    <ul>
      for suspect in Suspect.all { <Inquiry suspect={suspect}/> }
    </ul>
  </section>
}

view Verdict() {
  live found = session.farm.controller.diagnosis()
  live locked_out = Pump.all.filter(it => @found.has(:empty(it)))
  live warned = session.farm.controller.warnings

  <div
    class="verdict"
    role="status"
    class.warned={@found.is_empty() and not @warned.is_empty()}
    class.wet={@found == [:rain]}
    class.bad={@found.any(it => it != :rain)}
  >
    if @found.first() is some(first) {
      <Icon name={if first == :rain { icons.cloud_rain } else { icons.triangle_alert }}/>
      <div>
        <strong>{evidence.headline(first)}</strong>
        <p>{evidence.advice(first)}</p>
        for other in @found[1..].map(evidence.headline) { <p class="also">"{other}, too."</p> }
        if first is not :empty(_) and not @locked_out.is_empty() {
          <p>{evidence.lockout_advice}</p>
        }
        for pump in @locked_out { <ResetButton pump={pump}/> }
        for warning in @warned { <p class="bad-water"><BadWater warning={warning}/></p> }
      </div>
    } else if @warned.first() is some(first) {
      <Icon name={icons.triangle_alert}/>
      <div>
        <strong class="bad-water"><BadWater warning={first}/></strong>
        for warning in @warned[1..] { <p class="bad-water"><BadWater warning={warning}/></p> }
        <p>"The controller has found no fault, but lettuce does badly in this water."</p>
      </div>
    } else {
      <Icon name={icons.circle_check}/>
      <div>
        <strong>"Nothing found"</strong>
        <p>
          "It has no rain gauge and can't see the roof. It works everything out from its readings."
        </p>
      </div>
    }
  </div>
}

// The reading changes every minute, and a screen reader shouldn't announce the verdict each time.
view BadWater(warning: Warning) {
  live reading = session.farm.controller.reading.probes.of(warning.probe)

  "The water is {warning.words}, at "
  <span aria-live="off">{warning.probe.with_reading(@reading)}</span>
}

// A claim in app.stet knows the button below by this, so use it nowhere else.
fn reset_label(pump: Pump) -> Text { "Reset {pump.label}" }

view ResetButton(pump: Pump) {
  label = reset_label(pump)

  <button class="small" on.click={session.reset_pump(pump)}>{label}</button>
}

view Inquiry(suspect: Suspect) {
  live case = evidence.against(suspect, session.farm.controller)

  <li class="suspect-{suspect.name}" class.convinced={@case.strength == 100}>
    <h3>{suspect.label}</h3>
    <div
      class="bar"
      role="meter"
      aria-label="Evidence of {suspect.label}"
      aria-valuenow={@case.strength}
    >
      <div style.width="{@case.strength}%"></div>
    </div>
    <button class="small" on.click={session.check_by_hand(suspect)}>{suspect.hand_check}</button>
    <p class="evidence">{@case.words}</p>
    <div class="result" aria-live="polite">
      if session.farm.hand_checks.get(suspect) is some(made)
          and session.farm.now() - made.at < minutes_a_check_is_shown {
        <p class="checked {made.outcome.name}">
          <time>{clock.time_of_day(made.at)}</time>
          " {made.measured} "
          <strong>{made.outcome.words}</strong>
        </p>
      }
    </div>
  </li>
}
