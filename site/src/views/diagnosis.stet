// What the controller thinks is going on, and its evidence against each suspect.
import icons { Icon }
import ../control/warnings { Warning }
import ../evidence
import ../rules/clock
import ../rules/pumps { Pump }
import ../session
import ../suspect { Suspect }
import ../verdict_words
import ./changing { Changing }

const minutes_a_check_is_shown = 180

pub view Diagnosis() {
  <section class="panel diagnosis" aria-labelledby="diagnosis-title">
    <h2 id="diagnosis-title">"The controller's diagnosis"</h2>
    <Verdict/>
    <Changing/>
    <ul>
      for suspect in Suspect.all { <Inquiry suspect={suspect}/> }
    </ul>
  </section>
}

view Verdict() {
  live verdict = verdict_words.of(session.farm.controller)

  <div class="verdict {@verdict.tone.name}" role="status">
    <Icon
      name={match @verdict.tone {
        :calm => icons.circle_check
        :wet => icons.cloud_rain
        :warned | :bad => icons.triangle_alert
      }}
    />
    <div>
      match @verdict.head {
        :words(words) => <strong>{words}</strong>
        :bad_water(warning) => <strong class="bad-water"><BadWater warning={warning}/></strong>
      }
      for line in @verdict.lines key line {
        match line {
          :advice(words) => <p>{words}</p>
          :also(words) => <p class="also">{words}</p>
          :reset(pump) => <ResetButton pump={pump}/>
          :bad_water(warning) => <p class="bad-water"><BadWater warning={warning}/></p>
        }
      }
    </div>
  </div>
}

// The reading changes every minute, and a screen reader shouldn't announce the verdict each time.
view BadWater(warning: Warning) {
  live reading = session.farm.controller.reading.probes.of(warning.probe)

  "The water is {warning.words}, at "
  <span aria-live="off">{warning.probe.with_reading(@reading)}</span>
}

// A claim in app.stet knows the button below by this, so use it nowhere else.
fn reset_label(pump: Pump) -> Text { "Reset {pump.label}" }

view ResetButton(pump: Pump) {
  label = reset_label(pump)

  <button class="small" on.click={session.reset_pump(pump)}>{label}</button>
}

view Inquiry(suspect: Suspect) {
  live case = evidence.against(suspect, session.farm.controller)

  <li class="suspect-{suspect.name}" class.convinced={@case.strength == 100}>
    <h3>{suspect.label}</h3>
    <div
      class="bar"
      role="meter"
      aria-label="Evidence of {suspect.label}"
      aria-valuenow={@case.strength}
    >
      <div style.width="{@case.strength}%"></div>
    </div>
    <button class="small" on.click={session.check_by_hand(suspect)}>{suspect.hand_check}</button>
    <p class="evidence">{@case.words}</p>
    <div class="result" aria-live="polite">
      if session.farm.hand_checks.get(suspect) is some(made)
          and session.farm.now() - made.at < minutes_a_check_is_shown {
        <p class="checked {made.outcome.name}">
          <time>{clock.time_of_day(made.at)}</time>
          " {made.measured} "
          <strong>{made.outcome.words}</strong>
        </p>
      }
    </div>
  </li>
}
