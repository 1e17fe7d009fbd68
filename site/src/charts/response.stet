// The latest dose's effect on its probe, beside the effect that was expected.
import ../control/trial { Trial, passing_share }
import ../dose_words
import ../farm { Farm }
import ../rules/clock
import ./plot { Scale, Timeline }

pub view Response(farm: Farm) {
  live is_mixing = farm.controller.trial is not none

  <section class="panel response" aria-labelledby="response-title">
    latest = (if @is_mixing { farm.controller.trial } else { farm.trials.last() }) else return
    dose = latest.dose
    <header>
      <h2 id="response-title">
        "Latest dose: {dose.ml} mL of {dose.pump.label} at {clock.when(dose.at, farm.now())}"
      </h2>
      if @is_mixing {
        <span class="badge">{dose_words.minutes_left(dose, farm.now())}</span>
      } else {
        <span
          class="badge"
          class.success={latest.response() == :worked}
          class.danger={latest.response() == :no_effect}
        >
          {dose_words.response(latest.response())}
        </span>
      }
    </header>
    <Curves trial={latest}/>
    <p class="figures">
      <span class="hoped">
        "Expected {latest.probe().label} {dose_words.change(latest.expected)}"
      </span>
      <span class="pump-{dose.pump.name}">"Seen {dose_words.change(latest.seen())}"</span>
      <small>"after allowing for sun, rain and the valve"</small>
    </p>
  </section>
}

view Curves(trial: Trial) {
  live timeline = Timeline { start: 0, end: trial.dose.mixed_at() - trial.dose.at }
  live scale = scale_for(trial)
  live hoped = List.filled_by(@timeline.end + 1, minute => trial.expected_after(minute))
  live pass_mark = @scale.y(trial.expected * passing_share)

  <div class="curves pump-{trial.dose.pump.name}">
    <svg
      viewBox="0 0 100 100"
      preserveAspectRatio="none"
      role="img"
      aria-label="The dose's expected and seen effects"
    >
      <rect class="elapsed" width={@timeline.x(trial.minutes())} height="100"/>
      <line class="pass-mark" x2="100" y1={@pass_mark} y2={@pass_mark}/>
      <polyline class="hoped" points={points(@hoped, @timeline, @scale)}/>
      <polyline class="seen" points={points(trial.trace, @timeline, @scale)}/>
    </svg>
    <span class="pass-label" style.top="{@pass_mark}%">"must pass this line"</span>
    <span class="start">"0"</span>
    <span class="finish">"{@timeline.end} min"</span>
  </div>
}

// The scale fits both curves, with a margin.
fn scale_for(trial: Trial) -> Scale {
  low = min(trial.trace.min() else 0.0, trial.expected)
  high = max(trial.trace.max() else 0.0, trial.expected)
  margin = (high - low) / 8.0
  Scale { low: low - margin, high: high + margin }
}

fn points(values: [F64], timeline: Timeline, scale: Scale) -> Text {
  List.filled_by(values.size, minute => "{timeline.x(minute)},{scale.y(values[minute])}").join(" ")
}
