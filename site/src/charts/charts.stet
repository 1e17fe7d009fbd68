// Strip charts of EC, pH and the level, over one line of time.
import ../farm { Farm }
import ../history { Sample }
import ../rules/clock
import ./plot { Measure, Timeline }
import ./strip { ChangeMarks, DoseMarks, Plot }

pub view Charts(farm: Farm, hides_truth: Bool) {
  var hours = 24
  var wants_truth = false

  // How far across the charts the pointer or the keyboard's slider is, from 0 to 1.
  var pointer: F64? = none

  live shows_truth = @wants_truth and not hides_truth
  live timeline = Timeline { start: farm.now() - 60 * @hours, end: farm.now() }
  live samples = copy farm.history.since(@timeline.start)
  live doses = farm.controller.ledger.doses.filter(dose => dose.at >= @timeline.start)
  live chosen = @timeline.minute_at(@pointer else 1.0)

  <section class="panel charts" aria-labelledby="charts-title">
    <header>
      <h2 id="charts-title">
        if @pointer is none { "Readings" } else { "Readings at {clock.time_of_day(@chosen)}" }
      </h2>
      <div class="row">
        <label>
          <input
            type="checkbox"
            role="switch"
            disabled={hides_truth}
            checked={@shows_truth}
            on.change={@wants_truth = checked}
          />
          "Show the truth"
        </label>
        <div class="segmented" role="group" aria-label="Time shown">
          for choice in [6, 24] {
            <button class="small" aria-pressed={@hours == choice} on.click={@hours = choice}>
              "{choice} hours"
            </button>
          }
        </div>
      </div>
    </header>
    for measure in Measure.all {
      <div class="strip {measure.name}">
        if @samples.first_where(sample => sample.at == @chosen) is some(sample) {
          <Readout measure={measure} sample={sample} shows_truth={@shows_truth}/>
        }
        <div
          class="plot"
          on.pointermove={@pointer = event.x / event.width}
          on.pointerleave={@pointer = none}
        >
          <Plot
            measure={measure}
            samples={@samples}
            timeline={@timeline}
            shows_truth={@shows_truth}
          />
          <ChangeMarks changes={farm.controller.ledger.changes} timeline={@timeline}/>
          <DoseMarks measure={measure} doses={@doses} timeline={@timeline}/>
          if @pointer is not none {
            <div class="cursor" style.left="{@timeline.x(@chosen)}%"></div>
          }
        </div>
      </div>
    }
    <div class="ticks">
      for at in @timeline.ticks() {
        <span aria-hidden="true" style.left="{@timeline.x(at)}%">{clock.time_of_day(at)}</span>
      }
      <input
        type="range"
        aria-label="Time to read"
        aria-valuetext={clock.when(@chosen, farm.now())}
        max={60 * @hours}
        value={@chosen - @timeline.start}
        on.input={@pointer = F64(value) / F64(60 * @hours)}
        on.blur={@pointer = none}
      />
    </div>
    <Legend shows_truth={@shows_truth}/>
  </section>
}

table meaning(measure: Measure) -> Str {
  :ec    => "Electrical conductivity, which shows how much nutrient is in the water"
  :ph    => "How acid the water is. Lower is more acid"
  :level => "The water in the tank. A float valve fills it to 200 L, and it overflows at 240"
}

view Readout(measure: Measure, sample: Sample, shows_truth: Bool) {
  live values = measure.of(sample)

  <div class="readout-column" tabindex="0" data-tip={meaning(measure)}>
    <h3>"{measure.label} "<small>{measure.unit}</small></h3>
    <strong>{@values.reading.to_fixed(measure.places)}</strong>
    if @values.expected is some(expected) {
      <small class="figure">"expected {expected.to_fixed(measure.places)}"</small>
    }
    if shows_truth {
      <small class="figure">"truly {@values.truth.to_fixed(measure.places)}"</small>
    }
  </div>
}

view Legend(shows_truth: Bool) {
  <ul class="legend">
    <li><i class="key-reading"></i>"Sensor"</li>
    <li><i class="key-expected"></i>"Expected"</li>
    if shows_truth { <li><i class="key-truth"></i>"Truth"</li> }
    <li><i class="key-pen"></i>"Your pen"</li>
    <li>
      <i class="key-dose pump-a"></i>
      <i class="key-dose pump-b"></i>
      <i class="key-dose pump-acid"></i>
      "Doses"
    </li>
    <li><i class="key-change"></i>"Water change"</li>
    <li><i class="key-healthy"></i>"Good for lettuce"</li>
    <li><i class="key-sun"></i>"Sun"</li>
  </ul>
}
