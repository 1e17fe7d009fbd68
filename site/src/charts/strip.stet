// What's drawn in one chart. Lines stretch with the chart, and words and marks keep their shape.
import ../history { Sample }
import ../rules/handbook
import ../rules/ledger { Dose }
import ../rules/trouble { Trouble }
import ../rules/water_change { Change, low_liters }
import ./plot { Measure, Scale, Series, Timeline }

pub view Plot(measure: Measure, samples: [Sample], timeline: Timeline, shows_truth: Bool) {
  live scale = plot.scale_for(measure, samples, shows_truth)

  <svg
    viewBox="0 0 100 100"
    preserveAspectRatio="none"
    role="img"
    aria-label="Chart of {measure.label}"
  >
    if plot.probe_of(measure) is some(probe) {
      <rect
        class="healthy"
        y={@scale.y(probe.high)}
        width="100"
        height={@scale.y(probe.low) - @scale.y(probe.high)}
      />
    } else {
      <polygon
        class="sunshine"
        points="0,100 {plot.line(samples, timeline, it => (100.0 - 90.0 * it.sun).round())} 100,100"
      />
    }
    for series in Series.all.filter(it => shows_truth or it != :truth) {
      points = plot.line(samples, timeline, it => @scale.y(try series.of(measure.of(it))))
      <polyline class={series.name} points={points}/>
    }
  </svg>
  if plot.probe_of(measure) is some(probe) {
    <Spells trouble={:fouled(probe)} name="drift" samples={samples} timeline={timeline}/>
    <Gridlines values={[probe.low, probe.target, probe.high]} places={1} scale={@scale}/>
  } else {
    <Spells trouble={:leak} name="leak" samples={samples} timeline={timeline}/>
    other_level = if @scale.low < low_liters { low_liters } else { 220.0 }
    <Gridlines values={[handbook.full_liters, other_level]} places={0} scale={@scale}/>
  }
  if measure != :ph {
    <Spells trouble={:rain} name="rain" samples={samples} timeline={timeline}/>
  }
  for sample in samples.filter(it => measure.of(it).pen is not none) key sample.at {
    pen = measure.of(sample).pen else continue
    <span class="pen" style.left="{timeline.x(sample.at)}%" style.top="{@scale.y(pen)}%"></span>
  }
}

view Gridlines(values: [F64], places: Int, scale: Scale) {
  for i, value in values key i {
    <div class="gridline" style.top="{scale.y(value)}%" aria-hidden="true">
      <span>{value.to_fixed(places)}</span>
    </div>
  }
}

view Spells(trouble: Trouble, name: Literal, samples: [Sample], timeline: Timeline) {
  for i, spell in plot.spells(samples, trouble) key i {
    <Spell name={name} spell={spell} timeline={timeline}/>
  }
}

view Spell(name: Literal, spell: Timeline, timeline: Timeline) {
  left = max(timeline.x(spell.start), 0.0)

  <div class="spell of-{name}" style.left="{left}%" style.width="{timeline.x(spell.end) - left}%">
    <span>{name}</span>
  </div>
}

pub view ChangeMarks(changes: [Change], timeline: Timeline) {
  for change in changes.filter(it => it.at <= timeline.end and it.ends_at() > timeline.start)
      key change.at {
    so_far = Timeline { start: change.at, end: min(change.ends_at(), timeline.end) }
    <Spell name="change" spell={so_far} timeline={timeline}/>
  }
}

pub view DoseMarks(measure: Measure, doses: [Dose], timeline: Timeline) {
  for dose in doses.filter(it => plot.probe_of(measure) == handbook.probe_for(it.pump))
      key dose.at {
    <span class="dose-mark pump-{dose.pump.name}" style.left="{timeline.x(dose.at)}%"></span>
  }
}
