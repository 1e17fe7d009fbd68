// The tank, seen through its wall, with its probes, pumps, bottles and barrel.
import ../farm { Farm }
import ../rules/handbook { overflow_liters }
import ../rules/probes { Probe }
import ../rules/pumps { Pump }
import ../rules/water_change { stage_minutes }
import ../world/tank { Plume, bottle_size }

const floor = 318.0

fn level_y(liters: F64) -> F64 { floor - liters * 0.55 }

// Where a pump's tube ends, above the water.
fn outlet_x(pump: Pump) -> Int { 708 - 13 * Int(pump) }

pub view Rig(farm: Farm, hides_faults: Bool) {
  live tank = farm.rooftop.tank
  live surface = level_y(@tank.liters)

  if @tank.is_leaking and not hides_faults {
    <g class="leak">
      <ellipse class="puddle" cx="640" cy="329" rx="74" ry="7"/>
      <path class="stream" d="M 622 318 v 11 M 630 318 v 13"/>
    </g>
  }
  <rect class="wall" x="560" y="170" width="184" height={floor - 170.0} rx="8"/>
  <rect class="water" x="563" y={@surface} width="178" height={floor - 3.0 - @surface} rx="4"/>
  if not hides_faults {
    for i, plume in @tank.plumes key i { <Cloud plume={plume} surface={@surface}/> }
  }
  <text class="volume" x="732" y="306">"{farm.controller.reading.liters.to_fixed(0)} L"</text>
  <Plumbing surface={@surface} is_filling={@tank.tap_liters > 0.0} is_spilling={@tank.is_spilling}/>
  <Drain is_open={@tank.stage() == :draining}/>
  <Barrel
    share_left={left_in_barrel(farm)}
    is_pouring={@tank.stage() == :filling}
    surface={@surface}
  />
  for probe in Probe.all {
    <Stick
      probe={probe}
      surface={@surface}
      reading={farm.controller.reading.probes.of(probe)}
      is_fouled={farm.rooftop.has(:fouled(probe)) and not hides_faults}
    />
  }
  <rect class="board" x="776" y="176" width="164" height="46" rx="7"/>
  for pump in Pump.all {
    <Doser
      pump={pump}
      ml_left={if hides_faults { none } else { @tank.bottles.of(pump) }}
      is_running={
        farm.controller.trial is some(trial) and trial.dose.pump == pump and trial.minutes() < 2
      }
      is_locked_out={farm.controller.ledger.is_locked_out(pump)}
    />
  }
}

// A dose spreads out and fades as it mixes.
view Cloud(plume: Plume, surface: F64) {
  live spread = F64(plume.minutes) / F64(plume.pump.mixing_minutes)
  live outlet = F64(outlet_x(plume.pump))

  <ellipse
    class="plume pump-{plume.pump.name}"
    cx={@outlet + (652.0 - @outlet) * @spread}
    cy={surface + 14.0 + 36.0 * @spread}
    rx={12.0 + 70.0 * @spread}
    ry={12.0 + 32.0 * @spread}
    opacity={1.0 - @spread}
  />
}

// The float valve and the overflow.
view Plumbing(surface: F64, is_filling: Bool, is_spilling: Bool) {
  // In a drained tank, the float hangs at the end of its arm.
  live float_y = min(surface, level_y(170.0))

  <path class="pipe" d="M 744 {level_y(overflow_liters)} h 10 V 304"/>
  if is_spilling { <path class="stream spill" d="M 754 304 v 22"/> }
  <path class="pipe" d="M 766 318 V 160 H 728 v 18"/>
  <path class="arm" d="M 728 178 L 718 {@float_y}"/>
  <circle class="float" cx="718" cy={@float_y} r="6"/>
  if is_filling { <path class="stream tap" d="M 729 180 V {surface}"/> }
}

view Drain(is_open: Bool) {
  <ellipse class="board" cx="812" cy="331" rx="17" ry="5"/>
  <path class="pipe" d="M 730 321 v 9 h 14"/>
  if is_open { <Gush name="leaving" path="M 749 330 H 810"/> }
}

fn left_in_barrel(farm: Farm) -> F64 {
  used_by = farm.controller.ledger.barrel_used_by(farm.now()) else return 1.0
  minutes_poured = (farm.now() - used_by.at - stage_minutes).clamp(0, stage_minutes)
  1.0 - F64(minutes_poured) / F64(stage_minutes)
}

view Barrel(share_left: F64, is_pouring: Bool, surface: F64) {
  live depth = (88.0 * share_left).round()

  <path class="pipe" d="M 538 238 V 165 H 571 v 12"/>
  if is_pouring { <Gush name="arriving" path="M 571 183 V {surface}"/> }
  <g class="barrel" transform="translate(520 332)">
    <rect class="wall" x="-32" y="-96" width="64" height="96" rx="12"/>
    <rect class="ready-mixed" x="-29" y={-3.0 - @depth} width="58" height={@depth} rx="9"/>
    <path class="hoop" d="M -33 -72 h 66 M -33 -24 h 66"/>
    <rect class="sticker" x="-24" y="-57" width="48" height="18" rx="3"/>
    <text class="letter" y="-43.5">"Barrel"</text>
  </g>
}

view Gush(name: Literal, path: Str) {
  <g class="gush {name}">
    <path class="pipe" d={path}/>
    <path class="stream" d={path}/>
  </g>
}

view Stick(probe: Probe, surface: F64, reading: F64, is_fouled: Bool) {
  // A probe follows the water down, so that its tip stays under.
  live lowered = max(surface - 250.0, 0.0)

  <g class="probe" transform="translate({582 + 60 * Int(probe)} 0)">
    <path class="arm" d="M 0 150 V {232.0 + @lowered}"/>
    <rect class="stick" x="-4" y={226.0 + @lowered} width="8" height="42" rx="4"/>
    if is_fouled {
      <path
        class="slime"
        transform="translate(0 {@lowered})"
        d="M -6 246 q 6 -6 12 0 q 5 8 1 14 q 3 12 -4 14 q -3 9 -6 0 q -8 -3 -4 -14 q -4 -7 1 -14"
      />
    }
    <rect class="board" x="-28" y="120" width="56" height="38" rx="6"/>
    <text class="name" y="134">{probe.label}</text>
    <text class="readout" y="151">{reading.to_fixed(2)}</text>
  </g>
}

// A bottle whose contents aren't given is drawn opaque.
view Doser(pump: Pump, ml_left: Int?, is_running: Bool, is_locked_out: Bool) {
  live x = 802 + 56 * Int(pump)

  <g class="doser pump-{pump.name}" class.running={is_running} class.locked={is_locked_out}>
    <path class="tube" d="M {@x} 250 V {148 - 9 * Int(pump)} H {outlet_x(pump)} V 178"/>
    <g transform="translate({@x} 199)">
      <circle class="housing" r="15"/>
      <path class="rotor" d="M 0 0 v -9 M 0 0 l 7.8 4.5 M 0 0 l -7.8 4.5"/>
      if is_locked_out { <path class="cross" d="M -7 -7 l 14 14 m 0 -14 l -14 14"/> }
    </g>
    <g class.opaque={ml_left is none} transform="translate({@x} {floor})">
      <path
        class="wall"
        d="M -7 -82 h 14 v 10 q 15 2 15 12 v 55 q 0 5 -5 5 h -34 q -5 0 -5 -5 v -55 q 0 -10 15 -12 z"
      />
      if ml_left is some(ml) {
        depth = 60 * ml / bottle_size(pump)
        <rect class="liquid" x="-19" y={-3 - depth} width="38" height={depth} rx="4"/>
      }
      <rect class="sticker" x="-17" y="-40" width="34" height="18" rx="3"/>
      <text class="letter" y="-26.5">{pump.label.replace("Part ", "")}</text>
    </g>
  </g>
}
