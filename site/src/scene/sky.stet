// The sky and the city behind the rooftop.
import ../rules/clock { Minute }
import ../world/weather { sun_height }

// Each block of flats has its left edge, its width and its height.
const blocks: List<(Int, Int, Int)> = [
  (-6, 58, 120), (60, 44, 156), (112, 66, 104), (186, 40, 138), (452, 52, 96), (660, 48, 150),
  (716, 62, 112), (786, 42, 176), (836, 60, 130), (904, 62, 160),
]

const ground = 290

// How light it is, from 0 at night to 1 by day.
pub fn daylight(now: Minute) -> F64 { (sun_height(now) * 3.0 + 0.6).clamp(0.0, 1.0) }

pub view Sky(now: Minute, cloud: F64) {
  live glow = max(1.0 - sun_height(now).abs() * 4.0, 0.0)

  <defs>
    <linearGradient id="day" x2="0" y2="1">
      <stop stop-color="#58b0ee"/>
      <stop offset="0.85" stop-color="#d9f1fb"/>
    </linearGradient>
    <linearGradient id="dusk" x2="0" y2="1">
      <stop stop-color="#7a5fb0" stop-opacity="0.3"/>
      <stop offset="0.8" stop-color="#ffa463"/>
    </linearGradient>
  </defs>
  <rect width="960" height="340" fill="#101b3a"/>
  for star in 0..40 {
    <circle cx={star * 211 % 960} cy={star * star * 37 % 170} r="1" fill="#dfe8ff"/>
  }
  <rect class="fades" width="960" height="340" fill="url(#day)" opacity={daylight(now)}/>
  <rect class="fades" width="960" height="340" fill="url(#dusk)" opacity={@glow}/>
  <SunOrMoon now={now}/>
  <rect class="fades" width="960" height="340" fill="#3f4b5e" opacity={cloud * 0.8}/>
  <Clouds now={now} cloud={cloud}/>
  <Skyline daylight={daylight(now) * (1.0 - 0.3 * cloud)}/>
}

// The sun and the moon take turns along the same arc.
view SunOrMoon(now: Minute) {
  live across = (clock.hour(now) - 7.0).floor_mod(12.0) / 12.0
  live place = "translate({20.0 + 920.0 * @across} {270.0 - 228.0 * sun_height(now).abs().sqrt()})"

  if sun_height(now) > 0.0 {
    <g class="sun" transform={@place}>
      <circle r="44" fill="#fff3b0" opacity="0.25"/>
      <circle r="31" fill="#fff3b0" opacity="0.45"/>
      <circle r="21" fill="#ffd94a"/>
    </g>
  } else {
    <path
      class="moon"
      transform={@place}
      d="M 4 -15 a 15 15 0 1 0 11 21 a 13 13 0 0 1 -11 -21"
      fill="#f2efd8"
    />
  }
}

// The first three clouds are there in fair weather too.
view Clouds(now: Minute, cloud: F64) {
  live lightness = 25.0 + 75.0 * daylight(now) * (1.0 - 0.65 * cloud)

  <g fill="hsl(215 16% {@lightness}%)">
    for number in 0..9 {
      x = (number * 569 + now) % 1280 - 160
      size = if number < 3 { 0.7 + 0.7 * cloud } else { 1.5 }
      <path
        class="fades"
        transform="translate({x} {34 + number * 23 % 50}) scale({size})"
        opacity={if number < 3 { 0.85 } else { cloud * 0.9 }}
        d="M -58 14 a 15 15 0 0 1 6 -28 a 24 24 0 0 1 42 -12 a 20 20 0 0 1 36 8 a 17 17 0 0 1 24 14 a 10 10 0 0 1 0 18 z"
      />
    }
  </g>
}

view Skyline(daylight: F64) {
  <defs>
    <pattern id="windows" width="22" height="26" patternUnits="userSpaceOnUse">
      <path d="M 3 4 h 4 v 4 h -4 z M 14 4 h 4 v 4 h -4 z M 14 17 h 4 v 4 h -4 z" fill="#ffe9a8"/>
    </pattern>
  </defs>
  <g fill="currentColor" style.color="hsl(212 32% {24.0 + 46.0 * daylight}%)">
    for i, (x, width, height) in blocks key i {
      <rect x={x} y={ground - height} width={width} height={height}/>
      <rect
        x={x + 4}
        y={ground - height + 6}
        width={width - 8}
        height={height}
        fill="url(#windows)"
        opacity={0.6 - 0.3 * daylight}
      />
    }
    // These are Marina Bay Sands and the Singapore Flyer.
    for x in [520, 558, 596] { <path d="M {x} 104 h 22 v 190 h -30 q 8 -80 8 -190"/> }
    <path d="M 498 92 h 130 q 0 10 -10 10 h -96 q -18 0 -24 -10"/>
    <g transform="translate(330 132)" fill="none" stroke="currentColor">
      <circle r="62" stroke-width="2.5"/>
      <path d="M -26 160 L 0 0 L 26 160" stroke-width="4"/>
      for spoke in 0..14 {
        <path
          transform="rotate({spoke * 360 / 14})"
          d="M 0 0 v -62 m -4 -4 h 8 v 3 h -8 z"
          fill="currentColor"
        />
      }
    </g>
  </g>
}

pub view Rain() {
  <g class="rain">
    for drop in 0..110 {
      <path d="M {drop * 89 % 1040} {drop * drop * 13 % 170 - 170} l -3 15 m -31 155 l -3 15 m -31 155 l -3 15"/>
    }
  </g>
}
