// The rack of lettuce, and the pipes that take water round it.

const tiers = [158, 214, 270]
const supply = "M 562 310 H 30 V 152 H 44 M 30 208 H 44 M 30 264 H 44"
const drain = "M 496 164 H 520 V 284 H 562 M 496 220 H 520 M 496 276 H 520"

pub view Channels(vigor: F64, daylight: F64) {
  <g
    style.--leaf-hue="{48.0 + 57.0 * vigor}"
    style.--light="{0.62 + 0.38 * daylight}"
    style.--droop="{0.6 + 0.4 * vigor}"
  >
    <defs>
      <g id="lettuce">
        for angle in [-72, 72, -40, 40] {
          <path class="leaf outer" transform="rotate({angle})" d={leaf}/>
        }
        for angle in [-18, 18] { <path class="leaf" transform="rotate({angle})" d={leaf}/> }
        <path class="leaf heart" transform="scale(0.72)" d={leaf}/>
      </g>
    </defs>
    <path class="rack" d="M 76 156 V 320 M 270 160 V 320 M 466 162 V 320"/>
    <Pipe path={supply}/>
    <Pipe path={drain}/>
    for tier, y in tiers key tier {
      <g transform="translate(40 {y - 6}) rotate(1.4)">
        for head in 0..9 {
          size = 0.88 + F64((head * 7 + tier * 3) % 5) * 0.05
          <g transform="translate({30 + head * 50} -5) scale({size})">
            <use class="head" href="#lettuce"/>
          </g>
        }
        <rect class="channel" y="-7" width="460" height="15" rx="4"/>
        <path class="current" d="M 6 2 H 454"/>
      </g>
    }
  </g>
}

const leaf =
  "M 0 0 C -14 -7 -15 -19 -10 -24 q 0 -6 6 -5 q 4 -5 8 0 q 6 -1 6 5 C 15 -19 14 -7 0 0 V -20"

view Pipe(path: Str) {
  <path class="pipe" d={path}/>
  <path class="current" d={path}/>
}
