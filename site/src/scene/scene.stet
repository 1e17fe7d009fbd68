// The picture of the rooftop.
import ../change_words
import ../dose_words
import ../farm { Farm }
import ../world/weather { sun_height }
import ./channels { Channels }
import ./rig { Rig }
import ./sky

pub view Scene(farm: Farm, is_paused: Bool, hides_faults: Bool) {
  <figure class="scene" class.paused={is_paused}>
    <svg
      viewBox="0 0 960 340"
      preserveAspectRatio="xMaxYMax slice"
      role="img"
      aria-label="A rooftop with channels of lettuce, a tank, a barrel and three dosing pumps"
    >
      <sky.Sky now={farm.now()} cloud={farm.rooftop.weather.cloud}/>
      <Roof daylight={sky.daylight(farm.now())}/>
      <Channels vigor={farm.rooftop.vigor} daylight={sky.daylight(farm.now())}/>
      <Rig farm={farm} hides_faults={hides_faults}/>
      if farm.rooftop.has(:rain) { <sky.Rain/> }
    </svg>
    <figcaption>
      <span class="weather">{weather_words(farm)}</span>
      <span class="crop">{crop_words(farm.rooftop.vigor)}</span>
      if farm.controller.ledger.pending() is some(dose) {
        <span class="mixing pump-{dose.pump.name}">
          <i class="dot"></i>
          " {dose.pump.label} is mixing, {dose_words.minutes_left(dose, farm.now())}"
        </span>
      }
      if farm.rooftop.tank.changing_for is some(elapsed) {
        <span class="stage">{change_words.stage(elapsed)}</span>
      }
    </figcaption>
  </figure>
}

view Roof(daylight: F64) {
  <rect y="262" width="960" height="44" fill="hsl(32 18% {27.0 + 52.0 * daylight}%)"/>
  <rect y="257" width="960" height="7" fill="hsl(32 18% {33.0 + 55.0 * daylight}%)"/>
  <rect y="304" width="960" height="36" fill="hsl(22 22% {21.0 + 41.0 * daylight}%)"/>
}

fn weather_words(farm: Farm) -> Str {
  if farm.rooftop.has(:rain) { return "Downpour" }
  if farm.rooftop.weather.cloud > 0.4 { return "Storm clouds" }
  height = sun_height(farm.now())
  if height <= 0.0 { return "Night" }
  if height > 0.75 { "Hot sun" } else if height > 0.25 { "Sunny" } else { "Low sun" }
}

fn crop_words(vigor: F64) -> Str {
  if vigor > 0.75 { return "The lettuce is thriving" }
  if vigor > 0.35 { "The lettuce is yellowing" } else { "The lettuce is wilting" }
}
