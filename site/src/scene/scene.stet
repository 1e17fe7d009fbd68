// The picture of the rooftop.
import ../farm { Farm }
import ./sky

pub view Scene(farm: Farm, is_paused: Bool) {
  <figure class="scene" class.paused={is_paused}>
    <svg
      viewBox="0 0 960 340"
      preserveAspectRatio="xMaxYMax slice"
      role="img"
      aria-label="A rooftop with channels of lettuce, a tank and three dosing pumps"
    >
      <sky.Sky now={farm.now()} cloud={farm.rooftop.weather.cloud}/>
      <Roof daylight={sky.daylight(farm.now())}/>
      if farm.rooftop.has(:rain) { <sky.Rain/> }
    </svg>
  </figure>
}

view Roof(daylight: F64) {
  <rect y="262" width="960" height="44" fill="hsl(32 18% {27.0 + 52.0 * daylight}%)"/>
  <rect y="257" width="960" height="7" fill="hsl(32 18% {33.0 + 55.0 * daylight}%)"/>
  <rect y="304" width="960" height="36" fill="hsl(22 22% {21.0 + 41.0 * daylight}%)"/>
}
