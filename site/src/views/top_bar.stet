// The page's title, its clock and the controls for time.
import icons { Icon }
import ../rules/clock
import ../session { Speed }

pub view TopBar() {
  <header class="top-bar">
    <hgroup>
      <h1><Icon name={icons.sprout}/>"Dosing the Lettuce Tank"</h1>
      <p>
        "A simulated rooftop farm in Singapore. Make trouble, and see if the controller works it out."
      </p>
    </hgroup>
    <div class="time">
      <p role="timer">{clock.day_and_time(session.farm.now())}</p>
      <button
        class="icon"
        aria-label={if session.is_paused { "Play" } else { "Pause" }}
        on.click={session.toggle_pause()}
      >
        <Icon name={if session.is_paused { icons.play } else { icons.pause }}/>
      </button>
      <div class="segmented" role="group" aria-label="Speed">
        for speed in Speed.all {
          <button
            aria-pressed={session.speed == speed}
            data-tip="{speed.minutes_a_second.with_noun("minute", "minutes")} a second"
            on.click={session.play_at(speed)}
          >
            {speed.label}
          </button>
        }
      </div>
      <button aria-label="Skip an hour" on.click={session.skip_an_hour()}>
        <Icon name={icons.fast_forward}/><span class="words">"Skip an hour"</span>
      </button>
    </div>
  </header>
}
