// The button that changes the water, and how the change or the barrel stands.
import icons { Icon }
import ../change_words
import ../session

pub view Changing() {
  <div
    class="changing"
    class.open={session.farm.controller.ledger.open_change(session.farm.now()) is not none}
  >
    <button aria-describedby="change-status" on.click={session.ask_for_change()}>
      <Icon name={icons.refresh_cw}/>"Change the water"
    </button>
    <p id="change-status">
      {change_words.status(session.farm.controller.ledger, session.farm.now())}
    </p>
  </div>
}
