// The mystery's answers to choose from, and its solution.
import widgets/dialog
import ../mystery { Solution }
import ../rules/clock
import ../session

pub view Guessing() {
  <section class="panel guessing" aria-labelledby="guessing-title">
    <h2 id="guessing-title" tabindex="-1" autofocus>"Something has gone wrong. What is it?"</h2>
    <p>
      "Watch the readings, and try to beat the controller to it with as few checks by hand as you can."
    </p>
    <div class="answers">
      for i, fault in mystery.faults key i {
        <button class="small" on.click={session.guess(fault)}>{mystery.name(fault)}</button>
      }
    </div>
  </section>
}

pub view Reveal(solution: Solution) {
  <dialog.AlertDialog aria-labelledby="reveal-title" on.close={session.close_mystery()}>
    <h2 id="reveal-title">
      if solution.is_right { "You're right" } else { "Not this time" }
    </h2>
    <p class="fault">"The hidden fault: "<strong>{mystery.name(solution.fault)}</strong></p>
    <p class="timing">
      "You answered after {clock.span(solution.minutes)}, "
      "with {solution.hand_checks.with_noun("check", "checks")} by hand. "
      if solution.was_suspected {
        "The controller suspected it by then."
      } else {
        "The controller didn't suspect it yet."
      }
    </p>
    <footer>
      <button on.click={session.close_mystery()}>"Leave it broken"</button>
      <MendButton/>
    </footer>
  </dialog.AlertDialog>
}

// A claim in app.stet knows the button below by this, so use it nowhere else.
fn mend_label() -> Text { "Mend it" }

view MendButton() {
  label = mend_label()

  <button class="primary" autofocus on.click={session.close_mystery(mends: true)}>{label}</button>
}
