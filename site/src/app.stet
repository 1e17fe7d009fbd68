// A console for a simulated rooftop farm. This file lays the page out.
import widgets/toasts
import widgets/tooltips
import ./charts/charts { Charts }
import ./charts/response { Response }
import ./farm { Farm }
import ./rules/ledger { Ledger }
import ./rules/pumps { Pump }
import ./scene/scene { Scene }
import ./session
import ./views/changing
import ./views/diagnosis { Diagnosis }
import ./views/guessing { Guessing, Reveal }
import ./views/mischief { Mischief }
import ./views/pump_card { PumpCard }
import ./views/records { Records }
import ./views/top_bar { TopBar }
import ./world/tank { Tank }

// No handler can run a pump except by way of the ledger.
claim never uses Tank.run_pump except [Farm.give]

// A dose is either the controller's, which keeps its holds, one that's asked for on a pump's card,
// or the priming for a top-up there.
claim never uses Farm.give except [Farm.run, PumpCard]
claim never uses Farm.top_up except [PumpCard]

// The water is changed only by way of the ledger, and only from the button for that.
claim never uses Tank.start_change except [farm.start_or_finish_change]
claim never uses Ledger.book_change except [changing.Changing]

// A pump is reset only from its card's button, the verdict's, or the dialog that ends a mystery.
// So the page's clock can't do it, and nor can any other control.
claim never uses Ledger.reset except [pump_card.ResetButton, diagnosis.ResetButton, Reveal]

// No task can do it there either, however long it waits. A button's handler can count on the calls
// that drew its label, and a task can't, so this holds only for the handlers of those buttons.
claim before Ledger.reset(_, pump) {
  pump_card.reset_label(pump) called
    or diagnosis.reset_label(pump) called
    or guessing.mend_label called
}

// Nor does the page press a button for the grower.
claim never uses Window.click_match

// The controller hears of a pen or a cleaning only from the controls for those.
claim never uses Farm.check_by_hand except [diagnosis.Inquiry]
claim never uses Farm.mend except [mischief.Switch, Reveal]

view Page() {
  <main class="console">
    <TopBar/>
    <div class="desk">
      <div class="watching">
        <Scene
          farm={session.farm}
          is_paused={session.is_paused}
          hides_faults={session.is_guessing}
        />
        <Charts farm={session.farm} hides_truth={session.is_guessing}/>
      </div>
      <div class="inquiring">
        if session.is_guessing { <Guessing/> } else { <Mischief/> }
        <Diagnosis/>
      </div>
    </div>
    <div class="dosing">
      <Response farm={session.farm}/>
      for pump in Pump.all { <PumpCard pump={pump}/> }
    </div>
    <Records/>
    if session.solution is some(solution) { <Reveal solution={solution}/> }
    <toasts.ToastList/>
    <tooltips.Tooltips/>
  </main>
}
