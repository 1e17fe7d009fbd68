// The buttons that make trouble, and mend it.
import icons { Icon }
import ../rules/probes { Probe }
import ../rules/pumps { Pump }
import ../rules/trouble { Trouble }
import ../session

pub view Mischief() {
  <section class="panel mischief" aria-labelledby="mischief-title">
    <header>
      <h2 id="mischief-title">"Make trouble"</h2>
      <button
        id="hide-a-fault"
        class="small primary"
        data-tip="Something breaks in secret, and you work out what"
        on.click={session.begin_mystery()}
      >
        <Icon name={icons.dices}/>"Hide a fault"
      </button>
    </header>
    <div class="buttons">
      <button disabled={session.farm.rooftop.has(:rain)} on.click={session.cause(:rain)}>
        <Icon name={icons.cloud_rain}/>"Call a downpour"
      </button>
      <Switch fault={:leak} cause="Open a leak" mend="Patch the leak">
        <Icon name={icons.droplets}/>
      </Switch>
      for probe in Probe.all {
        <Switch
          fault={:fouled(probe)}
          cause="Foul {probe.label} probe"
          mend="Clean {probe.label} probe"
        >
          <Icon name={icons.bug}/>
        </Switch>
      }
    </div>
    <div class="buttons">
      for pump in Pump.all {
        <Switch fault={:empty(pump)} cause="Empty {pump.label}" mend="Refill {pump.label}">
          <span class="dot pump-{pump.name}"></span>
        </Switch>
      }
    </div>
  </section>
}

// A button that causes a fault, and then offers to mend it.
view Switch(fault: Trouble, cause: Str, mend: Str, children: view()) {
  live is_present = session.farm.rooftop.has(fault)

  <button
    class.faulty={@is_present}
    on.click={if @is_present { session.mend(fault) } else { session.cause(fault) }}
  >
    children()
    if @is_present { {mend} } else { {cause} }
  </button>
}
