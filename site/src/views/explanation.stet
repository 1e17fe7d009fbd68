// How the controller reasons, and the rules that it keeps.
import ../control/trial { passing_share }
import ../rules/ledger { misses_to_lock_out }
import ../rules/probes { Probe }
import ../rules/pumps { Pump }

pub view Explanation() {
  <div class="explanation">
    <div>
      <h3>"What's measured"</h3>
      <p>
        "EC is how well the water conducts, which shows how much nutrient it holds. The sun takes water and leaves the nutrient, so EC rises. Rain and the float valve bring it down, and so do the roots, which also raise the pH."
      </p>
      <p>
        "The controller has the two probes, a level sensor, a light sensor, a meter on the valve and a switch in the overflow."
      </p>
    </div>
    <div>
      <h3>"Three ways for EC to fall"</h3>
      <p><strong>"Rain: "</strong>"the level rises by more than the valve let in."</p>
      <p>
        <strong>"A leak: "</strong>
        "the level falls faster than the sun explains, and the valve keeps replacing it with plain water."
      </p>
      <p>
        <strong>"Drift: "</strong>"all the water is accounted for, and the probe has moved anyway."
      </p>
    </div>
    <div>
      <h3>"Rules for every dose, yours included"</h3>
      <ul>
        <li>"Parts A and B never go in together, since they'd turn to chalk."</li>
        <li>
          "Nothing follows a dose until it has mixed, which takes {Pump.a.mixing_minutes} minutes for a nutrient and {Pump.acid.mixing_minutes} for acid, after a minute's pumping."
        </li>
        <li>
          "A dose misses if it shows less than {(100.0 * passing_share).to_fixed(0)}% of its expected effect. After {misses_to_lock_out} misses in a row, its pump is locked out."
        </li>
        <li>
          "In any 24 hours, a nutrient pump gives at most {Pump.a.daily_limit} mL, and the acid pump {Pump.acid.daily_limit} mL."
        </li>
        <li>
          "No nutrient goes in while water is going down the overflow, which would hide the dose."
        </li>
        <li>
          "No acid goes in at a reading of pH {Probe.ph.low.to_fixed(1)} or less, and no nutrient at EC {Probe.ec.high.to_fixed(1)} or more, even if the probe is in doubt. The water is already too sour or too strong."
        </li>
      </ul>
    </div>
  </div>
}
