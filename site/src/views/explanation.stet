// How the controller reasons, and the rules that it keeps.
import ../control/trial { passing_share }
import ../rules/handbook { full_liters }
import ../rules/ledger { misses_to_lock_out }
import ../rules/probes { Probe }
import ../rules/pumps { Pump }
import ../rules/water_change { barrel_water, low_liters, stage_minutes }
import ../world/tank { bottle_size }

pub view Explanation() {
  <div class="explanation">
    <div>
      <h3>"What's measured"</h3>
      <p>
        "EC is how well the water conducts, which shows how much nutrient it holds. The sun takes water and leaves the nutrient, so EC rises. Rain and the float valve bring it down, and so do the roots, which also raise the pH."
      </p>
      <p>
        "The controller has the two probes, a level sensor, a light sensor, meters on the valve, the drain and the barrel, and a switch in the overflow."
      </p>
    </div>
    <div>
      <h3>"Three ways for EC to fall"</h3>
      <p><strong>"Rain: "</strong>"the level rises by more than the valve let in."</p>
      <p>
        <strong>"A leak: "</strong>
        "the level falls faster than the sun explains, and the valve keeps replacing it with plain water."
      </p>
      <p>
        <strong>"Drift: "</strong>"all the water is accounted for, and the probe has moved anyway."
      </p>
    </div>
    <div>
      <h3>"Rules for every dose, yours included"</h3>
      <ul>
        <li>"Parts A and B never go in together, since they'd turn to chalk."</li>
        <li>
          "Nothing follows a dose until it has mixed, which takes {Pump.a.mixing_minutes} minutes for a nutrient and {Pump.acid.mixing_minutes} for acid, after a minute's pumping."
        </li>
        <li>
          "A dose misses if it shows less than {(100.0 * passing_share).to_fixed(0)}% of its expected effect. After {misses_to_lock_out} misses in a row, its pump is locked out."
        </li>
        <li>
          "In any 24 hours, a nutrient pump gives at most {Pump.a.daily_limit} mL, and the acid pump {Pump.acid.daily_limit} mL."
        </li>
        <li>
          "No nutrient goes in while water is going down the overflow, which would hide the dose."
        </li>
        <li>
          "No acid goes in at a reading of pH {Probe.ph.low.to_fixed(1)} or less, and no nutrient at EC {Probe.ec.high.to_fixed(1)} or more, even if the probe is in doubt. The water is already too sour or too strong."
        </li>
      </ul>
    </div>
    <div>
      <h3>"Warnings"</h3>
      <p>
        "The water is too weak below EC {Probe.ec.low.to_fixed(1)}, and too strong at {Probe.ec.high.to_fixed(1)} or more. It's too sour at pH {Probe.ph.low.to_fixed(1)} or less, and not sour enough above {Probe.ph.high.to_fixed(1)}."
      </p>
      <p>
        "A warning ends once its reading is 0.02 back inside the range. It holds no pump. A probe in doubt gives no warning, which doesn't mean that its water is good."
      </p>
    </div>
    <div>
      <h3>"Changing the water"</h3>
      <p>
        "The tank drains to {low_liters.to_fixed(0)} L, fills to {full_liters.to_fixed(0)} L from a barrel at EC {barrel_water.ec.to_fixed(1)} and pH {barrel_water.ph.to_fixed(1)}, and mixes, for {stage_minutes} minutes each. The barrel is ready again 24 hours after draining starts."
      </p>
      <p>
        "A change waits for any dose that's mixing, and no dose starts from your press until its hour is over. It takes nothing from the bottles."
      </p>
    </div>
    <div>
      <h3>"What a change leaves alone"</h3>
      <p>
        "Sun, rain, roots and leaks carry on. The controller allows for the drain and the barrel, so it goes on finding real trouble."
      </p>
      <p>
        "Allowances, misses, lockouts and doubts carry on too. But afterward, the controller no longer matches a nutrient that went in before the change."
      </p>
    </div>
    <div>
      <h3>"Topping up"</h3>
      <p>
        "“Top up” fills a pump's bottle at once, to {bottle_size(:a)} mL for a nutrient or {bottle_size(:acid)} mL for acid, and says how much you poured in. It's refused during a mystery, since the amount would give the game away."
      </p>
      <p>
        "Opening a bottle lets air into its tube, so the pump then primes itself with {Pump.a.priming_ml} mL of a nutrient or {Pump.acid.priming_ml} mL of acid. “Empty” and “Refill” don't prime."
      </p>
    </div>
    <div>
      <h3>"A priming is a dose"</h3>
      <p>
        "It counts toward its pump's daily limit, and is judged like any dose. The controller expects it in the forecast, and matches a nutrient with its partner as usual."
      </p>
      <p>
        "If a rule for doses or a change of water stands in its way, the bottle still fills, and the priming waits until it may run. The pump's card says why."
      </p>
    </div>
  </div>
}
