// A game in which one fault is hidden on the rooftop, and the grower has to name it.
import ./farm { Farm }
import ./rules/clock { Minute }
import ./rules/trouble { Trouble, troubles }

// Rain is left out, since anyone can see it.
pub const faults: List<Trouble> = troubles.filter(trouble => trouble != :rain)

pub data Mystery { fault: Trouble, since: Minute, hand_checks: Int = 0 }

pub data Solution {
  fault: Trouble,
  is_right: Bool,
  minutes: Int,
  hand_checks: Int,
  was_suspected: Bool,
}

// An old fault, or an old diagnosis, would muddle the game.
pub fn can_begin(farm: Farm) -> Bool {
  not faults.any(fault => farm.rooftop.has(fault) or farm.controller.suspects(fault))
}

// A bottle can run dry by itself during a long game, so any fault that's really there is right.
pub fn Mystery.solve(self, guess: Trouble, farm: Farm) -> Solution {
  Solution {
    fault: @fault,
    is_right: farm.rooftop.has(guess),
    minutes: farm.now() - @since,
    hand_checks: @hand_checks,
    was_suspected: farm.controller.suspects(@fault),
  }
}

pub fn name(fault: Trouble) -> Text {
  match fault {
    :rain => "Rain"
    :leak => "A leak"
    :fouled(probe) => "Fouled {probe.label} probe"
    :empty(pump) => "{pump.label} is empty"
  }
}
