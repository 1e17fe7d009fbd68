// All that can be behind an odd reading. The grower causes these, and the controller looks for
// them.
import ./probes { Probe }
import ./pumps { Pump }

pub type Trouble = rain | leak | fouled(Probe) | empty(Pump)

// The most pressing comes first.
pub const troubles: List<Trouble> = [
  :leak, :fouled(:ec), :fouled(:ph), :empty(:a), :empty(:b), :empty(:acid), :rain,
]

test "the list has every trouble" (trouble: Trouble) { expect troubles.has(trouble) }
