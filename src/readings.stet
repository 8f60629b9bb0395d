// What the tunnel measured.
import ./parts { Name }

// These are exact decimals, so that a difference has no rounding error.
pub type Amount = Decimal(6)
pub type Reading = Amount where -1_000_000_000 <= it <= 1_000_000_000

// The operator names the channels, as in "drag_n".
pub type Readings = Map<Name, Reading> where 1 <= it.size <= 500, "must have 1 to 500 channels"

// A channel that only one of the runs measured is left out, and isn't compared with zero.
pub fn difference(own: Readings, other: Readings) -> Map<Name, Amount> {
  claim is_difference(result, own, other)

  var differences = Map<Name, Amount>()
  for channel, reading in own {
    if other.get(channel) is some(base) { differences[channel] = reading - base }
  }

  differences
}

pub spec fn is_difference(differences: Map<Name, Amount>, own: Readings, other: Readings) -> Bool {
  every channel: Name {
    if own.get(channel) is some(mine) and other.get(channel) is some(theirs) {
      differences.get(channel) is some(amount) and amount + theirs == mine
    } else {
      not differences.has(channel)
    }
  }
}
