// What the tunnel measured.
import ./parts { Name }

// These are exact decimals, so that a difference has no rounding error.
pub type Amount = Decimal(6)
pub type Reading = Amount where -1_000_000_000 <= it <= 1_000_000_000

// The operator names the channels, as in "drag_n".
pub type Readings = Map<Name, Reading> where 1 <= it.size <= 500, "must have 1 to 500 channels"
