// What an engineer asks for, and how it ends.
import ./parts { max_fitted, Name }
import ./readings { Readings }

pub type Tenths = Decimal(1)
pub type WindSpeed = Tenths where 0 <= it <= 1_000  // in km/h
pub type PartNames = List<Name> where it.size <= max_fitted
pub type Note = Text where it.size <= 2_000

// `engineer` is their name, which is kept so that it outlasts their account.
pub data Run {
  engineer_id: Text,
  engineer: Text,
  requested_at: Moment,
  parts: PartNames,
  wind_kph: WindSpeed,
  note: Note,
  compare_to: Text? = none,  // another run's id
}

pub type Ending = measured(Readings) | canceled
pub data Outcome { ending: Ending, at: Moment }
