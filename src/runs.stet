// What an engineer asks for, and how it ends.
import server/store
import ./parts { max_fitted, Name }
import ./readings { Readings }

pub type Tenths = Decimal(1)
pub type WindSpeed = Tenths where 0 <= it <= 1_000  // in km/h

const max_speeds = 20

// A run has one speed, or a sweep's.
pub type Speeds = List<WindSpeed> where 1 <= it.size <= max_speeds and are_different(it)

pub type Sweep = List<WindSpeed>
  where 2 <= it.size <= max_speeds and are_different(it), "must have 2 to 20 different speeds"

fn are_different(speeds: [WindSpeed]) -> Bool {
  speeds.all(speed => speeds.count(other => other == speed) == 1)
}

pub type PartNames = List<Name> where it.size <= max_fitted
pub type Note = Text where it.size <= 2_000

// `engineer` is their name, which is kept so that it outlasts their account.
pub data Run {
  engineer_id: Text,
  engineer: Text,
  requested_at: Moment,
  parts: PartNames,
  speeds: Speeds,  // in the order that they were requested
  note: Note,
  compare_to: Text? = none,  // another run's id
}

// This is none for a sweep.
pub fn Run.single_speed(self) -> WindSpeed? {
  if @speeds.size == 1 { @speeds[0] } else { none }
}

// What the operator recorded at one of a run's speeds.
pub data Measurement { readings: Readings, at: Moment }

pub type Ending = measured | canceled

// Only a run that was measured before there were sweeps has `old_readings`. An upgrade can't move
// them to another table.
pub data Outcome { ending: Ending, at: Moment, old_readings: Readings? = none }

// ## Data that was saved before there were sweeps

data RunV1 {
  engineer_id: Text,
  engineer: Text,
  requested_at: Moment,
  parts: PartNames,
  wind_kph: WindSpeed,
  note: Note,
  compare_to: Text? = none,
}

pub Run is store.Row {
  version = 2
  fn upgrade(take old: RunV1) -> Run {
    Run {
      engineer_id: old.engineer_id,
      engineer: old.engineer,
      requested_at: old.requested_at,
      parts: old.parts,
      speeds: [old.wind_kph],
      note: old.note,
      compare_to: old.compare_to,
    }
  }
}

type EndingV1 = measured(Readings) | canceled
data OutcomeV1 { ending: EndingV1, at: Moment }

pub Outcome is store.Row {
  version = 2
  fn upgrade(take old: OutcomeV1) -> Outcome {
    match old.ending {
      :measured(readings) => Outcome { ending: :measured, at: old.at, old_readings: readings }
      :canceled => Outcome { ending: :canceled, at: old.at }
    }
  }
}
