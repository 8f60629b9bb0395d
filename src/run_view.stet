// How a run is shown, and how it's compared with another.
import json { Json }
import ./parts { Name }
import ./readings { Amount, Readings }
import ./runs { Run, WindSpeed }
import ./state { State }

// A sweep has `wind_kph` and `readings` only in its points.
pub data RunView is Json {
  id: Text,
  status: Status,
  engineer: Text,
  requested_at: Moment,
  parts: List<Name>,
  wind_kph: WindSpeed?,
  note: Text,
  ended_at: Moment?,
  readings: Readings?,
  points: List<Point>,
  comparison: Comparison?,
}

pub fn of(state: State, id: Str, run: Run) -> RunView {
  claim result.id == id
    and result.parts == run.parts
    and result.wind_kph == (if run.speeds.size == 1 { some(run.speeds[0]) } else { none })
  claim result.readings == only_saved(state, id, run)

  // An operator starts the wind on seeing this, so the car has to be ready for that very run.
  claim (result.status is :released)
    == (state.outcomes.row(id) is none
      and state.tunnel.job is some(job)
      and job.run == id
      and job.is_released
      and job.parts == state.tunnel.car)

  claim if state.is_measured_when_complete() and state.runs.row(id) == run {
    (result.status is :measured) == every shown in result.points { shown.readings is not none }
  }

  // Each point has what was saved at its speed, and is compared at that speed and no other.
  claim result.points.size == run.speeds.size
  claim every at, shown in result.points { is_point_of(shown, state, id, run, run.speeds[at]) }

  // A single-speed run is also compared as a whole: with another at that one's speed, and with a
  // sweep at its own.
  claim result.comparison?.run == run.compare_to
  claim if result.comparison is some(shown) {
    state.runs.row(shown.run) is some(other)
      and shown.wind_kph == (if other.speeds.size == 1 { some(other.speeds[0]) } else { none })
      and shows_difference(
        shown.difference,
        only_saved(state, id, run),
        state.saved(
          shown.run,
          if other.speeds.size == 1 { other.speeds[0] } else { run.speeds[0] },
        )?.readings,
      )
  }

  RunView {
    id,
    status: status(state, id),
    engineer: run.engineer,
    requested_at: run.requested_at,
    parts: run.parts,
    wind_kph: run.single_speed(),
    note: run.note,
    ended_at: state.outcomes.get(id)?.at,
    readings: only_readings(state, id, run),
    points: run.speeds.map(speed => point(state, id, run, speed)),
    comparison: run.compare_to.map(other_id => compare(state, id, run, other_id)),
  }
}

pub type Status = queued | changeover | released | measured | canceled

pub fn status(state: State, id: Str) -> Status {
  if state.outcomes.get(id) is some(outcome) {
    return match outcome.ending {
      :measured => :measured
      :canceled => :canceled
    }
  }

  if not state.tunnel.has_run(id) { return :queued }
  if state.tunnel.is_released() { :released } else { :changeover }
}

// Returns a single-speed run's readings.
fn only_readings(state: State, id: Str, run: Run) -> Readings? {
  state.measurement(id, try run.single_speed())?.readings
}

// ## Points and comparisons

data Point {
  wind_kph: WindSpeed,
  readings: Readings?,
  measured_at: Moment?,
  difference: Map<Name, Amount>?,
}

fn point(state: State, id: Str, run: Run, speed: WindSpeed) -> Point {
  own = state.measurement(id, speed)
  difference = if run.compare_to is some(other_id) {
    difference_from(state, own?.readings, other_id, speed)
  } else {
    none
  }

  Point { wind_kph: speed, readings: own?.readings, measured_at: own?.at, difference }
}

// Only a single-speed run has a `difference` here, and `wind_kph` is only that of another.
data Comparison { run: Text, status: Status, wind_kph: WindSpeed?, difference: Map<Name, Amount>? }

fn compare(state: State, id: Str, run: Run, other_id: Str) -> Comparison {
  wind_kph = state.run(other_id).single_speed()
  difference = if run.single_speed() is some(own_speed) {
    difference_from(state, only_readings(state, id, run), other_id, wind_kph else own_speed)
  } else {
    none
  }

  Comparison { run: other_id, status: status(state, other_id), wind_kph, difference }
}

// Returns `own` minus the other run's readings at this speed, once there are both.
fn difference_from(
  state: State,
  own: Readings?,
  other_id: Str,
  speed: WindSpeed,
) -> Map<Name, Amount>? {
  readings.difference(try own, try state.measurement(other_id, speed)?.readings)
}

// ## Terms for the claims

spec fn only_saved(state: State, id: Str, run: Run) -> Readings? {
  if run.speeds.size == 1 { state.saved(id, run.speeds[0])?.readings } else { none }
}

spec fn is_point_of(shown: Point, state: State, id: Str, run: Run, speed: WindSpeed) -> Bool {
  own = state.saved(id, speed)
  other = if run.compare_to is some(other_id) { state.saved(other_id, speed) } else { none }
  shown.wind_kph == speed
    and shown.readings == own?.readings
    and shown.measured_at == own?.at
    and shows_difference(shown.difference, own?.readings, other?.readings)
}

spec fn shows_difference(shown: Map<Name, Amount>?, own: Readings?, other: Readings?) -> Bool {
  if own is some(mine) and other is some(theirs) {
    shown is some(difference) and readings.is_difference(difference, mine, theirs)
  } else {
    shown is none
  }
}
