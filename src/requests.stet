// The routes for requesting runs and following them.
import error
import json { Json }
import settings
import server/http { Created, Reply, Request, Response, SignedIn }
import server/verbs { Verbs }
import ./access
import ./catalog { PageSize }
import ./configuration { Configuration }
import ./parts { Name, Part }
import ./readings { Amount, Readings }
import ./refusals { bad_field, conflict }
import ./runs { Note, Outcome, PartNames, Run, Speeds, Sweep, WindSpeed }
import ./state { database, State }
import ./writes

const max_waiting = 500

// How many times a new request may be passed over.
pub data PassLimit { times: Size }

pub fn add_routes(edit router: http.Router<Text>) {
  writes.add(edit router, "POST /runs", request_run)
  router.read("GET /runs", list_runs)
  router.read("GET /runs/:id", show_run)
  writes.add(edit router, "POST /runs/:id/cancel", cancel_run)
}

data NewRun is Json {
  parts: PartNames,
  wind_kph: WindSpeed? = none,
  sweep_kph: Sweep? = none,
  note: Note = "",
  compare_to: Text? = none,
}

fn NewRun.speeds(self) -> Speeds {
  sweep = @sweep_kph else return [error.check_field("wind_kph", @wind_kph, "is needed")]
  if @wind_kph is not none {
    fail bad_field("sweep_kph", "Give wind_kph or sweep_kph, but not both.")
  }

  sweep
}

fn request_run(caller: SignedIn<Text>, request: Request, new: NewRun) -> Response {
  speeds = new.speeds()
  database.write(request, caller, (state, tx) => {
    access.permit(state, tx, :request_run)
    check_buildable(state, new.parts)
    if new.compare_to is some(other) { check_comparable(state, other) }
    if state.queue.places.size >= max_waiting { fail conflict("queue_full", "The queue is full.") }
    if new.compare_to is some(other) { check_shared_speed(state, speeds, other) }

    id = tx.new_id()
    run = Run {
      engineer_id: tx.user_id,
      engineer: tx.members.get(tx.user_id)?.name else panic("an engineer has an account"),
      requested_at: tx.now,
      parts: new.parts,
      speeds,
      note: new.note,
      compare_to: new.compare_to,
    }

    state.runs.insert(id, run)
    state.queue.add(id, settings.Given<PassLimit>.get().times)
    Created(view(state, id, run)).respond()
  })
}

// A request that can't be built would hold up the queue once it ran out of passes.
fn check_buildable(state: State, names: [Name]) {
  claim succeeds == state.can_build(names)

  var wanted = List<Part>()
  for at, name in names {
    invariant state.are_named(wanted, names[..at])

    design = error.check_field("parts[{at}]", state.catalog.get(name), "isn't in the catalog")
    wanted.push(Part { name, design })
  }

  _ = Configuration(wanted) catch e { fail refusals.unbuildable(e) }
}

// The other run needn't have been measured yet, since the two may go in either order.
fn check_comparable(state: State, id: Str) {
  other = error.check_field("compare_to", state.runs.get(id), "isn't a run")
  if comparable_speeds(state, id, other).is_empty() {
    fail conflict("comparison_canceled", "The comparison run was canceled.")
  }
}

// Two single-speed runs can be compared at different speeds.
fn check_shared_speed(state: State, speeds: Speeds, other_id: Str) {
  other = state.run(other_id)
  if speeds.size == 1 and other.speeds.size == 1 { return }
  if not comparable_speeds(state, other_id, other).any(speed => speeds.has(speed)) {
    fail conflict("no_shared_speed", "The comparison run has none of those speeds.")
  }
}

// Returns the speeds at which a run has readings, or may still get them.
fn comparable_speeds(state: State, id: Str, run: Run) -> List<WindSpeed> {
  is_canceled = status(state, id) is :canceled
  run.speeds.filter(speed => not is_canceled or state.measurement(id, speed) is not none)
}

// The car is left as it is, and the next changeover starts from there.
fn cancel_run(caller: SignedIn<Text>, request: Request, id: Str) -> Response {
  database.write(request, caller, (state, tx) => {
    run = error.found(state.runs.get(id))
    access.permit_cancel(state, tx, id, run)
    if state.outcomes.has(id) { fail conflict("ended", "That run has already ended.") }

    state.outcomes.insert(id, Outcome { ending: :canceled, at: tx.now })
    if state.tunnel.has_run(id) { state.tunnel.end_job() } else { state.queue.withdraw(id) }
    http.json_of(200, view(state, id, run))
  })
}

type Status = queued | changeover | released | measured | canceled

fn status(state: State, id: Str) -> Status {
  if state.outcomes.get(id) is some(outcome) {
    return match outcome.ending {
      :measured => :measured
      :canceled => :canceled
    }
  }

  if not state.tunnel.has_run(id) { return :queued }
  if state.tunnel.is_released() { :released } else { :changeover }
}

// Returns a single-speed run's readings.
fn only_readings(state: State, id: Str, run: Run) -> Readings? {
  state.measurement(id, try run.single_speed())?.readings
}

// Returns `own` minus the other run's readings at this speed, once there are both.
fn difference_from(
  state: State,
  own: Readings?,
  other_id: Str,
  speed: WindSpeed,
) -> Map<Name, Amount>? {
  readings.difference(try own, try state.measurement(other_id, speed)?.readings)
}

// Only a single-speed run has a `difference` here, and `wind_kph` is only that of another.
data Comparison { run: Text, status: Status, wind_kph: WindSpeed?, difference: Map<Name, Amount>? }

fn compare(state: State, id: Str, run: Run, other_id: Str) -> Comparison {
  wind_kph = state.run(other_id).single_speed()
  difference = if run.single_speed() is some(own_speed) {
    difference_from(state, only_readings(state, id, run), other_id, wind_kph else own_speed)
  } else {
    none
  }

  Comparison { run: other_id, status: status(state, other_id), wind_kph, difference }
}

data Point {
  wind_kph: WindSpeed,
  readings: Readings?,
  measured_at: Moment?,
  difference: Map<Name, Amount>?,
}

fn point(state: State, id: Str, run: Run, speed: WindSpeed) -> Point {
  own = state.measurement(id, speed)
  difference = if run.compare_to is some(other_id) {
    difference_from(state, own?.readings, other_id, speed)
  } else {
    none
  }

  Point { wind_kph: speed, readings: own?.readings, measured_at: own?.at, difference }
}

// A sweep has `wind_kph` and `readings` only in its points.
pub data RunView is Json {
  id: Text,
  status: Status,
  engineer: Text,
  requested_at: Moment,
  parts: List<Name>,
  wind_kph: WindSpeed?,
  note: Text,
  ended_at: Moment?,
  readings: Readings?,
  points: List<Point>,
  comparison: Comparison?,
}

pub fn view(state: State, id: Str, run: Run) -> RunView {
  claim result.id == id
    and result.parts == run.parts
    and result.wind_kph == (if run.speeds.size == 1 { some(run.speeds[0]) } else { none })
  claim result.readings == only_saved(state, id, run)

  // An operator starts the wind on seeing this, so the car has to be ready for that very run.
  claim (result.status is :released)
    == (state.outcomes.row(id) is none
      and state.tunnel.job is some(job)
      and job.run == id
      and job.is_released
      and job.parts == state.tunnel.car)

  claim if state.is_measured_when_complete() and state.runs.row(id) == run {
    (result.status is :measured) == every shown in result.points { shown.readings is not none }
  }

  // Each point has what was saved at its speed, and is compared at that speed and no other.
  claim result.points.size == run.speeds.size
  claim every at, shown in result.points { is_point_of(shown, state, id, run, run.speeds[at]) }

  // A single-speed run is also compared as a whole: with another at that one's speed, and with a
  // sweep at its own.
  claim result.comparison?.run == run.compare_to
  claim if result.comparison is some(shown) {
    state.runs.row(shown.run) is some(other)
      and shown.wind_kph == (if other.speeds.size == 1 { some(other.speeds[0]) } else { none })
      and shows_difference(
        shown.difference,
        only_saved(state, id, run),
        state.saved(
          shown.run,
          if other.speeds.size == 1 { other.speeds[0] } else { run.speeds[0] },
        )?.readings,
      )
  }

  RunView {
    id,
    status: status(state, id),
    engineer: run.engineer,
    requested_at: run.requested_at,
    parts: run.parts,
    wind_kph: run.single_speed(),
    note: run.note,
    ended_at: state.outcomes.get(id)?.at,
    readings: only_readings(state, id, run),
    points: run.speeds.map(speed => point(state, id, run, speed)),
    comparison: run.compare_to.map(other_id => compare(state, id, run, other_id)),
  }
}

spec fn only_saved(state: State, id: Str, run: Run) -> Readings? {
  if run.speeds.size == 1 { state.saved(id, run.speeds[0])?.readings } else { none }
}

spec fn is_point_of(shown: Point, state: State, id: Str, run: Run, speed: WindSpeed) -> Bool {
  own = state.saved(id, speed)
  other = if run.compare_to is some(other_id) { state.saved(other_id, speed) } else { none }
  shown.wind_kph == speed
    and shown.readings == own?.readings
    and shown.measured_at == own?.at
    and shows_difference(shown.difference, own?.readings, other?.readings)
}

spec fn shows_difference(shown: Map<Name, Amount>?, own: Readings?, other: Readings?) -> Bool {
  if own is some(mine) and other is some(theirs) {
    shown is some(difference) and readings.is_difference(difference, mine, theirs)
  } else {
    shown is none
  }
}

fn show_run(_: SignedIn<Text>, request: Request, id: Str) -> RunView {
  database.read(request, state => view(state, id, error.found(state.runs.get(id))))
}

data RunsQuery is http.Query { mine: Bool = false, from: Text = "", limit: PageSize = 50 }
data RunsPage is Json { runs: List<RunView>, next: Text? }

fn list_runs(caller: SignedIn<Text>, request: Request, query: RunsQuery) -> RunsPage {
  database.read(request, state => {
    page = if query.mine {
      mine = state.runs.all_with_key(it => it.engineer, caller.id)
      mine.reversed().page(query.from, query.limit, (id, run) => view(state, id, run))
    } else {
      state.runs.all().reversed().page(query.from, query.limit, (id, run) => view(state, id, run))
    }

    RunsPage { runs: page.items, next: page.next }
  })
}
