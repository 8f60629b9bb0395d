// The routes for requesting runs and following them.
import error
import json { Json }
import settings
import server/http { Created, Reply, Request, Response, SignedIn }
import server/verbs { Verbs }
import ./access
import ./catalog { PageSize }
import ./configuration { Configuration }
import ./parts { Name, Part }
import ./readings { Amount, Readings }
import ./refusals { bad_field, conflict }
import ./runs { Note, Outcome, PartNames, Run, Speeds, Sweep, WindSpeed }
import ./state { database, State }

const max_waiting = 500

// How many times a new request may be passed over.
pub data PassLimit { times: Size }

pub fn add_routes(edit router: http.Router<Text>) {
  router.write("POST /runs", request_run)
  router.read("GET /runs", list_runs)
  router.read("GET /runs/:id", show_run)
  router.write("POST /runs/:id/cancel", cancel_run)
}

data NewRun is Json {
  parts: PartNames,
  wind_kph: WindSpeed? = none,
  sweep_kph: Sweep? = none,
  note: Note = "",
  compare_to: Text? = none,
}

fn NewRun.speeds(self) -> Speeds {
  sweep = @sweep_kph else return [error.check_field("wind_kph", @wind_kph, "is needed")]
  if @wind_kph is not none {
    fail bad_field("sweep_kph", "Give wind_kph or sweep_kph, but not both.")
  }

  sweep
}

fn request_run(caller: SignedIn<Text>, request: Request, new: NewRun) -> Response {
  speeds = new.speeds()
  database.write(request, caller, (state, tx) => {
    access.permit(state, tx, :request_run)
    check_buildable(state, new.parts)
    if new.compare_to is some(other) { check_comparable(state, other) }
    if state.queue.places.size >= max_waiting { fail conflict("queue_full", "The queue is full.") }

    id = tx.new_id()
    run = Run {
      engineer_id: tx.user_id,
      engineer: tx.members.get(tx.user_id)?.name else panic("an engineer has an account"),
      requested_at: tx.now,
      parts: new.parts,
      speeds,
      note: new.note,
      compare_to: new.compare_to,
    }

    state.runs.insert(id, run)
    state.queue.add(id, settings.Given<PassLimit>.get().times)
    Created(view(state, id, run)).respond()
  })
}

// A request that can't be built would hold up the queue once it ran out of passes.
fn check_buildable(state: State, names: [Name]) {
  claim succeeds == state.can_build(names)

  var wanted = List<Part>()
  for at, name in names {
    invariant state.are_named(wanted, names[..at])

    design = error.check_field("parts[{at}]", state.catalog.get(name), "isn't in the catalog")
    wanted.push(Part { name, design })
  }

  _ = Configuration(wanted) catch e { fail refusals.unbuildable(e) }
}

// The other run needn't have been measured yet, since the two may go in either order.
fn check_comparable(state: State, id: Str) {
  _ = error.check_field("compare_to", state.runs.get(id), "isn't a run")
  if status(state, id) is :canceled {
    fail conflict("comparison_canceled", "The comparison run was canceled.")
  }
}

// The car is left as it is, and the next changeover starts from there.
fn cancel_run(caller: SignedIn<Text>, request: Request, id: Str) -> Response {
  database.write(request, caller, (state, tx) => {
    run = error.found(state.runs.get(id))
    access.permit_cancel(state, tx, id, run)
    if state.outcomes.has(id) { fail conflict("ended", "That run has already ended.") }

    state.outcomes.insert(id, Outcome { ending: :canceled, at: tx.now })
    if state.tunnel.has_run(id) { state.tunnel.end_job() } else { state.queue.withdraw(id) }
    http.json_of(200, view(state, id, run))
  })
}

type Status = queued | changeover | released | measured | canceled

fn status(state: State, id: Str) -> Status {
  if state.outcomes.get(id) is some(outcome) {
    return match outcome.ending {
      :measured => :measured
      :canceled => :canceled
    }
  }

  if not state.tunnel.has_run(id) { return :queued }
  if state.tunnel.is_released() { :released } else { :changeover }
}

// Returns a single-speed run's readings.
fn only_readings(state: State, id: Str, run: Run) -> Readings? {
  state.measurement(id, try run.single_speed())?.readings
}

// `difference` is there once both runs have been measured.
data Comparison { run: Text, status: Status, wind_kph: WindSpeed?, difference: Map<Name, Amount>? }

fn compare(state: State, id: Str, run: Run, other_id: Str) -> Comparison {
  other = state.runs.get(other_id) else panic("a run is never removed")
  difference = match (only_readings(state, id, run), only_readings(state, other_id, other)) {
    (some(own), some(base)) => some(readings.difference(own, base))
    else => none
  }

  Comparison {
    run: other_id,
    status: status(state, other_id),
    wind_kph: other.single_speed(),
    difference,
  }
}

data Point { wind_kph: WindSpeed, readings: Readings?, measured_at: Moment? }

fn point(state: State, id: Str, speed: WindSpeed) -> Point {
  own = state.measurement(id, speed)
  Point { wind_kph: speed, readings: own?.readings, measured_at: own?.at }
}

// A sweep has `wind_kph` and `readings` only in its points.
pub data RunView is Json {
  id: Text,
  status: Status,
  engineer: Text,
  requested_at: Moment,
  parts: List<Name>,
  wind_kph: WindSpeed?,
  note: Text,
  ended_at: Moment?,
  readings: Readings?,
  points: List<Point>,
  comparison: Comparison?,
}

pub fn view(state: State, id: Str, run: Run) -> RunView {
  claim result.id == id and result.parts == run.parts and result.wind_kph == run.single_speed()
  claim result.readings == measured(state, id)

  // An operator starts the wind on seeing this, so the car has to be ready for that very run.
  claim (result.status is :released)
    == (state.outcomes.row(id) is none
      and state.tunnel.job is some(job)
      and job.run == id
      and job.is_released
      and job.parts == state.tunnel.car)

  // The difference is this run's readings minus those of the run that it names, once both have
  // them.
  claim result.comparison?.run == run.compare_to
  claim if run.compare_to is some(other_id)
      and measured(state, id) is some(own)
      and measured(state, other_id) is some(other) {
    result.comparison?.difference is some(shown) and readings.is_difference(shown, own, other)
  } else {
    result.comparison?.difference is none
  }

  RunView {
    id,
    status: status(state, id),
    engineer: run.engineer,
    requested_at: run.requested_at,
    parts: run.parts,
    wind_kph: run.single_speed(),
    note: run.note,
    ended_at: state.outcomes.get(id)?.at,
    readings: only_readings(state, id, run),
    points: run.speeds.map(speed => point(state, id, speed)),
    comparison: run.compare_to.map(other_id => compare(state, id, run, other_id)),
  }
}

spec fn measured(state: State, id: Str) -> Readings? {
  state.measurement(id, try state.runs.row(id)?.single_speed())?.readings
}

fn show_run(_: SignedIn<Text>, request: Request, id: Str) -> RunView {
  database.read(request, state => view(state, id, error.found(state.runs.get(id))))
}

data RunsQuery is http.Query { mine: Bool = false, from: Text = "", limit: PageSize = 50 }
data RunsPage is Json { runs: List<RunView>, next: Text? }

fn list_runs(caller: SignedIn<Text>, request: Request, query: RunsQuery) -> RunsPage {
  database.read(request, state => {
    page = if query.mine {
      mine = state.runs.all_with_key(it => it.engineer, caller.id)
      mine.reversed().page(query.from, query.limit, (id, run) => view(state, id, run))
    } else {
      state.runs.all().reversed().page(query.from, query.limit, (id, run) => view(state, id, run))
    }

    RunsPage { runs: page.items, next: page.next }
  })
}
