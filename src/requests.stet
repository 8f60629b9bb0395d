// The routes for requesting runs and following them.
import error
import json { Json }
import settings
import server/http { Created, Reply, Request, Response, SignedIn }
import server/verbs { Verbs }
import ./access
import ./configuration { Configuration }
import ./paging { PageSize }
import ./parts { Name, Part }
import ./refusals { bad_field, conflict }
import ./run_view { RunView }
import ./runs { Note, Outcome, PartNames, Run, Speeds, Sweep, WindSpeed }
import ./state { database, State }
import ./writes

const max_waiting = 500

// How many times a new request may be passed over.
pub data PassLimit { times: Size }

pub fn add_routes(edit router: http.Router<Text>) {
  writes.add(edit router, "POST /runs", request_run)
  router.read("GET /runs", list_runs)
  router.read("GET /runs/:id", show_run)
  writes.add(edit router, "POST /runs/:id/cancel", cancel_run)
}

// ## Requesting a run

data NewRun is Json {
  parts: PartNames,
  wind_kph: WindSpeed? = none,
  sweep_kph: Sweep? = none,
  note: Note = "",
  compare_to: Text? = none,
}

fn NewRun.speeds(self) -> Speeds {
  sweep = @sweep_kph else return [error.check_field("wind_kph", @wind_kph, "is needed")]
  if @wind_kph is not none {
    fail bad_field("sweep_kph", "Give wind_kph or sweep_kph, but not both.")
  }

  sweep
}

fn request_run(caller: SignedIn<Text>, request: Request, new: NewRun) -> Response {
  speeds = new.speeds()
  database.write(request, caller, (state, tx) => {
    access.permit(state, tx, :request_run)
    check_buildable(state, new.parts)
    if new.compare_to is some(other) { check_comparable(state, other) }
    if state.queue.places.size >= max_waiting { fail conflict("queue_full", "The queue is full.") }
    if new.compare_to is some(other) { check_shared_speed(state, speeds, other) }

    id = tx.new_id()
    run = Run {
      engineer_id: tx.user_id,
      engineer: tx.members.get(tx.user_id)?.name else panic("an engineer has an account"),
      requested_at: tx.now,
      parts: new.parts,
      speeds,
      note: new.note,
      compare_to: new.compare_to,
    }

    state.runs.insert(id, run)
    state.queue.add(id, settings.Given<PassLimit>.get().times)
    Created(run_view.of(state, id, run)).respond()
  })
}

// A request that can't be built would hold up the queue once it ran out of passes.
fn check_buildable(state: State, names: [Name]) {
  claim succeeds == state.can_build(names)

  var wanted = List<Part>()
  for at, name in names {
    invariant state.are_named(wanted, names[..at])

    design = error.check_field("parts[{at}]", state.catalog.get(name), "isn't in the catalog")
    wanted.push(Part { name, design })
  }

  _ = Configuration(wanted) catch e { fail refusals.unbuildable(e) }
}

// The other run needn't have been measured yet, since the two may go in either order.
fn check_comparable(state: State, id: Str) {
  other = error.check_field("compare_to", state.runs.get(id), "isn't a run")
  if comparable_speeds(state, id, other).is_empty() {
    fail conflict("comparison_canceled", "The comparison run was canceled.")
  }
}

// Two single-speed runs can be compared at different speeds.
fn check_shared_speed(state: State, speeds: Speeds, other_id: Str) {
  other = state.run(other_id)
  if speeds.size == 1 and other.speeds.size == 1 { return }
  if not comparable_speeds(state, other_id, other).any(speed => speeds.has(speed)) {
    fail conflict("no_shared_speed", "The comparison run has none of those speeds.")
  }
}

// Returns the speeds at which a run has readings, or may still get them.
fn comparable_speeds(state: State, id: Str, run: Run) -> List<WindSpeed> {
  is_canceled = run_view.status(state, id) is :canceled
  run.speeds.filter(speed => not is_canceled or state.measurement(id, speed) is not none)
}

// ## Canceling

// The car is left as it is, and the next changeover starts from there.
fn cancel_run(caller: SignedIn<Text>, request: Request, id: Str) -> Response {
  database.write(request, caller, (state, tx) => {
    run = error.found(state.runs.get(id))
    access.permit_cancel(state, tx, id, run)
    if state.outcomes.has(id) { fail conflict("ended", "That run has already ended.") }

    state.outcomes.insert(id, Outcome { ending: :canceled, at: tx.now })
    if state.tunnel.has_run(id) { state.tunnel.end_job() } else { state.queue.withdraw(id) }
    http.json_of(200, run_view.of(state, id, run))
  })
}

// ## Showing and listing runs

fn show_run(_: SignedIn<Text>, request: Request, id: Str) -> RunView {
  database.read(request, state => run_view.of(state, id, error.found(state.runs.get(id))))
}

data RunsQuery is http.Query { mine: Bool = false, from: Text = "", limit: PageSize = 50 }
data RunsPage is Json { runs: List<RunView>, next: Text? }

fn list_runs(caller: SignedIn<Text>, request: Request, query: RunsQuery) -> RunsPage {
  database.read(request, state => {
    page = if query.mine {
      mine = state.runs.all_with_key(it => it.engineer, caller.id)
      mine.reversed().page(query.from, query.limit, (id, run) => run_view.of(state, id, run))
    } else {
      state.runs.all()
        .reversed()
        .page(query.from, query.limit, (id, run) => run_view.of(state, id, run))
    }

    RunsPage { runs: page.items, next: page.next }
  })
}
