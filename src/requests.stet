// The routes for requesting runs and following them.
import error
import json { Json }
import settings
import server/http { Created, Reply, Request, Response, SignedIn }
import server/verbs { Verbs }
import ./access
import ./catalog { PageSize }
import ./configuration { Configuration }
import ./parts { Name, Part }
import ./readings { Readings }
import ./refusals { conflict }
import ./runs { Note, PartNames, Run, WindSpeed }
import ./state { database, State }

const max_waiting = 500

// How many times a new request may be passed over.
pub data PassLimit { times: Size }

pub fn add_routes(edit router: http.Router<Text>) {
  router.write("POST /runs", request_run)
  router.read("GET /runs", list_runs)
  router.read("GET /runs/:id", show_run)
}

data NewRun is Json { parts: PartNames, wind_kph: WindSpeed, note: Note = "" }

fn request_run(caller: SignedIn<Text>, request: Request, new: NewRun) -> Response {
  database.write(request, caller, (state, tx) => {
    access.permit(state, tx, :request_run)
    check_buildable(state, new.parts)
    if state.queue.places.size >= max_waiting { fail conflict("queue_full", "The queue is full.") }

    id = tx.new_id()
    run = Run {
      engineer_id: tx.user_id,
      engineer: tx.members.get(tx.user_id)?.name else panic("an engineer has an account"),
      requested_at: tx.now,
      parts: new.parts,
      wind_kph: new.wind_kph,
      note: new.note,
    }

    state.runs.insert(id, run)
    state.queue.add(id, settings.Given<PassLimit>.get().times)
    Created(view(state, id, run)).respond()
  })
}

// A request that can't be built would hold up the queue once it ran out of passes.
fn check_buildable(state: State, names: [Name]) {
  var wanted = List<Part>()
  for at, name in names {
    design = error.check_field("parts[{at}]", state.catalog.get(name), "isn't in the catalog")
    wanted.push(Part { name, design })
  }

  _ = Configuration(wanted) catch e { fail refusals.unbuildable(e) }
}

type Status = queued | changeover | released | measured

fn status(state: State, id: Str) -> Status {
  if state.outcomes.has(id) { return :measured }
  if not state.tunnel.has_run(id) { return :queued }
  if state.tunnel.is_released() { :released } else { :changeover }
}

pub data RunView is Json {
  id: Text,
  status: Status,
  engineer: Text,
  requested_at: Moment,
  parts: List<Name>,
  wind_kph: WindSpeed,
  note: Text,
  ended_at: Moment?,
  readings: Readings?,
}

pub fn view(state: State, id: Str, run: Run) -> RunView {
  RunView {
    id,
    status: status(state, id),
    engineer: run.engineer,
    requested_at: run.requested_at,
    parts: run.parts,
    wind_kph: run.wind_kph,
    note: run.note,
    ended_at: state.outcomes.get(id)?.at,
    readings: state.readings(id),
  }
}

fn show_run(_: SignedIn<Text>, request: Request, id: Str) -> RunView {
  database.read(request, state => view(state, id, error.found(state.runs.get(id))))
}

data RunsQuery is http.Query { mine: Bool = false, from: Text = "", limit: PageSize = 50 }
data RunsPage is Json { runs: List<RunView>, next: Text? }

fn list_runs(caller: SignedIn<Text>, request: Request, query: RunsQuery) -> RunsPage {
  database.read(request, state => {
    page = if query.mine {
      mine = state.runs.all_with_key(it => it.engineer, caller.id)
      mine.reversed().page(query.from, query.limit, (id, run) => view(state, id, run))
    } else {
      state.runs.all().reversed().page(query.from, query.limit, (id, run) => view(state, id, run))
    }

    RunsPage { runs: page.items, next: page.next }
  })
}
