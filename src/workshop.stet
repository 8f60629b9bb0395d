// The routes for the crew's work in the tunnel.
import error
import json { Json }
import server/http { Request, Response, SignedIn }
import server/saved_state { Tx }
import server/verbs { Verbs }
import ./access
import ./changeover { Action, Changeover }
import ./configuration { Configuration }
import ./parts { Design, max_fitted, Name }
import ./queue { Place }
import ./readings { Readings }
import ./refusals { bad_field, conflict }
import ./run_view { RunView }
import ./runs { Measurement, Outcome, Run, WindSpeed }
import ./state { database, scans_queue, State }
import ./writes

pub fn add_routes(edit router: http.Router<Text>) {
  router.read("GET /tunnel", show_tunnel)
  router.read("GET /queue", show_queue)
  router.with(scans_queue, group => writes.add(edit group, "POST /tunnel/next", start_next))
  writes.add(edit router, "POST /tunnel/steps", confirm_step)
  writes.add(edit router, "POST /runs/:id/release", release)
  writes.add(edit router, "DELETE /runs/:id/release", hand_back)
  writes.add(edit router, "POST /runs/:id/readings", record_readings)
}

// ## Showing the tunnel and the queue

data Step is Json { action: Action, part: Name }

// `steps` and `minutes` are what's left of the changeover.
data TunnelView {
  car: List<Name>,
  run: RunView? = none,
  steps: List<Step> = [],
  minutes: Int = 0,
  speeds_left: List<WindSpeed> = [],
}

TunnelView is Json { writes_null = true }

// The plan isn't stored. It's made from the car as it is now, so it follows a step that was taken
// out of order or by mistake.
fn view(state: State) -> TunnelView {
  car = state.tunnel.car.keys().sorted()
  job = state.tunnel.job else return TunnelView { car }
  plan = plan_for(state, state.configuration(car), job.run)
  run = state.run(job.run)
  TunnelView {
    car,
    run: run_view.of(state, job.run, run),
    steps: plan.steps().map(step => Step { action: step.action, part: step.part.name }),
    minutes: plan.minutes(),
    speeds_left: state.speeds_left(job.run, run),
  }
}

fn plan_for(state: State, car: Configuration, run_id: Str) -> Changeover {
  changeover.plan(car, state.configuration(state.run(run_id).parts))
}

fn show_tunnel(_: SignedIn<Text>, request: Request) -> TunnelView {
  database.read(request, state => view(state))
}

data PlaceView is Json { run: Text, times_passed: Int, pass_limit: Int }
data QueueView is Json { waiting: List<PlaceView> }

fn show_queue(_: SignedIn<Text>, request: Request) -> QueueView {
  database.read(request, state => {
    waiting = state.queue.places.map(place => {
      PlaceView { run: place.run, times_passed: place.times_passed, pass_limit: place.pass_limit }
    })

    QueueView { waiting }
  })
}

// ## Starting a run

data NextRun is Json { run: Text? = none }

// The body may be left out, but an empty one isn't JSON. So it's taken twice: as bytes, to see if
// there is one, and as a `NextRun` that's only read if so.
fn start_next(
  caller: SignedIn<Text>,
  request: Request,
  body: http.Body,
  next: http.Later<NextRun>,
) -> Response {
  named = if body.bytes.is_empty() { none } else { next.read().run }
  database.write(request, caller, (state, tx) => {
    start(edit state, tx, named)
    http.json_of(200, view(state))
  })
}

fn start(edit state: State, tx: Tx, named: Text?) {
  spec was = old state
  spec is_operator = was.has_role(tx.user_id, :operator)
  claim if fails { identical(state, was) }

  // Only an operator names a run, and no other starts in its place.
  claim if succeeds and named is some(id) { is_operator and state.tunnel.job?.run == id }

  // An operator can name any waiting run that passes nobody over too often.
  claim if is_operator and was.runs_are_in_one_place() and was.tunnel.job is none {
    every at, place in was.queue.places {
      if named == place.run and was.queue.can_go_next(at) { succeeds }
    }
  }

  access.permit(state, tx, if named is none { :start_changeover } else { :name_run })
  if state.tunnel.job is not none { fail conflict("tunnel_busy", "A run is already under way.") }

  next = if named is some(id) { take_named(edit state, id) } else { take_quickest(edit state) }
  state.tunnel.start(next.run, state.run(next.run).parts)
}

fn take_quickest(edit state: State) -> Place {
  if state.queue.places.is_empty() { fail conflict("queue_empty", "No requests are waiting.") }

  car = state.configuration(state.tunnel.car.keys())
  minutes = state.queue.places.map(place => plan_for(state, car, place.run).minutes())
  state.queue.take_quickest(minutes)
}

// Naming a run overrides the minutes, but not anyone's pass limit.
fn take_named(edit state: State, id: Str) -> Place {
  _ = error.check_field("run", state.runs.get(id), "isn't a run")
  if not state.queue.places.any(place => place.run == id) {
    fail conflict("not_waiting", "That run isn't waiting.")
  }

  state.queue.take_named(id) catch ahead {
    fail conflict("pass_limit", `Run {run} is ahead of that one, and can't be passed over again.`, [
      ("run", ahead.run),
    ])
  }
}

// ## Steps

// Any step that's possible is accepted, whether or not it was planned, since the record has to
// follow the real car.
fn confirm_step(caller: SignedIn<Text>, request: Request, step: Step) -> Response {
  database.write(request, caller, (state, tx) => {
    access.permit(state, tx, :confirm_step)
    design = error.check_field("part", state.catalog.get(step.part), "isn't in the catalog")
    if state.tunnel.is_released() { fail conflict("released", "The operator has the car.") }
    match step.action {
      :remove => remove(edit state, step.part, design.slot)
      :fit => fit(edit state, step.part, design.slot)
    }

    http.json_of(200, view(state))
  })
}

fn remove(edit state: State, part: Name, slot: Name) {
  proved require not state.tunnel.is_released() and state.catalog.row(part)?.slot == slot

  // Any part that's fitted and uncovered can come off, and no other part moves.
  claim succeeds
    == ((old state).tunnel.car.has(part)
      and not has_fitted(old state, design => design.covers.has(slot)))
  claim if succeeds {
    every name: Name {
      state.tunnel.car.has(name) == (name != part and (old state).tunnel.car.has(name))
    }
  }

  claim if (old state).car_can_be_built() { state.car_can_be_built() }

  if not state.tunnel.car.has(part) { fail conflict("not_fitted", "That part isn't on the car.") }
  check_uncovered(state, slot)
  state.tunnel.remove(part)
}

fn fit(edit state: State, part: Name, slot: Name) {
  proved require not state.tunnel.is_released() and state.catalog.row(part)?.slot == slot

  // Any part whose slot is free and uncovered can go on, until the car is full.
  claim succeeds
    == ((old state).tunnel.car.size < max_fitted
      and not has_fitted(old state, design => design.slot == slot or design.covers.has(slot)))
  claim if succeeds {
    every name: Name {
      state.tunnel.car.has(name) == (name == part or (old state).tunnel.car.has(name))
    }
  }

  claim if (old state).car_can_be_built() { state.car_can_be_built() }

  if fitted_part(state, design => design.slot == slot) is some(other) {
    fail conflict("slot_taken", `{part} is in that slot.`, [("part", other)])
  }

  check_uncovered(state, slot)
  if state.tunnel.car.size >= max_fitted {
    fail conflict("car_full", "The car has too many parts.")
  }

  spec was = state
  state.tunnel.fit(part)
  proof was.uncovered_part_fits(was.tunnel.car.keys(), part, state.tunnel.car.keys())
}

fn check_uncovered(state: State, slot: Name) {
  if fitted_part(state, design => design.covers.has(slot)) is some(outer) {
    fail conflict("covered", `{part} covers that slot, and has to come off first.`, [
      ("part", outer),
    ])
  }
}

fn fitted_part(state: State, test: fn(Design) -> Bool) -> Name? {
  claim (result is not none) == has_fitted(state, test)
  claim if result is none {
    every name in state.tunnel.car { state.catalog.row(name) is not none }
  }

  for name in state.tunnel.car {
    if test(state.part(name).design) { return name }
  }

  none
}

spec fn has_fitted(state: State, test: fn(Design) -> Bool) -> Bool {
  any name in state.tunnel.car { state.catalog.row(name) is some(design) and test(design) }
}

// ## Releases

// Matching parts aren't enough by themselves, since someone may still be working on the car.
fn release(caller: SignedIn<Text>, request: Request, id: Str) -> Response {
  database.write(request, caller, (state, tx) => {
    access.permit(state, tx, :release)
    _ = error.found(state.runs.get(id))
    if not state.tunnel.has_run(id) {
      fail conflict("not_current", "That run isn't in the tunnel.")
    }

    if not state.tunnel.release() {
      fail conflict("parts_differ", "The confirmed parts don't match the request.")
    }

    http.json_of(200, view(state))
  })
}

fn hand_back(caller: SignedIn<Text>, request: Request, id: Str) -> Response {
  database.write(request, caller, (state, tx) => {
    access.permit(state, tx, :hand_back)
    check_released(state, id)
    state.tunnel.hand_back()
    http.json_of(200, view(state))
  })
}

fn check_released(state: State, id: Str) {
  _ = error.found(state.runs.get(id))
  if not (state.tunnel.has_run(id) and state.tunnel.is_released()) {
    fail conflict("not_released", "That run isn't released to the operator.")
  }
}

// ## Readings

data NewReadings is Json { wind_kph: WindSpeed? = none, readings: Readings }

fn record_readings(
  caller: SignedIn<Text>,
  request: Request,
  id: Str,
  new: NewReadings,
) -> Response {
  database.write(request, caller, (state, tx) => {
    access.permit(state, tx, :record_readings)
    check_released(state, id)
    run = state.run(id)
    speed = speed_to_record(state, id, run, new.wind_kph)
    state.measurements.insert((id, speed), Measurement { readings: new.readings, at: tx.now })
    if state.speeds_left(id, run).is_empty() {
      state.outcomes.insert(id, Outcome { ending: :measured, at: tx.now })
      state.tunnel.end_job()
    }

    http.json_of(200, run_view.of(state, id, run))
  })
}

// A sweep's speed is never guessed, even when only one is left.
fn speed_to_record(state: State, id: Str, run: Run, given: WindSpeed?) -> WindSpeed {
  spec meant = if run.speeds.size == 1 and given is none { some(run.speeds[0]) } else { given }
  claim succeeds
    == (meant is some(speed) and run.speeds.has(speed) and state.saved(id, speed) is none)
  claim if succeeds { meant == result }

  speed = error.check_field("wind_kph", given else run.single_speed(), "is needed for a sweep")
  if not run.speeds.has(speed) { fail bad_field("wind_kph", "That speed wasn't requested.") }
  if state.measurement(id, speed) is not none {
    fail conflict("already_measured", "That speed has its readings already.")
  }

  speed
}
