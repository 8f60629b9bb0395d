// These tests break each rule in `State.rules` on purpose. The routes never do, so nothing else
// would notice if a rule were weakened or removed.
import ./readings { Reading, Readings }
import ./runs { Speeds }
import ./samples { bumper, floor_a, floor_b, wing }

// Returns the name of the rule that `user_id` breaks by making this edit.
fn broken_rule(before: State, user_id: Str, make_edit: fn(edit State)) -> Text? {
  role = if user_id == "admin" { admin_role } else { 0 }
  var after = copy before, tx = saved_state.fake_tx(user_id, Moment.epoch(), role)
  make_edit(edit after)
  saved_state.run_rules(before, after, edit tx)
  "{try tx.broken_rule}"
}

test "only an admin gives out roles" {
  expect broken_rule(State {}, "admin", state => state.roles.put("eve", [:mechanic])) is none
  expect broken_rule(State {}, "eve", state => state.roles.put("eve", [:mechanic]))
    == "only an admin gives out roles"
}

test "a part is never removed from the catalog" {
  var before = State {}
  before.catalog.put("floor", floor_a.design)
  expect broken_rule(before, "eve", state => state.catalog.remove("floor"))
    == "a part is never removed from the catalog"
}

// Eve and Ed are engineers, Max is a mechanic and Olga is an operator. The car has a floor with a
// bumper over it.
fn with_car() -> State {
  var state = State {}
  for id in ["eve", "ed"] { state.roles.put(id, [:engineer]) }

  state.roles.put("max", [:mechanic])
  state.roles.put("olga", [:operator])
  for part in [floor_a, floor_b, bumper, wing] { state.catalog.put(part.name, part.design) }

  state.tunnel.fit("floor-a")
  state.tunnel.fit("bumper")
  state
}

test "only a mechanic changes the car" {
  expect broken_rule(with_car(), "max", state => state.tunnel.fit("wing")) is none
  expect broken_rule(with_car(), "eve", state => state.tunnel.fit("wing"))
    == "only a mechanic changes the car"
}

test "no part is removed while another covers it" {
  expect broken_rule(with_car(), "max", state => state.tunnel.remove("bumper")) is none
  expect broken_rule(with_car(), "max", state => state.tunnel.remove("floor-a"))
    == "no part is removed while another covers it"
}

test "no part is fitted under another, or in its slot" {
  var before = with_car()
  before.tunnel.remove(each("bumper", "floor-a"))
  expect broken_rule(before, "max", state => state.tunnel.fit("floor-b"))
    == "no part is fitted under another, or in its slot"
}

const car_fits = "the parts on the car fit together"

fn describe(edit state: State, name: Name, slot: Name, covers: List<Name> = []) {
  state.catalog.put(name, samples.part(name, slot, covers).design)
}

test "parts that are fitted in one change don't share a slot, or cover each other in a ring" {
  var before = with_car()
  describe(edit before, "wing-b", "wing")
  describe(edit before, "flap", "flap", ["wing", "tab"])
  describe(edit before, "tab", "tab", ["flap"])
  (first, second, rule): (Name, Name, Text?) =
    each(("wing", "flap", none), ("wing", "wing-b", car_fits), ("flap", "tab", car_fits))
  broken = broken_rule(before, "max", state => {
    state.tunnel.fit(first)
    state.tunnel.fit(second)
  })

  expect broken == rule
}

test "a correction doesn't put two of the car's parts in one slot, or in a ring" {
  before = with_car()
  expect broken_rule(before, "max", state => describe(edit state, "bumper", "lip")) is none
  expect broken_rule(before, "max", state => describe(edit state, "wing", "floor")) is none
  expect broken_rule(before, "max", state => describe(edit state, "bumper", "floor")) == car_fits
  expect broken_rule(before, "max", state => describe(edit state, "floor-a", "floor", ["nose"]))
    == car_fits
}

test "a part isn't fitted by its old description in the change that corrects it" {
  broken = broken_rule(with_car(), "max", state => {
    state.tunnel.fit("wing")
    describe(edit state, "wing", "nose")
  })

  expect broken == car_fits
}

test "a covered slot has a part that goes in it" {
  rule = "a covered slot has a part that goes in it"
  var before = with_car()
  expect broken_rule(before, "max", state => describe(edit state, "skirt", "sill", ["flor"]))
    == rule
  expect broken_rule(before, "max", state => describe(edit state, "wing", "tail", ["wing"])) == rule
  expect broken_rule(before, "max", state => describe(edit state, "floor-b", "tray")) is none

  describe(edit before, "floor-b", "tray")
  expect broken_rule(before, "max", state => describe(edit state, "floor-a", "tray")) == rule
}

test "a cover that was saved with an unknown slot can be mended, and holds up no other part" {
  var before = with_car()
  describe(edit before, "bumper", "nose", ["flor"])
  expect broken_rule(before, "max", state => describe(edit state, "wing", "tail")) is none
  expect broken_rule(before, "max", state => describe(edit state, "bumper", "nose", ["floor"]))
    is none
}

fn add_run(
  edit state: State,
  id: Str,
  parts: List<Name>,
  compare_to: Text? = none,
  speeds: Speeds = [140],
) {
  run = Run {
    engineer_id: "eve",
    engineer: "eve",
    requested_at: Moment.epoch(),
    parts,
    speeds,
    note: "",
    compare_to,
  }

  state.runs.put(id, run)
  state.queue.add(id, 1)
}

test "a request is never changed or removed" {
  var before = with_car()
  add_run(edit before, "first", ["wing"])
  expect broken_rule(before, "eve", state => add_run(edit state, "second", [])) is none
  expect broken_rule(before, "eve", state => add_run(edit state, "first", []))
    == "a request is never changed or removed"
}

test "a request is compared with an earlier one" {
  var before = with_car()
  add_run(edit before, "first", [])
  expect broken_rule(before, "eve", state => add_run(edit state, "second", [], "first")) is none
  other = each("second", "unknown")
  expect broken_rule(before, "eve", state => add_run(edit state, "second", [], other))
    == "a request is compared with an earlier one"
}

const request_fits = "the parts of an open request fit together"

test "a new request's parts are in the catalog, and fit together" {
  var before = with_car()
  describe(edit before, "tray", "floor", ["nose"])
  parts: List<Name> = each(["anchor"], ["wing", "wing"], ["floor-a", "floor-b"], ["tray", "bumper"])
  expect broken_rule(before, "eve", state => add_run(edit state, "first", parts)) == request_fits
}

test "a correction doesn't make a request impossible until it has ended" {
  var before = with_car()
  add_run(edit before, "first", ["floor-b", "wing"])
  if each(false, true) {
    before.tunnel.start(before.queue.take_quickest([0]).run, ["floor-b", "wing"])
  }

  expect broken_rule(before, "max", state => describe(edit state, "wing", "tail")) is none
  expect broken_rule(before, "max", state => describe(edit state, "wing", "floor")) == request_fits

  cancel(edit before, "first")
  expect broken_rule(before, "max", state => describe(edit state, "wing", "floor")) is none
}

const was_waiting = "a run that starts was waiting, and those ahead of it still are"
const keeps_place = "a request is queued once, and keeps its place, limit and count"

test "a run that starts is counted against each request ahead of it" {
  var before = with_car()
  for id in ["first", "second"] { add_run(edit before, id, []) }

  expect broken_rule(
    before,
    "max",
    state => state.tunnel.start(state.queue.take_quickest([9, 1]).run, []),
  ) is none
  expect broken_rule(before, "max", state => state.tunnel.start("second", [])) == keeps_place

  uncounted = broken_rule(before, "max", state => {
    state.queue.withdraw("second")
    state.tunnel.start("second", [])
  })

  expect uncounted == keeps_place
}

test "a run that has ended doesn't start again" {
  var before = with_car()
  add_run(edit before, "first", [])
  cancel(edit before, "first")
  expect broken_rule(before, "max", state => state.tunnel.start("first", [])) == was_waiting
}

test "a run doesn't start by canceling the requests ahead of it" {
  var before = with_car()
  for id in ["first", "second"] { add_run(edit before, id, []) }

  broken = broken_rule(before, "olga", state => {
    cancel(edit state, "first")
    state.tunnel.start(state.queue.take_quickest([0]).run, [])
  })

  expect broken == was_waiting
}

// "second" has passed "first" over, and is in the tunnel. "first" and "third" are waiting.
fn with_queue() -> State {
  var state = with_car()
  for id in ["first", "second", "third"] { add_run(edit state, id, []) }

  state.tunnel.start(state.queue.take_quickest([9, 1, 9]).run, [])
  state
}

fn requeue(edit state: State, id: Str, pass_limit: Size = 1) {
  state.queue.withdraw(id)
  state.queue.add(id, pass_limit)
}

fn cancel(edit state: State, id: Str) {
  state.outcomes.put(id, Outcome { ending: :canceled, at: Moment.epoch() })
  if state.tunnel.has_run(id) { state.tunnel.end_job() } else { state.queue.withdraw(id) }
}

test "a waiting request keeps its count, even if it's the only one" {
  var before = with_queue()
  cancel(edit before, "third")
  expect broken_rule(before, "eve", state => requeue(edit state, "first")) == keeps_place
}

test "a waiting request keeps its limit" {
  expect broken_rule(with_queue(), "eve", state => requeue(edit state, "third")) is none
  expect broken_rule(with_queue(), "eve", state => requeue(edit state, "third", each(0, 2)))
    == keeps_place
}

test "a waiting request isn't put behind a later one, old or new" {
  var before = with_queue()
  add_run(edit before, "fourth", [])
  expect broken_rule(before, "eve", state => requeue(edit state, "third")) == keeps_place

  broken = broken_rule(before, "eve", state => {
    add_run(edit state, "fifth", [])
    requeue(edit state, "fourth")
  })

  expect broken == keeps_place
}

test "a pass is only counted when a later run starts" {
  var before = with_car()
  for id in ["first", "second"] { add_run(edit before, id, []) }

  expect broken_rule(before, "eve", state => cancel(edit state, each("first", "second"))) is none
  broken =
    broken_rule(before, "eve", state => cancel(edit state, state.queue.take_quickest([9, 1]).run))
  expect broken == keeps_place
}

test "a run that's waiting, under way, ended or unknown isn't queued again" {
  var before = with_queue()
  cancel(edit before, "third")
  id = each("first", "second", "third", "unknown")
  expect broken_rule(before, "eve", state => state.queue.add(id, 1)) == keeps_place
}

test "a run doesn't go back from the tunnel to the queue" {
  broken = broken_rule(with_queue(), "olga", state => {
    state.tunnel.end_job()
    state.queue.add("second", 1)
  })

  expect broken == keeps_place
}

test "a new request takes just one place" {
  broken = broken_rule(with_queue(), "eve", state => {
    add_run(edit state, "fourth", [])
    state.queue.add("fourth", 1)
  })

  expect broken == keeps_place
}

test "a run that starts leaves the queue" {
  var before = with_car()
  add_run(edit before, "first", [])
  expect broken_rule(before, "max", state => state.tunnel.start("first", [])) == keeps_place
}

// The run "first" is in the tunnel, and asks for `requested`. Its job has the car's parts.
fn with_job(requested: List<Name> = ["floor-a", "bumper"], speeds: Speeds = [140]) -> State {
  var state = with_car()
  add_run(edit state, "first", requested, speeds: speeds)
  state.tunnel.start(state.queue.take_quickest([0]).run, ["floor-a", "bumper"])
  state
}

fn with_released_job(speeds: Speeds = [140]) -> State {
  var state = with_job(speeds: speeds)
  expect state.tunnel.release()
  state
}

test "only a mechanic releases a run, and only when the car matches its request" {
  expect broken_rule(with_job(), "max", state => _ = state.tunnel.release()) is none
  expect broken_rule(with_job(), "eve", state => _ = state.tunnel.release())
    == "only a mechanic releases a run"
  expect broken_rule(with_job(["floor-a"]), "max", state => _ = state.tunnel.release())
    == "a run is released only when the car matches its request"
}

test "the car doesn't change while a run is released" {
  broken = broken_rule(with_released_job(), "max", state => {
    state.tunnel.hand_back()
    state.tunnel.fit("wing")
  })

  expect broken == "the car doesn't change while a run is released"
}

fn drag_of(drag: Reading) -> Readings { Map.of_pairs([(Name("drag"), drag)]) }

fn record(edit state: State, id: Str, speed: WindSpeed, drag: Reading = 300) {
  state.measurements.put((id, speed), Measurement { readings: drag_of(drag), at: Moment.epoch() })
}

// Records the readings at 140 km/h, and ends the run.
fn measure(edit state: State, id: Str) {
  record(edit state, id, 140)
  end_as_measured(edit state, id)
}

fn end_as_measured(edit state: State, id: Str, old_readings: Readings? = none) {
  state.outcomes.put(id, Outcome { ending: :measured, at: Moment.epoch(), old_readings })
  state.tunnel.end_job()
}

test "readings come from an operator, for the run that's released" {
  rule = "readings come from an operator, for the run that's released"
  expect broken_rule(with_released_job(), "olga", state => measure(edit state, "first")) is none
  expect broken_rule(with_released_job(), "max", state => measure(edit state, "first")) == rule
  expect broken_rule(with_released_job(), "olga", state => measure(edit state, "second")) == rule
  expect broken_rule(with_job(), "olga", state => measure(edit state, "first")) == rule
}

test "an outcome is never changed or removed" {
  var before = with_released_job()
  measure(edit before, "first")
  rule = "an outcome is never changed or removed"
  expect broken_rule(before, "olga", state => cancel(edit state, "first")) == rule
  expect broken_rule(before, "olga", state => state.outcomes.remove("first")) == rule
}

test "readings are never changed or removed, before or after their run ends" {
  rule = "readings are never changed or removed"
  var before = with_released_job([100, 140])
  record(edit before, "first", 100)
  if each(false, true) { measure(edit before, "first") }
  expect broken_rule(before, "olga", state => record(edit state, "first", 100, 290)) == rule
  expect broken_rule(before, "olga", state => state.measurements.remove(("first", 100))) == rule
}

test "new readings aren't saved in an outcome" {
  broken = broken_rule(with_released_job(), "olga", state => {
    record(edit state, "first", 140)
    end_as_measured(edit state, "first", drag_of(290))
  })

  expect broken == "new readings aren't saved in an outcome"
}

test "readings are for a requested speed, with the requested parts" {
  rule = "readings are for a requested speed, with the requested parts"
  before = with_released_job([100, 140])
  expect broken_rule(before, "olga", state => record(edit state, "first", 100)) is none
  expect broken_rule(before, "olga", state => record(edit state, "first", 120)) == rule

  var wrong_car = with_job(["floor-a"])
  expect wrong_car.tunnel.release()
  expect broken_rule(wrong_car, "olga", state => measure(edit state, "first")) == rule
}

test "a run is measured just when each of its speeds has readings" {
  rule = "a run is measured just when each of its speeds has readings"
  var before = with_released_job([100, 140])
  expect broken_rule(before, "olga", state => measure(edit state, "first")) == rule

  record(edit before, "first", 100)
  expect broken_rule(before, "olga", state => measure(edit state, "first")) is none
  expect broken_rule(before, "olga", state => cancel(edit state, "first")) is none
  expect broken_rule(before, "olga", state => end_as_measured(edit state, "first")) == rule
  expect broken_rule(before, "olga", state => record(edit state, "first", 140)) == rule
  broken = broken_rule(before, "olga", state => {
    record(edit state, "first", 140)
    cancel(edit state, "first")
  })

  expect broken == rule
}

test "a request is open until it's measured or canceled, and no longer" {
  rule = "a request is open until it's measured or canceled, and no longer"
  canceled = Outcome { ending: :canceled, at: Moment.epoch() }
  var before = with_job()
  add_run(edit before, "second", [])
  expect broken_rule(before, "olga", state => state.tunnel.end_job()) == rule
  expect broken_rule(before, "olga", state => state.queue.withdraw("second")) == rule
  expect broken_rule(before, "olga", state => state.outcomes.put("second", canceled)) == rule
  expect broken_rule(before, "eve", state => state.runs.put("third", state.run("second"))) == rule

  // A run can't end before it's requested, or be queued with an outcome.
  expect broken_rule(before, "olga", state => state.outcomes.put("third", canceled)) == rule
  broken = broken_rule(before, "eve", state => {
    add_run(edit state, "third", [])
    state.outcomes.put("third", canceled)
  })

  expect broken == rule
}

// Returns who can make this edit. Everyone else has to be refused by `rule`.
fn allowed(before: State, rule: Str, make_edit: fn(edit State)) -> List<Str> {
  allowed_among(["admin", "eve", "ed", "max", "olga", ""], before, rule, make_edit)
}

fn allowed_among(people: [Str], before: State, rule: Str, make_edit: fn(edit State)) -> List<Str> {
  people.filter(user_id => {
    broken = broken_rule(before, user_id, make_edit) else return true
    expect broken == rule
    false
  })
}

test "only an operator ends a release" {
  rule = "only an operator ends a release"
  expect allowed(with_released_job(), rule, state => state.tunnel.hand_back()) == ["olga"]
  expect allowed(with_released_job(), rule, state => cancel(edit state, "first")) == ["olga"]
}

test "only an engineer or a mechanic describes a part" {
  rule = "only an engineer or a mechanic describes a part"
  name: Name = each("wing", "new-wing")
  expect allowed(with_car(), rule, state => describe(edit state, name, "wing", ["nose"]))
    == ["eve", "ed", "max"]
}

// As `allowed`, but it only tries an engineer and a mechanic.
fn describers(before: State, rule: Str, make_edit: fn(edit State)) -> List<Str> {
  allowed_among(["eve", "max"], before, rule, make_edit)
}

test "only a mechanic opens a slot" {
  rule = "only a mechanic opens a slot"
  name: Name = each("wing", "new-wing")
  expect describers(with_car(), rule, state => describe(edit state, name, "tail")) == ["max"]
  expect describers(with_car(), rule, state => describe(edit state, name, "nose")) == ["eve", "max"]

  // Two parts can't vouch for each other's slot.
  both = describers(with_car(), rule, state => {
    describe(edit state, name, "tail")
    describe(edit state, "fin", "tail")
  })

  expect both == ["max"]
}

const uncovers = "only a mechanic uncovers a part"

test "only a mechanic uncovers a part, on the car or off it" {
  var before = with_car()
  if each(false, true) {
    for name in ["bumper", "floor-a"] { before.tunnel.remove(name) }
  }

  covers: List<Name> = each([], ["wing"])
  expect describers(before, uncovers, state => describe(edit state, "bumper", "nose", covers))
    == ["max"]
  expect describers(before, uncovers, state => describe(edit state, "floor-b", "wing")) == ["max"]
}

test "an engineer moves a part only to a slot that each of its covers reaches" {
  var before = with_car()
  describe(edit before, "bumper", "nose", ["floor", "wing"])
  expect describers(before, uncovers, state => describe(edit state, "floor-b", "wing"))
    == ["eve", "max"]

  describe(edit before, "skirt", "sill", ["floor"])
  expect describers(before, uncovers, state => describe(edit state, "floor-b", "wing")) == ["max"]
}

test "an engineer moves a slot's parts and their cover in one change, if it leaves none behind" {
  moves_both = each(false, true)
  senders = describers(with_car(), uncovers, state => {
    describe(edit state, "bumper", "nose", ["wing"])
    describe(edit state, "floor-a", "wing")
    if moves_both { describe(edit state, "floor-b", "wing") }
  })

  expect senders.has("eve") == moves_both
}

test "an engineer mends a cover that was saved with an unknown slot, since it's over no part" {
  var before = with_car()
  describe(edit before, "bumper", "nose", ["flor"])
  expect broken_rule(before, "eve", state => describe(edit state, "bumper", "nose", ["floor"]))
    is none
}

test "only an engineer requests a run, and only for themselves" {
  rule = "only an engineer requests a run, and only for themselves"
  var before = with_car()
  expect allowed(before, rule, state => add_run(edit state, "first", [])) == ["eve"]
  before.roles.put("eve", [:mechanic, :operator])
  expect allowed(before, rule, state => add_run(edit state, "first", [])).is_empty()
}

test "only a mechanic or an operator starts a run" {
  rule = "only a mechanic or an operator starts a run"
  var before = with_car()
  add_run(edit before, "first", [])
  expect allowed(before, rule, state => state.tunnel.start(state.queue.take_quickest([0]).run, []))
    == ["max", "olga"]
}

test "only its engineer or an operator cancels a run" {
  rule = "only its engineer or an operator cancels a run"
  id = each("first", "second")
  var before = with_queue()
  expect allowed(before, rule, state => cancel(edit state, id)) == ["eve", "olga"]
  before.roles.put("eve", [:mechanic])
  expect allowed(before, rule, state => cancel(edit state, id)) == ["olga"]
}
