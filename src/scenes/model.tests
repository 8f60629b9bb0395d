// Generated days of work, in which the server has to agree with a slow, plain model.
import json
import server/scenarios { kill, Reply, start, TestClient }
import ../main { with_server }
import ../parts { Name, Part }
import ../samples { shortest_times, SmallMinutes }
import ./helpers { bad_input, cancel, Crew, hire_crew, refusal, six_parts, with_crew }

with scenarios

// ## A model of a day's work

type Variant = a | b
data Wish { floor: Variant?, has_bumper: Bool, wing: Variant? }
type Event = request(Wish) | run_next
type Events = List<Event> where it.size <= 24

fn Wish.parts(self) -> List<Text> {
  var parts = List<Text>()
  if @has_bumper { parts.push("bumper") }
  if @floor is some(floor) { parts.push("floor-{floor.name}") }
  if @wing is some(wing) { parts.push("wing-{wing.name}") }
  parts
}

// This is worked out by hand for `six_parts`.
fn model_minutes(car: Wish, wish: Wish) -> Int {
  floors = [car, wish].count(each => each.floor is not none and car.floor != wish.floor)
  wings = [car, wish].count(each => each.wing is not none and car.wing != wish.wing)
  moves_bumper = car.has_bumper != wish.has_bumper or floors > 0
  20 * floors + 10 * [car, wish].count(each => each.has_bumper and moves_bumper) + 5 * wings
}

data Waiting { run: Text, wish: Wish, times_passed: Int = 0 }

test "runs go in the order that a plain model gives, on the car that was asked for" (
  events: Events,
) {
  with_crew(crew => {
    var car = Wish { floor: none, has_bumper: false, wing: none }, waiting = List<Waiting>()

    // The queue is emptied at the end, so that every request is seen to run.
    for event in events + List.filled(events.size, Event.run_next) {
      if event is :request(wish) {
        waiting.push(Waiting { run: crew.request(wish.parts()), wish })
      } else if not waiting.is_empty() {
        last = waiting.find_where(each => each.times_passed == 3) else (waiting.size - 1)
        next = waiting[..last + 1].find_min_by(each => model_minutes(car, each.wish))
          else panic("one waits")
        for edit passed in waiting[..next] { passed.times_passed += 1 }

        chosen = waiting.remove(next)
        expect crew.run_next() == chosen.run
        car = chosen.wish
        expect crew.operator.get("/tunnel").json_at("car") == json.encode(car.parts())
      }
    }

    expect crew.operator.get("/queue").int_at("waiting.size") == 0
  })
}

// ## A model of every action

// Parts are numbered in the order of their names, and a set of them has a bit for each.
type PartNumber = Int where 0 <= it <= 5
type PartSet = Int where 0 <= it < 64
type Slot = floor | nose | lip | wing
type SmallLimit = Int where 0 <= it <= 2
type Describer = engineer | mechanic
data Times { fit: SmallMinutes, remove: SmallMinutes }

// There are few speeds, so that runs often share some and not others.
type Speed = Int where 100 <= it <= 103
data SpeedChoice { first: Speed, second: Speed?, third: Speed? }

fn SpeedChoice.speeds(self) -> List<Int> {
  var speeds: List<Int> = [@first]
  for speed in [@second, @third].filter_map(each => each) { speeds.push_unique(speed) }

  speeds
}

// A u8 picks one of the runs so far, and a none picks the one in the tunnel.
type Action =
  | correct(Describer, PartNumber, Slot, Slot?, Times)
  | request(PartSet, SpeedChoice, u8?)
  | next
  | name(u8?)
  | step(PartNumber, Bool)
  | follow_steps
  | release(u8?)
  | hand_back(u8?)
  | record(u8?, Speed?, i8)
  | cancel(u8?)
  | record_one(u8, i8)
  | finish_run(i8)
  | restart(SmallLimit)

type Actions = List<Action> where it.size <= 40
type Backlog = List<(PartSet, SpeedChoice, u8?)> where it.size <= 8
type Stage = queued | changeover | released | measured | canceled

data ModelRun {
  id: Text,
  parts: Int,
  speeds: List<Int>,
  limit: Int,
  other: Int?,
  stage: Stage = :queued,
  has_started: Bool = false,
  drags: Map<Int, Int> = Map(),  // by speed
}

fn ModelRun.speeds_left(self) -> List<Int> { @speeds.filter(speed => not @drags.has(speed)) }

fn ModelRun.only_speed(self) -> Int? {
  if @speeds.size == 1 { @speeds[0] } else { none }
}

fn ModelRun.only_drag(self) -> Int? { @drags.get(try @only_speed()) }

// Each method makes one call, and expects the answer that SPEC.md, README.md and NOTES.md give.
data Model { catalog: List<Part>, car: Int = 0, runs: List<ModelRun> = [], limit: Int }

fn Model.current(self) -> Int? {
  @runs.find_where(run => run.stage is :changeover | :released)
}

fn Model.pick(self, choice: u8?) -> Int? {
  if choice is some(n) and not @runs.is_empty() { Int(n) % @runs.size } else { @current() }
}

fn Model.names(self, set: Int) -> List<Text> {
  samples.pick(@catalog, set).map(part => Text(part.name))
}

fn Model.times_passed(self, at: Int) -> Int { @runs[at + 1..].count(run => run.has_started) }

fn Model.waiting(self) -> List<Int> {
  List.filled_by(@runs.size, at => at).filter(at => @runs[at].stage is :queued)
}

fn expect_outcome(reply: Reply, is_accepted: Bool, status: Int = 200) {
  expect reply.status() == if is_accepted { status } else { 409 }
}

// Returns the names of each part that covers another, and of that other.
fn covering_pairs(catalog: [Part]) -> List<(Name, Name)> {
  catalog.flat_map(outer => {
    catalog
      .filter(inner => outer.design.covers.has(inner.design.slot))
      .map(inner => (outer.name, inner.name))
  })
}

// Returns the slots that this catalog would open, and the parts that it would uncover.
fn Model.opened_or_uncovered(self, catalog: [Part]) -> List<Name> {
  slots = @catalog.map(part => part.design.slot)
  opened = catalog.map(part => part.design.slot).filter(slot => not slots.has(slot))
  kept = covering_pairs(catalog)
  opened + covering_pairs(@catalog).filter(pair => not kept.has(pair)).map(pair => pair.1)
}

fn Model.describe(edit self, crew: Crew, sender: Describer, described: Part) {
  others = @catalog.filter(part => part.name != described.name)
  catalog = (others + [described]).sorted_by(part => part.name)
  client = if sender is :engineer { crew.engineer } else { crew.mechanic }
  reply = client.put("/parts/{described.name}", json.encode(described.design))
  slots = catalog.map(part => part.design.slot)
  if not described.design.covers.all(covered => slots.has(covered)) {
    expect refusal(reply) == "400 unknown_slot"
    return
  }

  cars = shortest_times(catalog, 0)
  fits =
    cars.has(@car) and @runs.all(run => run.stage is :measured | :canceled or cars.has(run.parts))
  is_fair = fits and catalog.all(part => part.design.covers.all(covered => slots.has(covered)))
  causes = @opened_or_uncovered(catalog)
  if is_fair and sender is :engineer and not causes.is_empty() {
    expect refusal(reply) == "403 needs_mechanic"
    expect causes.any(name => reply.text_at("message").words().has(name))
    return
  }

  expect_outcome(reply, is_fair, if catalog.size > @catalog.size { 201 } else { 200 })
  if is_fair { @catalog = catalog }
}

fn Model.correct(
  edit self,
  crew: Crew,
  sender: Describer,
  at: Int,
  slot: Name,
  covers: List<Name>,
  times: Times,
) {
  design = parts.Design { slot, covers, fit_minutes: times.fit, remove_minutes: times.remove }
  @describe(crew, sender, Part { name: @catalog[at].name, design })
}

fn Model.request_refusal(self, set: Int, speeds: [Int], other: Int?) -> Text? {
  if not shortest_times(@catalog, 0).has(set) { return "409 unbuildable" }
  named = @runs[try other]
  if named.stage is :canceled and named.drags.is_empty() { return "409 comparison_canceled" }
  counted = if named.stage is :canceled { named.drags.keys() } else { named.speeds }
  has_sweep = speeds.size > 1 or named.speeds.size > 1
  if has_sweep and not speeds.any(speed => counted.has(speed)) { return "409 no_shared_speed" }
  none
}

fn Model.request(edit self, crew: Crew, set: Int, speeds: List<Int>, choice: u8?) {
  other = @pick(choice)
  reply = crew.try_request(@names(set), speeds, other.map(at => @runs[at].id))
  if @request_refusal(set, speeds, other) is some(expected) {
    expect refusal(reply) == expected
    return
  }

  expect reply.status() == 201
  @runs.push(ModelRun { id: reply.text_at("id"), parts: set, speeds, limit: @limit, other })
}

fn Model.next(edit self, crew: Crew) {
  waiting = @waiting()
  minutes = shortest_times(@catalog, @car)
  allowed = waiting.filter(at => {
    waiting.all(ahead => ahead >= at or @times_passed(ahead) < @runs[ahead].limit)
  })

  chosen = if @current() is none {
    allowed.min_by(at => (minutes[@runs[at].parts], at))
  } else {
    none
  }

  expect_outcome(crew.next(), chosen is not none)
  if chosen is some(at) {
    @runs[at].stage = :changeover
    @runs[at].has_started = true
  }
}

fn Model.name(edit self, crew: Crew, choice: u8?) {
  at = @pick(choice) else return
  reply = crew.name(@runs[at].id)
  due = @waiting().filter(ahead => ahead < at and @times_passed(ahead) >= @runs[ahead].limit)
  if @current() is not none {
    expect refusal(reply) == "409 tunnel_busy"
  } else if @runs[at].stage is :measured | :canceled {
    expect refusal(reply) == "409 not_waiting"
  } else if due.first() is some(oldest) {
    expect refusal(reply) == "409 pass_limit" and reply.contains(@runs[oldest].id)
  } else {
    expect reply.status() == 200 and reply.body == crew.operator.get("/tunnel").body
    @runs[at].stage = :changeover
    @runs[at].has_started = true
  }
}

fn Model.step(edit self, crew: Crew, at: Int, is_fit: Bool) {
  car = samples.toggle(@catalog, @car, at) else @car
  is_possible =
    (if is_fit { car > @car } else { car < @car }) and not @runs.any(run => run.stage is :released)
  expect_outcome(crew.step(if is_fit { "fit" } else { "remove" }, @catalog[at].name), is_possible)
  if is_possible { @car = car }
}

fn Model.follow_steps(edit self, crew: Crew) {
  wanted = @runs[@current() else return].parts
  tunnel = crew.mechanic.get("/tunnel")
  var minutes = 0
  for n in 0..tunnel.int_at("steps.size") {
    at = @catalog.find_where(part => part.name == tunnel.text_at("steps.{n}.part"))
      else panic("an unknown part")
    is_fit = tunnel.text_at("steps.{n}.action") == "fit"
    car = @car
    @step(crew, at, is_fit)
    expect @car != car
    minutes += if is_fit {
      @catalog[at].design.fit_minutes
    } else {
      @catalog[at].design.remove_minutes
    }
  }

  expect @car == wanted and minutes == tunnel.int_at("minutes")
}

fn Model.release(edit self, crew: Crew, choice: u8?) {
  at = @pick(choice) else return
  is_ready = @current() == at and @runs[at].parts == @car
  expect_outcome(crew.release(@runs[at].id), is_ready)
  if is_ready { @runs[at].stage = :released }
}

fn Model.hand_back(edit self, crew: Crew, choice: u8?) {
  edit run = @runs[@pick(choice) else return]
  expect_outcome(crew.operator.delete("/runs/{run.id}/release"), run.stage is :released)
  if run.stage is :released { run.stage = :changeover }
}

fn Model.record(edit self, crew: Crew, choice: u8?, given: Int?, drag: Int) {
  edit run = @runs[@pick(choice) else return]
  readings = json.object().put("drag_n", drag).finish()
  reply = if given is some(sent) {
    crew.record(run.id, kph: "{sent}", readings: readings)
  } else {
    crew.record(run.id, readings: readings)
  }

  if run.stage is not :released {
    expect refusal(reply) == "409 not_released"
  } else if (given else run.only_speed()) is some(speed) and run.speeds.has(speed) {
    if run.drags.has(speed) {
      expect refusal(reply) == "409 already_measured"
      return
    }

    expect reply.status() == 200
    run.drags[speed] = drag
    if run.drags.size == run.speeds.size { run.stage = :measured }
  } else {
    expect bad_input(reply) == "400 wind_kph"
  }
}

// The reading depends on the speed, so that a difference at the wrong speed would show.
fn Model.measure(edit self, crew: Crew, speed: Int, drag: Int) {
  @record(crew, none, speed, drag + 1_000 * speed)
}

// Gets a run released, and returns its speeds that have no readings.
fn Model.prepare(edit self, crew: Crew) -> List<Int> {
  for each in [Action.next, :follow_steps, :release(none)] { @act(crew, each) }

  @runs[@current() else return []].speeds_left()
}

fn Model.cancel(edit self, crew: Crew, choice: u8?) {
  edit run = @runs[@pick(choice) else return]
  is_open = run.stage is not (:measured | :canceled)
  expect_outcome(cancel(crew.operator, run.id), is_open)
  if is_open { run.stage = :canceled }
}

fn Model.act(edit self, crew: Crew, action: Action) {
  match action {
    :correct(sender, at, slot, covered, times) => {
      covers: List<Name> = if covered is some(other) and other != slot { [other.name] } else { [] }
      @correct(crew, sender, at, slot.name, covers, times)
    }
    :request(set, choice, other) => @request(crew, set, choice.speeds(), other)
    :next => @next(crew)
    :name(run) => @name(crew, run)
    :step(at, is_fit) => @step(crew, at, is_fit)
    :follow_steps => @follow_steps(crew)
    :release(run) => @release(crew, run)
    :hand_back(run) => @hand_back(crew, run)
    :record(run, speed, drag) => @record(crew, run, speed, drag)
    :cancel(run) => @cancel(crew, run)
    :record_one(n, drag) => {
      left = @prepare(crew)
      if not left.is_empty() { @measure(crew, left[Int(n) % left.size], drag) }
    }
    :finish_run(drag) => for speed in @prepare(crew) { @measure(crew, speed, drag) }
    :restart(limit) => {
      kill()
      start(["PASS_LIMIT={limit}"])
      @limit = limit
    }
  }

  @expect_views(crew.engineer)
}

fn Model.expect_catalog(self, client: TestClient) {
  listed = client.get("/parts")
  expect listed.int_at("parts.size") == @catalog.size
  for at, part in @catalog {
    expect listed.text_at("parts.{at}.name") == part.name
    expect json.decode<parts.Design>(listed.json_at("parts.{at}")) == part.design
  }
}

fn Model.expect_views(self, client: TestClient) {
  @expect_catalog(client)
  tunnel = client.get("/tunnel")
  expect tunnel.json_at("car") == json.encode(@names(@car))
  if @current() is some(at) {
    expect tunnel.text_at("run.id") == @runs[at].id
    expect tunnel.int_at("minutes") == shortest_times(@catalog, @car)[@runs[at].parts]
    expect tunnel.json_at("speeds_left")
      == "[{@runs[at].speeds_left().map(speed => "{speed}.0").join(",")}]"
  } else {
    expect tunnel.json_at("run") == "null" and tunnel.json_at("speeds_left") == "[]"
  }

  queue = client.get("/queue")
  expect queue.int_at("waiting.size") == @waiting().size
  for position, at in @waiting() {
    expect queue.text_at("waiting.{position}.run") == @runs[at].id
    expect queue.int_at("waiting.{position}.pass_limit") == @runs[at].limit
    expect queue.int_at("waiting.{position}.times_passed") == @times_passed(at)
  }

  listed = client.get("/runs")
  expect listed.int_at("runs.size") == @runs.size
  for position, run in @runs.reversed() { @expect_run(run, listed.json_at("runs.{position}")) }
}

fn minus(own: Int?, other: Int?) -> Int? { (try own) - (try other) }

fn expect_number(shown: json.Node, expected: Int?) {
  expect shown.opt_float() == expected.map(number => F64(number))
}

fn Model.expect_run(self, run: ModelRun, body: Str) {
  shown = json.parse(body)
  expect shown.at("status").text() == run.stage.name
  expect_number(shown.at("wind_kph"), run.only_speed())
  expect_number(shown.at("readings").at("drag_n"), run.only_drag())

  named = run.other.map(at => @runs[at])
  expect shown.at("points").items().count() == run.speeds.size
  for at, speed in run.speeds {
    point = shown.at("points").item(at)
    drag = run.drags.get(speed)
    expect_number(point.at("wind_kph"), speed)
    expect_number(point.at("readings").at("drag_n"), drag)
    expect (point.at("measured_at").opt_text() is none) == (drag is none)
    expect_number(point.at("difference").at("drag_n"), minus(drag, named?.drags.get(speed)))
  }

  difference = match (run.only_speed(), named) {
    (some(_), some(other)) if other.speeds.size == 1 => minus(run.only_drag(), other.only_drag())
    (some(speed), some(other)) => minus(run.only_drag(), other.drags.get(speed))
    else => none
  }

  expect shown.at("comparison").at("status").opt_text() == named?.stage.name
  expect_number(shown.at("comparison").at("wind_kph"), named?.only_speed())
  expect_number(shown.at("comparison").at("difference").at("drag_n"), difference)
}

test "every action has the outcome that a plain model gives" (
  times: [Times; 6],
  limit: SmallLimit,
  backlog: Backlog,
  actions: Actions,
) {
  set_time_limit(5m)
  with_crew(pass_limit: limit, crew => {
    catalog = six_parts.sorted_by(part => part.name)

    // Fitting and removing take different times, so a changeover isn't as long as its reverse.
    var model = Model { catalog, limit }
    for at, part in catalog {
      model.correct(crew, :engineer, at, part.design.slot, part.design.covers, times[at])
    }

    for (set, choice, other) in backlog { model.request(crew, set, choice.speeds(), other) }

    for action in actions { model.act(crew, action) }

    // Every request that's still open can be run.
    for at in 0..model.runs.size { model.act(crew, :finish_run(i8(at))) }

    expect model.runs.all(run => run.stage is :measured | :canceled)
  })
}

type Descriptions = List<(Describer, PartNumber, samples.Sketch)> where it.size <= 40

// The test above has no new parts, and too few corrections to often move one between two covers.
test "every description has the outcome that a plain model gives" (descriptions: Descriptions) {
  set_time_limit(5m)
  with_server(() => {
    crew = hire_crew()
    var model = Model { catalog: [], limit: 3 }
    for (sender, number, sketch) in descriptions {
      model.describe(crew, sender, Part { name: "part-{number}", design: sketch.design() })
      model.expect_catalog(crew.operator)
    }
  })
}

// One request, and how many speeds are recorded before the run in the tunnel is left or canceled.
data Trial { choice: SpeedChoice, other: u8, points: SmallLimit, drag: i8, is_cut_short: Bool }

// The test of every action seldom gets as far as naming a sweep that was cut short.
test "every comparison has the outcome that a plain model gives" (trials: [Trial; 8]) {
  set_time_limit(5m)
  with_server(() => {
    crew = hire_crew()
    var model = Model { catalog: [], limit: 3 }
    for trial in trials {
      model.act(crew, :request(0, trial.choice, trial.other))
      for _ in 0..trial.points { model.act(crew, :record_one(trial.other, trial.drag)) }

      if trial.is_cut_short { model.act(crew, :cancel(none)) }
    }
  })
}

// One request, and one of the starts that follow all the requests.
data Turn { limit: SmallLimit, wants_wing: Bool, named: u8? }

// The test of every action seldom names a run behind several requests with different limits.
test "every start has the outcome that a plain model gives" (turns: [Turn; 10]) {
  set_time_limit(5m)
  with_server(() => {
    crew = hire_crew()
    var model = Model { catalog: [], limit: 3 }
    model.describe(crew, :mechanic, samples.wing)
    for turn in turns {
      if turn.limit != model.limit { model.act(crew, :restart(turn.limit)) }
      model.request(crew, if turn.wants_wing { 1 } else { 0 }, [140], none)
    }

    for turn in turns {
      model.act(crew, if turn.named is none { :next } else { :name(turn.named) })
      model.cancel(crew, none)
    }
  })
}
