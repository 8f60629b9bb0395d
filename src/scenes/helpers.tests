// The helpers that scenes share. One that only a single subject needs is in that subject's file.
import json
import server/scenarios { Reply, TestClient, anonymous, as_user }
import ../main { with_server }
import ../parts { Design, Minutes, Part }
import ../samples { bumper, floor_a, floor_b, splitter }

// ## Replies

// The status and the error code, as in "409 covered".
pub fn refusal(reply: Reply) -> Text { "{reply.status()} {reply.text_at("error")}" }

// The status and the field, as in "400 wind_kph".
pub fn bad_input(reply: Reply) -> Text { "{reply.status()} {reply.text_at("field")}" }

// The names of a JSON object's fields, so that a test sees any that's null or shouldn't be there.
pub fn fields_of(object: Str) -> Text {
  json.decode<Map<Text, json.RawJson>>(object).keys().join(" ")
}

// The steps in a view of the tunnel, as in "remove bumper".
pub fn steps_in(tunnel: Reply) -> List<Text> {
  List.filled_by(tunnel.int_at("steps.size"), at => {
    "{tunnel.text_at("steps.{at}.action")} {tunnel.text_at("steps.{at}.part")}"
  })
}

// ## Accounts

pub fn try_log_in(name: Str, password: Str) -> Reply {
  anonymous().post("/login", json.object().put("name", name).put("password", password).finish())
}

pub fn log_in(name: Str) -> TestClient {
  as_user(name).with_login(try_log_in(name, "{name} password"))
}

pub fn token_of(client: TestClient) -> Text {
  (_, bearer) = client.headers.first_where(((name, _)) => name == "authorization")
    else panic("the client has logged in")
  bearer.trim_prefix("Bearer ")
}

pub fn keyed(client: TestClient, key: Str) -> TestClient {
  client.with_header("idempotency-key", key)
}

pub fn password_change(old_password: Str, new_password: Str) -> Text {
  json.object().put("old_password", old_password).put("new_password", new_password).finish()
}

pub fn new_person(name: Str, roles: List<Text>) -> Text {
  json.object().put("name", name).put("password", "{name} password").put("roles", roles).finish()
}

pub fn hire(admin: TestClient, name: Str, role: Str) -> TestClient {
  expect admin.post("/crew", new_person(name, [role])).status() == 201
  log_in(name)
}

pub fn account_id(admin: TestClient, name: Str) -> Text {
  people = admin.get("/crew")
  for at in 0..people.int_at("people.size") {
    if people.text_at("people.{at}.name") == name { return people.text_at("people.{at}.id") }
  }

  panic("that name has an account")
}

pub data Crew {
  admin: TestClient,
  engineer: TestClient,
  mechanic: TestClient,
  operator: TestClient,
}

// Adds one person in each role. A second crew needs a `prefix` for its names.
pub fn hire_crew(prefix: Str = "") -> Crew {
  admin = log_in("admin")
  Crew {
    admin,
    engineer: hire(admin, "{prefix}eve", "engineer"),
    mechanic: hire(admin, "{prefix}max", "mechanic"),
    operator: hire(admin, "{prefix}olga", "operator"),
  }
}

// ## Setting up

// Each part takes as long to remove as to fit.
pub fn design(slot: Str, minutes: Int, covers: List<Text> = []) -> Text {
  json.object()
    .put("slot", slot)
    .put("covers", covers)
    .put("fit_minutes", minutes)
    .put("remove_minutes", minutes)
    .finish()
}

pub const car_a: List<Text> = ["floor-a", "bumper"]
pub const car_b: List<Text> = ["floor-b", "bumper"]

// The steps from car A to car B.
pub const under_bumper: List<Text> = [
  "remove bumper", "remove floor-a", "fit floor-b", "fit bumper",
]

// A splitter covers the bumper, which covers the floor. They're listed from the inside out.
pub const six_parts: List<Part> = [
  floor_a,
  floor_b,
  bumper,
  splitter,
  samples.part("wing-a", "wing", [], 5),
  samples.part("wing-b", "wing", [], 5),
]

// Adds a crew and a catalog. With `minutes`, every step takes that long.
fn set_up(catalog: [Part], minutes: Minutes? = none) -> Crew {
  crew = hire_crew()
  for part in catalog {
    timed = Design {
      ..part.design,
      fit_minutes: minutes else part.design.fit_minutes,
      remove_minutes: minutes else part.design.remove_minutes,
    }

    expect crew.mechanic.put("/parts/{part.name}", json.encode(timed)).status() == 201
  }

  crew
}

// The catalog has `six_parts`, and the car has none.
pub fn with_crew(pass_limit: Int? = none, scene: fn(Crew)) {
  with_server(pass_limit, () => scene(set_up(six_parts)))
}

// Car A is fitted. The catalog has just its parts and car B's, and each step takes 5 minutes.
pub fn with_car_a(pass_limit: Int? = none, scene: fn(Crew)) {
  with_server(pass_limit, () => {
    crew = set_up([floor_a, floor_b, bumper], minutes: 5)
    crew.fit_all(car_a)
    scene(crew)
  })
}

// As `with_car_a`, but the changeover to car B has started, and there's a wing for the slot "tail".
pub fn with_floor_swap(scene: fn(Crew)) {
  with_car_a(crew => {
    expect crew.mechanic.put("/parts/wing", design("tail", 5)).status() == 201
    _ = crew.request(car_b)
    expect steps_in(crew.next()) == under_bumper
    scene(crew)
  })
}

// ## Requests

// A request's body, which is a sweep's if there are several speeds.
pub fn new_run(parts: List<Text>, speeds: List<Int> = [140], compare_to: Text? = none) -> Text {
  var body = json.object().put("parts", parts)
  body = if speeds is [speed] { body.put("wind_kph", speed) } else { body.put("sweep_kph", speeds) }
  if compare_to is some(other) { body = body.put("compare_to", other) }
  body.finish()
}

pub fn Crew.try_request(
  self,
  parts: List<Text>,
  speeds: List<Int> = [140],
  compare_to: Text? = none,
) -> Reply {
  @engineer.post("/runs", new_run(parts, speeds, compare_to))
}

// Returns the run's id.
pub fn Crew.request(
  self,
  parts: List<Text>,
  speeds: List<Int> = [140],
  compare_to: Text? = none,
) -> Text {
  @try_request(parts, speeds, compare_to).text_at("id")
}

pub fn cancel(client: TestClient, run: Str) -> Reply { client.post("/runs/{run}/cancel", "") }

// ## Work in the tunnel

pub fn Crew.next(self) -> Reply { @mechanic.post("/tunnel/next", "") }

pub fn naming(run: Str) -> Text { json.object().put("run", run).finish() }

pub fn Crew.name(self, run: Str) -> Reply { @operator.post("/tunnel/next", naming(run)) }

pub fn Crew.step(self, action: Str, part: Str) -> Reply {
  @mechanic.post("/tunnel/steps", json.object().put("action", action).put("part", part).finish())
}

pub fn Crew.fit_all(self, parts: [Str]) {
  for part in parts { expect @step("fit", part).status() == 200 }
}

pub fn Crew.release(self, run: Str) -> Reply { @mechanic.post("/runs/{run}/release", "") }

const usual_readings = `{"drag":300}`

// `kph` and `readings` are JSON, so that a test can choose how a number is written.
pub fn Crew.record(self, run: Str, kph: Str? = none, readings: Str = usual_readings) -> Reply {
  speed = if kph is some(given) { "\"wind_kph\":{given}," } else { "" }
  @operator.post("/runs/{run}/readings", "\{{speed}\"readings\":{readings}}")
}

// Follows the steps in a view of the tunnel, and releases its run. Returns that run's id.
pub fn Crew.finish_changeover(self, tunnel: Reply) -> Text {
  for at in 0..tunnel.int_at("steps.size") {
    expect @mechanic.post("/tunnel/steps", tunnel.json_at("steps.{at}")).status() == 200
  }

  run = tunnel.text_at("run.id")
  expect @release(run).status() == 200
  run
}

// Starts the next run, follows its steps and releases it. Returns its id.
pub fn Crew.prepare_next(self) -> Text { @finish_changeover(@next()) }

// As `prepare_next`, but it also checks the changeover's minutes.
pub fn Crew.expect_start(self, run: Str, minutes: Int) {
  tunnel = @next()
  expect tunnel.text_at("run.id") == run and tunnel.int_at("minutes") == minutes
  expect @finish_changeover(tunnel) == run
}

// As `prepare_next`, but it also records the readings.
pub fn Crew.run_next(self, readings: Str = usual_readings) -> Text {
  run = @prepare_next()
  expect @record(run, readings: readings).status() == 200
  run
}

// ## What the service shows

pub fn Crew.show(self, run: Str) -> Reply { @engineer.get("/runs/{run}") }

pub fn Crew.speeds_left(self) -> Text { @operator.get("/tunnel").json_at("speeds_left") }

pub fn Crew.expect_steps(self, steps: [Text], minutes: Int) {
  tunnel = @mechanic.get("/tunnel")
  expect steps_in(tunnel) == steps and tunnel.int_at("minutes") == minutes
}

// Each waiting request, and how often it has been passed over.
pub fn Crew.passes(self) -> List<(Text, Int)> {
  queue = @engineer.get("/queue")
  List.filled_by(queue.int_at("waiting.size"), at => {
    (queue.text_at("waiting.{at}.run"), queue.int_at("waiting.{at}.times_passed"))
  })
}

// All that the service shows of the crew, the catalog, the car and the runs.
pub fn everything_shown(admin: TestClient) -> List<Text> {
  ["/crew", "/parts", "/tunnel", "/queue", "/runs"].map(path => admin.get(path).body)
}

pub fn was_logged_together(since: scenarios.Checkpoint, texts: [Str]) -> Bool {
  since.log_lines().any(line => texts.all(text => line.contains(text)))
}

// ## Every write

// A call that works if it's sent as it is. `id` fills the route's `:id`.
pub data Write {
  sender: TestClient,
  route: Text,
  body: Text = "",
  id: Text = "",
  status: Int = 200,
}

pub fn Write.send(self) -> Reply {
  (method, some(path)) = @route.cut(' ') else panic("a route has a method and a path")
  @sender.call(method, path.replace(":id", @id), @body)
}

// Uses each route that writes, as the admin adds Ann, she sees two runs through, and she leaves.
// `send` may try other things first, but has to send the write and return its reply.
pub fn use_every_write(admin: TestClient, send: fn(Write) -> Reply) {
  person = new_person("ann", [])
  id = work(send, Write { sender: admin, route: "POST /crew", body: person, status: 201 })
    .text_at("id")
  roles = `{"roles":["engineer","mechanic","operator"]}`
  _ = work(send, Write { sender: admin, route: "PUT /crew/:id/roles", body: roles, id })
  login = `{"name":"ann","password":"ann password"}`
  sender = as_user("ann")
    .with_login(work(send, Write { sender: anonymous(), route: "POST /login", body: login }))

  _ = work(send, Write { sender, route: "PUT /parts/wing", body: design("wing", 5), status: 201 })
  request = Write { sender, route: "POST /runs", body: new_run(["wing"]), status: 201 }
  (run, spare) = (work(send, request).text_at("id"), work(send, request).text_at("id"))
  for write in [
    Write { sender, route: "PUT /parts/wing", body: design("wing", 6) },
    Write { sender, route: "POST /tunnel/next" },
    Write { sender, route: "POST /tunnel/steps", body: `{"action":"fit","part":"wing"}` },
    Write { sender, route: "POST /runs/:id/release", id: run },
    Write { sender, route: "DELETE /runs/:id/release", id: run },
    Write { sender, route: "POST /runs/:id/release", id: run },
    Write { sender, route: "POST /runs/:id/readings", body: `{"readings":{"cd":1}}`, id: run },
    Write { sender, route: "POST /tunnel/steps", body: `{"action":"remove","part":"wing"}` },
    Write { sender, route: "POST /runs/:id/cancel", id: spare },
    Write { sender: log_in("ann"), route: "POST /logout", status: 204 },
    Write {
      sender,
      route: "POST /password",
      body: password_change("ann password", "wind in wires"),
    },
    Write { sender: admin, route: "DELETE /crew/:id", id, status: 204 },
  ] {
    _ = work(send, write)
  }
}

fn work(send: fn(Write) -> Reply, write: Write) -> Reply {
  reply = send(write)
  expect "{write.route}: {reply.status()}" == "{write.route}: {write.status}"
  reply
}
