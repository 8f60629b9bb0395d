// A write refuses any field or query that it would otherwise ignore.
import json
import multipart
import url
import server/scenarios { anonymous, Reply, TestClient }
import ../main { with_server }
import ./helpers {
  account_id, bad_input, cancel, car_a, car_b, Crew, everything_shown, fields_of, hire_crew, log_in,
  naming, new_person, new_run, refusal, try_log_in, use_every_write, was_logged_together,
  with_car_a, with_crew, Write,
}

with scenarios

// Expects a 400 that changes nothing. That comes after the checks for a sign-in and for an admin,
// and before those of the crew's roles, of which `guest` has none.
fn Write.expect_bad_request(self, admin: TestClient, guest: TestClient) -> Reply {
  before = everything_shown(admin)
  reply = @send()
  expect "{@route}: {reply.status()}" == "{@route}: 400"
  expect Write { ..self, sender: anonymous() }.send().status()
    == if @route.contains("/login") { 400 } else { 401 }
  expect Write { ..self, sender: guest }.send().status()
    == if @route.contains("/crew") { 403 } else { 400 }
  expect everything_shown(admin) == before
  reply
}

// Calls `spoil` with each write, just before that's sent as it should be.
fn before_every_write(spoil: fn(Write, TestClient, TestClient)) {
  with_server(() => {
    admin = log_in("admin")
    expect admin.post("/crew", new_person("gus", [])).status() == 201
    guest = log_in("gus")
    use_every_write(admin, write => {
      spoil(write, admin, guest)
      write.send()
    })
  })
}

// Requests a sweep of car A and then a run of car B, and returns their ids.
fn Crew.request_both_cars(self) -> (Text, Text) {
  sweep = @request(car_a, [100, 140, 180])
  (sweep, @request(car_b))
}

// ## Fields that a write doesn't take

test "a release, a hand-back and a cancellation take no fields" {
  with_car_a(crew => {
    Crew { admin, mechanic, operator, .. } = crew
    (first, _) = crew.request_both_cars()
    expect operator.post("/tunnel/next", "").text_at("run.id") == first
    release = "/runs/{first}/release"
    expect bad_input(mechanic.post(release, `{"released":false}`)) == "400 released"
    for body in [`{`, `[]`, `null`] { expect mechanic.post(release, body).status() == 400 }

    expect crew.show(first).text_at("status") == "changeover"
    expect mechanic.post(release, `{}`).status() == 200
    one_speed = `{"wind_kph":180}`
    expect bad_input(operator.call("DELETE", release, one_speed)) == "400 wind_kph"
    expect crew.show(first).text_at("status") == "released"

    expect crew.record(first, kph: "100").status() == 200
    expect bad_input(operator.post("/runs/{first}/cancel", one_speed)) == "400 wind_kph"
    expect crew.speeds_left() == "[140.0,180.0]"
    expect operator.post("/runs/nope/cancel", one_speed).status() == 400
    expect cancel(operator, "nope").status() == 404

    since = scenarios.checkpoint()
    expect cancel(operator, first).status() == 200
    expect crew.show(first).json_at("points.0.readings.drag") == "300.000000"
    expect was_logged_together(since, [account_id(admin, "olga"), first, "cancel"])
  })
}

test "removing an account and logging out take no fields" {
  with_server(() => {
    Crew { admin, engineer, mechanic, .. } = hire_crew()
    removal = admin.call("DELETE", "/crew/{account_id(admin, "eve")}", `{"roles":["engineer"]}`)
    expect bad_input(removal) == "400 roles"
    expect bad_input(mechanic.post("/logout", `{"all":true}`)) == "400 all"
    for person in [engineer, mechanic] { expect person.get("/tunnel").status() == 200 }
  })
}

type Encoding = json | url_encoded | multipart

fn log_in_with(fields: [(Text, Text)], encoding: Encoding) -> Reply {
  match encoding {
    // A body is read as JSON even if it's labeled as a form, as by `curl -d`.
    :json => anonymous().post("/login", " {json.encode(Map.of_pairs(fields))}", :form)
    :url_encoded => {
      params = fields.map(((name, value)) => url.Param { name, value })
      anonymous().post("/login", url.build_query(params), :form)
    }
    :multipart => {
      form = multipart.encode(fields.map(((name, value)) => multipart.Part.field(name, value)))
      anonymous()
        .with_header("content-type", form.content_type)
        .call_with_bytes("POST", "/login", form.body)
    }
  }
}

test "a login takes just a name and a password, as JSON or a form" {
  with_server(() => {
    encoding = each(Encoding.all)
    var fields: List<(Text, Text)> = [("name", "admin"), ("password", "admin password")]
    expect log_in_with(fields, encoding).status() == 200
    fields.push(("expires_in", "60"))
    expect bad_input(log_in_with(fields, encoding)) == "400 expires_in"
  })
}

test "a login is refused for no password, then for an unknown field, and then for a wrong one" {
  with_crew(_ => {
    stranger = anonymous()
    expect refusal(stranger.post("/login", `{"name":"eve","remember":true}`)) == "400 bad_password"
    unknown = stranger.post("/login", `{"name":"eve","remember":true,"password":"wrong password"}`)
    expect refusal(unknown) == "400 unknown_name" and unknown.text_at("field") == "remember"
    expect try_log_in("eve", "wrong password").status() == 401
  })
}

fn Write.with_field(self, name: Str, value: Str) -> Write {
  rest = if @body.is_empty() { "}" } else { ",{@body[1..]}" }
  Write { ..self, body: "\{{json.quote(name)}:{value}{rest}" }
}

test "every write refuses a field that it doesn't take, whatever its value" {
  (name, value) = (each("force", "id", "Name"), each("false", "null", `""`, "[]", `{}`))
  before_every_write((write, admin, guest) => {
    refused = write.with_field(name, value).expect_bad_request(admin, guest)
    expect refused.text_at("error") == "unknown_name" and refused.text_at("field") == name
  })
}

test "every write refuses a body that isn't one object" {
  body = each(`{`, "[]", "null", "0", `""`, " ", `{}{}`, "all=true")
  before_every_write((write, admin, guest) => {
    _ = Write { ..write, body }.expect_bad_request(admin, guest)
  })
}

// ## Queries on writes

test "a run that's named in a query starts nothing, and a read still skips what it doesn't know" {
  with_car_a(pass_limit: 1, crew => {
    Crew { engineer, operator, .. } = crew
    (first, second) = crew.request_both_cars()
    expect operator.post("/tunnel/next?run={second}", "").status() == 400
    expect anonymous().post("/tunnel/next?run={second}", "").status() == 401
    expect operator.post("/tunnel/next?x=1", naming(second)).status() == 400
    expect operator.get("/tunnel").json_at("run") == "null"
    expect crew.passes() == [(first, 0), (second, 0)]
    expect engineer.get("/runs?mine=true&x=1").int_at("runs.size") == 2
  })
}

test "a speed or a comparison in a query doesn't cancel, record or request anything" {
  with_car_a(crew => {
    Crew { engineer, operator, .. } = crew
    (first, second) = crew.request_both_cars()
    crew.expect_start(first, 0)
    expect crew.record(first, kph: "100").status() == 200
    expect operator.post("/runs/{first}/cancel?wind_kph=180", "").status() == 400
    expect operator.post("/runs/nope/cancel?wind_kph=180", "").status() == 400
    expect crew.speeds_left() == "[140.0,180.0]"
    expect cancel(operator, first).status() == 200

    crew.expect_start(second, 20)
    readings = `{"readings":{"drag_n":300}}`
    expect operator.post("/runs/{second}/readings?wind_kph=180", readings).status() == 400
    expect fields_of(crew.show(second).json_at("points.0")) == "wind_kph"
    expect operator.post("/runs/{second}/readings", readings).text_at("status") == "measured"

    expect engineer.post("/runs?compare_to={second}", new_run(car_a)).status() == 400
    expect crew.passes().is_empty()
  })
}

test "every write refuses any query, however it's written" {
  query = each("x=1", "x", "x=", "=", "&", "?", "%", "%ff", "%20", "mine=true&limit=1")
  before_every_write((write, admin, guest) => {
    _ = Write { ..write, route: "{write.route}?{query}" }.expect_bad_request(admin, guest)
  })
}

test "a write is refused for its size, then for a query, and then for an unknown field" {
  with_crew(Crew { engineer, .. } => {
    forced = `{"parts":["floor-a","bumper"],"wind_kph":140,"force":true}`
    expect bad_input(engineer.post("/runs", forced)) == "400 force"
    for body in [Text(forced), new_run(car_a).pad_end(65_536)] {
      refused = engineer.post("/runs?x=1", body)
      expect refused.status() == 400 and refused.text_at("message") == "A write takes no query."
      expect fields_of(refused.body) == "error message"
    }

    expect refusal(engineer.post("/runs?x=1", new_run(car_a).pad_end(65_537))) == "413 too_large"
  })
}

test "every write takes an empty query, and an empty object in place of no body" {
  with_server(() => use_every_write(log_in("admin"), write => {
    body: Text = if write.body.is_empty() { `{}` } else { write.body }
    Write { ..write, route: "{write.route}?", body }.send()
  }))
}
