// Sending a write again under its idempotency key, and what outlasts a failure.
import server/scenarios { anonymous, as_user, kill, Reply, start, TestClient, wait }
import ../main { with_server }
import ./helpers {
  account_id, car_a, car_b, Crew, everything_shown, hire, hire_crew, keyed, log_in, naming,
  new_person, new_run, password_change, refusal, token_of, try_log_in, use_every_write, with_car_a,
  with_crew, Write,
}

with scenarios

// ## Retries

test "a retry of adding someone gets already_done, and the list has them once" {
  with_server(() => {
    admin = keyed(log_in("admin"), "kim")
    id = admin.post("/crew", new_person("kim", [])).text_at("id")
    for name in ["kim", "lee"] {
      expect refusal(admin.post("/crew", new_person(name, []))) == "409 already_done"
    }

    expect admin.get("/crew").int_at("people.size") == 2 and account_id(admin, "kim") == id
  })
}

test "a retry with a token that has ended fetches nothing, and its owner can log in again" {
  with_server(() => {
    operator = keyed(hire_crew().operator, "change")
    change = password_change("olga password", "wind in wires")
    expect operator.post("/password", change).status() == 200
    expect refusal(operator.post("/password", change)) == "401 bad_key"

    renewed = keyed(as_user("olga").with_login(try_log_in("olga", "wind in wires")), "leave")
    expect renewed.post("/logout", "").status() == 204
    expect refusal(renewed.post("/logout", "")) == "401 bad_key"
  })
}

test "under a new token, a change of password or a logout is a new call, whatever its key" {
  with_server(() => {
    first = keyed(log_in("admin"), "change")
    change = password_change("admin password", "wind in wires")
    renewed = as_user("admin").with_login(first.post("/password", change))
    expect refusal(keyed(renewed, "change").post("/password", change)) == "403 bad_password"

    // Once the password is as it was, the first token still can't change it.
    change_back = password_change("wind in wires", "admin password")
    expect renewed.post("/password", change_back).status() == 200
    expect refusal(first.post("/password", change)) == "401 bad_key"
    for _ in 0..2 {
      session = keyed(log_in("admin"), "leave")
      expect session.post("/logout", "").status() == 204 and session.get("/crew").status() == 401
    }

    expect keyed(log_in("admin"), "change").post("/password", change).status() == 200
  })
}

test "a retry of a login gets another token, and both work" {
  with_server(() => {
    (client, login) = (keyed(anonymous(), "k"), `{"name":"admin","password":"admin password"}`)
    sessions = List.filled_by(2, _ => as_user("admin").with_login(client.post("/login", login)))
    expect token_of(sessions[0]) != token_of(sessions[1])
    for session in sessions { expect session.get("/crew").status() == 200 }
  })
}

test "two engineers who use the same key each get a run of their own" {
  with_crew(crew => {
    var waiting = List<(Text, Int)>()
    for sender in [crew.engineer, hire(crew.admin, "ed", "engineer")] {
      reply = keyed(sender, "k").post("/runs", new_run(car_a))
      expect reply.status() == 201 and reply.text_at("engineer") == sender.name
      waiting.push((reply.text_at("id"), 0))
    }

    expect waiting[0] != waiting[1] and crew.passes() == waiting
  })
}

test "a key outlasts a change of password, but isn't used up by a refusal" {
  with_car_a(crew => {
    engineer = keyed(crew.engineer, "k")
    expect engineer.post("/runs?x=1", new_run(car_a)).status() == 400
    expect refusal(engineer.post("/runs", new_run(["floor-a", "floor-b"]))) == "409 unbuildable"
    id = engineer.post("/runs", new_run(car_a)).text_at("id")
    expect refusal(engineer.post("/runs", new_run(car_b))) == "409 key_reused"

    changed = crew.engineer.post("/password", password_change("eve password", "wind in wires"))
    expect refusal(engineer.post("/runs", new_run(car_a))) == "401 bad_key"
    renewed = keyed(as_user("eve").with_login(changed), "k")
    expect renewed.post("/runs", new_run(car_a)).text_at("id") == id
    expect renewed.get("/queue").int_at("waiting.size") == 1
  })
}

test "a key lasts a day from its first use, and then makes a new request" {
  with_car_a(crew => {
    retrying = Crew { ..crew, engineer: keyed(crew.engineer, "k") }
    first = retrying.try_request(car_a, [120])
    expect first.status() == 201
    wait(23h)
    expect retrying.request(car_a, [120]) == first.text_at("id")
    expect crew.passes().size == 1

    wait(3h)
    late = retrying.try_request(car_a, [120])
    expect late.status() == 201 and late.text_at("id") != first.text_at("id")
    expect crew.passes().size == 2
  })
}

// Sends a write again, and expects the answer that README.md gives.
fn Write.expect_retry(self, first: Reply) {
  again = @send()
  match @route {
    "POST /crew" => expect refusal(again) == "409 already_done"
    "POST /password" | "POST /logout" => expect refusal(again) == "401 bad_key"
    "POST /login" => expect again.text_at("token") != first.text_at("token")
    else => expect again.status() == first.status() and again.body == first.body
  }
}

test "until its day is up, no retry of any write changes anything, even after a crash" {
  with_server(() => {
    admin = log_in("admin")
    delay = each(0s, 23h + 59m)
    var count = 0
    use_every_write(admin, plain => {
      count += 1
      write = Write { ..plain, sender: keyed(plain.sender, "key-{count}") }
      first = write.send()
      shown = everything_shown(admin)
      wait(delay)
      kill()
      start([])
      write.expect_retry(first)
      expect everything_shown(admin) == shown
      first
    })
  })
}

// ## Failures

// The calls that take a run of wing-a from the queue to its readings. Each has its own idempotency
// key, so it's safe to send again.
fn Crew.calls_for(self, run: Str, is_named: Bool) -> List<(TestClient, Text, Text)> {
  (starter, body) = if is_named { (@operator, naming(run)) } else { (@mechanic, "") }
  [
    (keyed(starter, "next"), "/tunnel/next", body),
    (keyed(@mechanic, "fit"), "/tunnel/steps", `{"action":"fit","part":"wing-a"}`),
    (keyed(@mechanic, "release"), "/runs/{run}/release", ""),
    (keyed(@operator, "read"), "/runs/{run}/readings", `{"readings":{"cd":1}}`),
  ]
}

// Records a drag that equals the speed, under a key of its own.
fn Crew.record_once(self, run: Str, speed: Str) -> Reply {
  retrying = Crew { ..self, operator: keyed(@operator, speed) }
  retrying.record(run, kph: speed, readings: "\{\"drag\":{speed}}")
}

test "whatever fails, acknowledged work is kept, and a retry doesn't pass anyone over twice" {
  set_time_limit(5m)
  with_crew(crew => {
    (slow, run) = (crew.request(["floor-a"]), crew.request(["wing-a"]))
    calls = crew.calls_for(run, each(false, true))
    acknowledged = simulate(() => {
      var count = 0
      for (client, path, body) in calls {
        if client.post(path, body).end is not :status(200) { break }
        count += 1
      }

      count
    })

    // The call that was cut off may have been saved too.
    statuses = ["queued", "changeover", "changeover", "released", "measured", "measured"]
    expect statuses[acknowledged..acknowledged + 2].has(crew.show(run).text_at("status"))

    for (client, path, body) in calls { expect client.post(path, body).status() == 200 }

    expect crew.show(run).text_at("status") == "measured"
    expect crew.engineer.get("/tunnel").json_at("car") == `["wing-a"]`
    queue = crew.engineer.get("/queue")
    expect queue.text_at("waiting.0.run") == slow and queue.int_at("waiting.0.times_passed") == 1
  })
}

test "whatever fails, a sweep keeps each acknowledged point, and is measured just when it has all" {
  set_time_limit(5m)
  with_car_a(crew => {
    speeds = ["180", "100", "140"]
    run = crew.request(car_a, [180, 100, 140])
    crew.expect_start(run, 0)
    acknowledged = simulate(() => {
      var count = 0
      for speed in speeds {
        if crew.record_once(run, speed).end is not :status(200) { break }
        count += 1
      }

      count
    })

    // The call that was cut off may have been saved too.
    shown = crew.show(run)
    saved = [0, 1, 2].count(at => shown.json_at("points.{at}").contains("readings"))
    expect acknowledged <= saved <= acknowledged + 1
    expect shown.text_at("status") == if saved == 3 { "measured" } else { "released" }

    for speed in speeds { expect crew.record_once(run, speed).status() == 200 }

    finished = crew.show(run)
    expect finished.text_at("status") == "measured"
    for at, speed in speeds {
      expect finished.json_at("points.{at}.readings.drag") == "{speed}.000000"
      if at < saved {
        expect finished.json_at("points.{at}") == shown.json_at("points.{at}")
      }
    }
  })
}
