// Which run goes next, and how often a request can be passed over.
import json
import tasks
import server/scenarios { kill, Reply, start, TestClient }
import ./helpers {
  bad_input, cancel, car_a, car_b, Crew, everything_shown, naming, refusal, steps_in, under_bumper,
  with_car_a, with_crew,
}

with scenarios

// Asks for a start, and expects that to change nothing.
fn Crew.refused_start(self, sender: TestClient, body: Str) -> Reply {
  before = everything_shown(@admin)
  reply = sender.post("/tunnel/next", body)
  expect everything_shown(@admin) == before
  reply
}

// ## The service's choice

test "the run with the shortest changeover goes next, and one goes at a time" {
  with_crew(crew => {
    expect refusal(crew.next()) == "409 queue_empty"
    crew.fit_all(["floor-a", "bumper", "wing-a"])
    new_floor = crew.request(["floor-b", "bumper", "wing-a"])
    new_wing = crew.request(["floor-a", "bumper", "wing-b"])
    expect refusal(crew.engineer.post("/tunnel/next", "")) == "403 wrong_role"

    tunnel = crew.next()
    expect tunnel.text_at("run.id") == new_wing and tunnel.text_at("run.status") == "changeover"
    expect steps_in(tunnel) == ["remove wing-a", "fit wing-b"] and tunnel.int_at("minutes") == 10
    expect refusal(crew.next()) == "409 tunnel_busy"
    queue = crew.engineer.get("/queue")
    expect queue.text_at("waiting.0.run") == new_floor
      and queue.int_at("waiting.0.times_passed") == 1
  })
}

test "a call that names no run gets the service's choice, from a mechanic or an operator" {
  with_car_a(pass_limit: 1, crew => {
    (_, quick) = (crew.request(car_b), crew.request(car_a))
    body = each("", `{}`, `{"run":null}`)
    expect refusal(crew.refused_start(crew.engineer, body)) == "403 wrong_role"
    sender = if each(false, true) { crew.operator } else { crew.mechanic }
    expect sender.post("/tunnel/next", body, each(:json, :form, :text)).text_at("run.id") == quick
  })
}

test "when two people ask for the next run at once, only one run starts" {
  with_crew(crew => {
    for _ in 0..2 { _ = crew.request(["wing-a"]) }

    statuses = simulate(only: [], () => tasks.map_index(2, _ => crew.next().status()))
    expect statuses.sorted() == [200, 409]
    expect crew.operator.get("/queue").int_at("waiting.size") == 1
  })
}

// ## The pass limit

test "a slow request goes once it has been passed over the set number of times" {
  limit = each(0, 2)
  with_crew(pass_limit: limit, crew => {
    slow = crew.request(["floor-a"])
    for _ in 0..limit {
      quick = crew.request([])
      expect crew.run_next() == quick
    }

    // It keeps its own limit when the setting goes up.
    kill()
    start(["PASS_LIMIT=9"])
    _ = crew.request([])
    expect crew.engineer.get("/queue").int_at("waiting.1.pass_limit") == 9
    expect crew.run_next() == slow
  })
}

test "a run can't be named past a request that's out of passes, until that one has left" {
  limit = each(0, 1, 3)
  with_car_a(pass_limit: limit, crew => {
    (older, slow) = (crew.request(car_b), crew.request(car_b))

    // Named and chosen starts use up the same passes.
    for n in 0..limit {
      quick = crew.request(car_a)
      expect (if n == 1 { crew.next() } else { crew.name(quick) }).text_at("run.id") == quick
      expect cancel(crew.operator, quick).status() == 200
      expect refusal(crew.name(quick)) == "409 not_waiting"
    }

    late = crew.request(car_a)
    expect crew.passes() == [(older, limit), (slow, limit), (late, 0)]
    for due in [older, slow] {
      refused = crew.refused_start(crew.operator, naming(late))
      expect refusal(refused) == "409 pass_limit" and refused.text_at("message").words().has(due)
      if each(false, true) {
        expect crew.name(due).text_at("run.id") == due
        expect refusal(crew.name(late)) == "409 tunnel_busy"
      }

      expect cancel(crew.operator, due).status() == 200
    }

    expect crew.name(late).text_at("run.id") == late
  })
}

// ## Naming the next run

test "only an operator names a waiting run, and the service chooses as usual afterward" {
  with_car_a(crew => {
    Crew { admin, engineer, mechanic, operator } = crew
    first = crew.request(car_a)
    second = crew.request(car_b, [100, 140])
    third = crew.request(car_a, [100])
    fourth = crew.request(car_b, [180])
    for sender in [mechanic, engineer, admin] {
      expect refusal(crew.refused_start(sender, naming(second))) == "403 wrong_role"
    }

    expect bad_input(crew.refused_start(operator, naming("nope"))) == "400 run"
    expect crew.refused_start(operator, json.object().put("id", second).finish()).status() == 400
    expect operator.get("/tunnel").json_at("run") == "null"

    // A sweep with a longer changeover.
    tunnel = crew.name(second)
    expect tunnel.status() == 200 and tunnel.text_at("run.id") == second
    expect tunnel.text_at("run.status") == "changeover" and tunnel.int_at("minutes") == 20
    expect tunnel.json_at("speeds_left") == "[100.0,140.0]" and steps_in(tunnel) == under_bumper
    expect crew.passes() == [(first, 1), (third, 0), (fourth, 0)]
    expect refusal(crew.release(second)) == "409 parts_differ"

    // While it's under way.
    for run in [third, second, "nope"] {
      expect refusal(crew.refused_start(operator, naming(run))) == "409 tunnel_busy"
    }

    expect refusal(crew.refused_start(mechanic, naming(third))) == "403 wrong_role"
    kill()
    start([])
    expect crew.show(second).text_at("status") == "changeover"

    // Runs that have ended.
    expect crew.finish_changeover(tunnel) == second
    for speed in ["100", "140"] { expect crew.record(second, kph: speed).status() == 200 }

    expect cancel(engineer, third).status() == 200
    for run in [second, third] {
      expect refusal(crew.refused_start(operator, naming(run))) == "409 not_waiting"
    }

    expect operator.get("/tunnel").json_at("run") == "null"
    crew.expect_start(fourth, 0)
    expect crew.record(fourth).status() == 200

    // A named run that's canceled.
    fifth = crew.request(car_b, [120])
    named = crew.name(first)
    expect named.text_at("run.id") == first and named.int_at("minutes") == 20
    expect cancel(operator, first).status() == 200
    chosen = mechanic.post("/tunnel/next", `{"run":null}`)
    expect chosen.int_at("minutes") == 0 and crew.finish_changeover(chosen) == fifth
    expect crew.record(fifth).status() == 200

    // An empty queue.
    expect crew.passes().is_empty()
    expect refusal(crew.refused_start(operator, naming(fifth))) == "409 not_waiting"
    expect bad_input(crew.refused_start(operator, naming("nope"))) == "400 run"
    expect refusal(crew.refused_start(operator, `{}`)) == "409 queue_empty"
  })
}

test "a slip in naming a run doesn't start the service's choice" {
  with_car_a(pass_limit: 1, crew => {
    (slow, _) = (crew.request(car_b), crew.request(car_a))
    for pattern in [
      `{"run":ID`,
      `ID`,
      `[ID]`,
      `{"run":[ID]}`,
      `{"Run":ID}`,
      `{"run":ID,"force":true}`,
      `{"run":ID,"run":null}`,
      `{"run":1}`,
      "null",
      " ",
    ] {
      for sender in [crew.operator, crew.mechanic, crew.engineer] {
        expect crew.refused_start(sender, pattern.replace("ID", json.quote(slow))).status() == 400
      }
    }

    expect bad_input(crew.refused_start(crew.operator, naming(""))) == "400 run"
    expect refusal(crew.refused_start(crew.mechanic, naming(""))) == "403 wrong_role"
  })
}

test "when named starts race with each other and a chosen one, only the accepted one starts" {
  with_car_a(pass_limit: 1, crew => {
    runs = [crew.request(car_a), crew.request(car_b), crew.request(car_b)]
    statuses = simulate(only: [], () => tasks.map_index(3, i => {
      (if i == 0 { crew.next() } else { crew.name(runs[i]) }).status()
    }))

    expect statuses.sorted() == [200, 409, 409]
    accepted = statuses.find(200) else panic("one was accepted")
    expect crew.operator.get("/tunnel").text_at("run.id") == runs[accepted]
    expect crew.passes()
      == runs[..accepted].map(run => (run, 1)) + runs[accepted + 1..].map(run => (run, 0))
  })
}

test "when a run is canceled just as it's named, no other starts in its place" {
  with_car_a(pass_limit: 1, crew => {
    (other, run) = (crew.request(car_a), crew.request(car_b))
    statuses = simulate(only: [], () => tasks.map_index(2, i => {
      (if i == 0 { crew.name(run) } else { cancel(crew.engineer, run) }).status()
    }))

    expect statuses == [200, 200] or statuses == [409, 200]
    expect crew.operator.get("/tunnel").json_at("run") == "null"
    expect crew.passes() == [(other, if statuses[0] == 200 { 1 } else { 0 })]
  })
}
