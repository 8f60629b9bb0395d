// The server library's searches, which call every route as every kind of caller.
import server/access_test { Customer }
import server/request_search
import server/scenarios
import ../main { with_server }
import ./helpers { cancel, design, hire_crew, new_person }

with scenarios

// The library's searches set up two customers. Here they're two shifts who share the one tunnel.
// Each takes a run from start to finish, which shows the searches a request for every route.
// Both have to send the same requests whatever is in the queue, so this doesn't follow a plan.
fn set_up_shift(name: Str) -> Customer {
  crew = hire_crew("{name}-")
  admin = crew.admin
  _ = crew.mechanic.put("/parts/floor-a", design("floor", 20))
  _ = crew.engineer.put("/parts/floor-b", design("floor", 30))
  _ = crew.mechanic.put("/parts/bumper", design("nose", 10, ["floor"]))
  baseline = crew.request([])
  run = crew.next().text_at("run.id")
  for part in ["floor-a", "bumper"] { _ = crew.step("fit", part) }

  for part in ["bumper", "floor-a"] { _ = crew.step("remove", part) }

  _ = crew.release(run)
  _ = crew.operator.delete("/runs/{run}/release")
  _ = crew.release(run)
  _ = crew.record(run)
  _ = crew.try_request([], [100, 140])
  sweep = crew.next().text_at("run.id")
  _ = crew.release(sweep)
  for speed in ["140", "100"] { _ = crew.record(sweep, kph: speed) }

  named = crew.request([])
  _ = crew.name(named)
  _ = cancel(crew.operator, named)
  _ = cancel(crew.engineer, crew.request([]))
  _ = crew.try_request(["floor-b", "bumper"], [100], baseline)

  spare = admin.post("/crew", new_person("{name}-spare", [])).text_at("id")
  _ = admin.put("/crew/{spare}/roles", `{"roles":["mechanic"]}`)
  leaver = admin.post("/crew", new_person("{name}-leaver", [])).text_at("id")
  _ = admin.delete("/crew/{leaver}")

  writes = "POST PUT DELETE /* except /login /logout /password"
  Customer {
    people: [crew.engineer, crew.mechanic, crew.operator],
    staff: [admin],
    staff_only: ["/crew/*"],
    refused: [
      (crew.engineer, "{writes} /parts/:name /runs /runs/:id/cancel"),
      (crew.mechanic, "POST PUT DELETE /runs/:id/readings"),
      (crew.operator, "POST PUT /parts/:name /runs /tunnel/steps /runs/:id/release"),
    ],
  }
}

test "each route refuses strangers, and the roles that it isn't for" {
  set_time_limit(5m)
  access_test.run(with_server, set_up_shift, [:shared("/*")])
}

// This sends thousands of generated requests, and fails if one breaks `State.rules`, causes
// a panic or gets a 500.
test "no sequence of requests breaks a rule" (seed: request_search.Seed) {
  set_time_limit(5m)
  request_search.run(with_server, seed, set_up_shift)
}
