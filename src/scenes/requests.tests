// Requesting runs, listing them and canceling them.
import json
import tasks
import server/scenarios { Reply }
import ./helpers {
  bad_input, cancel, car_a, Crew, design, fields_of, hire, new_run, refusal, steps_in, with_car_a,
  with_crew,
}

with scenarios

// ## Requests

test "engineers request runs, and everyone can list them, newest first" {
  with_crew(crew => {
    first = crew.request(["floor-a", "bumper"])
    ed = hire(crew.admin, "ed", "engineer")
    second = ed.post("/runs", `{"parts":[],"wind_kph":80.5,"note":"bare car"}`).text_at("id")

    shown = crew.mechanic.get("/runs/{second}")
    expect shown.text_at("status") == "queued" and shown.text_at("engineer") == "ed"
    expect shown.json_at("wind_kph") == "80.5" and shown.text_at("note") == "bare car"
    expect crew.mechanic.get("/runs/unknown").status() == 404

    page = ed.get("/runs?limit=1")
    expect page.text_at("runs.0.id") == second
    expect ed.get("/runs?from={page.text_at("next")}").text_at("runs.0.id") == first
    mine = crew.engineer.get("/runs?mine=true")
    expect mine.int_at("runs.size") == 1 and mine.text_at("runs.0.id") == first
  })
}

test "a request that can't be built is refused" {
  with_crew(Crew { engineer, mechanic, .. } => {
    expect engineer.put("/parts/tray", design("floor", 1, ["lip"])).status() == 201
    expect refusal(engineer.post("/runs", new_run(["wing-a", "wing-b"]))) == "409 unbuildable"
    expect refusal(engineer.post("/runs", new_run(["wing-a", "wing-a"]))) == "409 unbuildable"
    expect refusal(engineer.post("/runs", new_run(["tray", "bumper", "splitter"])))
      == "409 unbuildable"
    expect engineer.post("/runs", new_run(["bumper", "anchor"])).text_at("field") == "parts[1]"
    expect engineer.post("/runs", `{"parts":[],"wind_kph":-1}`).text_at("field") == "wind_kph"
    expect refusal(mechanic.post("/runs", new_run([]))) == "403 wrong_role"
    expect engineer.get("/runs").int_at("runs.size") == 0
  })
}

test "when two parts share a slot, the refusal names one of them" {
  with_crew(Crew { engineer, .. } => {
    expect engineer.put("/parts/cone", design("nose", 1)).status() == 201
    refused = engineer.post("/runs", new_run(["splitter", "bumper", "floor-a", "cone"]))
    expect refused.text_at("message").starts_with("cone can't go on")
  })
}

// Requests car A with speeds that `new_run` can't write, as in `"sweep_kph":[140]`.
fn Crew.request_with(self, fields: Str) -> Reply {
  @engineer.post("/runs", "\{\"parts\":{json.encode(car_a)},{fields}}")
}

fn sweep_of(count: Int) -> Text { "\"sweep_kph\":{json.encode(List.filled_by(count, n => n))}" }

test "a request has one speed, or a sweep of 2 to 20 different ones" {
  with_car_a(crew => {
    for (speeds, field) in [
      (`"sweep_kph":[]`, "sweep_kph"),
      (`"sweep_kph":[140]`, "sweep_kph"),
      (`"sweep_kph":[140,140.0]`, "sweep_kph"),
      (`"sweep_kph":[140,100,1.4e2]`, "sweep_kph"),
      (`"sweep_kph":[100,1000.1]`, "sweep_kph[1]"),
      (`"sweep_kph":[140.05,100]`, "sweep_kph[0]"),
      (sweep_of(21), "sweep_kph"),
      (`"sweep_kph":[100,140],"wind_kph":140`, "sweep_kph"),
      (`"note":"no speed"`, "wind_kph"),
      (`"sweep_kph":null,"wind_kph":null`, "wind_kph"),
    ] {
      expect bad_input(crew.request_with(speeds)) == "400 {field}"
    }

    expect crew.request_with(`"sweep_kph":[140,140]`).contains("2 to 20 different speeds")
    expect bad_input(crew.mechanic.post("/runs", `{"parts":[]}`)) == "400 wind_kph"
    expect crew.engineer.get("/queue").int_at("waiting.size") == 0

    expect crew.request_with(sweep_of(20)).int_at("points.size") == 20
    sweep = crew.request_with(`"sweep_kph":[1000,0],"wind_kph":null`)
    expect sweep.json_at("points") == `[{"wind_kph":1000.0},{"wind_kph":0.0}]`
    expect fields_of(sweep.body) == "id status engineer requested_at parts note points"
    expect crew.next().json_at("run") == crew.engineer.get("/runs").json_at("runs.1")
  })
}

// ## Canceling

test "an engineer cancels their own request, and an operator cancels anyone's" {
  with_crew(crew => {
    (first, second) = (crew.request([]), crew.request([]))
    compared = crew.request([], [100], first)
    for other in [hire(crew.admin, "ed", "engineer"), crew.mechanic] {
      expect refusal(cancel(other, first)) == "403 wrong_role"
    }

    expect cancel(crew.engineer, first).text_at("status") == "canceled"
    expect refusal(cancel(crew.engineer, first)) == "409 ended"
    expect cancel(crew.operator, second).status() == 200
    expect refusal(crew.try_request([], [100], first)) == "409 comparison_canceled"

    expect crew.run_next() == compared
    expect crew.show(compared).text_at("comparison.status") == "canceled"
    expect refusal(cancel(crew.operator, compared)) == "409 ended"
  })
}

test "after a changeover is canceled, the next one starts from the half-stripped car" {
  with_crew(crew => {
    crew.fit_all(["floor-a", "bumper"])
    run = crew.request(["floor-b", "bumper"])
    _ = crew.next()
    _ = crew.step("remove", "bumper")
    expect cancel(crew.engineer, run).status() == 200
    _ = crew.request(["floor-a", "bumper"])
    expect steps_in(crew.next()) == ["fit bumper"]
  })
}

test "only an operator cancels a released run" {
  with_crew(crew => {
    _ = crew.request([])
    run = crew.prepare_next()
    expect refusal(cancel(crew.engineer, run)) == "403 wrong_role"
    expect cancel(crew.operator, run).status() == 200
    expect refusal(crew.record(run)) == "409 not_released"
  })
}

test "when readings race with a cancellation, the run ends in just one way" {
  with_crew(crew => {
    _ = crew.request([])
    run = crew.prepare_next()
    statuses = simulate(only: [], () => tasks.map_index(2, i => {
      (if i == 0 { crew.record(run) } else { cancel(crew.operator, run) }).status()
    }))

    expect statuses.sorted() == [200, 409]
    expect crew.show(run).text_at("status")
      == if statuses[0] == 200 { "measured" } else { "canceled" }
  })
}
