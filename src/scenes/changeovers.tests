// The mechanics' steps, and releasing the car to the operator.
import tasks
import server/scenarios
import ./helpers { refusal, steps_in, with_crew }

with scenarios

// ## Steps

test "a covered part stays on until its cover is off" {
  with_crew(crew => {
    crew.fit_all(["floor-a", "bumper"])
    covered = crew.step("remove", "floor-a")
    expect refusal(covered) == "409 covered"
    expect covered.text_at("message") == "bumper covers that slot, and has to come off first."
    expect crew.operator.get("/tunnel").json_at("car") == `["bumper","floor-a"]`

    expect crew.step("remove", "bumper").status() == 200
    expect crew.step("remove", "floor-a").json_at("car") == "[]"
  })
}

test "an impossible step is refused, as is one from anybody but a mechanic" {
  with_crew(crew => {
    crew.fit_all(["bumper", "wing-a"])
    expect refusal(crew.step("fit", "floor-a")) == "409 covered"
    expect refusal(crew.step("fit", "wing-a")) == "409 slot_taken"
    expect refusal(crew.step("fit", "wing-b")) == "409 slot_taken"
    expect refusal(crew.step("remove", "wing-b")) == "409 not_fitted"
    expect crew.step("fit", "anchor").text_at("field") == "part"
    for other in [crew.admin, crew.engineer, crew.operator] {
      expect other.post("/tunnel/steps", `{"action":"remove","part":"wing-a"}`).status() == 403
    }
  })
}

test "the steps follow the car, even after a mechanic fits the wrong part" {
  with_crew(crew => {
    crew.fit_all(["floor-a", "bumper"])
    _ = crew.request(["bumper", "floor-b"])
    expect steps_in(crew.next()) == ["remove bumper", "remove floor-a", "fit floor-b", "fit bumper"]
    expect steps_in(crew.step("remove", "bumper"))
      == ["remove floor-a", "fit floor-b", "fit bumper"]
    expect steps_in(crew.step("fit", "splitter"))
      == ["remove splitter", "remove floor-a", "fit floor-b", "fit bumper"]
  })
}

test "when two mechanics fill one slot at once, only one succeeds" {
  with_crew(crew => {
    wings = ["wing-a", "wing-b"]
    statuses =
      simulate(only: [], () => tasks.map_index(2, i => crew.step("fit", wings[i]).status()))
    expect statuses.sorted() == [200, 409]
  })
}

// ## Releases

test "a run isn't released with a part missing, wrong or left over" {
  with_crew(crew => {
    (run, other) = (crew.request(["floor-a"]), crew.request(["floor-a"]))
    _ = crew.next()
    expect refusal(crew.release(run)) == "409 parts_differ"
    crew.fit_all(["floor-b"])
    expect refusal(crew.release(run)) == "409 parts_differ"
    _ = crew.step("remove", "floor-b")
    crew.fit_all(["floor-a", "wing-a"])
    expect refusal(crew.release(run)) == "409 parts_differ"

    expect crew.step("remove", "wing-a").text_at("run.status") == "changeover"
    expect refusal(crew.release(other)) == "409 not_current"
    expect refusal(crew.operator.post("/runs/{run}/release", "")) == "403 wrong_role"
    expect crew.release(run).text_at("run.status") == "released"
  })
}

test "a released car stays as it is until the operator hands it back" {
  with_crew(crew => {
    run = crew.request([])
    _ = crew.next()
    expect refusal(crew.operator.delete("/runs/{run}/release")) == "409 not_released"
    _ = crew.release(run)
    expect refusal(crew.step("fit", "wing-a")) == "409 released"
    expect refusal(crew.mechanic.delete("/runs/{run}/release")) == "403 wrong_role"

    expect crew.operator.delete("/runs/{run}/release").text_at("run.status") == "changeover"
    expect steps_in(crew.step("fit", "wing-a")) == ["remove wing-a"]
  })
}

test "when a release races with a step, only one succeeds" {
  with_crew(crew => {
    run = crew.request([])
    _ = crew.next()
    statuses = simulate(only: [], () => tasks.map_index(2, i => {
      (if i == 0 { crew.release(run) } else { crew.step("fit", "wing-a") }).status()
    }))

    expect statuses.sorted() == [200, 409]
  })
}
