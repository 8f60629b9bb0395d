// Recording readings, and comparing one run with another.
import tasks
import server/scenarios { kill, start, wait }
import ./helpers {
  bad_input, cancel, car_a, car_b, Crew, fields_of, refusal, with_car_a, with_crew,
}

with scenarios

// ## One speed

test "the operator records a released run's readings once, which frees the tunnel" {
  with_crew(crew => {
    (run, other) = (crew.request(["floor-a"]), crew.request(["floor-b"]))
    expect refusal(crew.record(run)) == "409 not_released"
    expect crew.prepare_next() == run
    expect refusal(crew.record(other)) == "409 not_released"
    expect crew.mechanic.post("/runs/{run}/readings", `{"readings":{"cd":1}}`).status() == 403
    for bad in ["\{}", `{"Cd":1}`, `{"cd":0.1234567}`, `{"cd":1e10}`, `{"cd":1,"cd":2}`] {
      expect crew.record(run, readings: bad).status() == 400
    }

    expect crew.record(run, readings: `{"drag_n":312.5,"lift_n":-1.2e2}`).status() == 200
    expect refusal(crew.record(run)) == "409 not_released"
    shown = crew.show(run)
    expect shown.text_at("status") == "measured"
    expect shown.json_at("readings") == `{"drag_n":312.500000,"lift_n":-120.000000}`
    expect shown.int_at("points.size") == 1 and shown.json_at("points.0.wind_kph") == "140.0"
    expect shown.json_at("points.0.readings") == shown.json_at("readings")
    expect shown.text_at("points.0.measured_at") == shown.text_at("ended_at")
    expect crew.next().text_at("run.id") == other
  })
}

test "a single-speed run's readings may give its speed, and no other" {
  with_car_a(crew => {
    run = crew.request(car_a)
    crew.expect_start(run, 0)
    expect crew.speeds_left() == "[140.0]"
    expect bad_input(crew.record(run, kph: "140.1")) == "400 wind_kph"
    expect crew.record("unknown", kph: "120").status() == 404
    expect crew.record(run, kph: each("140", "140.0", "null")).text_at("status") == "measured"
    expect refusal(crew.record(run, kph: "140")) == "409 not_released"
  })
}

// ## Sweeps

// Measures a sweep of car A ahead of a single-speed run of car B, and returns their ids.
fn Crew.sweep_ahead_of_solo(self) -> (Text, Text) {
  solo = @request(car_b)
  base = @request(car_a, [100, 140, 180])
  expect @engineer.get("/queue").int_at("waiting.size") == 2
  @expect_start(base, 0)
  expect @speeds_left() == "[100.0,140.0,180.0]"
  expect @record(base, kph: "140").text_at("status") == "released"
  expect @speeds_left() == "[100.0,180.0]"
  expect refusal(@step("remove", "bumper")) == "409 released"
  expect refusal(@next()) == "409 tunnel_busy"

  // Readings that are refused.
  first_point = @show(base).json_at("points.1")
  expect bad_input(@record(base)) == "400 wind_kph"
  expect bad_input(@record(base, kph: "120")) == "400 wind_kph"
  expect refusal(@record(base, kph: "140.0", readings: `{"drag":999}`)) == "409 already_measured"
  expect @show(base).json_at("points.1.readings") == `{"drag":300.000000}`
  expect refusal(@engineer.post("/runs/{base}/readings", `{"wind_kph":120,"readings":{"drag":1}}`))
    == "403 wrong_role"

  // The car goes back to the mechanics.
  expect @operator.delete("/runs/{base}/release").json_at("speeds_left") == "[100.0,180.0]"
  expect @step("remove", "bumper").status() == 200
  for speed in ["100", "120", "140", "null"] {
    expect refusal(@record(base, kph: speed)) == "409 not_released"
  }

  expect refusal(@release(base)) == "409 parts_differ"
  kill()
  start([])
  expect @show(base).text_at("status") == "changeover"
  expect @show(base).json_at("points.1") == first_point

  @fit_all(["bumper"])
  expect @release(base).status() == 200
  expect @record(base, kph: "180", readings: `{"drag":500}`).text_at("status") == "released"
  expect bad_input(@record(base)) == "400 wind_kph"
  wait(1m)
  measured = @record(base, kph: "100", readings: `{"drag":150,"lift":20}`)
  expect measured.text_at("status") == "measured"
  expect fields_of(measured.body) == "id status engineer requested_at parts note ended_at points"
  expect measured.json_at("points.0.wind_kph") == "100.0"
  expect measured.json_at("points.0.readings") == `{"drag":150.000000,"lift":20.000000}`
  expect measured.text_at("points.0.measured_at") == measured.text_at("ended_at")
  expect measured.json_at("points.1") == first_point
  expect measured.json_at("points.2.wind_kph") == "180.0"
  expect measured.json_at("points.2.readings") == `{"drag":500.000000}`
  expect measured.text_at("points.2.measured_at") < measured.text_at("ended_at")

  expect @operator.get("/tunnel").json_at("run") == "null" and @speeds_left() == "[]"
  expect @engineer.get("/queue").int_at("waiting.0.times_passed") == 1
  (base, solo)
}

test "a sweep is measured a speed at a time, through a hand-back and a restart, as one pass" {
  with_car_a(pass_limit: 1, crew => _ = crew.sweep_ahead_of_solo())
}

test "a sweep that's canceled keeps its readings, and its engineer has to wait for a hand-back" {
  with_car_a(crew => {
    run = crew.request(car_a, [100, 140])
    crew.expect_start(run, 0)
    points = crew.record(run, kph: "140").json_at("points")
    expect refusal(cancel(crew.engineer, run)) == "403 wrong_role"

    is_handed_back = each(false, true)
    if is_handed_back { _ = crew.operator.delete("/runs/{run}/release") }
    canceled = cancel(if is_handed_back { crew.engineer } else { crew.operator }, run)
    expect canceled.text_at("status") == "canceled" and canceled.json_at("points") == points
    expect refusal(crew.record(run, kph: "100")) == "409 not_released"
    expect crew.speeds_left() == "[]"
  })
}

test "when operators record at once, each speed keeps the readings that were accepted" {
  with_car_a(crew => {
    run = crew.request(car_a, [100, 140])
    crew.expect_start(run, 0)
    speeds = ["100", "100", "140", "140"]
    statuses = simulate(only: [], () => tasks.map_index(4, i => {
      crew.record(run, kph: speeds[i], readings: "\{\"drag\":{i}}").status()
    }))

    shown = crew.show(run)
    expect shown.text_at("status") == "measured"
    for point in 0..2 {
      expect statuses[2 * point..2 * point + 2].sorted() == [200, 409]
      accepted = if statuses[2 * point] == 200 { 2 * point } else { 2 * point + 1 }
      expect shown.json_at("points.{point}.readings.drag") == "{accepted}.000000"
    }
  })
}

// ## Comparisons

test "the difference appears once both runs are measured, even if the baseline goes second" {
  with_crew(crew => {
    baseline = crew.request(["floor-a"])
    run = crew.request(["wing-a"], [100], baseline)
    expect crew.run_next(`{"drag_n":295.1,"lift_n":-40}`) == run
    early = crew.show(run)
    expect early.text_at("comparison.status") == "queued" and not early.contains("difference")

    expect crew.run_next(`{"drag_n":300.3,"yaw_nm":2}`) == baseline
    shown = crew.show(run)
    expect shown.json_at("comparison.difference") == `{"drag_n":-5.200000}`
    expect shown.text_at("comparison.run") == baseline
    expect shown.json_at("comparison.wind_kph") == "140.0"
    expect not crew.show(baseline).contains("comparison")

    expect crew.try_request([], [100], "unknown").text_at("field") == "compare_to"
  })
}

test "a run is compared with a sweep at the speeds that they share, even if it was cut short" {
  with_car_a(pass_limit: 1, crew => {
    (base, solo) = crew.sweep_ahead_of_solo()
    expect refusal(crew.try_request(car_b, [110, 120], base)) == "409 no_shared_speed"
    expect refusal(crew.try_request(car_b, [120], base)) == "409 no_shared_speed"

    requested = crew.try_request(car_b, [180, 120, 100], base)
    expect requested.status() == 201
    trial = requested.text_at("id")
    crew.expect_start(solo, 20)
    expect bad_input(crew.record(solo, kph: "100")) == "400 wind_kph"
    single = crew.record(solo, readings: `{"drag":290}`)
    expect single.status() == 200 and single.text_at("status") == "measured"
    expect single.json_at("readings") == `{"drag":290.000000}` and single.int_at("points.size") == 1
    expect single.json_at("points.0.readings") == `{"drag":290.000000}`

    // A sweep that's cut short.
    crew.expect_start(trial, 0)
    expect crew.record(trial, kph: "100", readings: `{"drag":148.5,"side":3}`)
        .json_at("points.2.difference")
      == `{"drag":-1.500000}`
    points = crew.record(trial, kph: "120", readings: `{"drag":210}`).json_at("points")
    canceled = cancel(crew.operator, trial)
    expect canceled.text_at("status") == "canceled" and canceled.json_at("points") == points
    expect canceled.json_at("points.0") == `{"wind_kph":180.0}`
    expect fields_of(canceled.json_at("points.1")) == "wind_kph readings measured_at"
    expect canceled.json_at("points.1.readings") == `{"drag":210.000000}`
    expect canceled.json_at("points.2.readings") == `{"drag":148.500000,"side":3.000000}`
    expect fields_of(canceled.json_at("comparison")) == "run status"

    // A single-speed run that names it.
    expect refusal(crew.try_request(car_b, [180], trial)) == "409 no_shared_speed"
    repeat = crew.request(car_b, [120], trial)
    crew.expect_start(repeat, 0)
    repeated = crew.record(repeat, readings: `{"drag":211}`)
    expect repeated.json_at("points.0.difference") == `{"drag":1.000000}`
    expect repeated.json_at("comparison.difference") == `{"drag":1.000000}`
    expect repeated.text_at("comparison.status") == "canceled"
    expect fields_of(repeated.json_at("comparison")) == "run status difference"

    // Two single-speed runs, at different speeds.
    slower = crew.request(car_b, [100], solo)
    crew.expect_start(slower, 0)
    compared = crew.record(slower, readings: `{"drag":149}`)
    expect compared.json_at("comparison.wind_kph") == "140.0"
    expect compared.json_at("comparison.difference") == `{"drag":-141.000000}`
    expect fields_of(compared.json_at("points.0")) == "wind_kph readings measured_at"
  })
}

test "a point's difference appears as soon as a named run that goes second reaches its speed" {
  with_car_a(pass_limit: 1, crew => {
    is_sweep = each(false, true)
    speeds: List<Int> = if is_sweep { [140, 100] } else { [140] }
    base = crew.request(car_b, speeds)
    trial = crew.request(car_a, [100, 140], base)
    crew.expect_start(trial, 0)
    for speed in ["100", "140"] {
      expect not crew.record(trial, kph: speed).contains("difference")
    }

    crew.expect_start(base, 20)
    _ = crew.record(base, kph: "140", readings: `{"drag":280}`)
    shown = crew.show(trial)
    expect fields_of(shown.json_at("points.0")) == "wind_kph readings measured_at"
    expect shown.json_at("points.1.difference") == `{"drag":20.000000}`
    expect fields_of(shown.json_at("comparison"))
      == if is_sweep { "run status" } else { "run status wind_kph" }
  })
}

test "having no shared speed is the last reason to refuse a request" {
  set_time_limit(2m)
  with_car_a(crew => {
    base = crew.request(car_a, [100, 140])
    unmeasured = crew.request(car_a, [100, 140])
    _ = cancel(crew.engineer, unmeasured)
    apart: List<Int> = [110, 120]
    expect refusal(crew.try_request(car_a, apart, unmeasured)) == "409 comparison_canceled"
    expect refusal(crew.try_request(car_a + car_b, apart, base)) == "409 unbuildable"
    expect refusal(crew.try_request(car_a, apart, crew.request(car_a))) == "409 no_shared_speed"

    for _ in 2..500 { _ = crew.request([]) }
    expect refusal(crew.try_request(car_a, apart, base)) == "409 queue_full"
  })
}
