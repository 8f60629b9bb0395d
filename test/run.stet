// Runs the built server at the largest sizes that it accepts, on real sockets and files. A full
// catalog takes too long for the gate, and is left to slow/full_catalog.sh.
import exec
import json { Json }
import settings
import tasks
import unix
import web

data Login is Json { name: Text, password: Text }
data LoggedIn is Json { token: Text }
data NewPerson is Json { name: Text, password: Text, roles: List<Text> }
data Design is Json { slot: Text, covers: List<Text>, fit_minutes: Int, remove_minutes: Int }

data NewRun is Json {
  parts: List<Text>,
  wind_kph: Int?,
  sweep_kph: List<Int>?,
  note: Text,
  compare_to: Text?,
}

data NextRun is Json { run: Text }
data Step is Json { action: Text, part: Text }
data NewReadings is Json { wind_kph: Int?, readings: Map<Text, Int> }
data Created is Json { id: Text }
data Tunnel is Json { car: List<Text>, run: Created?, steps: List<Step> }

const password = "a long password"
const max_parts = 200
const max_covers = 20
const max_waiting = 500
const max_channels = 500
const max_speeds = 20
const max_catalog = 100_000

// Starts the server, and waits until it says that it's ready.
fn start() -> exec.Child {
  program = settings.program("PROGRAM") else panic("PROGRAM isn't set")
  options = exec.Start {
    output: :pipe,
    error: :inherit,
    overrides: exec.any_environment(),
    settings: [
      exec.EnvVar { name: "ADMIN_NAME", value: "admin" },
      exec.EnvVar { name: "ADMIN_PASSWORD", value: password },
    ],
  }

  :started(server) = exec.start(program, options) else panic("the server didn't start")
  if Exec.stream(server, :output)?.next() is none { panic("the server didn't start") }
  server
}

fn log_in(name: Str) -> web.Client {
  url = settings.url("URL") else panic("URL isn't set")
  var api = web.Client { site: web.site(url) }
  token = api.post_json<LoggedIn>("/login", json.encode(Login { name, password })).token
  api.auth = web.bearer_from_secret(copy token, url)
  api
}

// Names are as long as they can be, and differ only at the end.
fn long_name(ending: Str) -> Text { ending.pad_start(64, 'x') }

fn part_name(slot: Int, variant: Int) -> Text { long_name("{slot}-{variant}") }

// Each part covers as many of the slots before its own as it can.
fn design_in(slot: Int, fit_minutes: Int = 10_000) -> Design {
  Design {
    slot: long_name("{slot}"),
    covers: List.filled_by(min(slot, max_covers), back => long_name("{slot - back - 1}")),
    fit_minutes,
    remove_minutes: 10_000,
  }
}

fn put_part(api: web.Client, name: Str, design: Design) {
  _ = api.request("/parts/{name}", web.Request { method: "PUT", body: :json(json.encode(design)) })
}

fn describe_part(api: web.Client, slot: Int, variant: Int, fit_minutes: Int = 10_000) {
  put_part(api, part_name(slot, variant), design_in(slot, fit_minutes))
}

// Fills the catalog with parts that cover both the car's outermost slot and a spare one. Then an
// engineer moves a requested part from the one to the other, so that each cover has to be checked.
fn move_under_every_cover(mechanic: web.Client, engineer: web.Client) {
  spare = long_name("spare")
  put_part(mechanic, spare, Design { ..design_in(0), slot: spare })
  var cover = design_in(max_parts)
  cover.covers[max_covers - 1] = spare
  put_part(mechanic, part_name(max_parts, 0), cover)

  catalog_size = settings.int("CATALOG_SIZE", 1_000, max_catalog) else 1_000
  (senders, room) = (16, catalog_size - 2 * max_parts - 2)
  _ = timed("fill the catalog", () => tasks.map_index(senders, first => {
    for n in first..room by senders { put_part(engineer, part_name(max_parts, n + 1), cover) }
  }))

  moved = Design { ..design_in(max_parts - 1), slot: spare }
  timed(
    "move a part under every cover",
    () => put_part(engineer, part_name(max_parts - 1, 1), moved),
  )
}

fn new_run(variant: Int, compare_to: Text?) -> Text {
  parts = List.filled_by(max_parts, slot => part_name(slot, variant)).reversed()
  json.encode(NewRun {
    parts,
    wind_kph: 1_000,
    sweep_kph: none,
    note: "n".repeat(2_000),
    compare_to,
  })
}

fn expect_conflict(api: web.Client, path: Url, body: json.Whole) {
  status = api.send(path, web.Request { method: "POST", body: :json(body) }).status()
  if status != 409 { panic("a request over a limit wasn't refused") }
}

fn timed<T: Owned, E>(label: Str, work: fn() -> T fails E) -> T {
  began = Clock.monotonic()
  answer = work()
  Console.print("{label}: {Clock.monotonic() - began}")
  answer
}

// Takes the next run through its changeover to its readings, and returns its id.
fn run_next(api: web.Client, step_count: Int, reading: Int) -> Text {
  tunnel = timed("choose the next run", () => api.post_json<Tunnel>("/tunnel/next", "\{}"))
  id = tunnel.run?.id else panic("no run started")
  if tunnel.steps.size != step_count { panic("the changeover has the wrong number of steps") }
  timed("confirm {step_count} steps", () => {
    for step in tunnel.steps {
      _ = api.post_json<Tunnel>("/tunnel/steps", json.encode(step))
    }
  })

  _ = api.post_json<Tunnel>("/runs/{id}/release", "\{}")
  api.post_json<Created>("/runs/{id}/readings", new_readings(none, reading)).id
}

fn new_readings(wind_kph: Int?, reading: Int) -> Text {
  readings =
    Map.of_pairs(List.filled_by(max_channels, channel => (long_name("{channel}"), reading)))
  json.encode(NewReadings { wind_kph, readings })
}

// Requests the longest sweep of the car that's fitted, and measures it. Returns its id.
fn run_sweep(api: web.Client, compare_to: Text?, reading: Int) -> Text {
  speeds = List.filled_by(max_speeds, n => 1_000 - n)
  parts = List.filled_by(max_parts, slot => part_name(slot, 0))
  sweep = NewRun { parts, wind_kph: none, sweep_kph: speeds, note: "n".repeat(2_000), compare_to }
  id = api.post_json<Created>("/runs", json.encode(sweep)).id
  _ = api.post_json<Tunnel>("/tunnel/next", "\{}")
  _ = api.post_json<Tunnel>("/runs/{id}/release", "\{}")
  path: Url = "/runs/{id}/readings"
  timed("record all but one speed", () => {
    for speed in speeds[1..] {
      _ = api.post_json<Created>(path, new_readings(speed, reading))
    }
  })

  // The tunnel's view is now as large as it gets.
  _ = timed("hand a sweep back", () => api.request("/runs/{id}/release", web.Request {
    method: "DELETE",
  }))

  _ = api.post_json<Tunnel>("/runs/{id}/release", "\{}")
  timed(
    "record the last speed",
    () => api.post_json<Created>(path, new_readings(speeds[0], reading)).id,
  )
}

fn main() {
  var server = start()
  admin = log_in("admin")
  for person in [
    NewPerson { name: "ann", password, roles: ["engineer", "mechanic", "operator"] },
    NewPerson { name: "eve", password, roles: ["engineer"] },
  ] {
    _ = admin.post_json<Created>("/crew", json.encode(person))
  }

  api = log_in("ann")
  for slot in 0..max_parts {
    for variant in 0..2 { describe_part(api, slot, variant) }
  }

  baseline = api.post_json<Created>("/runs", new_run(0, none)).id
  _ = run_next(api, max_parts, -1_000_000_000)

  first_sweep = run_sweep(api, none, -1_000_000_000)
  compared_sweep = run_sweep(api, first_sweep, 1_000_000_000)
  page = timed("list sweeps", () => api.get_json<json.RawJson>("/runs?limit=200"))
  if json.parse(page.text()).at("next").opt_text() is none {
    panic("a page of sweeps has no bound")
  }

  // Neither the car nor the queue takes more than its limit.
  describe_part(api, max_parts, 0)
  expect_conflict(api, "/tunnel/steps", json.encode(Step {
    action: "fit",
    part: part_name(max_parts, 0),
  }))

  request = new_run(1, baseline)
  newest = timed("fill the queue", () => {
    for _ in 1..max_waiting { _ = api.post_json<Created>("/runs", request) }

    api.post_json<Created>("/runs", request).id
  })

  expect_conflict(api, "/runs", request)

  timed("correct a part that every request names", () => describe_part(api, 0, 1, 9_999))
  move_under_every_cover(api, log_in("eve"))
  _ = timed("list runs", () => api.get("/runs?limit=200"))
  _ = timed("list parts", () => api.get("/parts?limit=200"))
  _ = timed("show the queue", () => api.get("/queue"))
  compared = run_next(api, 2 * max_parts, 1_000_000_000)

  naming = json.encode(NextRun { run: newest })
  named = timed("name the newest run", () => api.post_json<Tunnel>("/tunnel/next", naming))
  if named.run?.id != newest { panic("the named run didn't start") }

  _ = exec.stop(server, :kill, 0s)
  server = timed("restart", () => start())
  shown = json.parse(api.get_json<json.RawJson>("/runs/{compared}").text())
  if shown.at("comparison").at("difference").at(long_name("0")).float() != 2e9 {
    panic("the difference is wrong")
  }

  swept = json.parse(api.get_json<json.RawJson>("/runs/{compared_sweep}").text())
  for at in 0..max_speeds {
    if swept.at("points").item(at).at("difference").at(long_name("0")).float() != 2e9 {
      panic("a point's difference is wrong")
    }
  }

  if api.get_json<Tunnel>("/tunnel").car.size != max_parts { panic("the car is lost") }

  // On Windows, :term is a kill.
  stopped = exec.stop(server, :term, 10s)
  if stopped is not :exited(0) and Process.system() is not :windows {
    panic("the server didn't stop cleanly")
  }
}
