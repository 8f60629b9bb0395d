// A scene is a test that runs the real server on a simulated network, disk and clock. These are
// about starting it, and scenes/ has a file for each other subject.
import io
import server/scenarios { anonymous, kill, start }
import ./scenes/helpers { fields_of, hire, log_in }

with scenarios

// Starts a new server, whose only account is the admin's, and runs a scene on it.
pub fn with_server(pass_limit: Int? = none, scene: fn()) {
  var variables: List<Text> = ["ADMIN_NAME=admin", "ADMIN_PASSWORD=admin password"]
  if pass_limit is some(limit) { variables.push("PASS_LIMIT={limit}") }
  scenarios.run(main, settings: variables, scene)
}

// ## Starting up

test "anyone can ask whether the service is up" {
  with_server(() => {
    health = anonymous().get("/healthz")
    expect health.status() == 200 and health.body == "ok"
  })
}

test "a bad PASS_LIMIT stops the service before it makes a data folder" {
  setting = "PASS_LIMIT={each("-1", "three")}"
  scenarios.run(main, autostart: false, settings: ["DATA=fresh", setting], () => {
    ended = scenarios.run_command("")
    expect ended.exit_code == 2
    expect ended.stderr.contains("PASS_LIMIT has to be an integer from 0 to 1000000")
    expect not io.list_names(".").has("fresh")

    start(["PASS_LIMIT=3"])
    expect io.list_names(".").has("fresh")
  })
}

// ## Older data

// The last build without sweeps wrote these files. Ann has made five requests.
const before_sweeps: [(Str, [u8])] = embed "before_sweeps/"

test "a run that was saved before there were sweeps is shown as one point" {
  // A scene hashes passwords its own way, so it needs new accounts.
  variables = ["DATA=.", "ADMIN_NAME=ada", "ADMIN_PASSWORD=ada password"]
  scenarios.run(main, settings: variables, files: before_sweeps, () => {
    olga = hire(log_in("ada"), "olga", "operator")
    listed = olga.get("/runs")
    expect List.filled_by(5, at => listed.text_at("runs.{at}.status"))
      == ["queued", "released", "canceled", "measured", "measured"]
    for at, speed in ["180.0", "140.0", "120.0"] {
      expect listed.json_at("runs.{at}.wind_kph") == speed
      expect listed.json_at("runs.{at}.points") == "[\{\"wind_kph\":{speed}}]"
    }

    slower = olga.get("/runs/{listed.text_at("runs.3.id")}")
    expect slower.text_at("engineer") == "ann" and slower.text_at("note") == "slower"
    expect slower.json_at("readings") == `{"drag":150.500000,"lift":2.000000}`
    expect slower.json_at("comparison.difference") == `{"drag":-149.500000}`
    expect slower.text_at("ended_at") == "2027-01-07T19:16:54.727Z"
    expect slower.int_at("points.size") == 1 and slower.json_at("points.0.wind_kph") == "100.5"
    expect slower.json_at("points.0.readings") == slower.json_at("readings")
    expect slower.text_at("points.0.measured_at") == slower.text_at("ended_at")
    expect fields_of(slower.json_at("points.0")) == "wind_kph readings measured_at"

    // The released run goes on, and is compared with one of the old ones.
    run = listed.text_at("runs.1.id")
    expect olga.post("/runs/{run}/readings", `{"readings":{"drag":290}}`).status() == 200
    kill()
    start([])
    expect olga.get("/runs/{run}").json_at("comparison.difference") == `{"drag":-10.000000}`
    expect olga.get("/runs/{run}").json_at("points.0.difference") == `{"drag":-10.000000}`
    expect olga.get("/runs").json_at("runs.3") == listed.json_at("runs.3")
  })
}
