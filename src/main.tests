// These tests run the real server on a simulated network, disk and clock.
import json
import server/scenarios { Reply, TestClient, anonymous, as_user, kill, start }

with scenarios

const admin_settings: List<Text> = ["ADMIN_NAME=admin", "ADMIN_PASSWORD=admin password"]

fn with_server(scene: fn()) { scenarios.run(main, settings: admin_settings, scene) }

fn try_log_in(name: Str, password: Str) -> Reply {
  anonymous().post("/login", json.object().put("name", name).put("password", password).finish())
}

fn log_in(name: Str) -> TestClient {
  as_user(name).with_login(try_log_in(name, "{name} password"))
}

fn new_person(name: Str, roles: List<Text>) -> Text {
  json.object().put("name", name).put("password", "{name} password").put("roles", roles).finish()
}

// ## Accounts

test "only an admin adds people, and they outlast a crash" {
  with_server(() => {
    admin = log_in("admin")
    expect admin.post("/crew", new_person("eve", ["engineer"])).json_at("roles") == `["engineer"]`
    expect admin.post("/crew", new_person("eve", [])).status() == 409
    expect admin.post("/crew", new_person("max", ["pilot"])).status() == 400
    expect admin.post("/crew", new_person("max", ["mechanic", "mechanic"])).status() == 400

    kill()
    start([])
    expect log_in("eve").post("/crew", new_person("max", [])).status() == 403
    expect anonymous().post("/crew", new_person("max", [])).status() == 401
  })
}
