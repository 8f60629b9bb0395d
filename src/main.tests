// These tests run the real server on a simulated network, disk and clock.
import json
import server/scenarios { Reply, TestClient, anonymous, as_user, kill, start }

with scenarios

const admin_settings: List<Text> = ["ADMIN_NAME=admin", "ADMIN_PASSWORD=admin password"]

fn with_server(scene: fn()) { scenarios.run(main, settings: admin_settings, scene) }

fn try_log_in(name: Str, password: Str) -> Reply {
  anonymous().post("/login", json.object().put("name", name).put("password", password).finish())
}

fn log_in(name: Str) -> TestClient {
  as_user(name).with_login(try_log_in(name, "{name} password"))
}

fn new_person(name: Str, roles: List<Text>) -> Text {
  json.object().put("name", name).put("password", "{name} password").put("roles", roles).finish()
}

// ## Accounts

test "only an admin adds people, and they outlast a crash" {
  with_server(() => {
    admin = log_in("admin")
    expect admin.post("/crew", new_person("eve", ["engineer"])).json_at("roles") == `["engineer"]`
    expect admin.post("/crew", new_person("eve", [])).status() == 409
    expect admin.post("/crew", new_person("max", ["pilot"])).status() == 400
    expect admin.post("/crew", new_person("max", ["mechanic", "mechanic"])).status() == 400

    kill()
    start([])
    expect log_in("eve").post("/crew", new_person("max", [])).status() == 403
    expect anonymous().post("/crew", new_person("max", [])).status() == 401
  })
}

test "an admin changes someone's roles, and removes them" {
  with_server(() => {
    admin = log_in("admin")
    id = admin.post("/crew", new_person("eve", ["engineer"])).text_at("id")
    eve = log_in("eve")
    expect eve.put("/crew/{id}/roles", `{"roles":["operator"]}`).status() == 403
    expect admin.put("/crew/{id}/roles", `{"roles":["mechanic"]}`).status() == 200
    expect admin.put("/crew/nobody/roles", `{"roles":[]}`).status() == 404
    people = admin.get("/crew")
    expect people.json_at("people.1.roles") == `["mechanic"]`

    expect admin.delete("/crew/{people.text_at("people.0.id")}").text_at("error") == "own_account"
    expect admin.delete("/crew/{id}").status() == 204
    expect admin.delete("/crew/{id}").status() == 404
    expect eve.post("/logout", "").status() == 401
  })
}

test "people change their own password, and log out" {
  with_server(() => {
    change = `{"old_password":"admin password","new_password":"a better password"}`
    expect log_in("admin").post("/password", change).status() == 200
    expect try_log_in("admin", "admin password").status() == 401

    admin = as_user("admin").with_login(try_log_in("admin", "a better password"))
    expect admin.post("/logout", "").status() == 204
    expect admin.get("/crew").status() == 401
  })
}
