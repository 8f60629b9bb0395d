// Accounts, admins and roles.
import server/scenarios { anonymous, as_user, kill, start }
import ../main { with_server }
import ./helpers {
  cancel, hire, log_in, new_person, new_run, password_change, refusal, try_log_in, with_crew,
}

with scenarios

test "only an admin adds people, and they outlast a crash" {
  with_server(() => {
    admin = log_in("admin")
    expect admin.post("/crew", new_person("eve", ["engineer"])).json_at("roles") == `["engineer"]`
    expect admin.post("/crew", new_person("eve", [])).status() == 409
    expect admin.post("/crew", new_person("max", ["pilot"])).status() == 400
    expect admin.post("/crew", new_person("max", ["mechanic", "mechanic"])).status() == 400

    kill()
    start([])
    expect log_in("eve").post("/crew", new_person("max", [])).status() == 403
    expect anonymous().post("/crew", new_person("max", [])).status() == 401
  })
}

test "an admin changes someone's roles, and removes them" {
  with_server(() => {
    admin = log_in("admin")
    id = admin.post("/crew", new_person("eve", ["engineer"])).text_at("id")
    eve = log_in("eve")
    expect eve.put("/crew/{id}/roles", `{"roles":["operator"]}`).status() == 403
    expect admin.put("/crew/{id}/roles", `{"roles":["mechanic"]}`).status() == 200
    expect admin.put("/crew/nobody/roles", `{"roles":[]}`).status() == 404
    people = admin.get("/crew")
    expect people.json_at("people.1.roles") == `["mechanic"]`

    expect admin.delete("/crew/{people.text_at("people.0.id")}").text_at("error") == "own_account"
    expect admin.delete("/crew/{id}").status() == 204
    expect admin.delete("/crew/{id}").status() == 404
    expect eve.post("/logout", "").status() == 401
  })
}

fn restart_with_admin(name: Str) {
  kill()
  start(["ADMIN_NAME={name}", "ADMIN_PASSWORD={name} password"])
}

test "an admin who has left is removed by the one who replaces them" {
  with_server(() => {
    leaver = log_in("admin")
    id = leaver.get("/crew").text_at("people.0.id")
    restart_with_admin("ada")
    expect log_in("ada").delete("/crew/{id}").status() == 204

    // The same settings are fine next time, and the old ones don't bring the leaver back.
    since = scenarios.checkpoint()
    restart_with_admin("ada")
    expect not since.was_logged("no working admin")
    restart_with_admin("admin")
    expect since.was_logged("no working admin")
    expect leaver.post("/crew", new_person("mole", ["mechanic"])).status() == 401
    expect try_log_in("admin", "admin password").status() == 401
  })
}

type AdminName = admin | ada | bob | cyd
type Restarts = List<AdminName> where it.size <= 5

test "whatever the restarts, the newest admin can remove everyone, and nobody can remove them" (
  restarts: Restarts,
) {
  with_server(() => {
    _ = hire(log_in("admin"), "eve", "engineer")
    var admins: List<AdminName> = [:admin]
    for admin in restarts {
      restart_with_admin(admin.name)
      admins.push_unique(admin)
    }

    // Accounts are listed in the order that they were made.
    newest = log_in(admins[admins.size - 1].name)
    people = newest.get("/crew")
    expect people.int_at("people.size") == admins.size + 1
    ids = List.filled_by(admins.size + 1, at => people.text_at("people.{at}.id"))
    newest_id = ids[if admins.size == 1 { 0 } else { admins.size }]
    for earlier in admins[..admins.size - 1] {
      expect log_in(earlier.name).delete("/crew/{newest_id}").status() == 403
    }

    for id in ids {
      expect newest.delete("/crew/{id}").status() == if id == newest_id { 409 } else { 204 }
    }
  })
}

test "a change of roles counts at once, in a session that's already open" {
  with_crew(crew => {
    id = crew.admin.post("/crew", new_person("ann", ["engineer"])).text_at("id")
    ann = log_in("ann")
    run = ann.post("/runs", new_run([])).text_at("id")
    expect refusal(ann.post("/tunnel/next", "")) == "403 wrong_role"

    expect crew.admin.put("/crew/{id}/roles", `{"roles":["operator"]}`).status() == 200
    expect refusal(ann.post("/runs", new_run([]))) == "403 wrong_role"
    expect ann.post("/tunnel/next", "").text_at("run.id") == run

    expect crew.admin.put("/crew/{id}/roles", `{"roles":["mechanic","operator"]}`).status() == 200
    expect ann.post("/runs/{run}/release", "").status() == 200
    expect ann.delete("/runs/{run}/release").status() == 200

    expect crew.admin.put("/crew/{id}/roles", `{"roles":[]}`).status() == 200
    expect refusal(cancel(ann, run)) == "403 wrong_role"
  })
}

test "a removed engineer's runs stay, and don't pass to a new account with their name" {
  with_crew(crew => {
    id = crew.admin.post("/crew", new_person("ed", ["engineer"])).text_at("id")
    run = log_in("ed").post("/runs", new_run([])).text_at("id")
    expect crew.admin.delete("/crew/{id}").status() == 204
    shown = crew.mechanic.get("/runs/{run}")
    expect shown.text_at("engineer") == "ed" and shown.text_at("status") == "queued"

    ed = hire(crew.admin, "ed", "engineer")
    expect ed.get("/runs?mine=true").int_at("runs.size") == 0
    expect refusal(cancel(ed, run)) == "403 wrong_role"
    expect cancel(crew.operator, run).status() == 200
  })
}

test "people change their own password, and log out" {
  with_server(() => {
    change = password_change("admin password", "a better password")
    expect log_in("admin").post("/password", change).status() == 200
    expect try_log_in("admin", "admin password").status() == 401

    admin = as_user("admin").with_login(try_log_in("admin", "a better password"))
    expect admin.post("/logout", "").status() == 204
    expect admin.get("/crew").status() == 401
  })
}
