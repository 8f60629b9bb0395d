// What the log shows of each write, and the secrets that it never shows.
import json
import server/scenarios { anonymous, as_user, wait }
import ../main { with_server }
import ./helpers {
  account_id, cancel, car_a, Crew, hire, log_in, password_change, refusal, token_of, try_log_in,
  use_every_write, was_logged_together, with_car_a, with_crew, Write,
}

with scenarios

// ## Who sent what

test "the log shows who sent each write, and the run or account in its address" {
  with_server(() => {
    admin = log_in("admin")
    use_every_write(admin, write => {
      since = scenarios.checkpoint()
      reply = write.send()
      if write.route != "POST /login" {
        expect was_logged_together(since, [account_id(admin, write.sender.name), write.id])
      }

      reply
    })
  })
}

test "a write that's refused is logged with its sender and its run, and then with its status" {
  with_crew(crew => {
    ed = hire(crew.admin, "ed", "engineer")
    run = crew.request(car_a)
    since = scenarios.checkpoint()
    expect refusal(cancel(ed, run)) == "403 wrong_role"
    wait(1m)

    lines = since.log_lines()
    at = lines.find_where(line => line.contains("target: attempt ")) else panic("it's logged")
    expect lines[at].contains("caller {account_id(crew.admin, "ed")} on {run}")
    attempt = lines[at].cut_text("attempt ").1?.words().first() else panic("it has a number")
    expect lines[at + 1..].any(line => line.words().has(attempt) and line.words().has("403"))
  })
}

// ## Secrets

test "no password or token reaches the log, from a call that's accepted or refused" {
  with_server(() => {
    (first, wrong, second) = ("first marked phrase", "wrong marked phrase", "second marked phrase")
    admin_login = try_log_in("admin", "admin password")
    admin = as_user("admin").with_login(admin_login)
    person =
      json.object().put("name", "ida").put("password", first).put("roles", ["engineer"]).finish()
    id = admin.post("/crew", person).text_at("id")
    expect try_log_in("ida", wrong).status() == 401
    login = try_log_in("ida", first)
    ida = as_user("ida").with_login(login)

    // Refusals are what's most often logged. The last has a password typed in place of a name.
    expect admin.post("/crew", person).status() == 409
    expect admin.post("/crew", person.replace("engineer", "pilot")).status() == 400
    expect admin.post("/crew", person.replace(first, "mark3d")).status() == 400
    expect ida.post("/crew", person).status() == 403
    expect ida.post("/password", password_change(wrong, second)).status() == 403
    expect try_log_in(first, "ida").status() == 401

    changed = ida.post("/password", password_change(first, second))
    renewed = as_user("ida").with_login(changed)
    expect ida.get("/tunnel").status() == 401
    expect renewed.post("/logout", "").status() == 204
    expect renewed.get("/tunnel").status() == 401
    wait(1m)

    admin_token = admin_login.text_at("token")
    (first_token, second_token) = (login.text_at("token"), changed.text_at("token"))
    marked: List<(Str, Str)> = [
      ("the admin's password", "admin password"),
      ("the admin's token", admin_token),
      ("Ida's first password", first),
      ("a wrong password", wrong),
      ("a short password", "mark3d"),
      ("Ida's second password", second),
      ("Ida's first token", first_token),
      ("Ida's second token", second_token),
      ("Ida's id", id),  // This is meant to be logged, and shows that the search works.
    ]

    since_startup = scenarios.Checkpoint {}
    since_startup.check_places_reached(marked, """
      the admin's password: nowhere
      the admin's token: nowhere
      Ida's first password: nowhere
      a wrong password: nowhere
      a short password: nowhere
      Ida's second password: nowhere
      Ida's first token: nowhere
      Ida's second token: nowhere
      Ida's id: the log
      """)
  })
}

test "a token or a password that's sent in place of an id gets 404, and isn't logged" {
  with_car_a(Crew { admin, engineer, mechanic, operator } => {
    change = password_change("eve password", "eve long password")
    eve = as_user("eve").with_login(engineer.post("/password", change))

    since = scenarios.checkpoint()
    expect admin.put("/crew/{token_of(admin)}/roles", `{"roles":["operator"]}`).status() == 404
    expect admin.delete("/crew/{token_of(admin)}").status() == 404
    expect cancel(eve, token_of(eve)).status() == 404
    expect mechanic.post("/runs/{token_of(mechanic)}/release", "").status() == 404
    expect operator.delete("/runs/{token_of(operator)}/release").status() == 404
    readings = `{"readings":{"drag_n":300}}`
    expect operator.post("/runs/{token_of(operator)}/readings", readings).status() == 404
    expect admin.delete("/crew/eve%20long%20password").status() == 404
    wait(1m)

    for sender in [admin, eve, mechanic, operator] { expect not since.was_logged(token_of(sender)) }

    // Each word is looked for, since the log may escape what's between them.
    for word in ["eve", "long", "password"] { expect not since.was_logged(word) }
  })
}

// Sends a write with `secret` in each place where it might be put by mistake.
fn Write.misplace(self, secret: Str) {
  quoted = json.quote(secret)
  for body in [secret, "\{{quoted}:{quoted}}"] {
    expect Write { ..self, body }.send().status() == 400
  }

  if @route.contains(":id") {
    for id in [secret.percent_encode(), "{@id}{secret.percent_encode()}"] {
      expect Write { ..self, id }.send().status() == 404
      expect Write { ..self, id, sender: anonymous() }.send().status() == 401
      expect Write { ..self, id, body: `{` }.send().status() == 400
    }
  }
}

test "no write logs a secret that's in the wrong place, even one that looks like an id" {
  with_server(() => {
    admin = log_in("admin")

    // No way of escaping would change these digits, so they're what's looked for.
    digits = token_of(admin).last_bytes(32)
    secrets: List<Text> = [token_of(admin), digits, "m{digits}", "é \"{digits}\" ~"]
    use_every_write(admin, write => {
      for secret in secrets { write.misplace(secret) }

      write.send()
    })

    wait(1m)
    expect scenarios.Checkpoint {}.places_reached(digits).is_empty()
  })
}
