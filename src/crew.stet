// Accounts and their roles. Nobody signs up by themselves: an admin adds each person.
import error
import json { Json }
import multipart
import settings
import url
import server/account
import server/http { Anyone, Created, NoLimit, Reply, Request, Response, SignedIn, Staff }
import server/members
import server/verbs { Verbs }
import ./state { admin_role, database, Role }
import ./writes

pub fn add_routes(edit router: http.Router<Text>) {
  writes.add(edit router, "POST /logout", log_out)
  router.read("GET /crew", list_people)
  writes.add(edit router, "PUT /crew/:id/roles", set_roles)
  writes.add(edit router, "DELETE /crew/:id", remove_person)

  // These hash a password, so they get a longer time limit.
  router.with(members.slow, group => {
    writes.add(edit group, "POST /login", log_in)
    writes.add(edit group, "POST /password", change_password)
    writes.add(edit group, "POST /crew", add_person)
  })
}

// Adds the admin in the settings, unless that name has been used before. An admin can only remove
// someone of a lower rank, so each outranks those before them.
pub fn add_admin() {
  accounts = database.members()
  highest = accounts.list().items.map(member => member.role).max() else 0

  // The library warns if that name is in use, and its rank is lower than the one it's given.
  is_added = settings.text("ADMIN_NAME") is some(name) and accounts.any_by_name(name) is not none
  rank = if is_added { admin_role } else { max(highest + 1, admin_role) }
  members.add_admin_from_env("ADMIN_NAME", "ADMIN_PASSWORD", database, rank)
}

// server/members limits the rate of logins itself, but skips any field that it doesn't know.
fn log_in(_: Anyone<NoLimit>, request: Request, body: http.Body) -> Response {
  login = members.login_in(request, "name")
  for field in field_names(request, body.bytes) {
    if field is not "name" | "password" {
      fail error.with_field(error.bad_request("isn't a known field", code: "unknown_name"), field)
    }
  }

  members.log_in(request, login, database, (_, member) => member.to_response())
}

// A login may be JSON, whatever its content type, or either kind of form.
fn field_names(request: Request, body: [u8]) -> List<Text> {
  if body.trim_start().starts_with("\{") {
    return json.decode<Map<Text, json.RawJson>>(body).keys()
  }

  if request.header("content-type") is some(content_type) and multipart.is_form(content_type) {
    return multipart.read_fields(content_type, body).map(((name, _)) => name)
  }

  url.parse_query(body.utf8_lossy()).map(param => param.name)
}

fn log_out(caller: SignedIn<Text>, request: Request) -> Response {
  members.log_out(request, caller, database)
}

data PasswordChange is Json { old_password: account.Password, new_password: account.Password }

fn change_password(caller: SignedIn<Text>, request: Request, change: PasswordChange) -> Response {
  members.new_password(
    request,
    caller,
    change.old_password,
    change.new_password,
    database,
    (_, member) => member.to_response(),
  )
}

type Roles = List<Role> where it.size == Set.of(it).size, "can't repeat a role"

data NewPerson is Json { name: Text, password: Text, roles: Roles }
data Person is Json { id: Text, name: Text, roles: List<Role> }

fn add_person(admin: Staff<Text>, request: Request, new: NewPerson) -> Response {
  password = members.hash_password(new.password, database)
  database.write(request, admin, (state, tx) => {
    member = members.add_account(edit tx, new.name, password, database)
    state.roles.insert(member.id, new.roles)
    Created(Person { id: member.id, name: member.name, roles: new.roles }).respond()
  })
}

data People is Json { people: List<Person> }

fn list_people(_: Staff<Text>, request: Request) -> People {
  accounts = database.members().list().items
  database.read(request, state => {
    People {
      people: accounts.map(member => {
        Person { id: member.id, name: member.name, roles: state.roles.get(member.id) else [] }
      }),
    }
  })
}

data NewRoles is Json { roles: Roles }

fn set_roles(admin: Staff<Text>, request: Request, id: Str, new: NewRoles) -> Response {
  database.write(request, admin, (state, tx) => {
    member = error.found(tx.members.get(id))
    state.roles.put(id, new.roles)
    http.json_of(200, Person { id, name: member.name, roles: new.roles })
  })
}

fn remove_person(admin: Staff<Text>, request: Request, id: Str) -> Response {
  database.write(request, admin, (state, tx) => {
    if id == tx.user_id {
      fail error.conflict("You can't remove yourself.", code: "own_account")
    }

    members.remove_account(edit tx, id, members.as_staff(admin), database)
    state.roles.remove(id)
    http.empty(204)
  })
}
