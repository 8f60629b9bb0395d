// Accounts and their roles. Nobody signs up by themselves: an admin adds each person.
import json { Json }
import server/http { Anyone, Created, NoLimit, Reply, Request, Response, Staff }
import server/members
import server/verbs { Verbs }
import ./state { database, Role }

pub fn add_routes(edit router: http.Router<Text>) {
  // These hash a password, so they get a longer time limit.
  router.with(members.slow, group => {
    group.write("POST /login", log_in)
    group.write("POST /crew", add_person)
  })
}

// server/members limits the rate of logins itself.
fn log_in(_: Anyone<NoLimit>, request: Request) -> Response {
  members.log_in_by_name(request, database)
}

type Roles = List<Role> where it.size == Set.of(it).size, "can't repeat a role"

data NewPerson is Json { name: Text, password: Text, roles: Roles }
data Person is Json { id: Text, name: Text, roles: List<Role> }

fn add_person(admin: Staff<Text>, request: Request, new: NewPerson) -> Response {
  password = members.hash_password(new.password, database)
  database.write(request, admin, (state, tx) => {
    member = members.add_account(edit tx, new.name, password, database)
    state.roles.insert(member.id, new.roles)
    Created(Person { id: member.id, name: member.name, roles: new.roles }).respond()
  })
}
