// The stored data. Every change to it has to pass `State.rules`, and rules/ has each subject's
// rules with their helpers.
part rules/buildable, rules/catalog, rules/known_slots, rules/measuring, rules/pass_limit
part rules/releases, rules/requests, rules/steps, rules/uncovering

import json { Json }
import server/http
import server/saved_state { Tx }
import server/store
import ./configuration { can_be_built, Configuration, Group, is_ring }
import ./parts { Design, Name, Part }
import ./queue { Place, Queue }
import ./runs { Measurement, Outcome, Run, WindSpeed }
import ./tunnel { Tunnel }

pub type Role = engineer | mechanic | operator
pub Role is Json

// The server library's lowest role for someone who manages accounts. It gives none of the crew's
// roles.
pub const admin_role = 1

pub data CatalogIndexes { slot: store.Index<Text> }

pub CatalogIndexes is store.Indexes<Text, Design> {
  fn add_keys(edit self, _name: Text, design: Design) { @slot.add(design.slot) }
}

pub data RunIndexes { engineer: store.Index<Text> }

pub RunIndexes is store.Indexes<Text, Run> {
  fn add_keys(edit self, _id: Text, run: Run) { @engineer.add(run.engineer_id) }
}

pub type State {
  pub roles: store.Table<Text, List<Role>> = store.Table(),  // by member id
  // by name
  pub catalog: store.Table<Text, Design, store.InMemory, CatalogIndexes> = store.Table(),
  pub runs: store.Table<Text, Run, store.InMemory, RunIndexes> = store.Table(),  // by id
  pub outcomes: store.Table<Text, Outcome> = store.Table(),  // by run id, once it has ended
  // by run id and speed
  pub measurements: store.Table<(Text, WindSpeed), Measurement> = store.Table(),
  pub queue: Queue = Queue(),
  pub tunnel: Tunnel = Tunnel(),
}

pub State is store.Tables

pub const database = saved_state.Database<State>.new()

// For a route whose change goes through every open request's parts. That usually takes
// milliseconds, but over a second when the queue and each request are as large as they can be.
pub const scans_queue: http.Options = http.Options { cpu: 10s }

pub fn State.has_role(self, member_id: Str, role: Role) -> Bool {
  claim result == (@roles.row(member_id) is some(held) and held.has(role))

  @roles.get(member_id) is some(roles) and roles.has(role)
}

// The rules keep the car and each open request buildable, so this can't fail for those.
pub fn State.configuration(self, names: [Name]) -> Configuration {
  claim every part: Part {
    result.parts.has(part) == (names.has(part.name) and @is_in_catalog(part))
  }

  Configuration(names.map(name => @part(name))) catch _ { panic("these parts fit together") }
}

// Returns a part whose name has been stored, on the car or in a request.
pub fn State.part(self, name: Name) -> Part {
  claim result.name == name and @is_in_catalog(result)

  Part { name, design: @catalog.get(name) else panic("a stored name is in the catalog") }
}

// Returns a run, open or ended, whose id has been stored or checked.
pub fn State.run(self, id: Str) -> Run { @runs.get(id) else panic("a run is never removed") }

// Returns the ids of the runs that are in the queue or the tunnel.
pub fn State.open_run_ids(self) -> List<Text> {
  claim every id: Text { result.has(id) == @is_open(id) }

  var ids = @queue.places.map(place => place.run)
  if @tunnel.job is some(job) { ids.push(job.run) }
  ids
}

pub State is saved_state.Stored {
  keeps_members = true

  // Every rule is checked at each change, and is also proved for every route, including any that's
  // added later. A proof starts from any stored rows at all, so a rule has one of two forms:
  //
  // - `keeps_rule` is for one that the routes keep whatever was stored.
  // - `guard_rule` is for one that they only keep given some fact about what was stored, such as
  //   `runs_are_in_one_place`. A `proved require` after it assumes that fact, which is itself
  //   proved of a new state and after every change. It goes under `if not tx.skips_proof`, which
  //   leaves out just the tests that break rules on purpose. `keeps_rule` does that by itself.
  fn rules(before: State, after: State, edit tx: Tx) {
    // A new table won't compile until it's listed here, as a reminder to give it rules.
    State { roles: _, catalog: _, runs: _, outcomes: _, measurements: _, queue: _, tunnel: _ } =
      after

    // One rule has to stay here. Without a `proved require` of its own, this function would have to
    // prove those below of any two states, and not just of the changes that routes make.
    only_admin = after.roles.all_changes(before.roles, (_, _, _) => tx.role >= admin_role)
    kept_only_admin = tx.keeps_rule("only an admin gives out roles", only_admin)
    proved require kept_only_admin

    // Only the first rule that a change breaks is reported, so state.tests depends on this order.
    catalog_rules(before, after, edit tx)
    measuring_rules(before, after, edit tx)
    step_rules(before, after, edit tx)
    release_rules(before, after, edit tx)
    request_rules(before, after, edit tx)
    queue_rules(before, after, edit tx)
    buildable_rules(before, after, edit tx)
    slot_rules(before, after, edit tx)
    uncovering_rules(before, after, edit tx)
  }
}
