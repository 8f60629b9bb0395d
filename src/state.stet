// The stored data, and the rules that every change to it has to follow.
import json { Json }
import server/saved_state { Tx }
import server/store
import ./parts { Design }

pub type Role = engineer | mechanic | operator
pub Role is Json

// The server library's role for someone who manages accounts. It gives none of the crew's roles.
pub const admin_role = 1

pub data CatalogIndexes { slot: store.Index<Text> }

pub CatalogIndexes is store.Indexes<Text, Design> {
  fn add_keys(edit self, _name: Text, design: Design) { @slot.add(design.slot) }
}

pub type State {
  pub roles: store.Table<Text, List<Role>> = store.Table(),  // by member id
  // by name
  pub catalog: store.Table<Text, Design, store.InMemory, CatalogIndexes> = store.Table(),
}

pub State is store.Tables

pub const database = saved_state.Database<State>.new()

pub fn State.has_role(self, member_id: Str, role: Role) -> Bool {
  claim result == (@roles.row(member_id) is some(held) and held.has(role))

  @roles.get(member_id) is some(roles) and roles.has(role)
}

pub State is saved_state.Stored {
  keeps_members = true

  fn rules(before: State, after: State, edit tx: Tx) {
    State { roles, catalog } = after  // A new table won't compile until it's listed here.

    only_admin = roles.all_changes(before.roles, (_, _, _) => tx.role >= admin_role)
    tx.guard_rule("only an admin gives out roles", only_admin)

    parts_stay = catalog.all_changes(before.catalog, (_, _, design) => design is not none)
    tx.guard_rule("a part is never removed from the catalog", parts_stay)
  }
}
