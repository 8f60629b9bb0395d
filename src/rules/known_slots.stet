// The rules on slots. If a part covers one that no part goes in, then that's misspelled or has been
// renamed, and the part that's really under the cover looks free to come off.
part of state

fn slot_rules(before: State, after: State, edit tx: Tx) {
  slots_known = after.catalog.all_changes(before.catalog, (_, was, now) => {
    (if now is some(design) { design.covers.all(slot => after.has_slot(slot)) } else { true })
      and (if was is some(design) { after.stray_cover(design.slot) is none } else { true })
  })

  kept_slots_known = tx.keeps_rule("a covered slot has a part that goes in it", slots_known)
  proved require kept_slots_known
  if not tx.skips_proof {
    proved require if before.covers_known_slots() { after.covers_known_slots() }
  }

  is_mechanic = before.has_role(tx.user_id, :mechanic)
  may_open = is_mechanic
    or after.catalog.all_new_values(
      before.catalog,
      design => design.slot,
      slot => before.has_slot(slot),
    )
  kept_may_open = tx.keeps_rule("only a mechanic opens a slot", may_open)
  proved require kept_may_open
}

pub fn State.has_slot(self, slot: Name) -> Bool {
  claim result == @is_known(slot)

  @catalog.count_by(it => it.slot, slot) > 0
}

// Returns a part that covers this slot, if none goes in it. Only then does it read every part.
pub fn State.stray_cover(self, slot: Name) -> Text? {
  claim (result is none) == (@is_known(slot) or not @has_cover(slot))

  if @has_slot(slot) { return none }
  for row in @catalog.all() {
    if row.value().covers.has(slot) { return row.key() }
  }

  none
}

spec fn State.covers_known_slots(self) -> Bool {
  every slot: Name {
    if @has_cover(slot) { @is_known(slot) }
  }
}

pub proof fn new_state_covers_known_slots() { claim State {}.covers_known_slots() }

pub spec fn State.is_known(self, slot: Name) -> Bool {
  any name: Text { @catalog.row(name) is some(design) and design.slot == slot }
}

pub spec fn State.has_cover(self, slot: Name) -> Bool {
  any name: Text {
    @catalog.row(name) is some(design) and design.covers.has(slot)
  }
}
