// What `State.rules` asks of the slots that parts cover. If no part goes in one, then it's
// misspelled or has been renamed, and the part that's really under the cover looks free to come
// off.
part of state

pub fn State.has_slot(self, slot: Name) -> Bool {
  claim result == @is_known(slot)

  @catalog.count_by(it => it.slot, slot) > 0
}

// Returns a part that covers this slot, if none goes in it. Only then does it read every part.
pub fn State.stray_cover(self, slot: Name) -> Text? {
  claim (result is none) == (@is_known(slot) or not @has_cover(slot))

  if @has_slot(slot) { return none }
  for row in @catalog.all() {
    if row.value().covers.has(slot) { return row.key() }
  }

  none
}

spec fn State.covers_known_slots(self) -> Bool {
  every slot: Name {
    if @has_cover(slot) { @is_known(slot) }
  }
}

pub proof fn new_state_covers_known_slots() { claim State {}.covers_known_slots() }

pub spec fn State.is_known(self, slot: Name) -> Bool {
  any name: Text { @catalog.row(name) is some(design) and design.slot == slot }
}

pub spec fn State.has_cover(self, slot: Name) -> Bool {
  any name: Text {
    @catalog.row(name) is some(design) and design.covers.has(slot)
  }
}
