// The rule that only a mechanic uncovers a part. The steps go by the catalog, so a part that's
// wrongly uncovered there looks free to come off.
part of state

fn uncovering_rules(before: State, after: State, edit tx: Tx) {
  is_mechanic = before.has_role(tx.user_id, :mechanic)
  may_uncover = is_mechanic
    or after.catalog.all_changes(
      before.catalog,
      (name, _, _) => uncovered_part(before, after, name) is none,
    )
  kept_may_uncover = tx.keeps_rule("only a mechanic uncovers a part", may_uncover)
  proved require kept_may_uncover
  if not tx.skips_proof {
    proved require is_mechanic or keeps_covers(before, after)
  }
}

// Returns a part that has lost a cover because this one dropped a slot from its covers, or moved.
// Only for a move does it read every part.
pub fn uncovered_part(before: State, after: State, corrected: Str) -> Text? {
  claim if result is some(inner) {
    any outer: Text {
      before.covers(outer, inner) and not after.covers(outer, inner)
    }
  }

  claim if after.catalog.differs_only_at(before.catalog, corrected)
      and after.catalog.has(corrected) {
    (result is none) == keeps_covers(before, after)
  }

  was = before.catalog.get(corrected) else return none
  now = after.catalog.get(corrected) else return none
  for slot in was.covers {
    if now.covers.has(slot) { continue }
    if left_bare(before, after, corrected, slot) is some(inner) { return inner }
  }

  if now.slot != was.slot and loses_cover(before, after, corrected) { return corrected }
  none
}

// Returns a part that went in this slot, and that `outer` doesn't cover afterward.
fn left_bare(before: State, after: State, outer: Str, slot: Name) -> Text? {
  claim if result is some(inner) {
    before.catalog.row(inner)?.slot == slot and not after.covers(outer, inner)
  } else {
    every inner: Text {
      if before.catalog.row(inner)?.slot == slot { after.covers(outer, inner) }
    }
  }

  for inner in before.catalog.all_with_key(it => it.slot, slot).keys() {
    if not after.is_over(outer, inner) { return inner }
  }

  none
}

fn loses_cover(before: State, after: State, inner: Str) -> Bool {
  claim result == any outer: Text {
    before.covers(outer, inner) and not after.covers(outer, inner)
  }

  was = before.catalog.get(inner) else return false
  for outer in before.catalog.all() {
    if outer.value().covers.has(was.slot) and not after.is_over(outer.key(), inner) { return true }
  }

  false
}

fn State.is_over(self, outer: Str, inner: Str) -> Bool {
  @catalog.get(outer) is some(above)
    and @catalog.get(inner) is some(below)
    and above.covers.has(below.slot)
}

// Each part still covers all those that it did, whether or not they're on the car.
spec fn keeps_covers(before: State, after: State) -> Bool {
  every outer: Text {
    every inner: Text {
      if before.covers(outer, inner) { after.covers(outer, inner) }
    }
  }
}

pub spec fn State.covers(self, outer: Text, inner: Text) -> Bool {
  @catalog.row(outer) is some(above)
    and @catalog.row(inner) is some(below)
    and above.covers.has(below.slot)
}
