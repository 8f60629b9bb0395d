// The rules on every change to the catalog. known_slots.stet, uncovering.stet and buildable.stet
// have those on what a description may say.
part of state

fn catalog_rules(before: State, after: State, edit tx: Tx) {
  parts_stay = after.catalog.all_changes(before.catalog, (_, _, design) => design is not none)
  kept_parts_stay = tx.keeps_rule("a part is never removed from the catalog", parts_stay)
  proved require kept_parts_stay

  is_engineer = before.has_role(tx.user_id, :engineer)
  is_mechanic = before.has_role(tx.user_id, :mechanic)
  may_describe = after.catalog.all_changes(before.catalog, (_, _, _) => is_engineer or is_mechanic)
  kept_may_describe = tx.keeps_rule("only an engineer or a mechanic describes a part", may_describe)
  proved require kept_may_describe
}
