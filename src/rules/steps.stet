// The rules on fitting and removing parts.
part of state

fn step_rules(before: State, after: State, edit tx: Tx) {
  car = before.tunnel.car
  is_mechanic = before.has_role(tx.user_id, :mechanic)
  kept_by_mechanic =
    tx.keeps_rule("only a mechanic changes the car", is_mechanic or after.tunnel.car == car)
  proved require kept_by_mechanic

  none_covered = car.all(name => after.tunnel.car.has(name) or not before.is_covered(name))
  kept_none_covered = tx.keeps_rule("no part is removed while another covers it", none_covered)
  proved require kept_none_covered

  none_blocked = after.tunnel.car.all(name => car.has(name) or before.has_room_for(name))
  kept_none_blocked = tx.keeps_rule("no part is fitted under another, or in its slot", none_blocked)
  proved require kept_none_blocked
}

// Only the rules call these, so that a slip in a route's checks isn't also a slip in the rules.

fn State.is_covered(self, name: Name) -> Bool {
  @catalog.get(name) is some(inner) and @tunnel.car.any(other => {
    @catalog.get(other) is some(outer) and outer.covers.has(inner.slot)
  })
}

fn State.has_room_for(self, name: Name) -> Bool {
  @catalog.get(name) is some(new) and not @is_covered(name) and @tunnel.car.all(other => {
    @catalog.get(other) is some(fitted) and fitted.slot != new.slot
  })
}
