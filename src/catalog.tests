import ./samples { bumper, floor_a, splitter, wing }

test "the catalog takes 100,000 parts, and after that only corrections" {
  set_time_limit(120s)
  var state = State {}
  for n in 1..100_000 { state.catalog.put("part-{n}", wing.design) }

  expect check_room(state, "last") succeeds
  state.catalog.put("last", wing.design)
  expect check_room(state, "another") fails error.Error { status: 409, .. }
  expect check_room(state, "last") succeeds
}

test "each saved part that covers an unknown slot is found" {
  var state = State {}
  for part in [bumper, splitter, wing] { state.catalog.put(part.name, part.design) }

  expect stray_covers(state) == ["bumper"]
  state.catalog.put(floor_a.name, floor_a.design)
  expect stray_covers(state).is_empty()
}
