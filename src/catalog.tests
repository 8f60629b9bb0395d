import ./samples { wing }

test "the catalog takes 100,000 parts, and after that only corrections" {
  set_time_limit(120s)
  var state = State {}
  for n in 1..100_000 { state.catalog.put("part-{n}", wing.design) }

  expect check_room(state, "last") succeeds
  state.catalog.put("last", wing.design)
  expect check_room(state, "another") fails error.Error { status: 409, .. }
  expect check_room(state, "last") succeeds
}
