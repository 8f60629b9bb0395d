import ./samples { bumper, floor_a, floor_b, names, shortest_times, splitter, toggle, wing }

fn steps(car: [Part], wanted: [Part]) -> Text {
  changeover = plan(Configuration(car), Configuration(wanted))
  "off: {names(changeover.remove)}; on: {names(changeover.fit)}; {changeover.minutes()} min"
}

expect steps([floor_a, bumper], [bumper, floor_a]) == "off: ; on: ; 0 min"
expect steps([], [bumper, floor_a]) == "off: ; on: floor-a bumper; 30 min"
expect steps([floor_a, bumper], [floor_a]) == "off: bumper; on: ; 10 min"

test "swapping the floor takes off what's over it, and leaves the wing alone" {
  expect steps([floor_a, bumper, splitter, wing], [floor_b, bumper, splitter, wing])
    == "off: splitter bumper floor-a; on: floor-b bumper splitter; 66 min"
}

test "a part is in the way of an empty slot that it covers" {
  expect steps([bumper], [bumper, floor_a]) == "off: bumper; on: floor-a bumper; 40 min"
}

test "a plan can be followed, and no other steps are quicker" (
  sketches: samples.Sketches,
  choice: u8,
) {
  parts = samples.parts_from(sketches)
  cars = shortest_times(parts, 0).keys()
  start = cars[choice % cars.size]
  for wanted, minutes in shortest_times(parts, start) {
    changeover =
      plan(Configuration(samples.pick(parts, start)), Configuration(samples.pick(parts, wanted)))
    var car = start
    for step in changeover.steps() {
      at = parts.find(step.part) else panic("the plan has an unknown part")
      expect (step.action is :remove) == samples.pick(parts, car).has(step.part)
      car = toggle(parts, car, at) else panic("the plan has an impossible step")
    }

    expect car == wanted and changeover.minutes() == minutes
  }
}
