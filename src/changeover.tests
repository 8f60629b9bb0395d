import ./samples { bumper, floor_a, floor_b, names, splitter, wing }

fn steps(car: [Part], wanted: [Part]) -> Text {
  changeover = plan(Configuration(car), Configuration(wanted))
  "off: {names(changeover.remove)}; on: {names(changeover.fit)}; {changeover.minutes()} min"
}

expect steps([floor_a, bumper], [bumper, floor_a]) == "off: ; on: ; 0 min"
expect steps([], [bumper, floor_a]) == "off: ; on: floor-a bumper; 30 min"
expect steps([floor_a, bumper], [floor_a]) == "off: bumper; on: ; 10 min"

test "swapping the floor takes off what's over it, and leaves the wing alone" {
  expect steps([floor_a, bumper, splitter, wing], [floor_b, bumper, splitter, wing])
    == "off: splitter bumper floor-a; on: floor-b bumper splitter; 66 min"
}

test "a part is in the way of an empty slot that it covers" {
  expect steps([bumper], [bumper, floor_a]) == "off: bumper; on: floor-a bumper; 40 min"
}

// The model's car is a set of bits, one for each of `parts`. This returns the car after one part is
// taken off or put on, or none if that can't be done.
fn toggle(parts: [Part], car: Int, at: Int) -> Int? {
  slot = parts[at].design.slot
  others = samples.pick(parts, car & ~(1 << at))
  if others.any(other => other.design.slot == slot or other.design.covers.has(slot)) { return none }
  car ^ (1 << at)
}

// Tries every sequence of steps, and returns the fewest minutes to each car that can be reached.
fn shortest_times(parts: [Part], start: Int) -> Map<Int, Int> {
  var best = Map.of_pairs([(start, 0)]), pending = Deque<Int>()
  pending.push_back(start)
  while pending.pop_front() is some(car) {
    for at, part in parts {
      next = toggle(parts, car, at) else continue
      minutes = best[car]
        + if next > car { part.design.fit_minutes } else { part.design.remove_minutes }
      if best.get(next) is some(known) and known <= minutes { continue }
      best[next] = minutes
      pending.push_back(next)
    }
  }

  best
}

test "a plan can be followed, and no other steps are quicker" (
  sketches: samples.Sketches,
  choice: u8,
) {
  parts = samples.parts_from(sketches)
  cars = shortest_times(parts, 0).keys()
  start = cars[choice % cars.size]
  for wanted, minutes in shortest_times(parts, start) {
    changeover =
      plan(Configuration(samples.pick(parts, start)), Configuration(samples.pick(parts, wanted)))
    var car = start
    for step in changeover.steps() {
      at = parts.find(step.part) else panic("the plan has an unknown part")
      expect (step.action is :remove) == samples.pick(parts, car).has(step.part)
      car = toggle(parts, car, at) else panic("the plan has an impossible step")
    }

    expect car == wanted and changeover.minutes() == minutes
  }
}
