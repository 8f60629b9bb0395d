// Parts, and a slow model of a car, for the tests of several modules.
import ./parts { Design, Minutes, Name, Part }

pub fn part(name: Name, slot: Name, covers: List<Name> = [], minutes: Minutes = 1) -> Part {
  Part { name, design: Design { slot, covers, fit_minutes: minutes, remove_minutes: minutes } }
}

pub const floor_a: Part = part("floor-a", "floor", [], 20)
pub const floor_b: Part = part("floor-b", "floor", [], 20)
pub const bumper: Part = part("bumper", "nose", ["floor"], 10)
pub const splitter: Part = part("splitter", "lip", ["nose"], 3)
pub const wing: Part = part("wing", "wing", [], 5)

pub fn names(parts: [Part]) -> Text { parts.map(each => each.name).join(" ") }

// Generated parts have few slots, so that they often clash and cover each other.
pub type Slot = a | b | c | d | e
pub type SmallMinutes = Int where 1 <= it <= 9
pub data Sketch { slot: Slot, covers: (Slot?, Slot?), fit: SmallMinutes, remove: SmallMinutes }
pub type Sketches = List<Sketch> where it.size <= 8

pub fn Sketch.design(self) -> Design {
  covered = [@covers.0, @covers.1].filter_map(each => each).filter(each => each != @slot)
  Design {
    slot: @slot.name,
    covers: covered.map(each => Name(each.name)),
    fit_minutes: @fit,
    remove_minutes: @remove,
  }
}

pub fn parts_from(sketches: [Sketch]) -> List<Part> {
  List.filled_by(sketches.size, at => Part { name: "part-{at}", design: sketches[at].design() })
}

// Returns the parts whose bits are set in `subset`.
pub fn pick(parts: [Part], subset: Int) -> List<Part> {
  var chosen = List<Part>()
  for at, each in parts {
    if ((subset >> at) & 1) == 1 { chosen.push(each) }
  }

  chosen
}

// A model's car is a set of bits, one for each of `parts`. This returns the car after one part is
// taken off or put on, or none if that can't be done.
pub fn toggle(parts: [Part], car: Int, at: Int) -> Int? {
  slot = parts[at].design.slot
  others = pick(parts, car & ~(1 << at))
  if others.any(other => other.design.slot == slot or other.design.covers.has(slot)) { return none }
  car ^ (1 << at)
}

// Tries every sequence of steps, and returns the fewest minutes to each car that can be reached.
pub fn shortest_times(parts: [Part], start: Int) -> Map<Int, Int> {
  var best = Map.of_pairs([(start, 0)]), pending = Deque<Int>()
  pending.push_back(start)
  while pending.pop_front() is some(car) {
    for at, part in parts {
      next = toggle(parts, car, at) else continue
      minutes = best[car]
        + if next > car { part.design.fit_minutes } else { part.design.remove_minutes }
      if best.get(next) is some(known) and known <= minutes { continue }
      best[next] = minutes
      pending.push_back(next)
    }
  }

  best
}
