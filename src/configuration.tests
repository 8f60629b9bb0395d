import ./samples { bumper, floor_a, floor_b, names, part, splitter, wing }

expect Configuration([]).parts.is_empty()

expect names(Configuration([splitter, bumper, wing, floor_a]).parts)
  == "wing floor-a bumper splitter"

expect names(Configuration([splitter, bumper]).parts) == "bumper splitter"
expect Configuration([floor_a, wing, floor_b]) fails Unbuildable { part: "floor-b" }
expect Configuration([wing, wing]) fails Unbuildable { part: "wing" }
expect Configuration([part("tray", "floor", ["lip"]), bumper, splitter]) fails Unbuildable { .. }

// Parts can be on the car together if no two share a slot, and they can all be taken off again.
fn can_be_stripped(parts: [Part]) -> Bool {
  if Set.of(parts.map(each => each.design.slot)).size != parts.size { return false }
  var left: List<Part> = copy parts
  while left.find_where(a => not left.any(b => b.design.covers.has(a.design.slot))) is some(free) {
    _ = left.remove(free)
  }

  left.is_empty()
}

test "only parts that can't be on the car together are refused" (sketches: samples.Sketches) {
  parts = samples.parts_from(sketches)
  for subset in 0..(1 << parts.size) {
    chosen = samples.pick(parts, subset)
    is_accepted = {
      _ = Configuration(chosen)
      true
    } catch _ {
      false
    }

    expect is_accepted == can_be_stripped(chosen)
  }
}

// Whether `start` covers itself, by way of any of the other parts.
fn is_in_ring(start: Part, parts: [Part]) -> Bool {
  var under = Set.of(start.design.covers)
  for _ in parts {
    for each in parts {
      if under.has(each.design.slot) { under.extend(each.design.covers) }
    }
  }

  under.has(start.design.slot)
}

test "a refusal names a part that shares its slot, or is in a ring" (sketches: samples.Sketches) {
  parts = samples.parts_from(sketches)
  for subset in 0..(1 << parts.size) {
    chosen = samples.pick(parts, subset)
    _ = Configuration(chosen) catch e {
      named = chosen.first_where(each => each.name == e.part) else panic("it names an unknown part")
      expect chosen.count(each => each.design.slot == named.design.slot) > 1
        or is_in_ring(named, chosen)
    }
  }
}
