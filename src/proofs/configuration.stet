// Why `Configuration.new` refuses just the parts that can't be built.
part of configuration

// The last part of an order isn't covered, so it's in no ring, and nor are those before it.
proof fn order_has_no_ring(parts: [Part]) {
  claim if can_fit_in_order(parts) { has_no_ring(parts) }

  if not parts.is_empty() { order_has_no_ring(parts[..parts.size - 1]) }
}

// How many times all the uncovered parts have to come off before `part` is uncovered.
spec fn depth(part: Part, parts: [Part]) -> Int {
  decreases parts.size
  claim result >= 0

  left = parts.filter(each => is_covered(each, parts))
  if left.size < parts.size and is_covered(part, parts) { depth(part, left) + 1 } else { 0 }
}

proof fn covered_is_deeper(outer: Part, inner: Part, parts: [Part]) {
  decreases parts.size
  claim if has_no_ring(parts) and parts.has(outer) and parts.has(inner) and covers(outer, inner) {
    depth(outer, parts) < depth(inner, parts)
  }

  left = parts.filter(each => is_covered(each, parts))

  // Without a ring, some part is uncovered, so fewer are left.
  prove if has_no_ring(parts) { not is_ring(Group { parts }.parts) }
  if left.size < parts.size { covered_is_deeper(outer, inner, left) }
}

// Whether `outer` has a layer, and each part that it covers has a lower one.
spec fn is_layered(outer: Part, parts: [Part], layers: Map<Text, Int>) -> Bool {
  layers.get(outer.design.slot) is some(high) and every inner in parts {
    if covers(outer, inner) { layers.get(inner.design.slot) is some(low) and low < high }
  }
}

// The parts whose layers are still being worked out are all less deep than `level`.
spec fn is_layered_from(level: Int, parts: [Part], layers: Map<Text, Int>) -> Bool {
  every part in parts {
    if depth(part, parts) >= level and layers.has(part.design.slot) {
      is_layered(part, parts, layers)
    }
  }
}

spec fn are_positions(positions: Map<Text, Int>, parts: [Part]) -> Bool {
  (every part in parts { positions.has(part.design.slot) })
    and every slot, at in positions { 0 <= at < parts.size and parts[at].design.slot == slot }
}

// Giving `part` its layer spoils no other, since the parts that cover it are all less deep.
proof fn finish_layer(part: Part, parts: [Part], before: Map<Text, Int>, after: Map<Text, Int>) {
  require parts.has(part)
  require every other in parts {
    if other.design.slot != part.design.slot {
      after.get(other.design.slot) == before.get(other.design.slot)
    }
  }

  spec level = depth(part, parts)
  claim if can_be_built(parts) and is_layered_from(level + 1, parts, before) {
    every outer in parts {
      if depth(outer, parts) > level and after.has(outer.design.slot) {
        is_layered(outer, parts, after)
      }
    }
  }

  prove every outer in parts {
    if can_be_built(parts) and covers(outer, part) { depth(outer, parts) < level }
  } by {
    covered_is_deeper(outer, part, parts)
  }
}
