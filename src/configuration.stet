// A set of parts that can be on the car together.
part proofs/configuration

import ./parts { blocks, covers, Name, Part }

// The parts are in an order that they can be fitted in, from the inside out.
pub type Configuration { pub readonly parts: List<Part> }
  claim can_fit_in_order(@parts)

spec fn can_fit_in_order(parts: [Part]) -> Bool {
  every later in 0..parts.size {
    every earlier in 0..later { not blocks(parts[earlier], parts[later]) }
  }
}

// No two parts share a slot, and none cover each other in a ring.
pub spec fn can_be_built(parts: [Part]) -> Bool {
  parts.all_distinct(part => part.design.slot) and has_no_ring(parts)
}

// A claim about every Group covers lists of any size.
pub spec data Group { parts: List<Part> }

pub spec fn has_no_ring(parts: [Part]) -> Bool {
  every group: Group {
    if is_ring(group.parts) {
      any part in group.parts { not parts.has(part) }
    }
  }
}

// None of these could ever come off, since each is covered by another.
pub spec fn is_ring(parts: [Part]) -> Bool {
  not parts.is_empty() and every part in parts { is_covered(part, parts) }
}

pub spec fn is_covered(part: Part, parts: [Part]) -> Bool {
  any outer in parts { covers(outer, part) }
}

// `part` shares its slot with another, or is in a ring of parts that cover each other.
pub data Unbuildable { part: Name }

pub fn Configuration.new(parts: [Part]) -> Configuration {
  claim succeeds == can_be_built(parts)
  claim if succeeds { is_permutation(result.parts, parts) }

  layers = layers_of(parts)
  ordered = parts.sorted_by(part => layers.get(part.design.slot) else panic("each has a layer"))
  proof order_has_no_ring(ordered)
  if first_blocked(ordered) is some(blocked) {
    // A slot has just one layer, so two parts in it can put an innocent one out of order.
    fail Unbuildable { part: (first_in_taken_slot(parts) else blocked).name }
  }

  Configuration { parts: ordered }
}

fn first_in_taken_slot(parts: [Part]) -> Part? {
  var taken = Set<Text>()
  for part in parts {
    if taken.has(part.design.slot) { return part }
    taken.add(part.design.slot)
  }

  none
}

fn first_blocked(parts: [Part]) -> Part? {
  claim (result is none) == can_fit_in_order(parts)

  var closed = Set<Text>()
  for at, part in parts {
    invariant can_fit_in_order(parts[..at])
    invariant every slot: Name {
      closed.has(slot) == any i in 0..at {
        parts[i].design.slot == slot or parts[i].design.covers.has(slot)
      }
    }

    if closed.has(part.design.slot) { return part }
    closed.add(part.design.slot)
    closed.extend(part.design.covers)
  }

  none
}

// Returns each filled slot's layer, which is 0 if its part covers none of the others, and otherwise
// one more than the highest that it covers. The layers in a ring mean nothing, but `first_blocked`
// refuses a ring in any order.
fn layers_of(parts: [Part]) -> Map<Text, Int> {
  claim if can_be_built(parts) {
    every part in parts { is_layered(part, parts, result) }
  }

  positions = Map.of_pairs(List.filled_by(parts.size, at => (Text(parts[at].design.slot), at)))
  var layers = Map<Text, Int>()
  for at, part in parts {
    invariant if can_be_built(parts) { is_layered_from(0, parts, layers) }
    invariant every i in 0..at { layers.has(parts[i].design.slot) }

    _ = find_layer(part, parts, positions, edit layers)
  }

  layers
}

fn find_layer(
  part: Part,
  parts: [Part],
  positions: Map<Text, Int>,
  edit layers: Map<Text, Int>,
) -> Int {
  proved require parts.has(part) and are_positions(positions, parts)
  claim layers.get(part.design.slot) == result
  claim every slot, known in old layers { layers.get(slot) == known }

  // The parts that are still being worked out are above this one. It leaves those alone, and
  // finishes each that it begins.
  spec level = depth(part, parts)
  claim if can_be_built(parts) {
    every other in parts {
      if depth(other, parts) < level {
        layers.has(other.design.slot) == (old layers).has(other.design.slot)
      }
    }
  }

  claim if can_be_built(parts) and is_layered_from(level, parts, old layers) {
    is_layered_from(level, parts, layers)
  }

  if layers.get(part.design.slot) is some(known) { return known }
  layers[part.design.slot] = 0  // This ends the search if it comes round a ring.

  var layer = 0
  for at, slot in part.design.covers {
    invariant layers.has(part.design.slot)
    invariant every key, known in old layers { layers.get(key) == known }
    invariant every i in 0..at {
      if positions.has(part.design.covers[i]) {
        layers.get(part.design.covers[i]) is some(known) and known < layer
      }
    }

    invariant if can_be_built(parts) {
      every other in parts {
        if other != part and depth(other, parts) <= level {
          layers.has(other.design.slot) == (old layers).has(other.design.slot)
        }
      }
    }

    invariant if can_be_built(parts) and is_layered_from(level, parts, old layers) {
      is_layered_from(level + 1, parts, layers)
    }

    inner = parts[positions.get(slot) else continue]
    proof covered_is_deeper(part, inner, parts)

    // allow(may-not-terminate): each slot is entered once, so the depth is at most `parts.size`.
    layer = max(layer, find_layer(inner, parts, positions, edit layers) + 1)
  }

  spec inner_layers = layers
  layers[part.design.slot] = layer
  proof finish_layer(part, parts, inner_layers, layers)
  layer
}
