// A set of parts that can be on the car together.
import ./parts { blocks, Name, Part }

// The parts are in an order that they can be fitted in, from the inside out.
pub type Configuration { pub readonly parts: List<Part> }
  claim can_fit_in_order(@parts)

spec fn can_fit_in_order(parts: [Part]) -> Bool {
  every later in 0..parts.size {
    every earlier in 0..later { not blocks(parts[earlier], parts[later]) }
  }
}

// `part` shares its slot with another, or is in or over a ring of parts that cover each other.
pub data Unbuildable { part: Name }

pub fn Configuration.new(parts: [Part]) -> Configuration {
  claim if succeeds { is_permutation(result.parts, parts) }

  layers = layers_of(parts)
  ordered = parts.sorted_by(part => layers.get(part.design.slot) else panic("each has a layer"))
  if first_blocked(ordered) is some(part) { fail Unbuildable { part: part.name } }
  Configuration { parts: ordered }
}

fn first_blocked(parts: [Part]) -> Part? {
  claim (result is none) == can_fit_in_order(parts)

  var closed = Set<Text>()
  for at, part in parts {
    invariant can_fit_in_order(parts[..at])
    invariant every slot: Name {
      closed.has(slot) == any i in 0..at {
        parts[i].design.slot == slot or parts[i].design.covers.has(slot)
      }
    }

    if closed.has(part.design.slot) { return part }
    closed.add(part.design.slot)
    closed.extend(part.design.covers)
  }

  none
}

// Returns each filled slot's layer, which is 0 if its part covers none of the others, and otherwise
// one more than the highest that it covers. The layers in a ring mean nothing, but `first_blocked`
// refuses a ring in any order.
fn layers_of(parts: [Part]) -> Map<Text, Int> {
  positions = Map.of_pairs(List.filled_by(parts.size, at => (Text(parts[at].design.slot), at)))
  var layers = Map<Text, Int>()
  for part in parts { _ = find_layer(part, parts, positions, edit layers) }

  layers
}

fn find_layer(
  part: Part,
  parts: [Part],
  positions: Map<Text, Int>,
  edit layers: Map<Text, Int>,
) -> Int {
  if layers.get(part.design.slot) is some(known) { return known }
  layers[part.design.slot] = 0  // This ends the search if it comes round a ring.

  var layer = 0
  for slot in part.design.covers {
    inner = parts[positions.get(slot) else continue]

    // allow(may-not-terminate): each slot is entered once, so the depth is at most `parts.size`.
    layer = max(layer, find_layer(inner, parts, positions, edit layers) + 1)
  }

  layers[part.design.slot] = layer
  layer
}
