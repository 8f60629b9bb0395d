// What the service knows about a part.
import json { Json }

const name_characters = ascii_set("abcdefghijklmnopqrstuvwxyz0123456789-_")

// Names have no capitals or spaces, so that two spellings can't pass for one slot.
pub type Name = Text
  where 1 <= it.size <= 64 and it.bytes.all(byte => name_characters.has(byte)),
    "must be 1 to 64 of a-z, 0-9, - and _"

// The most parts that a car or a request can have.
pub const max_fitted = 200

pub type Minutes = Int where 1 <= it <= 10_000
pub type CoveredSlots = List<Name> where it.size <= 20, "can have at most 20 slots"

// A slot is a place on the car, and holds one part at a time. A part covers slots and not other
// parts, so a new floor panel is covered by whatever covered the old one.
pub data Design {
  slot: Name,
  // It has no default, since leaving it out would uncover parts.
  covers: CoveredSlots,
  fit_minutes: Minutes,
  remove_minutes: Minutes,
} where not covers.has(slot), "can't cover its own slot"

pub Design is Json

pub data Part { name: Name, design: Design }

pub spec fn covers(outer: Part, inner: Part) -> Bool { outer.design.covers.has(inner.design.slot) }

// Whether `part` can't be fitted while `fitted` is on the car.
pub spec fn blocks(fitted: Part, part: Part) -> Bool {
  fitted.design.slot == part.design.slot or covers(fitted, part)
}
