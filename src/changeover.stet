// Works out the steps from one configuration to another.
part proofs/changeover

import ./configuration { Configuration }
import ./parts { blocks, covers, Name, Part }

// Mechanics take off everything in `remove`, in order, and then put on everything in `fit`. A part
// that's only in the way is in both.
pub data Changeover { remove: List<Part>, fit: List<Part> }

pub type Action = remove | fit
pub data Step { action: Action, part: Part }

pub fn Changeover.steps(self) -> List<Step> {
  claim result == @listed()

  @remove.map(part => Step { action: :remove, part })
    + @fit.map(part => Step { action: :fit, part })
}

pub fn Changeover.minutes(self) -> Int {
  claim result == total_minutes(@listed())

  @remove.sum(part => Int(part.design.remove_minutes))
    + @fit.sum(part => Int(part.design.fit_minutes))
}

// Mechanics can follow the plan's steps one after another, and that leaves just the wanted parts.
pub proof fn plan_can_be_followed(car: Configuration, wanted: Configuration) {
  claim leads_to(plan(car, wanted).steps(), car.parts, wanted.parts)

  changeover = plan(car, wanted)
  steps = changeover.steps()
  prove every at in 0..=steps.size {
    every part: Part {
      is_on(part, car.parts, steps[..at]) == changeover.leaves_on(part, car.parts, at)
    }
  } by {
    changeover.follow(steps, car.parts, at)
  }

  prove every part: Part {
    is_on(part, car.parts, steps) == changeover.leaves_on(part, car.parts, steps.size)
  } by {
    changeover.follow(steps, car.parts, steps.size)
  }
}

// No way of getting from the car to the wanted parts takes fewer minutes than the plan says.
pub proof fn no_steps_are_quicker(car: Configuration, wanted: Configuration, steps: [Step]) {
  require leads_to(steps, car.parts, wanted.parts)
  claim plan(car, wanted).minutes() <= total_minutes(steps)

  changeover = plan(car, wanted)
  planned = changeover.listed()
  forced_steps(steps, car.parts, wanted.parts)
  changeover.removals_are_forced(steps, car.parts, wanted.parts, 0)
  prove every step in planned { steps.has(step) }
  prove planned.all_distinct(step => step)
  fewer_steps_are_quicker(planned, steps)
}

pub spec fn total_minutes(steps: [Step]) -> Int { steps.sum(step => minutes_of(step)) }

spec fn minutes_of(step: Step) -> Int {
  match step.action {
    :remove => step.part.design.remove_minutes
    :fit => step.part.design.fit_minutes
  }
}

// Whether each step is possible when its turn comes, and they take the car to just `wanted`.
pub spec fn leads_to(steps: [Step], car: [Part], wanted: [Part]) -> Bool {
  (every at, step in steps { is_possible(step, car, steps[..at]) })
    and every part: Part { is_on(part, car, steps) == wanted.has(part) }
}

spec fn is_possible(step: Step, car: [Part], done: [Step]) -> Bool {
  match step.action {
    :remove => is_on(step.part, car, done)
      and every other: Part { not (is_on(other, car, done) and covers(other, step.part)) }
    :fit => every other: Part { not (is_on(other, car, done) and blocks(other, step.part)) }
  }
}

// Whether `part` is on the car once these steps are done.
spec fn is_on(part: Part, car: [Part], done: [Step]) -> Bool {
  last = done.last() else return car.has(part)
  if last.part == part { last.action is :fit } else { is_on(part, car, done[..done.size - 1]) }
}

pub fn plan(car: Configuration, wanted: Configuration) -> Changeover {
  // Each part is on the car when its turn comes, and whatever covered it has come off.
  claim every at, part in result.remove {
    car.parts.has(part) and not result.remove[..at].has(part)
  }

  claim every at, part in result.remove {
    every outer in car.parts {
      if covers(outer, part) { result.remove[..at].has(outer) }
    }
  }

  // No part is fitted under another, or into a slot that's taken.
  claim every part in result.fit {
    every fitted in car.parts { result.remove.has(fitted) or not blocks(fitted, part) }
  }

  claim every at, part in result.fit {
    every earlier in 0..at { not blocks(result.fit[earlier], part) }
  }

  // The car ends up with the wanted parts, and no others.
  claim every part: Part {
    stays = car.parts.has(part) and not result.remove.has(part)
    wanted.parts.has(part) == (stays or result.fit.has(part))
  }

  // A wanted part only comes off if it's in the way of another step.
  claim every part in result.remove {
    not wanted.parts.has(part)
      or (any inner in result.remove { covers(part, inner) })
      or (any inner in result.fit { covers(part, inner) })
  }

  opened = slots_to_open(car, wanted)
  remove = car.parts.filter(part => opened.has(part.design.slot)).reversed()
  fit = wanted.parts.filter(part => opened.has(part.design.slot))
  prove every part in car.parts {
    if opened.has(part.design.slot) { remove.has(part) }
  }

  prove every part in wanted.parts {
    if opened.has(part.design.slot) { fit.has(part) }
  }

  prove every slot in opened { has_slot(remove, slot) or has_slot(fit, slot) }
  prove every part in remove { must_come_off(part, wanted, opened) }
  Changeover { remove, fit }
}

// Returns the slots that a part has to go into or come out of.
fn slots_to_open(car: Configuration, wanted: Configuration) -> Set<Name> {
  claim every part in wanted.parts { car.parts.has(part) or result.has(part.design.slot) }
  claim every part in car.parts {
    result.has(part.design.slot) == must_come_off(part, wanted, result)
  }

  claim every slot in result { has_slot(car.parts, slot) or has_slot(wanted.parts, slot) }

  var opened = new_slots(car, wanted)

  // Going from the inside out decides a part after all that it covers.
  for at, part in car.parts {
    invariant every i in 0..at {
      opened.has(car.parts[i].design.slot) == must_come_off(car.parts[i], wanted, opened)
    }

    invariant every i in at..car.parts.size {
      if opened.has(car.parts[i].design.slot) { not wanted.parts.has(car.parts[i]) }
    }

    if not wanted.parts.has(part) or part.design.covers.any(slot => opened.has(slot)) {
      opened.add(part.design.slot)
    }
  }

  opened
}

fn new_slots(car: Configuration, wanted: Configuration) -> Set<Name> {
  claim every part in wanted.parts { car.parts.has(part) or result.has(part.design.slot) }
  claim every slot in result {
    any part in wanted.parts { part.design.slot == slot and not car.parts.has(part) }
  }

  Set.of(wanted.parts.filter(part => not car.parts.has(part)).map(part => part.design.slot))
}

spec fn must_come_off(part: Part, wanted: Configuration, opened: Set<Name>) -> Bool {
  not wanted.parts.has(part) or any slot in part.design.covers { opened.has(slot) }
}

spec fn has_slot(parts: [Part], slot: Name) -> Bool {
  any part in parts { part.design.slot == slot }
}
