// Lemmas for the claims about a plan's steps.
part of changeover

// A proof can't call `steps` on a plan of any size, so it uses this.
spec fn Changeover.listed(self) -> [Step] {
  claim @has_steps(result)

  @remove.map(part => Step { action: :remove, part })
    + @fit.map(part => Step { action: :fit, part })
}

spec fn Changeover.has_steps(self, steps: [Step]) -> Bool {
  steps.size == @remove.size + @fit.size and every at, step in steps {
    if at < @remove.size {
      step.action is :remove and step.part == @remove[at]
    } else {
      step.action is :fit and step.part == @fit[at - @remove.size]
    }
  }
}

// Whether `part` is on the car after this many of the steps.
spec fn Changeover.leaves_on(self, part: Part, car: [Part], count: Int) -> Bool {
  (car.has(part) and not @remove[..min(count, @remove.size)].has(part))
    or @fit[..max(count - @remove.size, 0)].has(part)
}

proof fn Changeover.follow(self, steps: [Step], car: [Part], count: Int) {
  require @has_steps(steps) and 0 <= count <= steps.size
  decreases count
  claim every part: Part {
    is_on(part, car, steps[..count]) == @leaves_on(part, car, count)
  }

  if count > 0 { @follow(steps, car, count - 1) }
}

// ## Every way to the wanted parts has all of the plan's steps

spec fn takes(steps: [Step], action: Action, part: Part) -> Bool {
  any step in steps { step.action == action and step.part == part }
}

proof fn moves_need_steps(part: Part, car: [Part], done: [Step]) {
  claim if car.has(part) and not takes(done, :remove, part) { is_on(part, car, done) }
  claim if is_on(part, car, done) and not takes(done, :fit, part) {
    car.has(part) and not takes(done, :remove, part)
  }

  if not done.is_empty() { moves_need_steps(part, car, done[..done.size - 1]) }
}

// What's unwanted comes off, what's missing or came off goes on, and a cover makes way for both.
spec fn has_forced_steps(steps: [Step], car: [Part], wanted: [Part]) -> Bool {
  (every part in car { wanted.has(part) or takes(steps, :remove, part) })
    and (every part in wanted {
      takes(steps, :fit, part) or (car.has(part) and not takes(steps, :remove, part))
    })
    and every outer in car {
      every step in steps {
        if covers(outer, step.part) { takes(steps, :remove, outer) }
      }
    }
}

proof fn forced_steps(steps: [Step], car: [Part], wanted: [Part]) {
  require leads_to(steps, car, wanted)
  claim has_forced_steps(steps, car, wanted)

  prove every outer in car {
    every at, step in steps {
      if covers(outer, step.part) { takes(steps, :remove, outer) }
    }
  } by {
    moves_need_steps(outer, car, steps[..at])
  }
}

// A wanted part only comes off for a later step, so this works back from the last removal.
proof fn Changeover.removals_are_forced(
  self,
  steps: [Step],
  car: [Part],
  wanted: [Part],
  from: Int,
) {
  require has_forced_steps(steps, car, wanted) and 0 <= from <= @remove.size
  require every part in @fit {
    wanted.has(part) and (@remove.has(part) or not car.has(part))
  }

  require every at, part in @remove {
    car.has(part)
      and (not wanted.has(part)
        or (any later in at + 1..@remove.size { covers(part, @remove[later]) })
        or (any inner in @fit { covers(part, inner) and not car.has(inner) }))
  }

  decreases @remove.size - from
  claim every at in from..@remove.size { takes(steps, :remove, @remove[at]) }

  if from < @remove.size { @removals_are_forced(steps, car, wanted, from + 1) }
}

proof fn fewer_steps_are_quicker(fewer: [Step], steps: [Step]) {
  require fewer.all_distinct(step => step) and every step in fewer { steps.has(step) }
  decreases fewer.size
  claim total_minutes(fewer) <= total_minutes(steps)

  if fewer.last() is some(last) and steps.find(last) is some(at) {
    fewer_steps_are_quicker(fewer[..fewer.size - 1], steps.without(at))
  }
}
