// Lemmas for the claims about a plan's steps.
part of changeover

spec fn Changeover.has_steps(self, steps: [Step]) -> Bool {
  steps.size == @remove.size + @fit.size and every at, step in steps {
    if at < @remove.size {
      step.action is :remove and step.part == @remove[at]
    } else {
      step.action is :fit and step.part == @fit[at - @remove.size]
    }
  }
}

// Whether `part` is on the car after this many of the steps.
spec fn Changeover.leaves_on(self, part: Part, car: [Part], count: Int) -> Bool {
  (car.has(part) and not @remove[..min(count, @remove.size)].has(part))
    or @fit[..max(count - @remove.size, 0)].has(part)
}

proof fn Changeover.follow(self, steps: [Step], car: [Part], count: Int) {
  require @has_steps(steps) and 0 <= count <= steps.size
  decreases count
  claim every part: Part {
    is_on(part, car, steps[..count]) == @leaves_on(part, car, count)
  }

  if count > 0 { @follow(steps, car, count - 1) }
}
