// The rules that the parts on the car fit together, and so do those of each open request.
part of state

fn buildable_rules(before: State, after: State, edit tx: Tx) {
  // The rules on steps take one part at a time, and don't look at changes to the catalog.
  none_corrected = after.catalog.all_old_rows(before.catalog, _ => false)
  car_fits = (after.tunnel.car == before.tunnel.car and none_corrected)
    or after.fits_together(after.tunnel.car.keys())
  tx.guard_rule("the parts on the car fit together", car_fits)

  new_requests_fit =
    after.runs.all_new_values(before.runs, run => run.parts, names => after.fits_together(names))
  requests_fit = new_requests_fit and after.catalog.all_changes(before.catalog, (name, was, _) => {
    was is none or after.requests_fit_with(name)
  })

  tx.guard_rule("the parts of an open request fit together", requests_fit)
  if not tx.skips_proof {
    proved require if before.runs_are_in_one_place() and before.all_can_be_built() {
      car_fits and requests_fit and after.all_can_be_built()
    }
  }
}

// The rules and the routes both call this, so only its claim would notice a slip.
pub fn State.fits_together(self, names: [Name]) -> Bool {
  claim result == @can_build(names)

  if not names.all(name => @catalog.has(name)) { return false }
  named = names.map(name => @part(name))
  proof @names_stand_for_parts(names, named)
  _ = Configuration(named) catch _ { return false }
  true
}

// Whether the parts of each open request that names this part fit together.
fn State.requests_fit_with(self, part: Str) -> Bool {
  claim if @all_can_be_built() { result }

  @open_run_ids().all(id => {
    run = @runs.get(id) else return true
    not run.parts.any(name => name == part) or @fits_together(run.parts)
  })
}

spec fn State.all_can_be_built(self) -> Bool {
  @car_can_be_built() and every id: Text {
    if @runs.row(id) is some(run) and @is_open(id) { @can_build(run.parts) }
  }
}

pub spec fn State.car_can_be_built(self) -> Bool { @can_build(@tunnel.car.keys()) }

pub proof fn new_state_can_be_built() { claim State {}.all_can_be_built() }

pub spec fn State.is_open(self, id: Text) -> Bool {
  has_run(@queue.places, id) or @tunnel.job?.run == id
}

// The parts are in the catalog, no two share a slot, and none cover each other in a ring.
pub spec fn State.can_build(self, names: [Name]) -> Bool {
  names.all_distinct(name => name)
    and (every name in names { @catalog.row(name) is not none })
    and (every a in names {
      every b in names { a == b or @catalog.row(a)?.slot != @catalog.row(b)?.slot }
    })
    and every group: Group {
      if is_ring(group.parts) {
        any part in group.parts { not (names.has(part.name) and @is_in_catalog(part)) }
      }
    }
}

pub spec fn State.is_in_catalog(self, part: Part) -> Bool { @catalog.row(part.name) == part.design }

pub spec fn State.are_named(self, parts: [Part], names: [Name]) -> Bool {
  parts.size == names.size
    and every at, part in parts { part.name == names[at] and @is_in_catalog(part) }
}

pub proof fn State.names_stand_for_parts(self, names: [Name], parts: [Part]) {
  require @are_named(parts, names)
  claim @can_build(names) == can_be_built(parts)
}

// A part that goes on last is in no ring, since nothing covers it.
pub proof fn State.uncovered_part_fits(self, names: [Name], added: Name, more: [Name]) {
  require more.all_distinct(name => name)
    and every name in more { name == added or names.has(name) }
  require @catalog.row(added) is some(new) and every name in names {
    @catalog.row(name) is some(fitted)
      and fitted.slot != new.slot
      and not fitted.covers.has(new.slot)
  }

  claim if @can_build(names) { @can_build(more) }
}
