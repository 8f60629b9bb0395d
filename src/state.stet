// The stored data, and the rules that every change to it has to follow.
part rules/buildable, rules/known_slots, rules/measuring, rules/pass_limit, rules/uncovering

import json { Json }
import server/http
import server/saved_state { Tx }
import server/store
import ./configuration { can_be_built, Configuration, Group, is_ring }
import ./parts { Design, Name, Part }
import ./queue { Place, Queue }
import ./runs { Measurement, Outcome, Run, WindSpeed }
import ./tunnel { Tunnel }

pub type Role = engineer | mechanic | operator
pub Role is Json

// The server library's lowest role for someone who manages accounts. It gives none of the crew's
// roles.
pub const admin_role = 1

pub data CatalogIndexes { slot: store.Index<Text> }

pub CatalogIndexes is store.Indexes<Text, Design> {
  fn add_keys(edit self, _name: Text, design: Design) { @slot.add(design.slot) }
}

pub data RunIndexes { engineer: store.Index<Text> }

pub RunIndexes is store.Indexes<Text, Run> {
  fn add_keys(edit self, _id: Text, run: Run) { @engineer.add(run.engineer_id) }
}

pub type State {
  pub roles: store.Table<Text, List<Role>> = store.Table(),  // by member id
  // by name
  pub catalog: store.Table<Text, Design, store.InMemory, CatalogIndexes> = store.Table(),
  pub runs: store.Table<Text, Run, store.InMemory, RunIndexes> = store.Table(),  // by id
  pub outcomes: store.Table<Text, Outcome> = store.Table(),  // by run id, once it has ended
  // by run id and speed
  pub measurements: store.Table<(Text, WindSpeed), Measurement> = store.Table(),
  pub queue: Queue = Queue(),
  pub tunnel: Tunnel = Tunnel(),
}

pub State is store.Tables

pub const database = saved_state.Database<State>.new()

// For a route whose change goes through every open request's parts. That usually takes
// milliseconds, but over a second when the queue and each request are as large as they can be.
pub const scans_queue: http.Options = http.Options { cpu: 10s }

pub fn State.has_role(self, member_id: Str, role: Role) -> Bool {
  claim result == (@roles.row(member_id) is some(held) and held.has(role))

  @roles.get(member_id) is some(roles) and roles.has(role)
}

// The rules keep the car and each open request buildable, so this can't fail for those.
pub fn State.configuration(self, names: [Name]) -> Configuration {
  claim every part: Part {
    result.parts.has(part) == (names.has(part.name) and @is_in_catalog(part))
  }

  Configuration(names.map(name => @part(name))) catch _ { panic("these parts fit together") }
}

// Returns a part whose name has been stored, on the car or in a request.
pub fn State.part(self, name: Name) -> Part {
  claim result.name == name and @is_in_catalog(result)

  Part { name, design: @catalog.get(name) else panic("a stored name is in the catalog") }
}

// Returns a run, open or ended, whose id has been stored or checked.
pub fn State.run(self, id: Str) -> Run { @runs.get(id) else panic("a run is never removed") }

// Returns the ids of the runs that are in the queue or the tunnel.
pub fn State.open_run_ids(self) -> List<Text> {
  claim every id: Text { result.has(id) == @is_open(id) }

  var ids = @queue.places.map(place => place.run)
  if @tunnel.job is some(job) { ids.push(job.run) }
  ids
}

pub State is saved_state.Stored {
  keeps_members = true

  // Every rule is checked at each change. Those with a `proved require` are also proved for every
  // route, including any that's added later.
  fn rules(before: State, after: State, edit tx: Tx) {
    // A new table won't compile until it's listed here.
    State { roles, catalog, runs, outcomes, measurements, queue, tunnel } = after

    only_admin = roles.all_changes(before.roles, (_, _, _) => tx.role >= admin_role)
    kept_only_admin = tx.keeps_rule("only an admin gives out roles", only_admin)
    proved require kept_only_admin

    parts_stay = catalog.all_changes(before.catalog, (_, _, design) => design is not none)
    kept_parts_stay = tx.keeps_rule("a part is never removed from the catalog", parts_stay)
    proved require kept_parts_stay

    // ## Outcomes and readings

    outcomes_stay = outcomes.all_old_rows(before.outcomes, _ => false)
    kept_outcomes_stay = tx.keeps_rule("an outcome is never changed or removed", outcomes_stay)
    proved require kept_outcomes_stay

    readings_stay = measurements.all_old_rows(before.measurements, _ => false)
    kept_readings_stay = tx.keeps_rule("readings are never changed or removed", readings_stay)
    proved require kept_readings_stay

    none_old =
      outcomes.all_changes(before.outcomes, (_, _, outcome) => outcome?.old_readings is none)
    kept_none_old = tx.keeps_rule("new readings aren't saved in an outcome", none_old)
    proved require kept_none_old

    released_run = if before.tunnel.job is some(job) and job.is_released {
      some(job.run)
    } else {
      none
    }

    is_operator = before.has_role(tx.user_id, :operator)
    was_released = measurements.all_changes(before.measurements, ((id, _), _, _) => {
      is_operator and released_run == id
    })

    kept_was_released =
      tx.keeps_rule("readings come from an operator, for the run that's released", was_released)
    proved require kept_was_released

    as_requested = measurements.all_changes(before.measurements, ((id, speed), _, _) => {
      before.is_set_up_for(id, speed)
    })

    tx.guard_rule("readings are for a requested speed, with the requested parts", as_requested)

    endings_match = outcomes.all_changes(
      before.outcomes,
      (id, _, _) => after.ending_matches_readings(id),
    )
      and measurements.all_changes(
        before.measurements,
        ((id, _), _, _) => after.ending_matches_readings(id),
      )
    tx.guard_rule("a run is measured just when each of its speeds has readings", endings_match)
    if not tx.skips_proof {
      spec was_in_order = before.runs_are_in_one_place()
        and before.job_is_as_requested()
        and before.is_measured_when_complete()
      proved require if was_in_order { as_requested }
      proved require if was_in_order { endings_match }
      proved require if was_in_order { keeps_readings(before, after) }
      proved require if was_in_order { after.is_measured_when_complete() }
    }

    // ## Requests

    requests_stay = runs.all_old_rows(before.runs, _ => false)
    kept_requests_stay = tx.keeps_rule("a request is never changed or removed", requests_stay)
    proved require kept_requests_stay

    other_exists = runs.all_new_values(
      before.runs,
      run => run.compare_to,
      other => {
        if other is some(id) { before.runs.has(id) } else { true }
      },
    )

    kept_other_exists = tx.keeps_rule("a request is compared with an earlier one", other_exists)
    proved require kept_other_exists

    open = Set.of(after.open_run_ids())
    none_lost = before.open_run_ids().all(id => open.has(id) != outcomes.has(id))
      and runs.all_changes(before.runs, (id, _, _) => open.has(id))
      and outcomes.all_changes(before.outcomes, (id, _, _) => before.runs.has(id))
    tx.guard_rule("a request is open until it's measured or canceled, and no longer", none_lost)

    // ## The queue

    if started_run(before, after) is some(started) {
      is_counted = counts_passes(before.queue, queue, started)
      kept_is_counted =
        tx.keeps_rule("a run that starts is counted against each request ahead of it", is_counted)
      proved require kept_is_counted
    }

    places_stay = keeps_places(before, after)
    tx.guard_rule("a request is queued once, and keeps its place, limit and count", places_stay)
    if not tx.skips_proof {
      proved require if before.runs_are_in_one_place() { places_stay }
      proved require if before.runs_are_in_one_place() { none_lost }
      proved require if before.runs_are_in_one_place() { after.runs_are_in_one_place() }

      // This follows from the rules above, and is what `nobody_is_passed_too_often` starts from.
      prove if before.runs_are_in_one_place() { is_fair_change(before, after) }
    }

    // ## Steps

    car = before.tunnel.car
    is_mechanic = before.has_role(tx.user_id, :mechanic)
    kept_by_mechanic =
      tx.keeps_rule("only a mechanic changes the car", is_mechanic or tunnel.car == car)
    proved require kept_by_mechanic

    none_covered = car.all(name => tunnel.car.has(name) or not before.is_covered(name))
    kept_none_covered = tx.keeps_rule("no part is removed while another covers it", none_covered)
    proved require kept_none_covered

    none_blocked = tunnel.car.all(name => car.has(name) or before.has_room_for(name))
    kept_none_blocked =
      tx.keeps_rule("no part is fitted under another, or in its slot", none_blocked)
    proved require kept_none_blocked

    // ## Parts that fit together

    // The rules on steps take one part at a time, and don't look at changes to the catalog.
    none_corrected = catalog.all_old_rows(before.catalog, _ => false)
    car_fits = (tunnel.car == car and none_corrected) or after.fits_together(tunnel.car.keys())
    tx.guard_rule("the parts on the car fit together", car_fits)

    new_requests_fit =
      runs.all_new_values(before.runs, run => run.parts, names => after.fits_together(names))
    requests_fit = new_requests_fit and catalog.all_changes(before.catalog, (name, was, _) => {
      was is none or after.requests_fit_with(name)
    })

    tx.guard_rule("the parts of an open request fit together", requests_fit)
    if not tx.skips_proof {
      spec was_valid = before.runs_are_in_one_place() and before.all_can_be_built()
      proved require if was_valid { car_fits }
      proved require if was_valid { requests_fit }
      proved require if was_valid { after.all_can_be_built() }
    }

    // ## Covers

    slots_known = catalog.all_changes(before.catalog, (_, was, now) => {
      (if now is some(design) { design.covers.all(slot => after.has_slot(slot)) } else { true })
        and (if was is some(design) { after.stray_cover(design.slot) is none } else { true })
    })

    kept_slots_known = tx.keeps_rule("a covered slot has a part that goes in it", slots_known)
    proved require kept_slots_known
    if not tx.skips_proof {
      proved require if before.covers_known_slots() { after.covers_known_slots() }
    }

    // ## Releases

    if tunnel.job is some(job) and job.is_released and job != before.tunnel.job {
      kept_is_mechanic = tx.keeps_rule("only a mechanic releases a run", is_mechanic)
      proved require kept_is_mechanic

      is_match = runs.get(job.run) is some(run) and Set.of(run.parts) == tunnel.car
      tx.guard_rule("a run is released only when the car matches its request", is_match)
      if not tx.skips_proof {
        proved require if before.job_is_as_requested() { is_match }
      }
    }

    if not tx.skips_proof {
      proved require if before.job_is_as_requested() { after.job_is_as_requested() }
    }

    car_stays = released_run is none or tunnel.car == car
    kept_car_stays = tx.keeps_rule("the car doesn't change while a run is released", car_stays)
    proved require kept_car_stays

    release_stays = released_run is none or tunnel.job == before.tunnel.job
    kept_release_stays =
      tx.keeps_rule("only an operator ends a release", is_operator or release_stays)
    proved require kept_release_stays

    // ## Who may do the rest

    is_engineer = before.has_role(tx.user_id, :engineer)
    may_describe = catalog.all_changes(before.catalog, (_, _, _) => is_engineer or is_mechanic)
    kept_may_describe =
      tx.keeps_rule("only an engineer or a mechanic describes a part", may_describe)
    proved require kept_may_describe

    may_open = is_mechanic
      or catalog.all_new_values(
        before.catalog,
        design => design.slot,
        slot => before.has_slot(slot),
      )
    kept_may_open = tx.keeps_rule("only a mechanic opens a slot", may_open)
    proved require kept_may_open

    may_uncover = is_mechanic
      or catalog.all_changes(
        before.catalog,
        (name, _, _) => uncovered_part(before, after, name) is none,
      )
    kept_may_uncover = tx.keeps_rule("only a mechanic uncovers a part", may_uncover)
    proved require kept_may_uncover
    if not tx.skips_proof {
      proved require is_mechanic or keeps_covers(before, after)
    }

    may_request = runs.all_new_values(
      before.runs,
      run => run.engineer_id,
      id => is_engineer and id == tx.user_id,
    )
    kept_may_request =
      tx.keeps_rule("only an engineer requests a run, and only for themselves", may_request)
    proved require kept_may_request

    may_start = started_run(before, after) is none or is_mechanic or is_operator
    kept_may_start = tx.keeps_rule("only a mechanic or an operator starts a run", may_start)
    proved require kept_may_start

    may_cancel = outcomes.all_changes(before.outcomes, (id, _, outcome) => {
      is_own = is_engineer and before.runs.get(id)?.engineer_id == tx.user_id
      outcome?.ending is not some(:canceled) or is_own or is_operator
    })

    kept_may_cancel = tx.keeps_rule("only its engineer or an operator cancels a run", may_cancel)
    proved require kept_may_cancel
  }
}

// The tunnel checks the car against its job's copy of the parts, so that has to be a true copy.
spec fn State.job_is_as_requested(self) -> Bool {
  if @tunnel.job is some(job) {
    @runs.row(job.run) is some(run)
      and every part: Name { job.parts.has(part) == run.parts.has(part) }
  }
}

// The queue, the tunnel and the outcomes only have stored runs, and none of those twice.
pub spec fn State.runs_are_in_one_place(self) -> Bool {
  @queue.places.all_distinct(place => place.run)
    and (every place in @queue.places {
      @runs.row(place.run) is not none
        and @outcomes.row(place.run) is none
        and place.run != @tunnel.job?.run
    })
    and (if @tunnel.job is some(job) {
      @runs.row(job.run) is not none and @outcomes.row(job.run) is none
    })
    and (every id: Text {
      if @outcomes.row(id) is not none { @runs.row(id) is not none }
    })
}

pub proof fn new_state_has_no_stray_run() { claim State {}.runs_are_in_one_place() }

pub proof fn new_state_has_no_wrong_job() { claim State {}.job_is_as_requested() }

// Only the rules call these, so that a slip in a route's checks isn't also a slip in the rules.

fn State.is_covered(self, name: Name) -> Bool {
  @catalog.get(name) is some(inner) and @tunnel.car.any(other => {
    @catalog.get(other) is some(outer) and outer.covers.has(inner.slot)
  })
}

fn State.has_room_for(self, name: Name) -> Bool {
  @catalog.get(name) is some(new) and not @is_covered(name) and @tunnel.car.all(other => {
    @catalog.get(other) is some(fitted) and fitted.slot != new.slot
  })
}
