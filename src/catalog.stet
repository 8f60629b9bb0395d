// The routes for the catalog of parts.
import error
import format
import json { Json }
import server/http { Request, Response, SignedIn }
import server/verbs { Verbs }
import ./access
import ./paging { PageSize }
import ./parts { Design, Name }
import ./refusals { bad_field, conflict, needs_mechanic }
import ./state { database, scans_queue, State, uncovered_part }
import ./writes

const max_parts = 100_000

pub fn add_routes(edit router: http.Router<Text>) {
  router.read("GET /parts", list_parts)

  // allow(mass-assignment): a Design is nothing but what its sender says about the part.
  router.with(scans_queue, group => writes.add(edit group, "PUT /parts/:name", describe_part))
}

// The rules only look at the parts that a change touches, so older data may have some of these.
pub fn stray_covers(state: State) -> List<Text> {
  var names = List<Text>()
  for row in state.catalog.all() {
    if not row.value().covers.all(slot => state.has_slot(slot)) { names.push(row.key()) }
  }

  names
}

data PartView is Json { name: Text, design: format.Flat<Design> }
data PartsQuery is http.Query { from: Text = "", limit: PageSize = 50 }
data PartsPage is Json { parts: List<PartView>, next: Text? }

fn list_parts(_: SignedIn<Text>, request: Request, query: PartsQuery) -> PartsPage {
  database.read(request, state => {
    page = state.catalog.all().page(query.from, query.limit, (name, design) => {
      PartView { name, design: format.Flat(design) }
    })

    PartsPage { parts: page.items, next: page.next }
  })
}

// This adds a part or corrects one. A correction applies at once, even to a changeover in progress.
fn describe_part(caller: SignedIn<Text>, request: Request, name: Str, design: Design) -> Response {
  database.write(request, caller, (state, tx) => {
    access.permit(state, tx, :describe_part)
    check_name(name)
    check_room(state, name)
    before = copy state
    old_slot = before.catalog.get(name)?.slot
    state.catalog.put(name, design)
    check_covered_slots(state, design)
    if old_slot is some(slot) {
      check_still_buildable(state, name)
      check_no_stray_cover(state, slot)
    }

    // This comes last, so that it only refuses what a mechanic could save.
    if not access.is_allowed(before, tx, :open_or_uncover) {
      check_needs_no_mechanic(before, state, name, design.slot)
    }

    status: u16 = if old_slot is none { 201 } else { 200 }
    http.json_of(status, PartView { name, design: format.Flat(design) })
  })
}

// A `Name` parameter would give 404. Decoding gives a 400 with the words of `Name`'s own rule.
fn check_name(name: Str) {
  _ = json.decode<Name>(json.quote(name)) catch e { fail bad_field("name", e.reason_as_sentence()) }
}

fn check_room(state: State, name: Str) {
  if not state.catalog.has(name) and state.catalog.size() >= max_parts {
    fail conflict("catalog_full", "The catalog is full.")
  }
}

// A misspelled slot would leave the real one looking uncovered, so each has to be in use already.
fn check_covered_slots(state: State, design: Design) {
  for at, slot in design.covers {
    if not state.has_slot(slot) {
      refusal = error.bad_request("No part goes in that slot.", code: "unknown_slot")
      fail error.with_field(refusal, "covers[{at}]")
    }
  }
}

// A slot that has lost its last part may have been renamed, and its covers wouldn't follow.
fn check_no_stray_cover(state: State, old_slot: Name) {
  if state.stray_cover(old_slot) is some(outer) {
    fail conflict(
      "breaks_cover",
      `{part} would cover a slot that no part goes in, so correct it first.`,
      [("part", outer)],
    )
  }
}

// A new slot may be a misspelled one, which would leave its part looking uncovered.
fn check_needs_no_mechanic(before: State, after: State, described: Str, slot: Name) {
  if not before.has_slot(slot) {
    fail needs_mechanic(`No part goes in {slot} yet, and only a mechanic may open a slot.`, [
      ("slot", slot),
    ])
  }

  if uncovered_part(before, after, described) is some(inner) {
    fail needs_mechanic(`{part} would lose a cover, and only a mechanic may uncover a part.`, [
      ("part", inner),
    ])
  }
}

fn check_still_buildable(state: State, corrected: Str) {
  claim if succeeds { state.can_build(state.tunnel.car.keys()) }
  claim if succeeds {
    every id: Text {
      if state.is_open(id)
          and state.runs.row(id) is some(run)
          and run.parts.any(name => name == corrected) {
        state.can_build(run.parts)
      }
    }
  }

  if not state.fits_together(state.tunnel.car.keys()) {
    fail conflict("breaks_car", "The parts on the car would no longer fit together.")
  }

  for id in state.open_run_ids() {
    names = state.run(id).parts
    if names.any(name => name == corrected) and not state.fits_together(names) {
      fail conflict("breaks_request", `The parts of run {run} would no longer fit together.`, [
        ("run", id),
      ])
    }
  }
}
