// The routes for the catalog of parts.
import error
import format
import json { Json }
import server/http { Request, Response, SignedIn }
import server/verbs { Verbs }
import ./access
import ./parts { Design, Name }
import ./state { database, State }

const max_parts = 100_000

pub fn add_routes(edit router: http.Router<Text>) {
  router.read("GET /parts", list_parts)

  // allow(mass-assignment): a Design is nothing but what its sender says about the part.
  router.write("PUT /parts/:name", describe_part)
}

pub type PageSize = Int where 1 <= it <= 200

data PartView is Json { name: Text, design: format.Flat<Design> }
data PartsQuery is http.Query { from: Text = "", limit: PageSize = 50 }
data PartsPage is Json { parts: List<PartView>, next: Text? }

fn list_parts(_: SignedIn<Text>, request: Request, query: PartsQuery) -> PartsPage {
  database.read(request, state => {
    page = state.catalog.all().page(query.from, query.limit, (name, design) => {
      PartView { name, design: format.Flat(design) }
    })

    PartsPage { parts: page.items, next: page.next }
  })
}

fn describe_part(caller: SignedIn<Text>, request: Request, name: Str, design: Design) -> Response {
  database.write(request, caller, (state, tx) => {
    access.permit(state, tx, :describe_part)
    _ = error.check_field("name", Name.of(name), "must be 1 to 64 of a-z, 0-9, - and _")
    check_covered_slots(state, design)
    is_new = not state.catalog.has(name)
    if is_new and state.catalog.size() >= max_parts {
      fail error.conflict("The catalog is full.", code: "catalog_full")
    }

    state.catalog.put(name, design)
    http.json_of(if is_new { 201 } else { 200 }, PartView { name, design: format.Flat(design) })
  })
}

// A misspelled slot would leave the real one looking uncovered, so each has to be in use already.
fn check_covered_slots(state: State, design: Design) {
  for at, slot in design.covers {
    if state.catalog.count_by(it => it.slot, slot) == 0 {
      refusal = error.bad_request("No part goes in that slot.", code: "unknown_slot")
      fail error.with_field(refusal, "covers[{at}]")
    }
  }
}
