// The routes for the crew's work in the tunnel.
import error
import json { Json }
import server/http { Request, Response, SignedIn }
import server/verbs { Verbs }
import ./access
import ./parts { Design, max_fitted, Name }
import ./refusals { conflict }
import ./state { database, State }

pub fn add_routes(edit router: http.Router<Text>) {
  router.read("GET /tunnel", show_tunnel)
  router.write("POST /tunnel/steps", confirm_step)
}

type Action = remove | fit
data Step is Json { action: Action, part: Name }

data TunnelView is Json { car: List<Name> }

fn view(state: State) -> TunnelView { TunnelView { car: state.tunnel.car.keys().sorted() } }

fn show_tunnel(_: SignedIn<Text>, request: Request) -> TunnelView {
  database.read(request, state => view(state))
}

// Any step that's possible is accepted, whether or not it was planned, since the record has to
// follow the real car.
fn confirm_step(caller: SignedIn<Text>, request: Request, step: Step) -> Response {
  database.write(request, caller, (state, tx) => {
    access.permit(state, tx, :confirm_step)
    design = error.check_field("part", state.catalog.get(step.part), "isn't in the catalog")
    match step.action {
      :remove => remove(edit state, step.part, design.slot)
      :fit => fit(edit state, step.part, design.slot)
    }

    http.json_of(200, view(state))
  })
}

fn remove(edit state: State, part: Name, slot: Name) {
  if not state.tunnel.car.has(part) { fail conflict("not_fitted", "That part isn't on the car.") }
  check_uncovered(state, slot)
  state.tunnel.remove(part)
}

fn fit(edit state: State, part: Name, slot: Name) {
  if fitted_part(state, design => design.slot == slot) is some(other) {
    fail conflict("slot_taken", `{part} is in that slot.`, [("part", other)])
  }

  check_uncovered(state, slot)
  if state.tunnel.car.size >= max_fitted {
    fail conflict("car_full", "The car has too many parts.")
  }

  state.tunnel.fit(part)
}

fn check_uncovered(state: State, slot: Name) {
  if fitted_part(state, design => design.covers.has(slot)) is some(outer) {
    fail conflict("covered", `{part} covers that slot, and has to come off first.`, [
      ("part", outer),
    ])
  }
}

fn fitted_part(state: State, test: fn(Design) -> Bool) -> Name? {
  for name in state.tunnel.car {
    if test(state.part(name).design) { return name }
  }

  none
}
