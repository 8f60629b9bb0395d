// Every route that writes is added here, so that none goes ahead while ignoring what it was sent.
import error
import json { Json }
import type_parts
import server/http { Input, Response, Verified }

// Adds a route as the library's `write` does, but a query gets 400. So does any body but {}, if the
// handler takes none.
pub fn add<Caller: Verified<Text>, Inputs: record of Input>(
  edit router: http.Router<Text>,
  route: Route<Caller, Inputs>,
  handler: concurrent fn(Caller, ..Inputs) -> Response fails error.Error | json.Error,
) {
  // The router keeps `handler` after this call returns, which Stet only allows if it's declared.
  from handler

  router.writes(route.planned, call => {
    check_no_query(call.request)
    if not takes_body<Inputs> and not call.sent().body().is_empty() {
      _ = call.sent().read<NoFields>()
    }

    handler(call.verified(), ..call.inputs<Inputs>())
  })
}

fn check_no_query(request: http.Request) {
  if request.target().cut('?') is (_, some(query)) and not query.is_empty() {
    fail error.bad_request("A write takes no query.")
  }
}

data NoFields is Json {}

const takes_body<Inputs: record of Input>: Bool = {
  var is_taken = false
  for _part<F> in Inputs {
    if F.source is :body { is_taken = true }
  }

  is_taken
}

// A method and a path, as in "POST /runs/:id/cancel", which have to fit the handler's parameters.
pub type Route<Caller, Inputs> { planned: read http.Planned<http.Writes, Caller> }

pub Route<Caller: Verified<Text>, Inputs: record of Input> is FromLiteral<()> {
  fn plan(pieces: [Str], _known: [type_parts.Nothing?]) -> http.Planned<http.Writes, Caller>
      fails type_parts.Refused {
    http.plan<http.Writes, Text, Caller>(pieces[0], [], http.taken_by<Inputs>)
  }

  fn fill(planned: http.Planned<http.Writes, Caller>, .._holes: ()) -> Route<Caller, Inputs> {
    Route { planned }
  }
}
