// The refusals that routes share, and how each is sent. A message may name a part, a slot or a run.
// Those names are sent to the caller, and aren't logged.
import error { Error }
import json
import server/http { Request, Response }
import ./configuration { Unbuildable }

// Returns a 409. The `names` fill the message's placeholders.
pub fn conflict(take code: error.Sentence, message: Literal, names: [(Text, Text)] = []) -> Error {
  error.with_sentence(error.conflict(code: code), message, names)
}

// Returns a 400 for one field of the body.
pub fn bad_field(field: Str, take reason: error.Sentence) -> Error {
  error.with_field(error.bad_request(reason), field)
}

pub fn needs_mechanic(message: Literal, names: [(Text, Text)]) -> Error {
  error.with_sentence(error.forbidden(code: "needs_mechanic"), message, names)
}

pub fn unbuildable(cause: Unbuildable) -> Error {
  conflict(
    "unbuildable",
    `{part} can't go on with the other parts. Two share a slot, or some cover each other in a ring.`,
    [("part", cause.part)],
  )
}

pub fn respond(request: Request, failure: Error) -> Response {
  (sentence, names) = failure.sentence() else return http.coded_errors(request, failure)
  var message = copy sentence
  for (placeholder, name) in names { message = message.replace("\{{placeholder}}", name) }

  body = json.object().put("error", failure.client_code()).put("message", message).finish()
  http.json(failure.status, body)
}
