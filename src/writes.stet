// Refuses what a write would otherwise ignore, so that a dry run is never taken as real. A route
// that reads its body as a record needs nothing more, since that refuses an unknown field.
import error
import json { Json }
import server/http { Request }

// The usual order of refusals, and then 400 for any write that has `dry_run` in its address.
pub data NoDryRunInAddress {}

pub NoDryRunInAddress is http.Order<Text> {
  fn answer(self, edit arrived: http.Arrived<Text>, steps: http.OrderSteps<Text>) -> http.Response {
    arrived.require_path()
    route = arrived.require_route()
    (_, query) = arrived.request().target().cut('?')
    if route.writes and query_has(query else "", "dry_run") {
      arrived.require_caller()
      fail error.bad_request("dry_run can't be sent in the address.")
    }

    arrived.run(steps, route)
  }
}

// It looks only at names, so that a value that can't be decoded hides nothing.
fn query_has(query: Str, name: Str) -> Bool {
  query.bytes.split('&').any(field => field.cut('=').0.percent_decode()?.utf8() == name)
}

// Whether a body that's a JSON object or a form has this field, whatever its value.
pub fn body_has(request: Request, name: Str) -> Bool {
  sent = request.any_sent()
  object = json.parse(sent.body()) catch json.Error(_) { return not sent.form_all(name).is_empty() }
  object.member(name) is not :missing
}

data NoFields is Json {}

// The last input of a write that takes no body. It accepts an empty one, or `{}`.
pub data NoBody {}

pub NoBody is http.Input {
  source = :body

  fn read(request: Request, _name: Str) -> NoBody {
    sent = request.any_sent()
    if not sent.body().is_empty() { _ = sent.read<NoFields>() }
    NoBody {}
  }
}
