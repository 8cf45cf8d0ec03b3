// Refuses options that a route would otherwise ignore. The library refuses a JSON body's unknown
// fields, but not a query's, nor a body that the handler doesn't read.
import error
import json
import url
import server/http { Request }

// Returns the names of the query's parameters.
pub fn in_query(request: Request) -> List<Text> {
  query = request.target().cut('?').1 else return []
  url.parse_query(query).map(param => param.name)
}

pub fn check_query(request: Request, allowed: [Str] = []) {
  for name in in_query(request) {
    if not allowed.has(name) { fail refusal(name, "isn't taken in this route's query") }
  }
}

// `{}` counts as no body.
pub fn check_no_body(body: http.TextBody) {
  if body.text.is_empty() { return }
  name = if json.try_decode<Map<Text, json.RawJson>>(body.text) is some(fields) {
    fields.keys().first() else return
  } else {
    body.text.cut('=').0  // as in the form that `curl -d minutes=5` sends
  }

  fail refusal(name, "isn't taken in this route's body, which must be empty or \{}")
}

pub fn refusal(option: Str, reason: error.Sentence) -> error.Error {
  error.with_field(error.bad_request(reason), option)
}
