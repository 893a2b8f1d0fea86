// Refuses what a write would otherwise ignore, since that may be a `dry_run` in the wrong place.
import error
import json { Json }
import server/http

// Each caller's `admit` checks the query, so that no route can forget to. The library only gives
// `admit` the request as a field of a record.
pub data Sent { request: http.Request }

// No write reads its query.
pub fn check_query(sent: Sent) {
  (_, query) = sent.request.target().cut('?')
  if sent.request.may_write() and query is some(text) and not text.is_empty() {
    fail error.bad_request(
      "A write can't have a query. To try an edit out, put `dry_run` in its body."
    )
  }
}

data Empty is Json {}

// For a write that has no use for a body.
pub fn check_body(body: http.Body) {
  if body.bytes.is_empty() { return }
  _ = json.decode_strict<Empty>(body.bytes) catch _ {
    fail error.bad_request("The body must be empty or `\{}`. Only an edit can be tried out.")
  }
}
