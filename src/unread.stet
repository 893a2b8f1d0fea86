// Refuses what a write would otherwise ignore, since that may be a `dry_run` in the wrong place.
import error
import json { Json }
import server/http

// No write reads its query.
pub fn check_query(request: http.Request) {
  (_, query) = request.target().cut('?')
  if request.may_write() and query is some(text) and not text.is_empty() {
    fail error.bad_request(
      "A write can't have a query. To try an edit out, put `dry_run` in its body."
    )
  }
}

data Empty is Json {}

// For a write that has no use for a body.
pub fn check_body(body: http.Body) {
  if body.bytes.is_empty() { return }
  _ = json.decode_strict<Empty>(body.bytes) catch _ {
    fail error.bad_request("The body must be empty or `\{}`. Only an edit can be tried out.")
  }
}
