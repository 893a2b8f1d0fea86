// Makes the reply for each failure of the server's. Most get the library's usual JSON, but a
// refused change can carry a report of its own, which says what stood in its way.
import error
import json { Json }
import server/http
import ./conflicts { Conflict, Reason, Refusal }
import ./rigs { Attachment, Rig }

// A field that's none is left out of the reply.
data Report is Json {
  error: Text,
  code: Reason? = none,
  conflicts: List<Conflict>? = none,
  attachments: List<Attachment>? = none,
  attachment_ids: List<Int>? = none,
}

const report_type: Str = "refusal"

fn with_report(take failure: error.Error, report: Report) -> error.Error {
  error.with_attachment(failure, report_type, json.encode(report).into_bytes())
}

table explain(reason: Reason) -> Str {
  :already_attached => "The child already follows something on these frames."
  :circle           => "The child would follow itself round a circle on these frames."
}

// A 409 whose reply has the conflicts, and each attachment that they name.
pub fn to_error(rig: Rig, refusal: Refusal) -> error.Error {
  named = Set.of(refusal.conflicts.flat_map(conflict => conflict.attachment_ids))
  with_report(error.conflict("an attachment was refused"), Report {
    error: explain(refusal.reason),
    code: refusal.reason,
    conflicts: refusal.conflicts,
    attachments: rig.attachments.filter(link => named.has(link.id)),
  })
}

// The same failure, whose reply also says which ids it's about.
pub fn with_ids(failure: error.Error, attachment_ids: [Int]) -> error.Error {
  with_report(failure, Report { error: failure.public_message(), attachment_ids })
}

pub fn render_error(request: http.Request, failure: error.Error) -> http.Response {
  (_, report) = failure.attachments().first_where(((kind, _)) => kind == report_type)
    else return http.json_errors(request, failure)

  http.json(failure.status, report.utf8() else panic("a report is JSON"))
}
