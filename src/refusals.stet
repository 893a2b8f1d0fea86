// What an animator is told when an attachment is refused.
import error
import json { Json }
import server/http
import ./conflicts { Conflict, Reason, Refusal }
import ./rigs { Attachment, Rig }

// The usual fields of an error, and then the conflicts, and each attachment that they name.
data Report is Json {
  error: Text,
  code: Reason,
  conflicts: List<Conflict>,
  attachments: List<Attachment>,
}

const report_type: Str = "refusal"

table explain(reason: Reason) -> Str {
  :already_attached => "The child already follows something on these frames."
  :circle           => "The child would follow itself round a circle on these frames."
}

pub fn to_error(rig: Rig, refusal: Refusal) -> error.Error {
  named = Set.of(refusal.conflicts.flat_map(conflict => conflict.attachment_ids))
  report = Report {
    error: explain(refusal.reason),
    code: refusal.reason,
    conflicts: refusal.conflicts,
    attachments: rig.attachments.filter(link => named.has(link.id)),
  }

  error.with_attachment(
    error.conflict("an attachment was refused"),
    report_type,
    json.encode(report).into_bytes(),
  )
}

data IdsReport is Json { error: Text, attachment_ids: List<Int> }

// The same failure, whose reply also says which ids it's about.
pub fn with_ids(take failure: error.Error, take attachment_ids: List<Int>) -> error.Error {
  report = IdsReport { error: failure.public_message(), attachment_ids }
  error.with_attachment(failure, report_type, json.encode(report).into_bytes())
}

// Makes the response for every failure of the server's.
pub fn render_error(request: http.Request, failure: error.Error) -> http.Response {
  (_, report) = failure.attachments().first_where(((kind, _)) => kind == report_type)
    else return http.json_errors(request, failure)

  http.json(failure.status, report.utf8() else panic("a report is JSON"))
}
