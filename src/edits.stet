// The route that changes several attachments as one revision.
import json { Json }
import server/db { Tx }
import server/http
import server/verbs { Verbs }
import ./access { Animator, Bearer }
import ./attachments { NewAttachment }
import ./changes { Change }
import ./frames { Frames }
import ./history
import ./rigs { Attachment }
import ./shots

// The largest edit has 200 names of 200 bytes, and JSON can spend six bytes on each of those.
const edit_limits = http.Options { max_body: 512 << 10 }

pub fn add_routes(edit router: http.Router<Bearer>) {
  router.with(edit_limits, group => group.change("POST /shots/:shot_id/edits", save_edit))
}

data Retiming { id: Int, frames: Frames }

data Edit is Json {
  publish: List<NewAttachment> = [],
  retime: List<Retiming> = [],
  withdraw: List<Int> = [],
}
  where 1 <= publish.size + retime.size + withdraw.size <= 100, "must have 1 to 100 items in all",
    Set.of(ids_in(retime, withdraw)).size == retime.size + withdraw.size, "can't give an id twice"

fn ids_in(retime: [Retiming], withdraw: [Int]) -> List<Int> {
  retime.map(retiming => retiming.id) + withdraw
}

// `revision` is none if the edit only retimed attachments to the frames that they had.
data Edited { revision: Int?, attachments: List<Attachment> }
Edited is Json { writes_null = true }

data Outcome { edited: Edited }

Outcome is http.Reply {
  fn respond(take self) -> http.Response {
    http.json(if @edited.revision is none { 200 } else { 201 }, json.encode(@edited))
  }
}

fn save_edit(animator: Animator, edit tx: Tx, shot_id: Int, wanted: Edit) -> Outcome {
  shot = history.lock(edit tx, animator, shot_id)
  first_id = shots.next_attachment_id(edit tx, shot_id, shot.next_revision)
  change = wanted.change(animator, shot.attachments, first_id)
  if change.added == change.removed {
    return Outcome { edited: Edited { revision: none, attachments: change.added } }
  }

  history.save(edit tx, animator, shot, change)
  Outcome { edited: Edited { revision: shot.next_revision, attachments: change.added } }
}

// Fails with the first refusal that applies. The change's attachments are in order of id.
fn Edit.change(self, animator: Animator, links: [Attachment], first_id: Int) -> Change {
  removed = ids_in(@retime, @withdraw).sorted().map(id => attachments.find(links, id))
  for link in removed { attachments.check_author(animator, link) }

  var added = @retime.sorted_by(retiming => retiming.id).map(retiming => {
    Attachment { ..attachments.find(links, retiming.id), frames: retiming.frames }
  })

  for at, new in @publish { added.push(new.published(first_id + at, animator)) }
  changes.combine(links, removed, added)
}
