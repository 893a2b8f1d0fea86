// The routes that animators publish attachments by. Each change is a revision of its shot.
import json { Json }
import server/db { Tx }
import server/http { Created }
import server/verbs { Verbs }
import ./access { Animator, Bearer, Reader }
import ./authoring { NewAttachment }
import ./changes
import ./frames { Frames }
import ./history
import ./rigs { Attachment }
import ./shots
import ./stored
import ./unread

pub fn add_routes(edit router: http.Router<Bearer>) {
  router.query("GET /shots/:shot_id/attachments", list_attachments)
  router.change("POST /shots/:shot_id/attachments", publish)
  router.change("PUT /shots/:shot_id/attachments/:id/frames", retime)
  router.change("DELETE /shots/:shot_id/attachments/:id", withdraw)
}

data Listing is Json { revision: Int, items: List<Attachment> }

fn list_attachments(_: Reader, edit tx: Tx, shot_id: Int) -> Listing {
  revision = shots.find(edit tx, shot_id).last_revision
  Listing { revision, items: stored.current_attachments(edit tx, shot_id) }
}

fn publish(
  animator: Animator,
  edit tx: Tx,
  shot_id: Int,
  new: NewAttachment,
) -> Created<Attachment> {
  locked = history.lock(edit tx, animator, shot_id)
  link = new.published(locked.shot.next_id(edit tx), animator)
  history.save(edit tx, animator, locked, changes.publish(locked.shot.attachments, link))
  Created(link)
}

fn retime(animator: Animator, edit tx: Tx, shot_id: Int, id: Int, frames: Frames) -> Attachment {
  locked = history.lock(edit tx, animator, shot_id)
  link = find_one_to_change(animator, locked.shot.attachments, id)
  if frames != link.frames {
    history.save(edit tx, animator, locked, changes.retime(locked.shot.attachments, link, frames))
  }

  Attachment { ..link, frames }
}

fn withdraw(animator: Animator, edit tx: Tx, shot_id: Int, id: Int, body: http.Body) {
  unread.check_body(body)
  locked = history.lock(edit tx, animator, shot_id)
  link = find_one_to_change(animator, locked.shot.attachments, id)
  history.save(edit tx, animator, locked, changes.withdraw(locked.shot.attachments, link))
}

// The id is in the path, so a refusal doesn't repeat it.
fn find_one_to_change(animator: Animator, links: [Attachment], id: Int) -> Attachment {
  found = authoring.find_to_change(animator, links, [id]) catch denial { fail denial.failure }
  found[0]
}
