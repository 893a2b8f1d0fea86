// The routes that animators publish attachments by. Each change is a revision of its shot.
import error
import json { Json }
import server/db { Tx }
import server/http { Created, SignedIn }
import server/verbs { Verbs }
import ./access { Animator }
import ./conflicts
import ./frames { Frames }
import ./names { Name }
import ./refusals
import ./revisions { Change }
import ./rigs { Attachment }
import ./shots

// The longest plan for n attachments has about n * n / 4 steps, and has to fit in one reply.
const max_per_shot = 1_000

pub fn add_routes(edit router: http.Router<Text>) {
  router.query("GET /shots/:shot_id/attachments", list_attachments)
  router.change("POST /shots/:shot_id/attachments", publish)
  router.change("PUT /shots/:shot_id/attachments/:id/frames", retime)
  router.change("DELETE /shots/:shot_id/attachments/:id", withdraw)
}

data Listing is Json { revision: Int, items: List<Attachment> }

fn list_attachments(_: SignedIn<Text>, edit tx: Tx, shot_id: Int) -> Listing {
  revision = shots.find(edit tx, shot_id).last_revision
  Listing { revision, items: shots.current_rig(edit tx, shot_id).attachments }
}

data NewAttachment is Json { child: Name, parent: Name, frames: Frames }

fn publish(
  animator: Animator,
  edit tx: Tx,
  shot_id: Int,
  new: NewAttachment,
) -> Created<Attachment> {
  NewAttachment { child, parent, frames } = new
  change = Change { cause: :attached, object: child, ranges: [frames] }
  revision = revisions.record(edit tx, animator, shot_id, change)
  link = Attachment { id: revision, child, parent, frames, author_id: access.account_id(animator) }
  check_and_save(edit tx, animator, shot_id, revision, link)
  Created(link)
}

// Only the frames that the attachment gains or loses are revised.
fn retime(animator: Animator, edit tx: Tx, shot_id: Int, id: Int, frames: Frames) -> Attachment {
  before = find_to_change(edit tx, animator, shot_id, id)
  if frames == before.frames { return before }

  change = Change {
    cause: :retimed,
    object: before.child,
    ranges: before.frames.differences(frames),
  }

  revision = revisions.record(edit tx, animator, shot_id, change)
  retire(edit tx, animator, shot_id, revision, id)

  link = Attachment { ..before, frames }
  check_and_save(edit tx, animator, shot_id, revision, link)
  link
}

fn withdraw(animator: Animator, edit tx: Tx, shot_id: Int, id: Int) {
  link = find_to_change(edit tx, animator, shot_id, id)
  change = Change { cause: :withdrawn, object: link.child, ranges: [link.frames] }
  revision = revisions.record(edit tx, animator, shot_id, change)
  retire(edit tx, animator, shot_id, revision, id)
}

fn find_to_change(edit tx: Tx, animator: Animator, shot_id: Int, id: Int) -> Attachment {
  link = error.found(
    tx.one<Attachment>(
      "select * from {access.attachments(shot_id)} where id = {id} and until is null"
    )
  )

  if not access.may_change_work_of(animator, link.author_id) {
    fail error.forbidden("Only its author or the staff may change an attachment.")
  }

  link
}

fn retire(edit tx: Tx, animator: Animator, shot_id: Int, revision: Int, id: Int) {
  tx.must_change("""
    update {access.attachments_to_change(animator, shot_id)} set until = {revision}
    where id = {id} and until is null
    """)
}

// Every attachment is saved here. A refusal rolls back the whole change, with its revision.
fn check_and_save(edit tx: Tx, animator: Animator, shot_id: Int, revision: Int, link: Attachment) {
  rig = shots.current_rig(edit tx, shot_id)
  if conflicts.refusal(rig, link) is some(refusal) { fail refusals.to_error(rig, refusal) }
  if rig.attachments.size >= max_per_shot {
    fail error.conflict("This shot has as many attachments as it can hold.", code: "shot_full")
  }

  tx.execute("""
    insert into {access.attachments_to_change(animator, shot_id)}
      (shot_id, id, since, child, parent, first_frame, last_frame, author_id)
    values ({shot_id}, {link.id}, {revision}, {link.child}, {link.parent},
      {link.frames.first}, {link.frames.last}, {link.author_id})
    """)
}
