// Adds to a shot's history. No other module may write a revision or an attachment.
import json { AsText }
import server/db { Tx }
import ./access { Animator, HeldAnimator }
import ./changes { Change }
import ./frames { Frames }
import ./names { Name }
import ./rigs { Attachment }
import ./shots

// A locked shot's attachments. Only one change can be saved from them, since a second would take
// the same revision number, and the database would refuse it.
pub check Locked {
  held: HeldAnimator,
  pub shot_id: Int,
  pub next_revision: Int,
  pub attachments: List<Attachment>,
}

pub fn lock(edit tx: Tx, animator: Animator, shot_id: Int) -> Locked {
  (held, next_revision) = lock_next_revision(edit tx, animator, shot_id)
  Locked { held, shot_id, next_revision, attachments: shots.current_attachments(edit tx, shot_id) }
}

// Every route that calls this has to prove these rules, including one that's added later.
pub fn save(edit tx: Tx, animator: Animator, shot: Locked, change: Change) {
  proved require changes.keeps_sound(shot.attachments, change)
  proved require changes.is_told_exactly(shot.attachments, change)
  proved require every link in change.removed {
    shot.attachments.has(link) and access.may_change_work_of(animator, link.author_id)
  }

  (shot_id, revision) = (shot.shot_id, shot.next_revision)
  record(edit tx, shot.held, shot_id, revision, change)

  // The old versions all go first, since the database looks for a double hold at each insert.
  rows = access.attachments_to_change(shot.held, shot_id)
  for link in change.removed {
    tx.must_change("update {rows} set until = {revision} where id = {link.id} and until is null")
  }

  for link in change.added {
    tx.execute("""
      insert into {rows} (shot_id, id, since, child, parent, first_frame, last_frame, author_id)
      values ({shot_id}, {link.id}, {revision}, {link.child}, {link.parent},
        {link.frames.first}, {link.frames.last}, {link.author_id})
      """)
  }
}

// Returns the revision's number. A movement changes no attachment, so none has to be loaded.
pub fn save_movement(
  edit tx: Tx,
  animator: Animator,
  shot_id: Int,
  object: Name,
  ranges: [Frames],
) -> Int {
  (held, number) = lock_next_revision(edit tx, animator, shot_id)
  record(edit tx, held, shot_id, number, Change { cause: :moved, revised: :one(object, ranges) })
  number
}

// The shot's row stays locked until the commit, so revisions appear in order and with no gaps, and
// a reader who asks for those after a number can't miss one.
fn lock_next_revision(edit tx: Tx, animator: Animator, shot_id: Int) -> (HeldAnimator, Int) {
  (held, last_revision) = access.lock_shot(edit tx, animator, shot_id)
  (held, last_revision + 1)
}

fn record(edit tx: Tx, animator: HeldAnimator, shot_id: Int, number: Int, change: Change) {
  tx.must_change(
    "update {access.shots_to_change(animator)} set last_revision = {number} where id = {shot_id}"
  )

  rows = access.revisions_to_add(animator)
  match change.revised {
    :one(object, ranges) => tx.execute("""
      insert into {rows} (shot_id, number, cause, object, ranges, author_id)
      values ({shot_id}, {number}, {change.cause}, {object}, {AsText(ranges)}, {animator.account_id})
      """)
    :several(changed) => tx.execute("""
      insert into {rows} (shot_id, number, cause, changed, author_id)
      values ({shot_id}, {number}, {change.cause}, {AsText(changed)}, {animator.account_id})
      """)
  }
}
