// Adds to a shot's history. No other module may write a revision or an attachment.
import json { AsText }
import server/db { Tx }
import ./access { Animator, ShotLock }
import ./changes { Change }
import ./frames { Frames }
import ./names { Name }
import ./stored { Standing }

// A locked shot, to which one change can be saved.
pub check Locked { taken: ShotLock, pub shot: Standing }

pub fn lock(edit tx: Tx, animator: Animator, shot_id: Int) -> Locked {
  taken = access.lock_shot(edit tx, animator, shot_id)
  Locked { taken, shot: stored.standing(edit tx, shot_id, taken.next_revision) }
}

// Every route that calls this has to prove these rules, including one that's added later.
pub fn save(edit tx: Tx, animator: Animator, locked: Locked, change: Change) {
  proved require changes.keeps_sound(locked.shot.attachments, change)
  proved require changes.is_told_exactly(locked.shot.attachments, change)
  proved require every link in change.removed {
    locked.shot.attachments.has(link) and access.may_change_work_of(animator, link.author_id)
  }

  (shot_id, revision) = (locked.taken.shot_id, locked.taken.next_revision)
  record(edit tx, locked.taken, change)

  // The old versions all go first, since the database looks for a double hold at each insert.
  rows = access.attachments_to_change(locked.taken.writer, shot_id)
  for link in change.removed {
    tx.must_change("update {rows} set until = {revision} where id = {link.id} and until is null")
  }

  for link in change.added {
    tx.execute("""
      insert into {rows} (shot_id, id, since, child, parent, first_frame, last_frame, author_id)
      values ({shot_id}, {link.id}, {revision}, {link.child}, {link.parent},
        {link.frames.first}, {link.frames.last}, {link.author_id})
      """)
  }
}

// Returns the revision's number. A movement changes no attachment, so none has to be loaded.
pub fn save_movement(
  edit tx: Tx,
  animator: Animator,
  shot_id: Int,
  object: Name,
  ranges: [Frames],
) -> Int {
  taken = access.lock_shot(edit tx, animator, shot_id)
  record(edit tx, taken, Change { cause: :moved, revised: :one(object, ranges) })
  taken.next_revision
}

fn record(edit tx: Tx, taken: ShotLock, change: Change) {
  (writer, shot_id, number) = (taken.writer, taken.shot_id, taken.next_revision)
  tx.must_change(
    "update {access.shots_to_change(writer)} set last_revision = {number} where id = {shot_id}"
  )

  rows = access.revisions_to_add(writer)
  match change.revised {
    :one(object, ranges) => tx.execute("""
      insert into {rows} (shot_id, number, cause, object, ranges, author_id)
      values ({shot_id}, {number}, {change.cause}, {object}, {AsText(ranges)}, {writer.account_id})
      """)
    :several(changed) => tx.execute("""
      insert into {rows} (shot_id, number, cause, changed, author_id)
      values ({shot_id}, {number}, {change.cause}, {AsText(changed)}, {writer.account_id})
      """)
  }
}
