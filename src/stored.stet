// Loads a shot's attachments, as they stand or as a revision left them.
import server/db { Tx }
import ./access
import ./rigs { Attachment, Rig }

pub fn current_attachments(edit tx: Tx, shot_id: Int) -> List<Attachment> {
  tx.all<Attachment>("select * from {access.attachments(shot_id)} where until is null order by id")
}

pub fn current_rig(edit tx: Tx, shot_id: Int) -> Rig { Rig(current_attachments(edit tx, shot_id)) }

// The rig as that revision left it, whatever has happened since.
pub fn rig_at(edit tx: Tx, shot_id: Int, revision: Int) -> Rig {
  Rig(tx.all<Attachment>("""
    select * from {access.attachments(shot_id)}
    where since <= {revision} and (until is null or until > {revision}) order by id
    """))
}

// A shot as its next change finds it.
pub data Standing { shot_id: Int, next_revision: Int, attachments: List<Attachment> }

pub fn standing(edit tx: Tx, shot_id: Int, next_revision: Int) -> Standing {
  Standing { shot_id, next_revision, attachments: current_attachments(edit tx, shot_id) }
}

// The id of the first attachment that the next change publishes. Withdrawn ones count, so that no
// id is used twice.
pub fn Standing.next_id(self, edit tx: Tx) -> Int {
  highest = tx.one<Int>("select id from {access.attachments(@shot_id)} order by id desc limit 1")
    else return @next_revision

  max(@next_revision, highest + 1)
}
