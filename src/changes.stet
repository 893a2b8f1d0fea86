// Decides what publishing, retiming or withdrawing an attachment does to a shot.
import error
import json { Json }
import sql { Row }
import ./conflicts
import ./frames { Frames }
import ./names { Name }
import ./refusals
import ./rigs { Attachment, Rig }

// The longest plan for n attachments has about n * n / 4 steps, and has to fit in one reply.
const max_per_shot = 1_000

pub type Cause = moved | attached | retimed | withdrawn
pub Cause is Json
pub Cause is Row

// One revision. The pipeline is told that the object no longer moves as it did over the ranges.
pub data Change {
  cause: Cause,
  object: Name,
  ranges: List<Frames>,
  removed: Attachment? = none,
  added: Attachment? = none,
}

pub fn publish(links: [Attachment], new: Attachment) -> Change {
  check_fits(Rig(links), new)
  if links.size >= max_per_shot {
    fail error.conflict("This shot has as many attachments as it can hold.", code: "shot_full")
  }

  Change { cause: :attached, object: new.child, ranges: [new.frames], added: new }
}

// Only the frames that the attachment gains or loses are revised.
pub fn retime(links: [Attachment], link: Attachment, frames: Frames) -> Change {
  new = Attachment { ..link, frames }
  check_fits(Rig(links.filter(each => each != link)), new)
  ranges = link.frames.differences(frames)
  Change { cause: :retimed, object: link.child, ranges, removed: link, added: new }
}

pub fn withdraw(link: Attachment) -> Change {
  Change { cause: :withdrawn, object: link.child, ranges: [link.frames], removed: link }
}

fn check_fits(rig: Rig, new: Attachment) {
  if conflicts.refusal(rig, new) is some(refusal) { fail refusals.to_error(rig, refusal) }
}
