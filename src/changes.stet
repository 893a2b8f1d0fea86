// Decides what publishing, retiming or withdrawing an attachment does to a shot.
import error
import json { Json }
import sql { Row }
import ./conflicts
import ./frames { Frame, Frames }
import ./meaning { is_harmless, is_sound }
import ./names { Name }
import ./refusals
import ./rigs { Attachment, Rig }

// The longest plan for n attachments has about n * n / 4 steps, and has to fit in one reply.
const max_per_shot = 1_000

pub type Cause = moved | attached | retimed | withdrawn
pub Cause is Json
pub Cause is Row

// One revision. The pipeline is told that the object no longer moves as it did over the ranges.
pub data Change {
  cause: Cause,
  object: Name,
  ranges: List<Frames>,
  removed: List<Attachment> = [],
  added: List<Attachment> = [],
}

// The attachments that stand once the change is saved.
pub spec fn applied(links: [Attachment], change: Change) -> [Attachment] {
  without(links, change.removed) + change.added
}

spec fn without(links: [Attachment], removed: [Attachment]) -> [Attachment] {
  links.filter(each => not removed.has(each))
}

// Whether the change leaves no circle and no double hold, in a shot that had neither.
pub spec fn keeps_sound(links: [Attachment], change: Change) -> Bool {
  not is_sound(links) or is_sound(applied(links, change))
}

// Whether the change's revision reaches just the objects and frames whose chain it alters.
pub spec fn is_told_exactly(links: [Attachment], change: Change) -> Bool {
  not is_sound(links)
    or meaning.reaches_what_differs(links, applied(links, change), change.object, change.ranges)
}

// Whether the change only switches its object's parent on or off, over its ranges.
spec fn is_switch(links: [Attachment], change: Change) -> Bool {
  meaning.switches(links, applied(links, change), change.object, change.ranges)
}

proof fn switch_is_told_exactly(links: [Attachment], change: Change) {
  require keeps_sound(links, change), not is_sound(links) or is_switch(links, change)
  claim is_told_exactly(links, change)

  if is_sound(links) {
    meaning.switch_reaches_what_differs(links, applied(links, change), change.object, change.ranges)
  }
}

pub fn publish(links: [Attachment], new: Attachment) -> Change {
  claim if succeeds {
    applied(links, result) == links + [new] and keeps_sound(links, result)
  }

  claim if succeeds { is_told_exactly(links, result) } by { switch_is_told_exactly(links, result) }

  // Nothing is refused that would have done no harm, while the shot has room.
  claim if is_harmless(links, new) and links.size < 1_000 { succeeds }

  check_fits(Rig(links), new)
  if links.size >= max_per_shot {
    fail error.conflict("This shot has as many attachments as it can hold.", code: "shot_full")
  }

  Change { cause: :attached, object: new.child, ranges: [new.frames], added: [new] }
}

// Only the frames that the attachment gains or loses are revised.
pub fn retime(links: [Attachment], link: Attachment, frames: Frames) -> Change {
  spec retimed = Attachment { ..link, frames }
  claim if succeeds { applied(links, result) == without(links, [link]) + [retimed] }
  claim if succeeds { keeps_sound(links, result) }
  claim if succeeds and links.has(link) { is_told_exactly(links, result) } by {
    switch_is_told_exactly(links, result)
  }

  claim if is_harmless(without(links, [link]), retimed) { succeeds }

  (others, new) = (links.filter(each => each != link), Attachment { ..link, frames })
  proof if is_sound(links) { meaning.removing_is_sound(links, others) }
  check_fits(Rig(others), new)
  ranges = link.frames.differences(frames)
  Change { cause: :retimed, object: link.child, ranges, removed: [link], added: [new] }
}

pub fn withdraw(links: [Attachment], link: Attachment) -> Change {
  claim applied(links, result) == without(links, [link])
  claim if is_sound(links) { keeps_sound(links, result) } by {
    meaning.removing_is_sound(links, without(links, [link]))
  }

  claim if links.has(link) { is_told_exactly(links, result) } by {
    switch_is_told_exactly(links, result)
  }

  Change { cause: :withdrawn, object: link.child, ranges: [link.frames], removed: [link] }
}

fn check_fits(rig: Rig, new: Attachment) {
  claim every frame: Frame {
    if is_sound(rig.attachments) and succeeds {
      not meaning.holds_twice(rig.attachments, new, frame)
    }
  }

  claim if is_sound(rig.attachments) and succeeds { is_sound(rig.attachments + [new]) }
  claim if is_harmless(rig.attachments, new) { succeeds } by {
    meaning.harmless_has_no_conflict(rig.attachments, new)
  }

  if conflicts.refusal(rig, new) is some(refusal) { fail refusals.to_error(rig, refusal) }
}
