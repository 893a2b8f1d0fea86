// Decides whether an attachment may join a rig, or whether a rig may stand as an edit would leave
// it.
import json { Json }
import ./drivers
import ./frames { Frame, Frames }
import ./meaning { closes_circle, holds_twice, is_active, is_path, is_sound }
import ./rigs { Attachment, Rig }
import ./names { Name }

pub type Reason = already_attached | circle

// The frames on which these attachments can't all be active. If just one attachment was refused,
// they're the others, and it isn't listed.
pub data Conflict is Json { frames: Frames, attachment_ids: List<Int> }

// Its conflicts are in order of frame.
pub data Refusal { reason: Reason, conflicts: List<Conflict> }

spec fn reports(conflicts: [Conflict], frame: Int) -> Bool {
  any conflict in conflicts { conflict.frames.first <= frame <= conflict.frames.last }
}

// Whether the conflict names the child's other attachment, which is active on all of its frames.
spec fn names_holder(conflict: Conflict, links: [Attachment], new: Attachment) -> Bool {
  any link in links {
    conflict.attachment_ids == [link.id]
      and link.child == new.child
      and link.frames.first <= conflict.frames.first
      and conflict.frames.last <= link.frames.last
  }
}

// Whether the conflict names the rest of the circle, from the new parent round to the child.
spec fn names_circle(conflict: Conflict, links: [Attachment], new: Attachment) -> Bool {
  every frame: Frame {
    if conflict.frames.first <= frame <= conflict.frames.last {
      is_path(links, conflict.attachment_ids, new.parent, new.child, frame)
    }
  }
}

pub fn refusal(rig: Rig, new: Attachment) -> Refusal? {
  claim terminates
  claim never panics except [rigs.give_up]

  // What's accepted never leaves a circle or a double hold anywhere in the rig.
  claim if is_sound(rig.attachments) and result is none { is_sound(rig.attachments + [new]) } by {
    meaning.adding_is_sound(rig.attachments, new)
  }

  // A refusal names some frames, and they're exactly those on which its reason is true.
  claim if result is some(refused) { refused.conflicts.size > 0 }
  claim every frame: Frame {
    if is_sound(rig.attachments) and result is some(refused) {
      reports(refused.conflicts, frame) == match refused.reason {
        :already_attached => holds_twice(rig.attachments, new, frame)
        :circle => closes_circle(rig.attachments, new, frame)
      }
    }
  }

  // The attachments that it blames are the ones in the way.
  claim if result is some(refused) {
    every conflict in refused.conflicts {
      match refused.reason {
        :already_attached => names_holder(conflict, rig.attachments, new)
        :circle => names_circle(conflict, rig.attachments, new)
      }
    }
  }

  taken = double_holds(rig, new)
  if not taken.is_empty() {
    return Refusal { reason: :already_attached, conflicts: taken }
  }

  closed = circles(rig, new)
  if closed.is_empty() { none } else { Refusal { reason: :circle, conflicts: closed } }
}

fn double_holds(rig: Rig, new: Attachment) -> List<Conflict> {
  claim every frame: Frame {
    reports(result, frame) == holds_twice(rig.attachments, new, frame)
  }

  claim every conflict in result { names_holder(conflict, rig.attachments, new) }

  own = rig.with_child(new.child)
  var found = List<Conflict>()
  for at, link in own {
    invariant every frame: Frame { reports(found, frame) == holds_twice(own[..at], new, frame) }

    frames = link.frames.overlap(new.frames) else continue
    found.push(Conflict { frames, attachment_ids: [link.id] })
  }

  found.sorted_by(conflict => conflict.frames.first)
}

// The child follows nothing else on these frames, so any chain that reaches it ends there. A circle
// would close just where it's the ultimate driver of its new parent.
fn circles(rig: Rig, new: Attachment) -> List<Conflict> {
  claim every frame: Frame {
    if is_sound(rig.attachments) and not holds_twice(rig.attachments, new, frame) {
      reports(result, frame) == closes_circle(rig.attachments, new, frame)
    }
  }

  claim every conflict in result { names_circle(conflict, rig.attachments, new) }

  stretches = drivers.timeline(rig, new.parent, new.frames)
  prove every stretch in stretches, frame: Frame {
    if is_sound(rig.attachments)
        and not holds_twice(rig.attachments, new, frame)
        and stretch.frames.has(frame)
        and closes_circle(rig.attachments, new, frame) {
      stretch.driver == new.child
    }
  } by {
    meaning.has_one_driver(rig.attachments, new.parent, stretch.driver, new.child, frame)
  }

  stretches
    .filter(stretch => stretch.driver == new.child)
    .map(stretch => Conflict { frames: stretch.frames, attachment_ids: stretch.through })
}

// ## A whole rig

// Unlike `refusal`, this looks at a rig that may have any number of circles and double holds.
pub fn refusal_of_rig(rig: Rig) -> Refusal? {
  claim terminates
  claim never panics
  claim (result is none) == is_sound(rig.attachments)

  taken = rig.attachments.flat_map(link => overlaps_of(rig, link))
  if not taken.is_empty() {
    return Refusal { reason: :already_attached, conflicts: in_order(taken) }
  }

  // A circle begins on the first frame of the last of its attachments to begin.
  closed = rig.attachments.filter_map(link => circle_begun_by(rig, link))
  if closed.is_empty() { none } else { Refusal { reason: :circle, conflicts: in_order(closed) } }
}

// A conflict for each of the child's later attachments that shares frames with this one.
fn overlaps_of(rig: Rig, link: Attachment) -> List<Conflict> {
  rig.with_child(link.child).filter_map(other => {
    if other.id < link.id or other == link { return none }
    Conflict { frames: try link.frames.overlap(other.frames), attachment_ids: [link.id, other.id] }
  })
}

// The circle that the attachment is in on its first frame, if there is one.
fn circle_begun_by(rig: Rig, link: Attachment) -> Conflict? {
  var top: read Name = link.parent, ids: List<Int> = [link.id], frames = link.frames
  while top != link.child {
    // The chain has run into another circle, and is going round that.
    if ids.size > rig.attachments.size { return none }

    next = try rig.with_child(top).first_where(each => each.frames.has(frames.first))
    ids.push(next.id)
    frames = Frames(frames.first, min(frames.last, next.frames.last))
    top = next.parent
  }

  lowest = ids.find_min_by(id => id) else panic("a circle has an attachment")
  Conflict { frames, attachment_ids: ids[lowest..] + ids[..lowest] }
}

// A circle is found once for each of its attachments that begins with it, but is only listed once.
fn in_order(take conflicts: List<Conflict>) -> List<Conflict> {
  conflicts.sort_by(conflict => (conflict.frames.first, conflict.attachment_ids[..]))
  conflicts.dedup()
  conflicts
}
