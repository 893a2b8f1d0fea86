// Decides whether an attachment may join a rig.
import json { Json }
import ./drivers
import ./frames { Frame, Frames }
import ./meaning { closes_circle, holds_twice, is_active, is_path, is_sound }
import ./rigs { Attachment, Rig }

pub type Reason = already_attached | circle

// The frames on which the new attachment can't be active together with these.
pub data Conflict is Json { frames: Frames, attachment_ids: List<Int> }

// Its conflicts are in order of frame.
pub data Refusal { reason: Reason, conflicts: List<Conflict> }

spec fn reports(conflicts: [Conflict], frame: Int) -> Bool {
  any conflict in conflicts { conflict.frames.first <= frame <= conflict.frames.last }
}

// Whether the conflict names the child's other attachment, which is active on all of its frames.
spec fn names_holder(conflict: Conflict, links: [Attachment], new: Attachment) -> Bool {
  any link in links {
    conflict.attachment_ids == [link.id]
      and link.child == new.child
      and link.frames.first <= conflict.frames.first
      and conflict.frames.last <= link.frames.last
  }
}

// Whether the conflict names the rest of the circle, from the new parent round to the child.
spec fn names_circle(conflict: Conflict, links: [Attachment], new: Attachment) -> Bool {
  every frame: Frame {
    if conflict.frames.first <= frame <= conflict.frames.last {
      is_path(links, conflict.attachment_ids, new.parent, new.child, frame)
    }
  }
}

pub fn refusal(rig: Rig, new: Attachment) -> Refusal? {
  claim terminates
  claim never panics except [rigs.give_up]

  // What's accepted never leaves a circle or a double hold anywhere in the rig.
  claim if is_sound(rig.attachments) and result is none { is_sound(rig.attachments + [new]) } by {
    meaning.adding_is_sound(rig.attachments, new)
  }

  // A refusal names some frames, and they're exactly those on which its reason is true.
  claim if result is some(refused) { refused.conflicts.size > 0 }
  claim every frame: Frame {
    if is_sound(rig.attachments) and result is some(refused) {
      reports(refused.conflicts, frame) == match refused.reason {
        :already_attached => holds_twice(rig.attachments, new, frame)
        :circle => closes_circle(rig.attachments, new, frame)
      }
    }
  }

  // The attachments that it blames are the ones in the way.
  claim if result is some(refused) {
    every conflict in refused.conflicts {
      match refused.reason {
        :already_attached => names_holder(conflict, rig.attachments, new)
        :circle => names_circle(conflict, rig.attachments, new)
      }
    }
  }

  taken = double_holds(rig, new)
  if not taken.is_empty() {
    return Refusal { reason: :already_attached, conflicts: taken }
  }

  closed = circles(rig, new)
  if closed.is_empty() { none } else { Refusal { reason: :circle, conflicts: closed } }
}

fn double_holds(rig: Rig, new: Attachment) -> List<Conflict> {
  claim every frame: Frame {
    reports(result, frame) == holds_twice(rig.attachments, new, frame)
  }

  claim every conflict in result { names_holder(conflict, rig.attachments, new) }

  own = rig.with_child(new.child)
  var found = List<Conflict>()
  for at, link in own {
    invariant every frame: Frame { reports(found, frame) == holds_twice(own[..at], new, frame) }

    frames = link.frames.overlap(new.frames) else continue
    found.push(Conflict { frames, attachment_ids: [link.id] })
  }

  found.sorted_by(conflict => conflict.frames.first)
}

// The child follows nothing else on these frames, so any chain that reaches it ends there. A circle
// would close just where it's the ultimate driver of its new parent.
fn circles(rig: Rig, new: Attachment) -> List<Conflict> {
  claim every frame: Frame {
    if is_sound(rig.attachments) and not holds_twice(rig.attachments, new, frame) {
      reports(result, frame) == closes_circle(rig.attachments, new, frame)
    }
  }

  claim every conflict in result { names_circle(conflict, rig.attachments, new) }

  stretches = drivers.timeline(rig, new.parent, new.frames)
  prove every stretch in stretches, frame: Frame {
    if is_sound(rig.attachments)
        and not holds_twice(rig.attachments, new, frame)
        and stretch.frames.has(frame)
        and closes_circle(rig.attachments, new, frame) {
      stretch.driver == new.child
    }
  } by {
    meaning.has_one_driver(rig.attachments, new.parent, stretch.driver, new.child, frame)
  }

  stretches
    .filter(stretch => stretch.driver == new.child)
    .map(stretch => Conflict { frames: stretch.frames, attachment_ids: stretch.through })
}
