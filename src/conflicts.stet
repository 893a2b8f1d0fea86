// Decides whether an attachment may join a rig, or whether a rig may stand as an edit would leave
// it.
import json { Json }
import ./drivers
import ./frames { Frame, Frames }
import ./meaning {
  active_on, begins_circle, is_within, closes_circle, holds_twice, is_active, is_path, is_sound,
}
import ./rigs { Attachment, Rig }
import ./names { Name }

pub type Reason = already_attached | circle

// The frames on which these attachments can't all be active. If just one attachment was refused,
// they're the others, and it isn't listed.
pub data Conflict is Json { frames: Frames, attachment_ids: List<Int> }

// Its conflicts are in order of frame.
pub data Refusal { reason: Reason, conflicts: List<Conflict> }

spec fn reports(conflicts: [Conflict], frame: Int) -> Bool {
  any conflict in conflicts { conflict.frames.first <= frame <= conflict.frames.last }
}

// Whether the conflict names the child's other attachment, which is active on all of its frames.
spec fn names_holder(conflict: Conflict, links: [Attachment], new: Attachment) -> Bool {
  any link in links {
    conflict.attachment_ids == [link.id]
      and link.child == new.child
      and link.frames.first <= conflict.frames.first
      and conflict.frames.last <= link.frames.last
  }
}

// Whether the conflict names the rest of the circle, from the new parent round to the child.
spec fn names_circle(conflict: Conflict, links: [Attachment], new: Attachment) -> Bool {
  every frame: Frame {
    if conflict.frames.first <= frame <= conflict.frames.last {
      is_path(links, conflict.attachment_ids, new.parent, new.child, frame)
    }
  }
}

pub fn refusal(rig: Rig, new: Attachment) -> Refusal? {
  claim terminates
  claim never panics except [rigs.give_up]

  // What's accepted never leaves a circle or a double hold anywhere in the rig.
  claim if is_sound(rig.attachments) and result is none { is_sound(rig.attachments + [new]) } by {
    meaning.adding_is_sound(rig.attachments, new)
  }

  // A refusal names some frames, and they're exactly those on which its reason is true.
  claim if result is some(refused) { refused.conflicts.size > 0 }
  claim every frame: Frame {
    if is_sound(rig.attachments) and result is some(refused) {
      reports(refused.conflicts, frame) == match refused.reason {
        :already_attached => holds_twice(rig.attachments, new, frame)
        :circle => closes_circle(rig.attachments, new, frame)
      }
    }
  }

  // The attachments that it blames are the ones in the way.
  claim if result is some(refused) {
    every conflict in refused.conflicts {
      match refused.reason {
        :already_attached => names_holder(conflict, rig.attachments, new)
        :circle => names_circle(conflict, rig.attachments, new)
      }
    }
  }

  taken = double_holds(rig, new)
  if not taken.is_empty() {
    return Refusal { reason: :already_attached, conflicts: taken }
  }

  closed = circles(rig, new)
  if closed.is_empty() { none } else { Refusal { reason: :circle, conflicts: closed } }
}

fn double_holds(rig: Rig, new: Attachment) -> List<Conflict> {
  claim every frame: Frame {
    reports(result, frame) == holds_twice(rig.attachments, new, frame)
  }

  claim every conflict in result { names_holder(conflict, rig.attachments, new) }

  own = rig.with_child(new.child)
  var found = List<Conflict>()
  for at, link in own {
    invariant every frame: Frame { reports(found, frame) == holds_twice(own[..at], new, frame) }

    frames = link.frames.overlap(new.frames) else continue
    found.push(Conflict { frames, attachment_ids: [link.id] })
  }

  found.sorted_by(conflict => conflict.frames.first)
}

// The child follows nothing else on these frames, so any chain that reaches it ends there. A circle
// would close just where it's the ultimate driver of its new parent.
fn circles(rig: Rig, new: Attachment) -> List<Conflict> {
  claim every frame: Frame {
    if is_sound(rig.attachments) and not holds_twice(rig.attachments, new, frame) {
      reports(result, frame) == closes_circle(rig.attachments, new, frame)
    }
  }

  claim every conflict in result { names_circle(conflict, rig.attachments, new) }

  stretches = drivers.timeline(rig, new.parent, new.frames)
  prove every stretch in stretches, frame: Frame {
    if is_sound(rig.attachments)
        and not holds_twice(rig.attachments, new, frame)
        and stretch.frames.has(frame)
        and closes_circle(rig.attachments, new, frame) {
      stretch.driver == new.child
    }
  } by {
    meaning.has_one_driver(rig.attachments, new.parent, stretch.driver, new.child, frame)
  }

  stretches
    .filter(stretch => stretch.driver == new.child)
    .map(stretch => Conflict { frames: stretch.frames, attachment_ids: stretch.through })
}

// ## A whole rig

// Unlike `refusal`, this looks at a rig that may have any number of circles and double holds.
pub fn refusal_of_rig(rig: Rig) -> Refusal? {
  claim terminates
  claim never panics
  claim (result is none) == is_sound(rig.attachments)

  // Its frames are exactly those on which its reason is true, and a double hold comes first.
  claim every frame: Frame {
    if result is some(refused) {
      reports(refused.conflicts, frame) == match refused.reason {
        :already_attached => any link in rig.attachments {
          meaning.is_doubled(rig.attachments, link, frame)
        }
        :circle => meaning.has_circle_on(rig.attachments, frame)
      }
    }
  }

  claim if result is some(refused) {
    (refused.reason == :circle) == meaning.has_no_double_hold(rig.attachments)
  }

  taken = all_double_holds(rig)
  if not taken.is_empty() {
    return Refusal { reason: :already_attached, conflicts: in_order(taken) }
  }

  closed = all_circles(rig)
  if closed.is_empty() { none } else { Refusal { reason: :circle, conflicts: in_order(closed) } }
}

fn all_double_holds(rig: Rig) -> List<Conflict> {
  claim result.is_empty() == meaning.has_no_double_hold(rig.attachments)
  claim every frame: Frame {
    reports(result, frame)
      == any link in rig.attachments { meaning.is_doubled(rig.attachments, link, frame) }
  }

  rig.attachments.flat_map(link => overlaps_of(rig, link))
}

// A circle begins on the first frame of the last of its attachments to begin.
fn all_circles(rig: Rig) -> List<Conflict> {
  proved require meaning.has_no_double_hold(rig.attachments)
  claim result.is_empty() == meaning.has_no_circle(rig.attachments)
  claim every frame: Frame {
    reports(result, frame) == meaning.has_circle_on(rig.attachments, frame)
  }

  spec links = rig.attachments
  var found = List<Conflict>()
  for at, link in rig.attachments {
    invariant every frame: Frame {
      if reports(found, frame) { meaning.has_circle_on(links, frame) }
    }

    invariant every passed in links[..at], frame: Frame {
      if begins_circle(links, passed, frame) { reports(found, frame) }
    }

    found.push(circle_begun_by(rig, link) else continue)
  }

  prove every frame: Frame {
    if meaning.has_circle_on(links, frame) { reports(found, frame) }
  } by {
    meaning.circle_has_a_beginning(links, frame)
  }

  prove if found.first() is some(circle) { reports(found, circle.frames.first) }
  found
}

// A conflict for each of the child's later attachments that shares frames with this one.
fn overlaps_of(rig: Rig, link: Attachment) -> List<Conflict> {
  rig.with_child(link.child).filter_map(other => {
    if other.id < link.id or other == link { return none }
    Conflict { frames: try link.frames.overlap(other.frames), attachment_ids: [link.id, other.id] }
  })
}

// The circle that the attachment is in on its first frame, if there is one.
fn circle_begun_by(rig: Rig, link: Attachment) -> Conflict? {
  proved require rig.attachments.has(link), meaning.has_no_double_hold(rig.attachments)
  claim terminates
  claim never panics
  claim every frame: Frame {
    if result is some(circle) and circle.frames.has(frame) {
      closes_circle(rig.attachments, link, frame)
    }
  }

  claim every frame: Frame {
    if begins_circle(rig.attachments, link, frame) {
      result is some(circle) and circle.frames.has(frame)
    }
  }

  spec links = rig.attachments
  prove every frame: Frame {
    if begins_circle(links, link, frame) {
      is_within(active_on(links, frame), link.parent, link.child, link.frames.first, links.size)
    }
  } by {
    meaning.leader_is_within(
      active_on(links, frame),
      link.parent,
      link.child,
      link.frames.first,
      links.size,
    )
  }

  var top: read Name = link.parent, ids: List<Int> = [link.id], frames = link.frames
  while top != link.child {
    decreases links.size + 1 - ids.size
    invariant ids.size > 0 and frames.first == link.frames.first and frames.last <= link.frames.last
    invariant every frame: Frame {
      if frames.has(frame) { meaning.moves_with(links, link.parent, top, frame) }
    }

    invariant every frame: Frame {
      if begins_circle(links, link, frame) {
        frames.has(frame)
          and is_within(
            active_on(links, frame),
            top,
            link.child,
            link.frames.first,
            links.size + 1 - ids.size,
          )
      }
    }

    // The chain has run into another circle, and is going round that.
    if ids.size > rig.attachments.size { return none }

    next = try rig.with_child(top).first_where(each => each.frames.has(frames.first))
    prove every frame: Frame {
      if begins_circle(links, link, frame) {
        is_active(next, frame)
          and is_within(
            active_on(links, frame),
            next.parent,
            link.child,
            link.frames.first,
            links.size - ids.size,
          )
      }
    } by {
      meaning.climbing_comes_nearer(
        links,
        active_on(links, frame),
        next,
        link.child,
        link.frames.first,
        links.size + 1 - ids.size,
      )
    }

    prove every frame: Frame {
      if frames.has(frame) and is_active(next, frame) {
        meaning.moves_with(links, link.parent, next.parent, frame)
      }
    } by {
      meaning.moves_with_parent(links, link.parent, next, frame)
    }

    ids.push(next.id)
    frames = Frames(frames.first, min(frames.last, next.frames.last))
    top = next.parent
  }

  lowest = ids.find_min_by(id => id) else panic("a circle has an attachment")
  Conflict { frames, attachment_ids: ids[lowest..] + ids[..lowest] }
}

// A circle is found once for each of its attachments that begins with it, but is only listed once.
fn in_order(take conflicts: List<Conflict>) -> List<Conflict> {
  claim every frame: Frame { reports(result, frame) == reports(old conflicts, frame) }

  conflicts.sort_by(conflict => (conflict.frames.first, conflict.attachment_ids[..]))
  conflicts.dedup()
  conflicts
}
