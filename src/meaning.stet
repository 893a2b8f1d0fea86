// What the spec's words mean, one frame at a time. Only claims use these, and they call no code.
part lemmas, change_lemmas, circle_lemmas, plan_lemmas

import ./frames { Frame, Frames }
import ./names { Name }
import ./plans { Step }
import ./rigs { Attachment }

pub spec fn includes(ranges: [Frames], frame: Int) -> Bool {
  any range in ranges { range.first <= frame <= range.last }
}

pub spec fn is_active(link: Attachment, frame: Int) -> Bool {
  link.frames.first <= frame <= link.frames.last
}

// Whether `distance` attachments, all active on the frame, lead from the object up to the leader.
pub spec fn follows(
  links: [Attachment],
  object: Str,
  leader: Str,
  frame: Int,
  distance: Int,
) -> Bool {
  decreases distance

  if distance <= 0 { return distance == 0 and object == leader }
  any link in links {
    link.child == object
      and is_active(link, frame)
      and follows(links, link.parent, leader, frame, distance - 1)
  }
}

// Whether these are the ids of active attachments that lead, in order, from the object to the
// leader.
pub spec fn is_path(links: [Attachment], ids: [Int], object: Str, leader: Str, frame: Int) -> Bool {
  decreases ids.size

  id = ids.last() else return object == leader
  any link in links {
    link.id == id
      and link.parent == leader
      and is_active(link, frame)
      and is_path(links, ids[..ids.size - 1], object, link.child, frame)
  }
}

pub spec fn is_named(links: [Attachment], object: Str) -> Bool {
  any link in links { link.child == object or link.parent == object }
}

// A number of attachments, with no upper limit.
pub spec data Distance { count: Int }

// Whether the object is the leader, or follows it at any distance.
pub spec fn moves_with(links: [Attachment], object: Str, leader: Str, frame: Int) -> Bool {
  any distance: Distance { follows(links, object, leader, frame, distance.count) }
}

pub spec fn recomputes(steps: [Step], object: Str, frame: Int) -> Bool {
  any step in steps {
    step.object.value == object and step.frames.first <= frame <= step.frames.last
  }
}

// Whether `distance` attachments lead from the object up to one that the steps have on the frame.
pub spec fn is_below(
  links: [Attachment],
  steps: [Step],
  object: Str,
  frame: Int,
  distance: Int,
) -> Bool {
  any step in steps {
    step.frames.first <= frame <= step.frames.last
      and follows(links, object, step.object.value, frame, distance)
  }
}

// Whether the steps have the object on the frame, or anything that it follows there.
pub spec fn is_reached(links: [Attachment], steps: [Step], object: Str, frame: Int) -> Bool {
  any distance: Distance { is_below(links, steps, object, frame, distance.count) }
}

// Whether the steps have something that the object follows on the frame.
pub spec fn is_under(links: [Attachment], steps: [Step], object: Str, frame: Int) -> Bool {
  any distance: Distance {
    distance.count > 0 and is_below(links, steps, object, frame, distance.count)
  }
}

pub spec fn is_free(links: [Attachment], object: Str, frame: Int) -> Bool {
  every link in links { not (link.child == object and is_active(link, frame)) }
}

pub spec fn ultimately_drives(links: [Attachment], driver: Str, object: Str, frame: Int) -> Bool {
  moves_with(links, object, driver, frame) and is_free(links, driver, frame)
}

pub spec fn holds_twice(links: [Attachment], new: Attachment, frame: Int) -> Bool {
  is_active(new, frame) and not is_free(links, new.child, frame)
}

pub spec fn has_no_double_hold(links: [Attachment]) -> Bool {
  every one in links {
    every other in links {
      one == other
        or one.child != other.child
        or one.frames.last < other.frames.first
        or other.frames.last < one.frames.first
    }
  }
}

// Whether the attachment is one of a circle, all of whose attachments are active on the frame.
pub spec fn closes_circle(links: [Attachment], link: Attachment, frame: Int) -> Bool {
  is_active(link, frame) and moves_with(links, link.parent, link.child, frame)
}

pub spec fn has_no_circle(links: [Attachment]) -> Bool {
  every link in links {
    every frame: Frame { not closes_circle(links, link, frame) }
  }
}

pub spec fn has_circle_on(links: [Attachment], frame: Int) -> Bool {
  any link in links { closes_circle(links, link, frame) }
}

// Whether another of the child's attachments is active on the frame, together with this one.
pub spec fn is_doubled(links: [Attachment], link: Attachment, frame: Int) -> Bool {
  any other in links {
    other != link
      and other.child == link.child
      and is_active(link, frame)
      and is_active(other, frame)
  }
}

// What's true of every rig that's saved.
pub spec fn is_sound(links: [Attachment]) -> Bool {
  has_no_double_hold(links) and has_no_circle(links)
}

// Whether the attachment is a new one, and there'd be no circle or double hold with it.
pub spec fn is_harmless(links: [Attachment], new: Attachment) -> Bool {
  not links.has(new) and is_sound(links + [new])
}

// Whether both lists have the same attachments, in any order.
pub spec fn has_same_links(links: [Attachment], others: [Attachment]) -> Bool {
  (every link in links { others.has(link) }) and every link in others { links.has(link) }
}

// Whether the object follows the same objects on the frame, in the same order, before and after.
pub spec fn has_same_chain(
  before: [Attachment],
  after: [Attachment],
  object: Str,
  frame: Int,
) -> Bool {
  every leader: Name, distance: Distance {
    follows(before, object, leader, frame, distance.count)
      == follows(after, object, leader, frame, distance.count)
  }
}

// Whether revising an object over the ranges reaches all whose chain differs, and nothing else.
pub spec fn reaches_what_differs(
  before: [Attachment],
  after: [Attachment],
  revised: Str,
  ranges: [Frames],
) -> Bool {
  every object: Name, frame: Frame {
    has_same_chain(before, after, object, frame)
      != (includes(ranges, frame) and moves_with(after, object, revised, frame))
  }
}

pub spec fn has_parent(links: [Attachment], object: Str, parent: Str, frame: Int) -> Bool {
  any link in links {
    link.child == object and link.parent == parent and is_active(link, frame)
  }
}

pub spec fn has_same_parent(
  before: [Attachment],
  after: [Attachment],
  object: Str,
  frame: Int,
) -> Bool {
  every parent: Name {
    has_parent(before, object, parent, frame) == has_parent(after, object, parent, frame)
  }
}

// Whether the steps have each object on just the frames where its own parent differs.
pub spec fn lists_changed_parents(
  before: [Attachment],
  after: [Attachment],
  steps: [Step],
) -> Bool {
  every object: Name, frame: Frame {
    recomputes(steps, object, frame) != has_same_parent(before, after, object, frame)
  }
}
