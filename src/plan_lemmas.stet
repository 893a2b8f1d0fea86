// Facts about what follows any of several steps.
part of meaning

// Whether none of the steps' objects follows another of them, on a frame that both have.
pub spec fn are_apart(links: [Attachment], steps: [Step]) -> Bool {
  every object: Name, frame: Frame {
    not (recomputes(steps, object, frame) and is_under(links, steps, object, frame))
  }
}

pub proof fn below_is_reached(
  links: [Attachment],
  steps: [Step],
  object: Str,
  frame: Int,
  distance: Distance,
) {
  require is_below(links, steps, object, frame, distance.count)
  claim is_reached(links, steps, object, frame)
  claim if distance.count > 0 { is_under(links, steps, object, frame) }
}

pub proof fn below_is_near(
  links: [Attachment],
  steps: [Step],
  object: Str,
  frame: Frame,
  distance: Int,
) {
  require is_sound(links), is_below(links, steps, object, frame, distance)
  claim distance <= links.size
  prove every step in steps {
    if follows(links, object, step.object.value, frame, distance) { distance <= links.size }
  } by {
    chain_is_short(links, object, step.object.value, frame, distance)
  }
}

pub proof fn reach_was_there(
  links: [Attachment],
  kept: [Attachment],
  steps: [Step],
  object: Str,
  frame: Int,
) {
  require every link in kept { links.has(link) }
  claim if is_reached(kept, steps, object, frame) { is_reached(links, steps, object, frame) }
  prove every step in steps, distance: Distance {
    if follows(kept, object, step.object.value, frame, distance.count) {
      follows(links, object, step.object.value, frame, distance.count)
    }
  } by {
    chain_was_there(links, kept, object, step.object.value, frame, distance.count)
  }
}

proof fn below_passes_down(
  links: [Attachment],
  steps: [Step],
  object: Str,
  leader: Str,
  frame: Int,
  gap: Int,
  distance: Int,
) {
  require follows(links, object, leader, frame, gap),
    is_below(links, steps, leader, frame, distance)
  claim is_below(links, steps, object, frame, gap + distance)
  prove every step in steps {
    if follows(links, leader, step.object.value, frame, distance) {
      follows(links, object, step.object.value, frame, gap + distance)
    }
  } by {
    chains_join(links, object, leader, step.object.value, frame, gap, distance)
  }
}

proof fn has_one_depth(
  links: [Attachment],
  tops: [Step],
  object: Str,
  frame: Frame,
  near: Int,
  far: Int,
) {
  require has_no_double_hold(links), are_apart(links, tops), near <= far
  require is_below(links, tops, object, frame, near), is_below(links, tops, object, frame, far)
  claim near == far
  prove every low in tops, high in tops {
    if low.frames.has(frame)
        and high.frames.has(frame)
        and follows(links, object, low.object.value, frame, near)
        and follows(links, object, high.object.value, frame, far) {
      near == far
    }
  } by {
    chains_never_fork(links, object, low.object.value, high.object.value, frame, near, far)
    below_is_reached(links, tops, low.object.value, frame, Distance { count: far - near })
  }
}

// If two objects are both below the tops, and one follows the other, then it's further down.
pub proof fn follower_is_further(
  links: [Attachment],
  tops: [Step],
  object: Str,
  leader: Str,
  frame: Frame,
  far: Int,
  near: Int,
) {
  require has_no_double_hold(links),
    are_apart(links, tops),
    moves_with(links, object, leader, frame)
  require is_below(links, tops, object, frame, far), is_below(links, tops, leader, frame, near)
  claim if object == leader { near == far } else { near < far }

  prove every gap: Distance {
    if follows(links, object, leader, frame, gap.count) { far == gap.count + near }
  } by {
    below_passes_down(links, tops, object, leader, frame, gap.count, near)
    has_one_depth(
      links,
      tops,
      object,
      frame,
      min(far, gap.count + near),
      max(far, gap.count + near),
    )
  }
}

// ## The topmost steps

// Whether the first object on this one's chain that the steps have is at this distance.
pub spec fn is_nearest(
  links: [Attachment],
  steps: [Step],
  object: Str,
  frame: Int,
  distance: Int,
) -> Bool {
  decreases distance

  if distance <= 0 { return distance == 0 and recomputes(steps, object, frame) }
  not recomputes(steps, object, frame) and any link in links {
    link.child == object
      and is_active(link, frame)
      and is_nearest(links, steps, link.parent, frame, distance - 1)
  }
}

pub proof fn nearest_is_below(
  links: [Attachment],
  steps: [Step],
  object: Str,
  frame: Int,
  distance: Int,
) {
  require is_nearest(links, steps, object, frame, distance)
  claim is_below(links, steps, object, frame, distance)
  decreases distance

  if distance > 0 {
    prove every link in links {
      if is_nearest(links, steps, link.parent, frame, distance - 1) {
        is_below(links, steps, link.parent, frame, distance - 1)
      }
    } by {
      nearest_is_below(links, steps, link.parent, frame, distance - 1)
    }
  }
}

pub proof fn child_is_under(
  links: [Attachment],
  steps: [Step],
  link: Attachment,
  frame: Int,
  distance: Int,
) {
  require links.has(link),
    is_active(link, frame),
    is_nearest(links, steps, link.parent, frame, distance)
  claim is_under(links, steps, link.child, frame)

  nearest_is_below(links, steps, link.parent, frame, distance)
  below_passes_down(links, steps, link.child, link.parent, frame, 1, distance)
  below_is_reached(links, steps, link.child, frame, Distance { count: 1 + distance })
}

// If nothing is as far as `depth` from its nearest step, then all that's below a step is nearer.
pub proof fn nearest_is_shallow(
  links: [Attachment],
  steps: [Step],
  object: Name,
  frame: Int,
  distance: Int,
  depth: Int,
) {
  require is_below(links, steps, object, frame, distance), depth >= 0
  require every other: Name { not is_nearest(links, steps, other, frame, depth) }
  claim any near in 0..depth { is_nearest(links, steps, object, frame, near) }
  decreases distance

  if not recomputes(steps, object, frame)
      and links.first_where(each => {
        each.child == object
          and is_active(each, frame)
          and is_below(links, steps, each.parent, frame, distance - 1)
      }) is some(link) {
    nearest_is_shallow(links, steps, link.parent, frame, distance - 1, depth)
    prove every near in 0..depth {
      if is_nearest(links, steps, link.parent, frame, near) {
        is_nearest(links, steps, object, frame, near + 1) and near + 1 < depth
      }
    }
  }
}

// Whether the tops are the parts of the steps that are under none of the others.
pub spec fn are_topmost(links: [Attachment], tops: [Step], steps: [Step]) -> Bool {
  every object: Name, frame: Frame {
    recomputes(tops, object, frame)
      == (recomputes(steps, object, frame) and not is_under(links, steps, object, frame))
  }
}

proof fn below_tops_is_below(
  links: [Attachment],
  tops: [Step],
  steps: [Step],
  object: Str,
  frame: Frame,
  distance: Int,
) {
  require are_topmost(links, tops, steps), is_below(links, tops, object, frame, distance)
  claim is_below(links, steps, object, frame, distance)
  prove every top in tops {
    if top.frames.has(frame) { recomputes(tops, top.object.value, frame) }
  }
}

// With no circle, going up from step to step ends at a top.
proof fn has_a_top(
  links: [Attachment],
  tops: [Step],
  steps: [Step],
  object: Str,
  frame: Frame,
  distance: Int,
) {
  require is_sound(links), are_topmost(links, tops, steps), distance <= links.size
  require is_below(links, steps, object, frame, distance)
  claim is_reached(links, tops, object, frame)
  decreases links.size - distance

  if steps.first_where(
    each => each.frames.has(frame) and follows(links, object, each.object.value, frame, distance)
  ) is some(step) {
    leader = step.object.value
    prove every more: Distance {
      if more.count > 0 and is_below(links, steps, leader, frame, more.count) {
        is_reached(links, tops, object, frame)
      }
    } by {
      below_passes_down(links, steps, object, leader, frame, distance, more.count)
      below_is_near(links, steps, object, frame, distance + more.count)
      has_a_top(links, tops, steps, object, frame, distance + more.count)
    }
  }
}

pub proof fn tops_reach_as_much(links: [Attachment], tops: [Step], steps: [Step]) {
  require is_sound(links), are_topmost(links, tops, steps)
  claim are_apart(links, tops)
  claim every object: Name, frame: Frame {
    is_reached(links, tops, object, frame) == is_reached(links, steps, object, frame)
  }

  prove every object: Name, frame: Frame, distance: Distance {
    if is_below(links, tops, object, frame, distance.count) {
      is_below(links, steps, object, frame, distance.count)
    }
  } by {
    below_tops_is_below(links, tops, steps, object, frame, distance.count)
  }

  prove every object: Name, frame: Frame, distance: Distance {
    if is_below(links, steps, object, frame, distance.count) {
      is_reached(links, tops, object, frame)
    }
  } by {
    below_is_near(links, steps, object, frame, distance.count)
    has_a_top(links, tops, steps, object, frame, distance.count)
  }
}
