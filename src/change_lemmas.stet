// Facts about whose chains differ once an attachment has been switched on or off for some frames.
part of meaning

// Whether the only difference is that the child gains or loses its parent over the ranges.
pub spec fn switches(
  before: [Attachment],
  after: [Attachment],
  child: Str,
  ranges: [Frames],
) -> Bool {
  every object: Name, frame: Frame {
    if object == child and includes(ranges, frame) {
      is_free(before, object, frame) != is_free(after, object, frame)
    } else {
      has_same_parent(before, after, object, frame)
    }
  }
}

// A chain that doesn't meet the switch is made of the same parents as before.
proof fn unreached_chain_is_kept(
  before: [Attachment],
  after: [Attachment],
  child: Str,
  ranges: [Frames],
  object: Name,
  leader: Str,
  frame: Frame,
  distance: Int,
) {
  require switches(before, after, child, ranges)
  require not (includes(ranges, frame) and moves_with(after, object, child, frame))
  claim follows(before, object, leader, frame, distance)
    == follows(after, object, leader, frame, distance)
  decreases distance

  moves_with_itself(after, object, frame)
  if distance > 0 {
    prove every link in after {
      if link.child == object and is_active(link, frame) {
        follows(before, link.parent, leader, frame, distance - 1)
          == follows(after, link.parent, leader, frame, distance - 1)
      }
    } by {
      moves_with_parent(after, object, link, frame)
      if moves_with(after, link.parent, child, frame) {
        movement_passes_down(after, object, link.parent, child, frame)
      }

      unreached_chain_is_kept(
        before,
        after,
        child,
        ranges,
        link.parent,
        leader,
        frame,
        distance - 1,
      )
    }
  }
}

// A chain that meets the child ends there in one rig, and goes on in the other.
proof fn reached_chain_differs(
  loose: [Attachment],
  held: [Attachment],
  child: Name,
  object: Str,
  frame: Int,
  distance: Distance,
) {
  require has_no_double_hold(loose), is_free(loose, child, frame), not is_free(held, child, frame)
  require follows(loose, object, child, frame, distance.count)
    or follows(held, object, child, frame, distance.count)
  claim not has_same_chain(loose, held, object, frame)

  if has_same_chain(loose, held, object, frame)
      and held.first_where(each => each.child == child and is_active(each, frame)) is some(link) {
    further = Distance { count: distance.count + 1 }
    chains_join(held, object, child, link.parent, frame, distance.count, 1)
    chains_never_fork(loose, object, child, link.parent, frame, distance.count, further.count)
  }
}

pub proof fn switch_reaches_what_differs(
  before: [Attachment],
  after: [Attachment],
  child: Name,
  ranges: [Frames],
) {
  require has_no_double_hold(before), has_no_double_hold(after)
  require switches(before, after, child, ranges)
  claim reaches_what_differs(before, after, child, ranges)

  prove every object: Name, frame: Frame, leader: Name, distance: Distance {
    if not (includes(ranges, frame) and moves_with(after, object, child, frame)) {
      follows(before, object, leader, frame, distance.count)
        == follows(after, object, leader, frame, distance.count)
    }
  } by {
    unreached_chain_is_kept(before, after, child, ranges, object, leader, frame, distance.count)
  }

  prove every object: Name, frame: Frame, distance: Distance {
    if includes(ranges, frame) and follows(after, object, child, frame, distance.count) {
      not has_same_chain(before, after, object, frame)
    }
  } by {
    if is_free(before, child, frame) {
      reached_chain_differs(before, after, child, object, frame, distance)
    } else {
      reached_chain_differs(after, before, child, object, frame, distance)
    }
  }
}
