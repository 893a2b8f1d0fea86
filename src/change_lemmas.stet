// Facts about whose chains differ once some objects' parents have changed.
part of meaning

// Whether the only difference is that the child gains or loses its parent over the ranges.
pub spec fn switches(
  before: [Attachment],
  after: [Attachment],
  child: Str,
  ranges: [Frames],
) -> Bool {
  every object: Name, frame: Frame {
    if object == child and includes(ranges, frame) {
      is_free(before, object, frame) != is_free(after, object, frame)
    } else {
      has_same_parent(before, after, object, frame)
    }
  }
}

// Whether the object, or anything that it now follows, has a different parent on the frame.
spec fn meets_change(before: [Attachment], after: [Attachment], object: Str, frame: Int) -> Bool {
  any leader: Name {
    moves_with(after, object, leader, frame) and not has_same_parent(before, after, leader, frame)
  }
}

// A chain that doesn't meet a change is made of the same parents as before.
proof fn unreached_chain_is_kept(
  before: [Attachment],
  after: [Attachment],
  object: Name,
  leader: Str,
  frame: Frame,
  distance: Int,
) {
  require not meets_change(before, after, object, frame)
  claim follows(before, object, leader, frame, distance)
    == follows(after, object, leader, frame, distance)
  decreases distance

  moves_with_itself(after, object, frame)
  if distance > 0 {
    prove every link in after {
      if link.child == object and is_active(link, frame) {
        follows(before, link.parent, leader, frame, distance - 1)
          == follows(after, link.parent, leader, frame, distance - 1)
      }
    } by {
      moves_with_parent(after, object, link, frame)
      prove every above: Name {
        if moves_with(after, link.parent, above, frame) { moves_with(after, object, above, frame) }
      } by {
        movement_passes_down(after, object, link.parent, above, frame)
      }

      unreached_chain_is_kept(before, after, link.parent, leader, frame, distance - 1)
    }
  }
}

// If a chain is the same in both rigs, then so is the parent of each object on it.
proof fn parent_is_kept(
  one: [Attachment],
  other: [Attachment],
  object: Str,
  child: Name,
  parent: Name,
  frame: Int,
  distance: Distance,
) {
  require has_no_double_hold(other), has_same_chain(one, other, object, frame)
  require follows(one, object, child, frame, distance.count)
  claim if has_parent(one, child, parent, frame) { has_parent(other, child, parent, frame) }

  if has_parent(one, child, parent, frame) {
    further = Distance { count: distance.count + 1 }
    chains_join(one, object, child, parent, frame, distance.count, 1)
    chains_never_fork(other, object, child, parent, frame, distance.count, further.count)
  }
}

proof fn chain_differs_at_change(
  before: [Attachment],
  after: [Attachment],
  object: Name,
  frame: Frame,
) {
  require has_no_double_hold(before), has_no_double_hold(after)
  claim has_same_chain(before, after, object, frame) != meets_change(before, after, object, frame)

  if not meets_change(before, after, object, frame) {
    prove every leader: Name, distance: Distance {
      follows(before, object, leader, frame, distance.count)
        == follows(after, object, leader, frame, distance.count)
    } by {
      unreached_chain_is_kept(before, after, object, leader, frame, distance.count)
    }
  } else if has_same_chain(before, after, object, frame) {
    prove every child: Name, parent: Name, distance: Distance {
      if follows(after, object, child, frame, distance.count) {
        has_parent(before, child, parent, frame) == has_parent(after, child, parent, frame)
      }
    } by {
      parent_is_kept(before, after, object, child, parent, frame, distance)
      parent_is_kept(after, before, object, child, parent, frame, distance)
    }
  }
}

pub proof fn switch_reaches_what_differs(
  before: [Attachment],
  after: [Attachment],
  child: Name,
  ranges: [Frames],
) {
  require has_no_double_hold(before), has_no_double_hold(after)
  require switches(before, after, child, ranges)
  claim reaches_what_differs(before, after, child, ranges)

  prove every object: Name, frame: Frame {
    has_same_parent(before, after, object, frame) != (object == child and includes(ranges, frame))
  }

  prove every object: Name, frame: Frame {
    has_same_chain(before, after, object, frame)
      != (includes(ranges, frame) and moves_with(after, object, child, frame))
  } by {
    chain_differs_at_change(before, after, object, frame)
  }
}

pub proof fn edit_reaches_what_differs(
  before: [Attachment],
  after: [Attachment],
  changed: [Step],
  object: Name,
  frame: Frame,
) {
  require has_no_double_hold(before), has_no_double_hold(after)
  require lists_changed_parents(before, after, changed)
  claim has_same_chain(before, after, object, frame) != is_reached(after, changed, object, frame)

  chain_differs_at_change(before, after, object, frame)
}
