// Facts about chains of attachments, which the proofs of the other modules use.
part of meaning

pub proof fn chains_join(
  links: [Attachment],
  low: Str,
  middle: Str,
  high: Str,
  frame: Int,
  below: Int,
  above: Int,
) {
  require follows(links, low, middle, frame, below), follows(links, middle, high, frame, above)
  claim follows(links, low, high, frame, below + above)
  decreases below

  if below > 0 {
    prove every link in links {
      if follows(links, link.parent, middle, frame, below - 1) {
        follows(links, link.parent, high, frame, below - 1 + above)
      }
    } by {
      chains_join(links, link.parent, middle, high, frame, below - 1, above)
    }
  }
}

pub proof fn movement_passes_down(
  links: [Attachment],
  low: Str,
  middle: Str,
  high: Str,
  frame: Int,
) {
  require moves_with(links, low, middle, frame), moves_with(links, middle, high, frame)
  claim moves_with(links, low, high, frame)
  prove every below: Distance, above: Distance {
    if follows(links, low, middle, frame, below.count)
        and follows(links, middle, high, frame, above.count) {
      moves_with(links, low, high, frame)
    }
  } by {
    chains_join(links, low, middle, high, frame, below.count, above.count)
  }
}

pub proof fn follower_moves(
  links: [Attachment],
  object: Str,
  leader: Str,
  frame: Int,
  distance: Distance,
) {
  require follows(links, object, leader, frame, distance.count)
  claim moves_with(links, object, leader, frame)
}

pub proof fn moves_with_parent(links: [Attachment], object: Str, link: Attachment, frame: Int) {
  require links.has(link), is_active(link, frame), moves_with(links, object, link.child, frame)
  claim moves_with(links, object, link.parent, frame)

  follower_moves(links, link.child, link.parent, frame, Distance { count: 1 })
  movement_passes_down(links, object, link.child, link.parent, frame)
}

// An object has one chain, so of two things on it, the nearer follows the further.
pub proof fn chains_never_fork(
  links: [Attachment],
  low: Str,
  middle: Str,
  high: Str,
  frame: Int,
  near: Int,
  far: Int,
) {
  require has_no_double_hold(links), near <= far
  require follows(links, low, middle, frame, near), follows(links, low, high, frame, far)
  claim follows(links, middle, high, frame, far - near)
  decreases near

  if near > 0
      and links.first_where(each => each.child == low and is_active(each, frame)) is some(link) {
    chains_never_fork(links, link.parent, middle, high, frame, near - 1, far - 1)
  }
}

// So whichever driver a search finds is the only one.
pub proof fn has_one_driver(links: [Attachment], object: Str, one: Str, other: Str, frame: Int) {
  require has_no_double_hold(links)
  require ultimately_drives(links, one, object, frame),
    ultimately_drives(links, other, object, frame)
  claim one == other
  prove every a: Distance, b: Distance {
    if follows(links, object, one, frame, a.count)
        and follows(links, object, other, frame, b.count) {
      one == other
    }
  } by {
    if a.count <= b.count {
      chains_never_fork(links, object, one, other, frame, a.count, b.count)
    } else {
      chains_never_fork(links, object, other, one, frame, b.count, a.count)
    }
  }
}

pub proof fn moves_with_itself(links: [Attachment], object: Str, frame: Int) {
  claim moves_with(links, object, object, frame)
}

// Either the old attachments lead from the object to the leader, or they lead up to the new one and
// on from it.
spec fn is_joined_by(
  links: [Attachment],
  new: Attachment,
  object: Str,
  leader: Str,
  frame: Int,
) -> Bool {
  moves_with(links, object, leader, frame)
    or (is_active(new, frame)
      and moves_with(links, object, new.child, frame)
      and moves_with(links, new.parent, leader, frame))
}

proof fn chain_splits(
  links: [Attachment],
  new: Attachment,
  object: Str,
  leader: Str,
  frame: Int,
  distance: Int,
) {
  require follows(links + [new], object, leader, frame, distance)
  claim is_joined_by(links, new, object, leader, frame)
  decreases distance

  moves_with_itself(links, object, frame)
  if distance > 0 {
    prove every link in links + [new] {
      if link.child == object
          and is_active(link, frame)
          and follows(links + [new], link.parent, leader, frame, distance - 1) {
        is_joined_by(links, new, object, leader, frame)
      }
    } by {
      chain_splits(links, new, link.parent, leader, frame, distance - 1)
      if links.has(link) {
        moves_with_parent(links, object, link, frame)
        if moves_with(links, link.parent, leader, frame) {
          movement_passes_down(links, object, link.parent, leader, frame)
        }
      }
    }
  }
}

// Any circle that appears when an attachment is added goes through that attachment.
proof fn only_new_closes(links: [Attachment], new: Attachment, link: Attachment, frame: Frame) {
  require has_no_circle(links), (links + [new]).has(link), not closes_circle(links, new, frame)
  claim not closes_circle(links + [new], link, frame)
  prove every distance: Distance {
    if follows(links + [new], link.parent, link.child, frame, distance.count) {
      is_joined_by(links, new, link.parent, link.child, frame)
    }
  } by {
    chain_splits(links, new, link.parent, link.child, frame, distance.count)
  }

  if links.has(link)
      and is_active(link, frame)
      and moves_with(links, new.parent, link.child, frame)
      and moves_with(links, link.parent, new.child, frame) {
    moves_with_parent(links, new.parent, link, frame)
    movement_passes_down(links, new.parent, link.parent, new.child, frame)
  }
}

pub proof fn adding_is_sound(links: [Attachment], new: Attachment) {
  require is_sound(links)
  require every frame: Frame {
    not holds_twice(links, new, frame) and not closes_circle(links, new, frame)
  }

  claim is_sound(links + [new])

  prove every link in links + [new] {
    every frame: Frame { not closes_circle(links + [new], link, frame) }
  } by {
    only_new_closes(links, new, link, frame)
  }
}

// Whether anything follows the leader at just this distance.
pub spec fn has_follower_at(links: [Attachment], leader: Str, frame: Int, distance: Int) -> Bool {
  any object: Name { follows(links, object, leader, frame, distance) }
}

pub proof fn chains_have_no_gaps(
  links: [Attachment],
  object: Name,
  leader: Str,
  frame: Int,
  near: Int,
  far: Int,
) {
  require follows(links, object, leader, frame, far), 0 <= near <= far
  claim has_follower_at(links, leader, frame, near)
  decreases far

  if near < far {
    prove every link in links {
      if follows(links, link.parent, leader, frame, far - 1) {
        has_follower_at(links, leader, frame, near)
      }
    } by {
      chains_have_no_gaps(links, link.parent, leader, frame, near, far - 1)
    }
  }
}

proof fn chain_was_there(
  links: [Attachment],
  kept: [Attachment],
  object: Str,
  leader: Str,
  frame: Int,
  distance: Int,
) {
  require every link in kept { links.has(link) }
  require follows(kept, object, leader, frame, distance)
  claim follows(links, object, leader, frame, distance)
  decreases distance

  if distance > 0 {
    prove every link in kept {
      if follows(kept, link.parent, leader, frame, distance - 1) {
        follows(links, link.parent, leader, frame, distance - 1)
      }
    } by {
      chain_was_there(links, kept, link.parent, leader, frame, distance - 1)
    }
  }
}

pub proof fn movement_was_there(
  links: [Attachment],
  kept: [Attachment],
  object: Str,
  leader: Str,
  frame: Int,
) {
  require every link in kept { links.has(link) }
  claim if moves_with(kept, object, leader, frame) { moves_with(links, object, leader, frame) }
  prove every distance: Distance {
    if follows(kept, object, leader, frame, distance.count) {
      moves_with(links, object, leader, frame)
    }
  } by {
    chain_was_there(links, kept, object, leader, frame, distance.count)
  }
}

// This is why a withdrawal needs no check.
pub proof fn removing_is_sound(links: [Attachment], kept: [Attachment]) {
  require is_sound(links), every link in kept { links.has(link) }
  claim is_sound(kept)
  prove every link in kept, frame: Frame, distance: Distance {
    if follows(kept, link.parent, link.child, frame, distance.count) {
      moves_with(links, link.parent, link.child, frame)
    }
  } by {
    chain_was_there(links, kept, link.parent, link.child, frame, distance.count)
  }
}

// The order in which attachments are loaded or sorted makes no difference.
pub proof fn same_links_are_as_sound(links: [Attachment], others: [Attachment]) {
  require has_same_links(links, others)
  claim is_sound(links) == is_sound(others)

  // Each list is the other with none of its attachments removed.
  if is_sound(links) { removing_is_sound(links, others) }
  if is_sound(others) { removing_is_sound(others, links) }
}

pub proof fn harmless_has_no_conflict(links: [Attachment], new: Attachment) {
  require is_harmless(links, new)
  claim is_sound(links)
  claim every frame: Frame {
    not holds_twice(links, new, frame) and not closes_circle(links, new, frame)
  }

  prove every frame: Frame { not closes_circle(links, new, frame) } by {
    movement_was_there(links + [new], links, new.parent, new.child, frame)
  }
}

// A chain that never meets an attachment's child has no need of that attachment.
proof fn chain_does_without(
  links: [Attachment],
  unused: Attachment,
  object: Str,
  leader: Str,
  frame: Int,
  distance: Int,
) {
  require follows(links, object, leader, frame, distance)
  require not moves_with(links, object, unused.child, frame)
  claim follows(links.filter(each => each != unused), object, leader, frame, distance)
  decreases distance

  moves_with_itself(links, object, frame)
  if distance > 0 {
    prove every link in links {
      if link.child == object
          and is_active(link, frame)
          and follows(links, link.parent, leader, frame, distance - 1) {
        follows(links.filter(each => each != unused), link.parent, leader, frame, distance - 1)
      }
    } by {
      moves_with_parent(links, object, link, frame)
      if moves_with(links, link.parent, unused.child, frame) {
        movement_passes_down(links, object, link.parent, unused.child, frame)
      }

      chain_does_without(links, unused, link.parent, leader, frame, distance - 1)
    }
  }
}

// With no circle, a chain uses each attachment at most once.
pub proof fn chain_is_short(
  links: [Attachment],
  object: Str,
  leader: Str,
  frame: Frame,
  distance: Int,
) {
  require is_sound(links), follows(links, object, leader, frame, distance)
  claim distance <= links.size
  decreases distance

  if distance > 0 {
    prove every link in links {
      if is_active(link, frame) and follows(links, link.parent, leader, frame, distance - 1) {
        distance <= links.size
      }
    } by {
      others = links.filter(each => each != link)
      removing_is_sound(links, others)
      chain_does_without(links, link, link.parent, leader, frame, distance - 1)
      chain_is_short(others, link.parent, leader, frame, distance - 1)
    }
  }
}
