// Facts about chains of attachments, which the proofs of the other modules use.
part of meaning

pub proof fn chains_join(
  links: [Attachment],
  low: Str,
  middle: Str,
  high: Str,
  frame: Int,
  below: Int,
  above: Int,
) {
  require follows(links, low, middle, frame, below), follows(links, middle, high, frame, above)
  claim follows(links, low, high, frame, below + above)
  decreases below

  if below > 0 {
    prove every link in links {
      if follows(links, link.parent, middle, frame, below - 1) {
        follows(links, link.parent, high, frame, below - 1 + above)
      }
    } by {
      chains_join(links, link.parent, middle, high, frame, below - 1, above)
    }
  }
}

pub proof fn movement_passes_down(
  links: [Attachment],
  low: Str,
  middle: Str,
  high: Str,
  frame: Int,
) {
  require moves_with(links, low, middle, frame), moves_with(links, middle, high, frame)
  claim moves_with(links, low, high, frame)
  prove every below: Distance, above: Distance {
    if follows(links, low, middle, frame, below.count)
        and follows(links, middle, high, frame, above.count) {
      moves_with(links, low, high, frame)
    }
  } by {
    chains_join(links, low, middle, high, frame, below.count, above.count)
    follower_moves(links, low, high, frame, Distance { count: below.count + above.count })
  }
}

pub proof fn follower_moves(
  links: [Attachment],
  object: Str,
  leader: Str,
  frame: Int,
  distance: Distance,
) {
  require follows(links, object, leader, frame, distance.count)
  claim moves_with(links, object, leader, frame)
}

pub proof fn moves_with_parent(links: [Attachment], object: Str, link: Attachment, frame: Int) {
  require links.has(link), is_active(link, frame), moves_with(links, object, link.child, frame)
  claim moves_with(links, object, link.parent, frame)

  follower_moves(links, link.child, link.parent, frame, Distance { count: 1 })
  movement_passes_down(links, object, link.child, link.parent, frame)
}

// An object has one chain, so of two things on it, the nearer follows the further.
pub proof fn chains_never_fork(
  links: [Attachment],
  low: Str,
  middle: Str,
  high: Str,
  frame: Int,
  near: Int,
  far: Int,
) {
  require has_no_double_hold(links), near <= far
  require follows(links, low, middle, frame, near), follows(links, low, high, frame, far)
  claim follows(links, middle, high, frame, far - near)
  decreases near

  if near > 0
      and links.first_where(each => each.child == low and is_active(each, frame)) is some(link) {
    chains_never_fork(links, link.parent, middle, high, frame, near - 1, far - 1)
  }
}

pub proof fn has_one_driver(links: [Attachment], object: Str, one: Str, other: Str, frame: Int) {
  require has_no_double_hold(links)
  require ultimately_drives(links, one, object, frame),
    ultimately_drives(links, other, object, frame)
  claim one == other
  prove every a: Distance, b: Distance {
    if follows(links, object, one, frame, a.count)
        and follows(links, object, other, frame, b.count) {
      one == other
    }
  } by {
    if a.count <= b.count {
      chains_never_fork(links, object, one, other, frame, a.count, b.count)
    } else {
      chains_never_fork(links, object, other, one, frame, b.count, a.count)
    }
  }
}
