// Facts about finding circles in a rig that may have any number of them.
part of meaning

pub spec fn active_on(links: [Attachment], frame: Int) -> [Attachment] {
  links.filter(link => is_active(link, frame))
}

// Whether the object is the leader, or follows it through at most this many attachments.
pub spec fn is_within(
  links: [Attachment],
  object: Str,
  leader: Str,
  frame: Int,
  most: Int,
) -> Bool {
  any distance: Distance {
    distance.count <= most and follows(links, object, leader, frame, distance.count)
  }
}

proof fn follower_is_within(
  links: [Attachment],
  object: Str,
  leader: Str,
  frame: Int,
  distance: Distance,
  most: Int,
) {
  require follows(links, object, leader, frame, distance.count), distance.count <= most
  claim is_within(links, object, leader, frame, most)
}

// A chain either does without an attachment, or goes on from its child.
proof fn chain_avoids_or_meets(
  links: [Attachment],
  unused: Attachment,
  object: Str,
  leader: Str,
  frame: Int,
  distance: Int,
) {
  require follows(links, object, leader, frame, distance)
  claim follows(links.filter(each => each != unused), object, leader, frame, distance)
    or is_within(links, unused.child, leader, frame, distance)
  decreases distance

  if distance > 0 {
    prove every link in links {
      if follows(links, link.parent, leader, frame, distance - 1) {
        follows(links.filter(each => each != unused), link.parent, leader, frame, distance - 1)
          or is_within(links, unused.child, leader, frame, distance)
      }
    } by {
      chain_avoids_or_meets(links, unused, link.parent, leader, frame, distance - 1)
    }
  }
}

// Even among circles, the shortest way up uses each attachment at most once.
proof fn shortest_chain_is_short(
  links: [Attachment],
  object: Str,
  leader: Str,
  frame: Int,
  distance: Int,
) {
  require follows(links, object, leader, frame, distance)
  claim is_within(links, object, leader, frame, links.size)
  decreases distance

  if distance == 0 {
    follower_is_within(links, object, leader, frame, Distance { count: 0 }, links.size)
  } else if links.first_where(each => {
    each.child == object
      and is_active(each, frame)
      and follows(links, each.parent, leader, frame, distance - 1)
  }) is some(link) {
    others = links.filter(each => each != link)
    chain_avoids_or_meets(links, link, link.parent, leader, frame, distance - 1)
    if follows(others, link.parent, leader, frame, distance - 1) {
      shortest_chain_is_short(others, link.parent, leader, frame, distance - 1)
      prove every rest: Distance {
        if rest.count <= others.size and follows(others, link.parent, leader, frame, rest.count) {
          is_within(links, object, leader, frame, links.size)
        }
      } by {
        chain_was_there(links, others, link.parent, leader, frame, rest.count)
        follower_is_within(
          links,
          object,
          leader,
          frame,
          Distance { count: rest.count + 1 },
          links.size,
        )
      }
    } else {
      prove every shorter: Distance {
        if shorter.count < distance and follows(links, object, leader, frame, shorter.count) {
          is_within(links, object, leader, frame, links.size)
        }
      } by {
        shortest_chain_is_short(links, object, leader, frame, shorter.count)
      }
    }
  }
}

pub proof fn leader_is_within(
  links: [Attachment],
  object: Str,
  leader: Str,
  frame: Int,
  most: Int,
) {
  require moves_with(links, object, leader, frame), links.size <= most
  claim is_within(links, object, leader, frame, most)
  prove every distance: Distance {
    if follows(links, object, leader, frame, distance.count) {
      is_within(links, object, leader, frame, links.size)
    }
  } by {
    shortest_chain_is_short(links, object, leader, frame, distance.count)
  }
}

// Some of the attachments lead up to the leader, so the object's own is the first of those.
pub proof fn climbing_comes_nearer(
  links: [Attachment],
  kept: [Attachment],
  own: Attachment,
  leader: Str,
  frame: Int,
  most: Int,
) {
  require has_no_double_hold(links), every link in kept { links.has(link) }
  require links.has(own), is_active(own, frame), own.child != leader
  require is_within(kept, own.child, leader, frame, most)
  claim kept.has(own) and is_within(kept, own.parent, leader, frame, most - 1)
}

proof fn chain_is_active(links: [Attachment], object: Str, leader: Str, frame: Int, distance: Int) {
  require follows(links, object, leader, frame, distance)
  claim follows(active_on(links, frame), object, leader, frame, distance)
  decreases distance

  if distance > 0 {
    prove every link in links {
      if follows(links, link.parent, leader, frame, distance - 1) {
        follows(active_on(links, frame), link.parent, leader, frame, distance - 1)
      }
    } by {
      chain_is_active(links, link.parent, leader, frame, distance - 1)
    }
  }
}

// Whether an attachment between the object and the leader begins on this frame.
spec fn begins_between(links: [Attachment], object: Str, leader: Str, frame: Int) -> Bool {
  any link in links {
    link.frames.first == frame
      and moves_with(links, object, link.child, frame)
      and moves_with(links, link.parent, leader, frame)
  }
}

proof fn chain_begins_or_goes_back(
  links: [Attachment],
  object: Str,
  leader: Str,
  frame: Int,
  distance: Int,
) {
  require follows(links, object, leader, frame, distance)
  claim follows(links, object, leader, frame - 1, distance)
    or begins_between(links, object, leader, frame)
  decreases distance

  if distance > 0
      and links.first_where(each => {
        each.child == object
          and is_active(each, frame)
          and follows(links, each.parent, leader, frame, distance - 1)
      }) is some(link) {
    chain_begins_or_goes_back(links, link.parent, leader, frame, distance - 1)
    moves_with_parent(links, object, link, frame)
    prove every other in links {
      if moves_with(links, link.parent, other.child, frame) {
        moves_with(links, object, other.child, frame)
      }
    } by {
      movement_passes_down(links, object, link.parent, other.child, frame)
    }
  }
}

spec fn has_circle_at_a_start(links: [Attachment]) -> Bool {
  any link in links { closes_circle(links, link, link.frames.first) }
}

proof fn circle_goes_back(links: [Attachment], link: Attachment, frame: Int, distance: Distance) {
  require links.has(link), is_active(link, frame)
  require follows(links, link.parent, link.child, frame, distance.count)
  claim has_circle_at_a_start(links)
  decreases frame - link.frames.first

  chain_begins_or_goes_back(links, link.parent, link.child, frame, distance.count)
  if link.frames.first < frame and not begins_between(links, link.parent, link.child, frame) {
    circle_goes_back(links, link, frame - 1, distance)
  }

  prove every other in links {
    if moves_with(links, link.parent, other.child, frame)
        and moves_with(links, other.parent, link.child, frame) {
      moves_with(links, other.parent, other.child, frame)
    }
  } by {
    moves_with_parent(links, other.parent, link, frame)
    movement_passes_down(links, other.parent, link.parent, other.child, frame)
  }
}

// Whether the attachment begins a circle that's still whole on the frame.
pub spec fn begins_circle(links: [Attachment], link: Attachment, frame: Int) -> Bool {
  is_active(link, frame) and closes_circle(active_on(links, frame), link, link.frames.first)
}

// This is why a search only needs to look at each attachment's first frame.
pub proof fn circle_has_a_beginning(links: [Attachment], frame: Int) {
  require has_circle_on(links, frame)
  claim any link in links { begins_circle(links, link, frame) }
  prove every link in links, distance: Distance {
    if is_active(link, frame) and follows(links, link.parent, link.child, frame, distance.count) {
      has_circle_at_a_start(active_on(links, frame))
    }
  } by {
    chain_is_active(links, link.parent, link.child, frame, distance.count)
    circle_goes_back(active_on(links, frame), link, frame, distance)
  }
}
