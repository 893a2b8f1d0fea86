import ./model { Wish, attach, refused_for }

fn circle(found: [(Frames, List<Int>)]) -> Refusal { refused_for(:circle, found) }

test "a circle that lasts one frame is refused" {
  rig = Rig([attach(1, "cup", "hand", 1, 50), attach(2, "hand", "railing", 50, 99)])
  expect refusal(rig, attach(3, "railing", "cup", 1, 99)) == circle([(Frames(50, 50), [1, 2])])
}

test "attachments that go round, but are never all active, are accepted" {
  rig = Rig([attach(1, "cup", "hand", 1, 49), attach(2, "hand", "railing", 50, 99)])
  expect refusal(rig, attach(3, "railing", "cup", 1, 99)) is none
}

test "each circle is reported, and the frames between them aren't" {
  rig = Rig([attach(1, "cup", "hand", 30, 32), attach(2, "cup", "hand", 5, 12)])
  expect refusal(rig, attach(3, "hand", "cup", 10, 99))
    == circle([(Frames(10, 12), [2]), (Frames(30, 32), [1])])
}

test "an object can't follow itself" {
  expect refusal(Rig([]), attach(1, "cup", "cup", 3, 7)) == circle([(Frames(3, 7), [])])
}

test "a cup can change hands between two frames, but not on one" {
  rig = Rig([attach(1, "cup", "left hand", 1, 20)])
  expect refusal(rig, attach(2, "cup", "right hand", 21, 40)) is none
  expect refusal(rig, attach(2, "cup", "right hand", 20, 40))
    == refused_for(:already_attached, [(Frames(20, 20), [1])])
}

test "refusals agree with the model" (wishes: List<Wish>) {
  var links = List<Attachment>()
  for id, wish in wishes {
    new = wish.attachment(id)
    expect refusal(Rig(links), new) == model.refusal(links, new)
    if model.accepts(links, new) { links.push(new) }
  }
}

// ## A whole rig

test "each of a rig's circles is listed once, from its lowest id, and without what hangs from it" {
  rig = Rig([
    attach(1, "spoon", "cup", 8, 99),
    attach(2, "hat", "head", 8, 9),
    attach(3, "hand", "arm", 5, 20),
    attach(4, "cup", "hand", 8, 30),
    attach(5, "arm", "cup", 8, 12),
    attach(9, "head", "hat", 1, 99),
    attach(10, "rail", "rail", 8, 8),
    attach(11, "arm", "hand", 13, 99),
  ])

  expect refusal_of_rig(rig) == circle([
    (Frames(8, 9), [2, 9]),
    (Frames(8, 12), [3, 5, 4]),
    (Frames(8, 8), [10]),
    (Frames(13, 20), [3, 11]),
  ])
}

test "a circle may take every attachment of a rig" {
  size = each(1, 2, 50)
  ring = List.filled_by(size, at => attach(at, "bead {at}", "bead {(at + 1) % size}", at, 99))
  expect refusal_of_rig(Rig(ring)) == circle([(Frames(size - 1, 99), ring.map(link => link.id))])
}

test "a rig's double holds agree with the model" (wishes: List<Wish>) {
  links = List.filled_by(wishes.size, at => wishes[at].attachment(at))
  expect refusal_of_rig(Rig(links)) == model.refusal_of_all(links)
}

test "a rig's circles agree with the model" (wishes: List<Wish>) {
  var links = List<Attachment>()
  for id, wish in wishes {
    new = wish.attachment(id)
    if model.refusal(links, new)?.reason != :already_attached { links.push(new) }
    expect refusal_of_rig(Rig(links)) == model.refusal_of_all(links)
  }
}
