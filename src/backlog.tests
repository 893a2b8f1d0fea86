import ./frames { Frames }
import ./model { Prop, SmallFrame, Wish, attach }

test "pieces are counted once an object's ranges are joined" {
  rig = Rig([
    attach(1, "cup", "hand", 1, 4),
    attach(2, "cup", "hand", 5, 9),
    attach(3, "spoon", "cup", 8, 20),
    attach(4, "hat", "hand", 30, 40),
  ])

  // The hand's one range passes down to two of the cup and one of the spoon. The cup's own range
  // passes down to the spoon again.
  backlog: List<Revised> = [
    :one("hand", [Frames(1, 6)]),
    :one("cup", [Frames(9, 12)]),
    :one("hand", [Frames(7, 20)]),
  ]

  expect is_short(rig, backlog, 6) and not is_short(rig, backlog, 5)
  expect is_short(rig, [], 0)
}

test "counting stops in a circle that was written straight into the database" {
  rig = Rig([attach(1, "cup", "hand", 1, 9), attach(2, "hand", "cup", 1, 9)])
  expect not is_short(rig, [:one("hand", [Frames(1, 9)])], max_pieces)
}

test "a merged plan has at most two steps for each piece" (
  wishes: List<Wish>,
  moves: List<(Prop, (SmallFrame, SmallFrame))>,
) {
  rig = Rig(model.granted(wishes))
  backlog = moves.map(((prop, ends)) => Revised.one(prop.name, [model.between(ends)]))
  var pieces = 0
  while not is_short(rig, backlog, pieces) { pieces += 1 }
  expect stages(rig, backlog).sum(stage => stage.size) <= 2 * pieces
}
