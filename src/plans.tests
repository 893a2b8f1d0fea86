import ./frames { Frame }
import ./model { Prop, SmallFrame, Wish, attach }

fn redo(object: Name, first: Frame, last: Frame) -> Step {
  Step { object: Frozen.of(object), frames: Frames(first, last) }
}

test "a revision narrows on its way down, and never goes up" {
  rig = Rig([attach(1, "cup", "hand", 10, 50), attach(2, "hand", "railing", 40, 80)])
  expect stages(rig, "railing", [Frames(1, 60)])
    == [[redo("railing", 1, 60)], [redo("hand", 40, 60)], [redo("cup", 40, 50)]]
  expect stages(rig, "railing", [Frames(1, 39)]) == [[redo("railing", 1, 39)]]
  expect stages(rig, "cup", [Frames(1, 60)]) == [[redo("cup", 1, 60)]]
}

test "two objects that take turns to lead are each recomputed in two stages" {
  rig = Rig([
    attach(1, "hand", "cart", 1, 10),
    attach(2, "cup", "hand", 1, 10),
    attach(3, "cup", "cart", 11, 20),
    attach(4, "hand", "cup", 11, 20),
  ])

  expect stages(rig, "cart", [Frames(1, 20)]) == [
    [redo("cart", 1, 20)],
    [redo("cup", 11, 20), redo("hand", 1, 10)],
    [redo("cup", 1, 10), redo("hand", 11, 20)],
  ]
}

test "unsorted ranges are joined where they touch, but not across a gap" {
  expect stages(Rig([]), "cup", [Frames(12, 15), Frames(6, 10), Frames(1, 5), Frames(2, 3)])
    == [[redo("cup", 1, 10), redo("cup", 12, 15)]]
}

test "a plan agrees with the model" (wishes: List<Wish>, ends: List<(SmallFrame, SmallFrame)>) {
  (links, ranges) = (model.granted(wishes), ends.map(model.between))
  for prop in Prop.all {
    expect stages(Rig(links), prop.name, ranges) == model.plan(links, prop.name, ranges)
  }
}

test "publishing or withdrawing recomputes just what then follows another chain" (
  wishes: List<Wish>,
) {
  links = model.granted(wishes)
  for link in links {
    others = links.filter(each => each != link)
    plan = stages(Rig(links), link.child, [link.frames])
    expect stages(Rig(others), link.child, [link.frames]) == plan

    for prop in Prop.all {
      for frame in model.whole_shot.first..=model.whole_shot.last {
        is_stale = model.chain(links, prop.name, frame) != model.chain(others, prop.name, frame)
        expect is_stale == plan.any(
          stage => stage.any(step => step.object.value == prop.name and step.frames.has(frame))
        )
      }
    }
  }
}

test "in an edit, a changed object waits for the furthest changed one that it follows" {
  rig = Rig([
    attach(1, "cup", "hand", 1, 20),
    attach(2, "hand", "arm", 5, 12),
    attach(3, "arm", "cart", 1, 20),
  ])

  expect stages_of_several(rig, [redo("arm", 10, 20), redo("cup", 1, 20)]) == [
    [redo("arm", 10, 20), redo("cup", 1, 9), redo("cup", 13, 20)],
    [redo("hand", 10, 12)],
    [redo("cup", 10, 12)],
  ]

  expect stages_of_several(rig, []) == []
}

test "the plan between any two shots agrees with the model" (
  shared: List<Wish>,
  earlier: List<Wish>,
  later: List<Wish>,
) {
  (before, after) = (model.granted(shared + earlier), model.granted(later + shared))
  expect stages_of_several(Rig(after), model.changed(before, after))
    == model.plan_between(before, after)
}
