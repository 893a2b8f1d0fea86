import ./model { Prop, SmallFrame, Wish, attach, whole_shot }

test "a cup is driven by the railing only while its hand holds both" {
  rig = Rig([attach(1, "cup", "hand", 10, 50), attach(2, "hand", "railing", 40, 80)])
  expect timeline(rig, "cup", Frames(1, 100)) == [
    Stretch { frames: Frames(1, 9), driver: "cup", through: [] },
    Stretch { frames: Frames(10, 39), driver: "hand", through: [1] },
    Stretch { frames: Frames(40, 50), driver: "railing", through: [1, 2] },
    Stretch { frames: Frames(51, 100), driver: "cup", through: [] },
  ]
}

test "a timeline may run from the least frame to the greatest" {
  rig = Rig([attach(1, "cup", "hand", 1_000_000_000, 1_000_000_000)])
  expect timeline(rig, "cup", Frames(-1_000_000_000, 1_000_000_000)).map(each => each.frames)
    == [Frames(-1_000_000_000, 999_999_999), Frames(1_000_000_000, 1_000_000_000)]
}

test "a timeline agrees with the model" (wishes: List<Wish>) {
  links = model.granted(wishes)
  for prop in Prop.all {
    expect timeline(Rig(links), prop.name, whole_shot)
      == model.timeline(links, prop.name, whole_shot)
  }
}

test "a frame's drivers agree with the model" (wishes: List<Wish>, frame: SmallFrame) {
  links = model.granted(wishes)
  expect on_frame(Rig(links), frame) == model.on_frame(links, frame)
}
