// Asking what drives what.
import json
import /src/drivers { Driven, Stretch }
import /src/frames { Frames }
import ./helpers/clients { add_account, add_shot, publish }
import ./helpers/server { with_server }

with server

test "drivers are found by object and by frame" {
  with_server(() => {
    (ann, shot) = (add_account("ann"), add_shot())
    _ = publish(ann, shot, "/set/cup", "hand", Frames(-10, 50))
    _ = publish(ann, shot, "hand", "railing", Frames(50, 80))

    expect ann.get("{shot}/drivers?object=/set/cup&first=1&last=51").json_at("stretches")
      == json.encode([
        Stretch { frames: Frames(1, 49), driver: "hand", through: [1] },
        Stretch { frames: Frames(50, 50), driver: "railing", through: [1, 2] },
        Stretch { frames: Frames(51, 51), driver: "/set/cup", through: [] },
      ])

    expect ann.get("{shot}/frames/-10").json_at("objects") == json.encode([
      Driven { object: "/set/cup", driver: "hand" },
      Driven { object: "hand", driver: "hand" },
      Driven { object: "railing", driver: "railing" },
    ])

    expect ann.get("{shot}/drivers?object=hand&first=2&last=1").status() == 400
    expect ann.get("/shots/99/drivers?object=hand&first=1&last=2").status() == 404
    expect ann.get("/shots/99/frames/1").status() == 404
  })
}
