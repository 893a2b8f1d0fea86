// Revising a movement, and reading each revision with its own plan.
import server/scenarios { kill, start }
import /src/frames { Frames }
import ./helpers/clients { add_account, add_shot, publish, revise, stages_in }
import ./helpers/server { with_server }

with server

test "the pipeline reads on from the last revision that it saw" {
  with_server(() => {
    (ann, pipeline, shot) = (add_account("ann"), add_account("pat", :pipeline), add_shot())
    _ = revise(ann, add_shot("stairs"), "hat", [Frames(1, 9)])
    for object in ["cup", "hand", "railing"] { _ = revise(ann, shot, object, [Frames(1, 9)]) }

    feed = pipeline.get("{shot}/revisions?after=1&limit=1")
    expect feed.int_at("items.size") == 1 and feed.int_at("last_revision") == 3
    expect feed.int_at("items.0.number") == 2 and feed.text_at("items.0.object") == "hand"
    expect feed.json_at("items.0.ranges") == `[{"first":1,"last":9}]`
    expect feed.int_at("items.0.author_id") == 2
    expect pipeline.get("{shot}/revisions?after=3").int_at("items.size") == 0
  })
}

test "a revision needs an animator, a shot and some real frames" {
  with_server(() => {
    (ann, shot) = (add_account("ann"), add_shot())
    expect revise(add_account("pat", :pipeline), shot, "cup", [Frames(1, 9)]).status() == 403
    expect revise(ann, "/shots/99", "cup", [Frames(1, 9)]).status() == 404
    expect ann.get("/shots/99/revisions").status() == 404
    for ranges in [
      "",
      `{"first":2,"last":1}`,
      `{"first":1,"last":1000000001}`,
      `{"first":1.5,"last":2}`,
    ] {
      expect ann.post("{shot}/revisions", `{"object":"cup","ranges":[` + ranges + `]}`).status()
        == 400
    }

    expect ann.get("{shot}/revisions").int_at("last_revision") == 0
  })
}

test "a revision's plan stays the same after later changes and a restart" {
  with_server(() => {
    (ann, pipeline, shot) = (add_account("ann"), add_account("pat", :pipeline), add_shot())
    _ = publish(ann, shot, "cup", "hand", Frames(10, 50))
    _ = publish(ann, shot, "hand", "railing", Frames(40, 80))
    revised = revise(ann, shot, "railing", [Frames(1, 60)])
    expect stages_in(revised) == ["railing 1-60", "hand 40-60", "cup 40-50"]

    expect publish(ann, shot, "spoon", "cup", Frames(1, 99)).status() == 201
    kill()
    start([])
    expect pipeline.get("{shot}/revisions/3").body == revised.body
    expect stages_in(pipeline.get("{shot}/revisions/2")) == ["hand 40-80", "cup 40-50"]
    expect pipeline.get("{shot}/revisions/5").status() == 404
  })
}
