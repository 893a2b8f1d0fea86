// Adding a shot, and publishing, retiming and withdrawing one attachment at a time.
import json
import /src/frames { Frames }
import ./helpers/clients {
  add_account, add_shot, admin, last_revision, publish, retime, revise, stages_in,
}
import ./helpers/server { run_directly, with_server }

with server

test "an animator adds a shot once, and the pipeline can only look" {
  with_server(() => {
    (ann, pipeline) = (add_account("ann"), add_account("pat", :pipeline))
    expect ann.post("/shots", `{"name":"balcony"}`).status() == 201
    expect ann.post("/shots", `{"name":"balcony"}`).text_at("code") == "name_taken"
    expect pipeline.post("/shots", `{"name":"stairs"}`).status() == 403
    expect pipeline.get("/shots").int_at("items.size") == 1
    expect pipeline.get("/shots").text_at("items.0.name") == "balcony"
  })
}

// ## Publishing

test "a circle is refused with its frames and authors, and leaves no trace" {
  with_server(() => {
    (ann, bo, shot) = (add_account("ann"), add_account("bo"), add_shot())
    expect publish(ann, shot, "cup", "hand", Frames(10, 50)).status() == 201
    expect publish(bo, shot, "hand", "railing", Frames(48, 80)).status() == 201
    expect publish(bo, shot, "hat", "head", Frames(1, 100)).status() == 201

    refused = publish(bo, shot, "railing", "cup", Frames(1, 100))
    expect refused.status() == 409 and refused.text_at("code") == "circle"
    expect refused.json_at("conflicts")
      == `[{"frames":{"first":48,"last":50},"attachment_ids":[1,2]}]`
    expect refused.int_at("attachments.size") == 2
      and refused.int_at("attachments.0.author_id") == 2
    expect last_revision(shot) == 3 and ann.get("{shot}/attachments").int_at("items.size") == 3

    expect publish(bo, shot, "railing", "cup", Frames(51, 100)).int_at("id") == 4
    expect publish(bo, add_shot("stairs"), "railing", "cup", Frames(1, 100)).status() == 201
  })
}

test "publishing needs an animator, a shot, proper names and a free child" {
  with_server(() => {
    (ann, pipeline, shot) = (add_account("ann"), add_account("pat", :pipeline), add_shot())
    expect publish(pipeline, shot, "cup", "hand", Frames(1, 9)).status() == 403
    expect publish(ann, "/shots/99", "cup", "hand", Frames(1, 9)).status() == 404
    expect publish(ann, shot, "cup", "hand ", Frames(1, 9)).status() == 400
    expect publish(ann, shot, "cup", "hand", Frames(1, 9)).status() == 201
    expect publish(ann, shot, "cup", "tray", Frames(9, 20)).text_at("code") == "already_attached"
  })
}

test "a new id is past all that its shot has had, and no less than its revision's number" {
  with_server(() => {
    (shot, other_shot) = (add_shot(), add_shot("stairs"))
    for object in ["cup", "hand"] { _ = revise(admin(), shot, object, [Frames(1, 9)]) }
    expect publish(admin(), shot, "cup", "hand", Frames(1, 9)).int_at("id") == 3
    run_directly("""
      insert into attachment (shot_id, id, since, child, parent, first_frame, last_frame, author_id)
      values (1, 7, 3, 'hat', 'head', 1, 9, 1)
      """)

    expect admin().delete("{shot}/attachments/7").status() == 204
    expect publish(admin(), shot, "hat", "head", Frames(1, 9)).int_at("id") == 8
    expect publish(admin(), other_shot, "hat", "head", Frames(1, 9)).int_at("id") == 1
  })
}

// ## Retiming and withdrawing

test "retiming revises only the frames that change, and withdrawing revises the rest" {
  with_server(() => {
    (ann, shot) = (add_account("ann"), add_shot())
    _ = publish(ann, shot, "spoon", "cup", Frames(30, 99))
    id = publish(ann, shot, "cup", "hand", Frames(10, 50)).int_at("id")

    expect retime(ann, shot, id, Frames(15, 52)).int_at("id") == id
    expect stages_in(ann.get("{shot}/revisions/3")) == ["cup 10-14, cup 51-52", "spoon 51-52"]
    expect retime(ann, shot, id, Frames(15, 52)).status() == 200 and last_revision(shot) == 3

    expect ann.delete("{shot}/attachments/{id}").status() == 204
    expect stages_in(ann.get("{shot}/revisions/4")) == ["cup 15-52", "spoon 30-52"]
    expect ann.delete("{shot}/attachments/{id}").status() == 404
  })
}

test "an attachment that's moved next door is two ranges in the feed, and one step in the plan" {
  with_server(() => {
    shot = add_shot()
    _ = publish(admin(), shot, "cup", "hand", Frames(3, 3))
    _ = retime(admin(), shot, 1, Frames(0, 2))
    plan = admin().get("{shot}/revisions/2")
    expect plan.json_at("revision.ranges") == json.encode([Frames(0, 2), Frames(3, 3)])
    expect stages_in(plan) == ["cup 0-3"]
  })
}

test "an attachment can't be stretched into a circle, and stays as it was" {
  with_server(() => {
    (ann, shot) = (add_account("ann"), add_shot())
    _ = publish(ann, shot, "cup", "hand", Frames(1, 10))
    _ = publish(ann, shot, "hand", "cup", Frames(11, 20))
    before = ann.get("{shot}/attachments").body

    refused = retime(ann, shot, 1, Frames(1, 12))
    expect refused.json_at("conflicts")
      == `[{"frames":{"first":11,"last":12},"attachment_ids":[2]}]`
    expect ann.get("{shot}/attachments").body == before
  })
}

test "only its author or the staff change an attachment, and only in its own shot" {
  with_server(() => {
    (ann, shot, other_shot) = (add_account("ann"), add_shot(), add_shot("stairs"))
    for path in [shot, other_shot] { _ = publish(ann, path, "cup", "hand", Frames(1, 10)) }
    untouched = ann.get("{other_shot}/attachments").body

    for stranger in [add_account("bo"), add_account("pat", :pipeline)] {
      expect retime(stranger, shot, 1, Frames(1, 5)).status() == 403
      expect stranger.delete("{shot}/attachments/1").status() == 403
    }

    expect retime(admin(), shot, 1, Frames(1, 5)).status() == 200
    expect ann.delete("{shot}/attachments/1").status() == 204
    expect ann.get("{other_shot}/attachments").body == untouched
  })
}
