// Changing several attachments as one revision, and trying that out.
import json
import sql
import server/scenarios { Reply }
import /src/conflicts
import /src/drivers { Stretch }
import /src/frames { Frames }
import /src/plans { Step }
import ./helpers/clients {
  add_account, add_shot, admin, last_revision, line_for, publish, set_up_cup_and_hat, stages_in,
}
import ./helpers/edit_bodies { Edit, attachments_in, beads, hold, shift }
import ./helpers/server { account_id, with_server, with_upgraded_server }

with server

fn conflicts_in(reply: Reply, code: Str) -> List<Text> {
  expect reply.status() == 409 and reply.text_at("code") == code
  json.decode<List<conflicts.Conflict>>(reply.json_at("conflicts"))
    .map(each => "{each.frames.first}-{each.frames.last} {each.attachment_ids}")
}

fn changed_in(plan: Reply) -> Text {
  line_for(json.decode<List<Step>>(plan.json_at("revision.changed")))
}

test "a cup's handover is moved, tried and turned round, an edit at a time" {
  with_server(() => {
    (ann, bo, pat) = (add_account("ann"), add_account("bo"), add_account("pat", :pipeline))
    shot = add_shot()

    opening = Edit {
      publish: [
        hold("cup", "left", 1, 50),
        hold("cup", "right", 51, 100),
        hold("spoon", "cup", 40, 70),
      ],
    }.send(ann, shot)

    expect opening.status() == 201 and opening.int_at("revision") == 1
    expect attachments_in(opening) == "1 cup 1-50, 2 cup 51-100, 3 spoon 40-70"
    first = pat.get("{shot}/revisions/1")
    expect first.json_at("revision").starts_with(
      `{"number":1,"cause":"edited","changed":[{"object":"cup","frames":{"first":1,"last":100}},`
        + `{"object":"spoon","frames":{"first":40,"last":70}}],"author_id":2,"made_at":`
    )
    expect stages_in(first) == ["cup 1-100", "spoon 40-70"]
    expect publish(bo, shot, "hat", "head", Frames(1, 100)).int_at("id") == 4
    second = pat.get("{shot}/revisions/2")
    expect second.json_at("revision").starts_with(
      `{"number":2,"cause":"attached","object":"hat","ranges":[{"first":1,"last":100}],"author_id":3,`
    )

    handover = Edit { retime: [shift(1, 1, 55), shift(2, 56, 100)] }
    tried = handover.dry().send(ann, shot)
    expect tried.status() == 200 and attachments_in(tried) == "1 cup 1-55, 2 cup 56-100"
    expect stages_in(tried) == ["cup 51-55", "spoon 51-55"] and last_revision(shot) == 2
    keyed = ann.with_header("idempotency-key", "handover")
    saved = handover.send(keyed, shot)
    expect saved.status() == 201 and saved.int_at("revision") == 3
    third = pat.get("{shot}/revisions/3")
    expect stages_in(third) == ["cup 51-55", "spoon 51-55"] and changed_in(third) == "cup 51-55"
    repeated = handover.send(keyed, shot)
    expect repeated.status() == 201 and repeated.body == saved.body
    idle = handover.send(ann, shot)
    expect idle.status() == 200 and idle.json_at("revision") == "null"
    expect attachments_in(idle) == "1 cup 1-55, 2 cup 56-100"

    // The cup leads the hand for a while.
    expect publish(ann, shot, "left", "cup", Frames(46, 55)).text_at("code") == "circle"
    turned = Edit {
      publish: [hold("left", "cup", 46, 55)],
      retime: [shift(3, 40, 80), shift(1, 1, 45)],
    }.send(ann, shot)

    expect turned.int_at("revision") == 4
    expect attachments_in(turned) == "1 cup 1-45, 3 spoon 40-80, 5 left 46-55"
    fourth = pat.get("{shot}/revisions/4")
    expect changed_in(fourth) == "cup 46-55, left 46-55, spoon 71-80"
    expect stages_in(fourth) == ["cup 46-55, spoon 71-80", "left 46-55, spoon 46-55"]
    standing = pat.get("{shot}/attachments").body

    round = Edit { publish: [hold("right", "hat", 60, 100), hold("head", "spoon", 78, 90)] }
    circle = round.send(ann, shot)
    expect conflicts_in(circle, "circle") == ["78-80 [2, 6, 4, 7, 3]"]
    expect attachments_in(circle)
      == "2 cup 56-100, 3 spoon 40-80, 4 hat 1-100, 6 right 60-100, 7 head 78-90"
    dry_circle = round.dry().send(ann, shot)
    expect dry_circle.status() == 409 and dry_circle.body == circle.body
    clear = Edit { publish: [hold("right", "hat", 60, 100), hold("head", "spoon", 81, 90)] }
    expect stages_in(clear.dry().send(ann, shot)) == [
      "head 81-90, right 60-80, right 91-100",
      "cup 60-80, cup 91-100, hat 81-90",
      "right 81-90, spoon 60-80",
      "cup 81-90",
    ]

    crowded =
      Edit { publish: [hold("cup", "tray", 58, 65)], retime: [shift(1, 1, 60)] }.send(ann, shot)
    expect conflicts_in(crowded, "already_attached")
      == ["56-60 [1, 2]", "58-60 [1, 6]", "58-65 [2, 6]"]
    expect attachments_in(crowded) == "1 cup 1-60, 2 cup 56-100, 6 cup 58-65"

    expect Edit { withdraw: [3, 4] }.send(ann, shot).status() == 403
    expect Edit { withdraw: [3, 4] }.dry().send(admin(), shot).status() == 200
    expect Edit { withdraw: [4, 99] }.send(ann, shot).status() == 404
    expect Edit { retime: [shift(3, 1, 2)], withdraw: [3] }.send(ann, shot).status() == 400
    expect ann.post("{shot}/edits", `{}`).status() == 400
    expect Edit { publish: beads(0, 100), withdraw: [3] }.send(ann, shot).status() == 400
    expect Edit { publish: beads(0, 1) }.send(pat, shot).status() == 403
    expect Edit { publish: beads(0, 1) }.dry().send(pat, shot).status() == 403
    expect pat.get("{shot}/attachments").body == standing

    split =
      Edit { publish: [hold("cup", "right", 71, 100)], retime: [shift(2, 56, 70)] }.send(ann, shot)
    expect split.int_at("revision") == 5 and attachments_in(split) == "2 cup 56-70, 6 cup 71-100"
    fifth = pat.get("{shot}/revisions/5")
    expect fifth.json_at("revision.changed") == "[]" and fifth.json_at("stages") == "[]"
    expect pat.get("{shot}/drivers?object=cup&first=71&last=71").json_at("stretches")
      == json.encode([Stretch { frames: Frames(71, 71), driver: "right", through: [6] }])
    for at, plan in [first, second, third, fourth] {
      expect pat.get("{shot}/revisions/{at + 1}").body == plan.body
    }
  })
}

test "an edit may leave a shot full, but no fuller" {
  with_server(() => {
    (ann, shot) = (add_account("ann"), add_shot())
    for hundred in 0..10 {
      expect Edit { publish: beads(100 * hundred, 100) }.send(ann, shot).status() == 201
    }

    full = Edit { publish: beads(1_000, 2), withdraw: [1] }.send(ann, shot)
    expect full.status() == 409 and full.text_at("code") == "shot_full"
    expect Edit { publish: beads(1_000, 2), withdraw: [1] }.dry().send(ann, shot).body == full.body
    expect Edit { publish: [hold("cup", "cup", 1, 1)] }.send(ann, shot).text_at("code") == "circle"
    expect attachments_in(Edit { publish: beads(1_000, 1), withdraw: [1] }.send(ann, shot))
      == "1001 bead 1000 1-9"
  })
}

test "an edit's form is judged before its shot and its ids" {
  with_server(() => {
    for body in [
      `{"publish":[],"retime":[],"withdraw":[]}`,
      `{"dry_run":true}`,
      `{"withdraw":[1],"dry_run":"true"}`,
      `{"withdraw":[1,1]}`,
      `{"withdraw":["1"]}`,
      `{"withdraw":[1],"retire":[2]}`,
      `{"retime":[{"id":1,"frames":{"first":1,"last":2}},{"id":1,"frames":{"first":1,"last":2}}]}`,
      `{"retime":[{"id":1,"frames":{"first":2,"last":1}}]}`,
      `{"publish":[{"child":"cup ","parent":"hand","frames":{"first":1,"last":2}}]}`,
    ] {
      expect admin().post("/shots/99/edits", body).status() == 400
    }

    expect Edit { publish: beads(0, 1) }.send(admin(), "/shots/99").status() == 404
    expect Edit { publish: beads(0, 1) }.dry().send(admin(), "/shots/99").status() == 404
  })
}

test "an edit that's refused for its ids says which, and no other refusal has that field" {
  dry_run = each(false, true)
  with_server(() => {
    (ann, shot) = set_up_cup_and_hat()
    unknown = Edit { retime: [shift(77, 1, 5)], withdraw: [55, 2, 1], dry_run }.send(ann, shot)
    expect unknown.status() == 404
    expect unknown.body == `{"error":"it wasn't found","attachment_ids":[55,77]}`

    both = Edit { withdraw: [2, 1], dry_run }
    for (client, ids) in [(ann, "[2]"), (add_account("cy"), "[1,2]")] {
      refused = both.send(client, shot)
      expect refused.status() == 403 and refused.json_at("attachment_ids") == ids
      expect refused.text_at("error") == "Only its author or the staff may change an attachment."
    }

    others = [
      both.send(ann, "/shots/99"),
      both.send(add_account("pat", :pipeline), shot),
      ann.delete("{shot}/attachments/77"),
      ann.delete("{shot}/attachments/2"),
    ]

    expect others.map(reply => reply.status()) == [404, 403, 404, 403]
    expect not others.any(reply => reply.contains("attachment_ids"))
  })
}

test "a dry run doesn't use up its idempotency key, and is worked out afresh each time" {
  with_server(() => {
    (keyed, shot) = (add_account("ann").with_header("idempotency-key", "a"), add_shot())
    wanted = Edit { publish: [hold("cup", "hand", 1, 9)] }
    expect stages_in(wanted.dry().send(keyed, shot)) == ["cup 1-9"]
    _ = publish(admin(), shot, "spoon", "cup", Frames(5, 20))
    expect stages_in(wanted.dry().send(keyed, shot)) == ["cup 1-9", "spoon 5-9"]

    expect wanted.send(keyed, shot).int_at("revision") == 2
    expect wanted.dry().send(keyed, shot).text_at("code") == "key_reused"
  })
}

test "shots, ids and plans from before edits are kept" {
  inserts: [Sql] = [
    "insert into shot (name, last_revision) values ('balcony', 3)",
    """
      insert into revision (shot_id, number, cause, object, ranges, author_id) values
        (1, 1, 'attached', 'cup', '[\{"first":1,"last":9}]', 1),
        (1, 2, 'attached', 'hand', '[\{"first":5,"last":20}]', 1),
        (1, 3, 'withdrawn', 'hand', '[\{"first":5,"last":20}]', 1)
      """,
    """
      insert into attachment (shot_id, id, since, until, child, parent, first_frame, last_frame, author_id)
      values (1, 1, 1, null, 'cup', 'hand', 1, 9, 1), (1, 2, 2, 3, 'hand', 'arm', 5, 20, 1)
      """,
  ]

  with_upgraded_server(before: "add primary key (shot_id, since, id)", inserts: inserts, () => {
    wanted = Edit {
      publish: [hold("cup", "tray", 7, 9), hold("hat", "head", 1, 2)],
      retime: [shift(1, 1, 6)],
    }

    expect attachments_in(wanted.send(admin(), "/shots/1")) == "1 cup 1-6, 4 cup 7-9, 5 hat 1-2"
    expect [1, 2, 3, 4].map(number => stages_in(admin().get("/shots/1/revisions/{number}")))
      == [["cup 1-9"], ["hand 5-20", "cup 5-9"], ["hand 5-20", "cup 5-9"], ["cup 7-9, hat 1-2"]]
  })
}

test "when the staff retime someone's attachment, only the revision is theirs" {
  with_server(() => {
    (ann, sam, shot) = (add_account("ann"), add_account("sam", :staff), add_shot())
    _ = publish(ann, shot, "cup", "hand", Frames(1, 9))

    saved = Edit { retime: [shift(1, 5, 12)] }.send(sam, shot)
    expect saved.status() == 201 and saved.int_at("revision") == 2
    expect attachments_in(saved) == "1 cup 5-12"
    expect saved.int_at("attachments.0.author_id") == account_id("ann")
    expect ann.get("{shot}/attachments").json_at("items") == saved.json_at("attachments")

    plan = ann.get("{shot}/revisions/2")
    expect plan.int_at("revision.author_id") == account_id("sam")
    expect stages_in(plan) == ["cup 1-4, cup 10-12"]
  })
}

test "a refused edit doesn't use up its idempotency key" {
  with_server(() => {
    (ann, shot) = (add_account("ann"), add_shot())
    (keyed, wanted) = (ann.with_header("idempotency-key", "a"), Edit { withdraw: [1] })
    refused = wanted.send(keyed, shot)
    expect refused.status() == 404 and refused.json_at("attachment_ids") == "[1]"

    _ = publish(ann, shot, "cup", "hand", Frames(1, 9))
    for _ in 0..2 {
      saved = wanted.send(keyed, shot)
      expect saved.status() == 201 and saved.body == `{"revision":2,"attachments":[]}`
    }

    expect last_revision(shot) == 2
  })
}
