// These tests run the real server beside an empty database, on a simulated network and clock.
import concurrency_check
import json
import sql
import tasks
import server/scenarios { Reply, anonymous }
import ./conflicts
import ./drivers { Stretch }
import ./frames { Frames }
import ./model_shot { Action, Answer, EditWish, ModelShot, Person, Request }
import ./plans { Step }
import ./scenes/helpers/against_model { Scene, Wishes, set_scene, wish_for }
import ./scenes/helpers/clients {
  add_account, add_shot, admin, last_revision, line_for, merged_plan, publish, retime, revise,
  set_up_cup_and_hat, stages_in,
}
import ./scenes/helpers/edit_bodies { Edit, attachments_in, beads, hold, shift }
import ./scenes/helpers/server { let_writes_finish, with_server, with_upgraded_server }

with server

// ## Publishing attachments

test "when three animators close a circle at once, just one is refused" {
  with_server(() => {
    (animators, shot) = (["ann", "bo", "cy"].map(name => add_account(name)), add_shot())
    objects = ["cup", "hand", "railing", "cup"]
    replies =
      tasks.map_index(3, i => publish(animators[i], shot, objects[i], objects[i + 1], Frames(1, 9)))
    expect replies.map(reply => reply.status()).sorted() == [201, 201, 409]
    expect last_revision(shot) == 2 and admin().get("{shot}/attachments").int_at("items.size") == 2
  })
}

test "a retry doesn't publish or revise twice, even if a reply is lost" {
  with_server(() => {
    (ann, shot) = (add_account("ann"), add_shot())
    (first, second) =
      (ann.with_header("idempotency-key", "a"), ann.with_header("idempotency-key", "b"))
    simulate(only: [:lost_reply], () => {
      _ = publish(first, shot, "cup", "hand", Frames(1, 9))
      _ = revise(second, shot, "hand", [Frames(1, 9)])
    })

    expect publish(first, shot, "cup", "hand", Frames(1, 9)).status() == 201
    expect revise(second, shot, "hand", [Frames(1, 9)]).status() == 201
    expect last_revision(shot) == 2
  })
}

// ## Edits

fn conflicts_in(reply: Reply, code: Str) -> List<Text> {
  expect reply.status() == 409 and reply.text_at("code") == code
  json.decode<List<conflicts.Conflict>>(reply.json_at("conflicts"))
    .map(each => "{each.frames.first}-{each.frames.last} {each.attachment_ids}")
}

fn changed_in(plan: Reply) -> Text {
  line_for(json.decode<List<Step>>(plan.json_at("revision.changed")))
}

test "a cup's handover is moved, tried and turned round, an edit at a time" {
  with_server(() => {
    (ann, bo, pat) = (add_account("ann"), add_account("bo"), add_account("pat", :pipeline))
    shot = add_shot()

    opening = Edit {
      publish: [
        hold("cup", "left", 1, 50),
        hold("cup", "right", 51, 100),
        hold("spoon", "cup", 40, 70),
      ],
    }.send(ann, shot)

    expect opening.status() == 201 and opening.int_at("revision") == 1
    expect attachments_in(opening) == "1 cup 1-50, 2 cup 51-100, 3 spoon 40-70"
    first = pat.get("{shot}/revisions/1")
    expect first.json_at("revision").starts_with(
      `{"number":1,"cause":"edited","changed":[{"object":"cup","frames":{"first":1,"last":100}},`
        + `{"object":"spoon","frames":{"first":40,"last":70}}],"author_id":2,"made_at":`
    )
    expect stages_in(first) == ["cup 1-100", "spoon 40-70"]
    expect publish(bo, shot, "hat", "head", Frames(1, 100)).int_at("id") == 4
    second = pat.get("{shot}/revisions/2")
    expect second.json_at("revision").starts_with(
      `{"number":2,"cause":"attached","object":"hat","ranges":[{"first":1,"last":100}],"author_id":3,`
    )

    handover = Edit { retime: [shift(1, 1, 55), shift(2, 56, 100)] }
    tried = handover.dry().send(ann, shot)
    expect tried.status() == 200 and attachments_in(tried) == "1 cup 1-55, 2 cup 56-100"
    expect stages_in(tried) == ["cup 51-55", "spoon 51-55"] and last_revision(shot) == 2
    keyed = ann.with_header("idempotency-key", "handover")
    saved = handover.send(keyed, shot)
    expect saved.status() == 201 and saved.int_at("revision") == 3
    third = pat.get("{shot}/revisions/3")
    expect stages_in(third) == ["cup 51-55", "spoon 51-55"] and changed_in(third) == "cup 51-55"
    repeated = handover.send(keyed, shot)
    expect repeated.status() == 201 and repeated.body == saved.body
    idle = handover.send(ann, shot)
    expect idle.status() == 200 and idle.json_at("revision") == "null"
    expect attachments_in(idle) == "1 cup 1-55, 2 cup 56-100"

    // The cup leads the hand for a while.
    expect publish(ann, shot, "left", "cup", Frames(46, 55)).text_at("code") == "circle"
    turned = Edit {
      publish: [hold("left", "cup", 46, 55)],
      retime: [shift(3, 40, 80), shift(1, 1, 45)],
    }.send(ann, shot)

    expect turned.int_at("revision") == 4
    expect attachments_in(turned) == "1 cup 1-45, 3 spoon 40-80, 5 left 46-55"
    fourth = pat.get("{shot}/revisions/4")
    expect changed_in(fourth) == "cup 46-55, left 46-55, spoon 71-80"
    expect stages_in(fourth) == ["cup 46-55, spoon 71-80", "left 46-55, spoon 46-55"]
    standing = pat.get("{shot}/attachments").body

    round = Edit { publish: [hold("right", "hat", 60, 100), hold("head", "spoon", 78, 90)] }
    circle = round.send(ann, shot)
    expect conflicts_in(circle, "circle") == ["78-80 [2, 6, 4, 7, 3]"]
    expect attachments_in(circle)
      == "2 cup 56-100, 3 spoon 40-80, 4 hat 1-100, 6 right 60-100, 7 head 78-90"
    dry_circle = round.dry().send(ann, shot)
    expect dry_circle.status() == 409 and dry_circle.body == circle.body
    clear = Edit { publish: [hold("right", "hat", 60, 100), hold("head", "spoon", 81, 90)] }
    expect stages_in(clear.dry().send(ann, shot)) == [
      "head 81-90, right 60-80, right 91-100",
      "cup 60-80, cup 91-100, hat 81-90",
      "right 81-90, spoon 60-80",
      "cup 81-90",
    ]

    crowded =
      Edit { publish: [hold("cup", "tray", 58, 65)], retime: [shift(1, 1, 60)] }.send(ann, shot)
    expect conflicts_in(crowded, "already_attached")
      == ["56-60 [1, 2]", "58-60 [1, 6]", "58-65 [2, 6]"]
    expect attachments_in(crowded) == "1 cup 1-60, 2 cup 56-100, 6 cup 58-65"

    expect Edit { withdraw: [3, 4] }.send(ann, shot).status() == 403
    expect Edit { withdraw: [3, 4] }.dry().send(admin(), shot).status() == 200
    expect Edit { withdraw: [4, 99] }.send(ann, shot).status() == 404
    expect Edit { retime: [shift(3, 1, 2)], withdraw: [3] }.send(ann, shot).status() == 400
    expect ann.post("{shot}/edits", `{}`).status() == 400
    expect Edit { publish: beads(0, 100), withdraw: [3] }.send(ann, shot).status() == 400
    expect Edit { publish: beads(0, 1) }.send(pat, shot).status() == 403
    expect Edit { publish: beads(0, 1) }.dry().send(pat, shot).status() == 403
    expect pat.get("{shot}/attachments").body == standing

    split =
      Edit { publish: [hold("cup", "right", 71, 100)], retime: [shift(2, 56, 70)] }.send(ann, shot)
    expect split.int_at("revision") == 5 and attachments_in(split) == "2 cup 56-70, 6 cup 71-100"
    fifth = pat.get("{shot}/revisions/5")
    expect fifth.json_at("revision.changed") == "[]" and fifth.json_at("stages") == "[]"
    expect pat.get("{shot}/drivers?object=cup&first=71&last=71").json_at("stretches")
      == json.encode([Stretch { frames: Frames(71, 71), driver: "right", through: [6] }])
    for at, plan in [first, second, third, fourth] {
      expect pat.get("{shot}/revisions/{at + 1}").body == plan.body
    }
  })
}

test "an edit may leave a shot full, but no fuller" {
  with_server(() => {
    (ann, shot) = (add_account("ann"), add_shot())
    for hundred in 0..10 {
      expect Edit { publish: beads(100 * hundred, 100) }.send(ann, shot).status() == 201
    }

    full = Edit { publish: beads(1_000, 2), withdraw: [1] }.send(ann, shot)
    expect full.status() == 409 and full.text_at("code") == "shot_full"
    expect Edit { publish: beads(1_000, 2), withdraw: [1] }.dry().send(ann, shot).body == full.body
    expect Edit { publish: [hold("cup", "cup", 1, 1)] }.send(ann, shot).text_at("code") == "circle"
    expect attachments_in(Edit { publish: beads(1_000, 1), withdraw: [1] }.send(ann, shot))
      == "1001 bead 1000 1-9"
  })
}

test "an edit's form is judged before its shot and its ids" {
  with_server(() => {
    for body in [
      `{"publish":[],"retime":[],"withdraw":[]}`,
      `{"dry_run":true}`,
      `{"withdraw":[1],"dry_run":"true"}`,
      `{"withdraw":[1,1]}`,
      `{"withdraw":["1"]}`,
      `{"withdraw":[1],"retire":[2]}`,
      `{"retime":[{"id":1,"frames":{"first":1,"last":2}},{"id":1,"frames":{"first":1,"last":2}}]}`,
      `{"retime":[{"id":1,"frames":{"first":2,"last":1}}]}`,
      `{"publish":[{"child":"cup ","parent":"hand","frames":{"first":1,"last":2}}]}`,
    ] {
      expect admin().post("/shots/99/edits", body).status() == 400
    }

    expect Edit { publish: beads(0, 1) }.send(admin(), "/shots/99").status() == 404
    expect Edit { publish: beads(0, 1) }.dry().send(admin(), "/shots/99").status() == 404
  })
}

test "an edit that's refused for its ids says which, and no other refusal has that field" {
  dry_run = each(false, true)
  with_server(() => {
    (ann, shot) = set_up_cup_and_hat()
    unknown = Edit { retime: [shift(77, 1, 5)], withdraw: [55, 2, 1], dry_run }.send(ann, shot)
    expect unknown.status() == 404
    expect unknown.body == `{"error":"it wasn't found","attachment_ids":[55,77]}`

    both = Edit { withdraw: [2, 1], dry_run }
    for (client, ids) in [(ann, "[2]"), (add_account("cy"), "[1,2]")] {
      refused = both.send(client, shot)
      expect refused.status() == 403 and refused.json_at("attachment_ids") == ids
      expect refused.text_at("error") == "Only its author or the staff may change an attachment."
    }

    others = [
      both.send(ann, "/shots/99"),
      both.send(add_account("pat", :pipeline), shot),
      ann.delete("{shot}/attachments/77"),
      ann.delete("{shot}/attachments/2"),
    ]

    expect others.map(reply => reply.status()) == [404, 403, 404, 403]
    expect not others.any(reply => reply.contains("attachment_ids"))
  })
}

test "a dry run doesn't use up its idempotency key, and is worked out afresh each time" {
  with_server(() => {
    (keyed, shot) = (add_account("ann").with_header("idempotency-key", "a"), add_shot())
    wanted = Edit { publish: [hold("cup", "hand", 1, 9)] }
    expect stages_in(wanted.dry().send(keyed, shot)) == ["cup 1-9"]
    _ = publish(admin(), shot, "spoon", "cup", Frames(5, 20))
    expect stages_in(wanted.dry().send(keyed, shot)) == ["cup 1-9", "spoon 5-9"]

    expect wanted.send(keyed, shot).int_at("revision") == 2
    expect wanted.dry().send(keyed, shot).text_at("code") == "key_reused"
  })
}

test "shots, ids and plans from before edits are kept" {
  inserts: [Sql] = [
    "insert into shot (name, last_revision) values ('balcony', 3)",
    """
      insert into revision (shot_id, number, cause, object, ranges, author_id) values
        (1, 1, 'attached', 'cup', '[\{"first":1,"last":9}]', 1),
        (1, 2, 'attached', 'hand', '[\{"first":5,"last":20}]', 1),
        (1, 3, 'withdrawn', 'hand', '[\{"first":5,"last":20}]', 1)
      """,
    """
      insert into attachment (shot_id, id, since, until, child, parent, first_frame, last_frame, author_id)
      values (1, 1, 1, null, 'cup', 'hand', 1, 9, 1), (1, 2, 2, 3, 'hand', 'arm', 5, 20, 1)
      """,
  ]

  with_upgraded_server(before: "add primary key (shot_id, since, id)", inserts: inserts, () => {
    wanted = Edit {
      publish: [hold("cup", "tray", 7, 9), hold("hat", "head", 1, 2)],
      retime: [shift(1, 1, 6)],
    }

    expect attachments_in(wanted.send(admin(), "/shots/1")) == "1 cup 1-6, 4 cup 7-9, 5 hat 1-2"
    expect [1, 2, 3, 4].map(number => stages_in(admin().get("/shots/1/revisions/{number}")))
      == [["cup 1-9"], ["hand 5-20", "cup 5-9"], ["hand 5-20", "cup 5-9"], ["cup 7-9, hat 1-2"]]
  })
}

// ## Merged plans

test "the pipeline catches up with one plan" {
  with_server(() => {
    (ann, pat, shot) = (add_account("ann"), add_account("pat", :pipeline), add_shot())
    expect pat.get("{shot}/plan").body == `{"through":0,"last_revision":0,"stages":[]}`
    opening = [
      hold("cup", "hand", 1, 50),
      hold("spoon", "cup", 40, 70),
      hold("hat", "head", 1, 100),
    ]
    _ = Edit { publish: opening }.send(ann, shot)
    expect merged_plan(pat, shot, "") == "1 of 1: [cup 1-50, hat 1-100, spoon 51-70] [spoon 40-50]"
    expect pat.get("{shot}/plan").json_at("stages")
      == pat.get("{shot}/revisions/1").json_at("stages")

    for frames in [Frames(10, 30), Frames(25, 45), Frames(46, 60)] {
      _ = revise(ann, shot, "hand", [frames])
    }

    expect merged_plan(pat, shot, "after=1") == "4 of 4: [hand 10-60] [cup 10-50] [spoon 40-50]"

    _ = revise(ann, shot, "head", [Frames(5, 8), Frames(20, 20)])
    expect merged_plan(pat, shot, "after=1")
      == "5 of 5: [hand 10-60, head 5-8, head 20-20] [cup 10-50, hat 5-8, hat 20-20] [spoon 40-50]"
    expect merged_plan(pat, shot, "after=1&limit=3")
      == "4 of 5: [hand 10-60] [cup 10-50] [spoon 40-50]"
    expect pat.get("{shot}/plan?after=5").body == `{"through":5,"last_revision":5,"stages":[]}`

    _ = retime(ann, shot, 3, Frames(1, 110))
    lamp = publish(ann, shot, "lamp", "desk", Frames(1, 5)).int_at("id")
    _ = ann.delete("{shot}/attachments/{lamp}")
    expect merged_plan(pat, shot, "after=5") == "8 of 8: [hat 101-110, lamp 1-5]"

    for frame in 1..=130 { _ = revise(ann, shot, "hand", [Frames(frame, frame)]) }
    own_plans = List.filled_by(138, at => pat.get("{shot}/revisions/{at + 1}").body)
    expect merged_plan(pat, shot, "after=8") == "108 of 138: [hand 1-100] [cup 1-50] [spoon 40-50]"
    expect merged_plan(pat, shot, "after=108") == "138 of 138: [hand 101-130]"

    for bad in ["after=-1", "after=139", "after=x", "limit=0", "limit=101"] {
      expect pat.get("{shot}/plan?{bad}").status() == 400
    }

    expect pat.get("/shots/99/plan").status() == 404
    expect anonymous().get("{shot}/plan").status() == 401
    expect last_revision(shot) == 138
    for at, body in own_plans { expect pat.get("{shot}/revisions/{at + 1}").body == body }
  })
}

test "a merged plan is ordered as its last revision left the shot, and keeps what was let go" {
  with_server(() => {
    shot = add_shot()
    _ = publish(admin(), shot, "cup", "hand", Frames(1, 9))
    _ = revise(admin(), shot, "hand", [Frames(1, 9)])
    _ = Edit { publish: [hold("hand", "cup", 4, 6)], withdraw: [1] }.send(admin(), shot)

    expect merged_plan(admin(), shot, "after=1")
      == "3 of 3: [cup 1-9, hand 1-3, hand 7-9] [hand 4-6]"
    expect merged_plan(admin(), shot, "after=1&limit=1") == "2 of 3: [hand 1-9] [cup 1-9]"
  })
}

test "a merged plan that could be very long covers fewer revisions, and the next goes on from there" {
  set_time_limit(2m)
  with_server(() => {
    // With this chain, a range of bead 0's is 500 pieces.
    shot = add_shot()
    chain = List.filled_by(499, at => hold("bead {at + 1}", "bead {at}", 1, 999))
    for links in chain.chunks(100) { _ = Edit { publish: links }.send(admin(), shot) }

    // Revisions 6 to 8 have 150,000 pieces, and 9 and 10 have one more each.
    for first in [1, 201, 401] {
      ranges = List.filled_by(100, at => Frames(first + 2 * at, first + 2 * at))
      _ = revise(admin(), shot, "bead 0", ranges)
    }

    for object in ["hat", "lamp"] { _ = revise(admin(), shot, object, [Frames(1, 9)]) }

    expect admin().get("{shot}/plan?after=5&limit=3").int_at("through") == 8
    halved = admin().get("{shot}/plan?after=5&limit=4")
    expect halved.int_at("through") == 7 and halved.int_at("last_revision") == 10
    expect halved.body == admin().get("{shot}/plan?after=5&limit=2").body
    expect admin().get("{shot}/plan?after=7").int_at("through") == 10
  })
}

// ## The whole server against the model

type Actions = List<(Person, Action)> where it.size <= 12

test "every answer in a shot's history agrees with the model" (wishes: Wishes, actions: Actions) {
  with_server(() => {
    scene = set_scene()

    // Another shot has the same names, ids and revision numbers, and neither may affect the other.
    other = Scene { ..scene, shot: add_shot("stairs") }
    var expected = ModelShot {}, expected_other = ModelShot {}
    for (who, wish) in wishes {
      scene.compare(edit expected, who, :publish(wish))
      other.compare(edit expected_other, who, :publish(wish))
    }

    for (who, action) in actions {
      scene.compare(edit expected, who, expected.request_for(action))
      scene.compare(edit expected, who, :list_attachments)
    }

    scene.compare_everything(edit expected)
    other.compare_everything(edit expected_other)
  })
}

type Edits = List<(Person, EditWish)> where it.size <= 8

// Each edit is tried and then sent, so both are compared with the model's one answer.
test "every answer in a history of edits agrees with the model" (wishes: Wishes, edits: Edits) {
  with_server(() => {
    scene = set_scene()
    var expected = ModelShot {}
    for (who, wish) in wishes { scene.compare(edit expected, who, :publish(wish)) }
    for (who, wish) in edits {
      wanted = expected.edit_for(wish)
      scene.compare(edit expected, who, :edited(wanted.dry()))
      scene.compare(edit expected, who, :edited(wanted))
    }

    scene.compare_everything(edit expected)
  })
}

type NearId = Int where 0 <= it <= 8
type GivenIds = List<(NearId, Bool)> where it.size <= 6

// Each id is retimed or else withdrawn. Of them, 1 to 6 stand, and each person has two.
test "an edit's 404 or 403 has just the model's ids" (who: Person, ids: GivenIds, dry_run: Bool) {
  with_server(() => {
    scene = set_scene()
    var expected = ModelShot {}
    for frame in 0..6 {
      scene.compare(edit expected, Person.all[frame % 3], wish_for(:cup, :hand, frame, frame))
    }

    var wanted = Edit { dry_run }
    for (id, is_retimed) in ids {
      if is_retimed { wanted.retime.push(shift(id, id, id)) } else { wanted.withdraw.push(id) }
    }

    scene.compare(edit expected, who, :edited(wanted))
  })
}

// ## Faults

test "whatever fails, a retried retiming and withdrawal are each saved once, and whole" {
  set_time_limit(3m)
  with_server(() => {
    scene = set_scene()
    var expected = ModelShot {}
    scene.compare(edit expected, :ann, wish_for(:cup, :hand, 0, 5))
    scene.compare(edit expected, :ann, wish_for(:hand, :arm, 3, 9))

    (first, second) = (scene.with_key("a"), scene.with_key("b"))
    simulate(() => {
      if first.call(:ann, :retime(1, Frames(2, 8))).end is :status(200) {
        _ = second.call(:ann, :withdraw(2))
      }
    })

    first.compare(edit expected, :ann, :retime(1, Frames(2, 8)))
    second.compare(edit expected, :ann, :withdraw(2))
    for question in [Request.list_attachments, :feed(0), :plan(3), :plan(4)] {
      scene.compare(edit expected, :bo, question)
    }
  })
}

test "whatever fails, an edit is seen whole or not at all, and a retry saves it once" {
  set_time_limit(3m)
  with_server(() => {
    scene = set_scene()
    var expected = ModelShot {}
    opening = Edit { publish: [hold("cup", "hand", 0, 5), hold("arm", "rail", 3, 9)] }
    scene.compare(edit expected, :ann, :edited(opening))
    var untouched = copy expected

    keyed = scene.with_key("a")
    handover = Request.edited(Edit {
      publish: [hold("cup", "arm", 3, 9), hold("hand", "cup", 4, 5)],
      retime: [shift(1, 0, 2)],
      withdraw: [2],
    })

    simulate(() => { _ = keyed.call(:ann, handover) })
    let_writes_finish()

    reply = expected.answer(:ann, handover)
    questions = [Request.list_attachments, :feed(0), :plan(2)]
    whole = questions.map(question => expected.answer(:bo, question))
    seen = questions.map(question => scene.answer(:bo, question))
    expect seen == whole or seen == questions.map(question => untouched.answer(:bo, question))

    expect keyed.answer(:ann, handover) == reply
    expect questions.map(question => scene.answer(:bo, question)) == whole
  })
}

// ## Races

type Call = concurrency_check.Call<(Person, Request), Answer>

// The gaps let one caller begin while another is partway through its transaction.
fn Scene.timed(self, who: Person, request: Request) -> Call {
  pace = concurrency_check.Timing { gaps: [0s, 0s, 1ms, 3ms] }
  concurrency_check.call((who, request), pace, _ => @answer(who, request))
}

// Does as the pipeline would: reads on from the last revision that it saw, and gets each plan.
fn Scene.follow(self, take seen: Int, polls: Int) -> List<Call> {
  var calls = List<Call>()
  for _ in 0..polls {
    polled = @timed(:bo, :feed(seen))
    calls.push(polled)
    some(:feed(feed)) = polled.result else panic("the feed is always there")
    for revision in feed.items {
      calls.push(@timed(:bo, :plan(revision.number)))
      seen = revision.number
    }
  }

  calls
}

// The same by merged plans, passing each one's `through` back.
fn Scene.catch_up(self, take seen: Int, polls: Int) -> List<Call> {
  var calls = List<Call>()
  for _ in 0..polls {
    polled = @timed(:bo, :merged_plan(seen, 100))
    calls.push(polled)
    some(:merged_plan(plan)) = polled.result else panic("`through` can always be passed back")
    seen = plan.through
  }

  calls
}

type Pipeline = follows | catches_up

fn Scene.poll(self, pipeline: Pipeline, seen: Int, polls: Int) -> List<Call> {
  match pipeline {
    :follows => @follow(seen, polls)
    :catches_up => @catch_up(seen, polls)
  }
}

// Each animator sends their requests while the others do, and while the pipeline follows. All of
// the answers, and the shot that's left, have to be the model's for some order of those requests.
fn Scene.race(
  self,
  before: ModelShot,
  animators: [List<(Person, Request)>],
  pipeline: Pipeline = :follows,
) {
  known = before.history.size
  (written, followed) = tasks.all(
    () => tasks.map(animators, requests => requests.map(((who, request)) => @timed(who, request))),
    () => @poll(pipeline, known, polls: 3),
  )

  afterward = @poll(pipeline, known, polls: 1) + [@timed(:bo, :list_attachments)]
  calls = concurrency_check.merge(written + [followed, afterward])
  expect calls.all(call => call.result is not none)
  expect concurrency_check.find_violation(before, calls, (expected, call) => {
    call.result == expected.answer(call.request.0, call.request.1)
  }) is none
}

test "any two changes that get in each other's way are taken one at a time" {
  set_time_limit(3m)
  rivals: List<Request> = [
    :retime(1, Frames(0, 5)),
    :retime(2, Frames(4, 9)),     // With the first, this would close a circle.
    wish_for(:hand, :cup, 4, 5),  // So would this, and with the second it's a double hold.
    :retime(1, Frames(1, 8)),     // This is only accepted once 2 is withdrawn.
    :withdraw(1),
    :withdraw(2),
    :revise(:hand, [Frames(0, 9)]),
  ]

  one = each(0..rivals.size)
  other = each(one..rivals.size)
  with_server(() => {
    scene = set_scene()
    var expected = ModelShot {}
    scene.compare(edit expected, :ann, wish_for(:cup, :hand, 0, 2))
    scene.compare(edit expected, :ann, wish_for(:hand, :cup, 7, 9))
    scene.compare(edit expected, :bo, wish_for(:arm, :cup, 0, 9))
    simulate(only: [], () => scene.race(expected, [
      [(:ann, rivals[one])],
      [(:admin, rivals[other])],
    ]))
  })
}

test "nobody sees part of an edit, or changes the shot in the middle of one" {
  set_time_limit(3m)
  swap = Edit {
    publish: [hold("rail", "cart", 0, 9), hold("cart", "arm", 0, 9)],
    retime: [shift(1, 4, 9), shift(2, 0, 3)],
  }

  rival: Request = each(
    :edited(swap),
    :edited(swap.dry()),
    :edited(Edit { publish: [hold("hand", "rail", 4, 5)], withdraw: [3] }),
    :edited(Edit { publish: [hold("hand", "rail", 4, 5)] }),  // Together they'd close a circle.
    wish_for(:hand, :rail, 3, 3),  // This takes an id, and frames that the edit wants.
    :withdraw(2),
    :list_attachments,
  )

  with_server(() => {
    scene = set_scene()
    var expected = ModelShot {}
    opening = [hold("cup", "hand", 0, 2), hold("hand", "cup", 7, 9), hold("arm", "cup", 0, 9)]
    scene.compare(edit expected, :ann, :edited(Edit { publish: opening }))
    simulate(only: [], () => scene.race(expected, [[(:ann, :edited(swap))], [(:admin, rival)]]))
  })
}

test "a pipeline that passes `through` back misses nothing, while animators are saving" {
  set_time_limit(3m)
  with_server(() => {
    scene = set_scene()
    var expected = ModelShot {}
    scene.compare(edit expected, :ann, wish_for(:cup, :hand, 0, 9))
    turn = Edit { publish: [hold("hand", "cup", 4, 6)], withdraw: [1] }
    animators: List<List<(Person, Request)>> = [
      [(:ann, :edited(turn)), (:ann, :revise(:cup, [Frames(5, 9)]))],
      [(:admin, :revise(:hand, [Frames(0, 5)])), (:admin, wish_for(:arm, :hand, 0, 9))],
    ]

    simulate(only: [], () => scene.race(expected, animators, :catches_up))
  })
}

test "a merged plan is wholly from before a change, or wholly from after it" {
  with_server(() => {
    shot = add_shot()
    _ = revise(admin(), shot, "hand", [Frames(1, 9)])
    simulate(only: [], () => {
      (_, plan) = tasks.all(
        () => publish(admin(), shot, "cup", "hand", Frames(5, 12)),
        () => merged_plan(admin(), shot, ""),
      )

      expect plan is "1 of 1: [hand 1-9]" | "2 of 2: [cup 10-12, hand 1-9] [cup 5-9]"
    })
  })
}

type FewActions = List<Action> where it.size <= 3

test "three animators and the pipeline agree with some order of their requests" (
  wishes: Wishes,
  actions: [FewActions; 3],
) {
  with_server(() => {
    scene = set_scene()
    var expected = ModelShot {}
    for (who, wish) in wishes { scene.compare(edit expected, who, :publish(wish)) }
    scene.race(expected, Person.all.map(who => {
      actions[Int(who)].map(action => (who, expected.request_for(action)))
    }))
  })
}
