// Catching up on several revisions with one plan.
import server/scenarios { anonymous }
import /src/frames { Frames }
import /src/names { Name }
import ./helpers/clients {
  add_account, add_shot, admin, last_revision, merged_plan, publish, retime, revise, stages_in,
}
import ./helpers/edit_bodies { Edit, hold, shift }
import ./helpers/server { with_server }

with server

test "the pipeline catches up with one plan" {
  with_server(() => {
    (ann, pat, shot) = (add_account("ann"), add_account("pat", :pipeline), add_shot())
    expect pat.get("{shot}/plan").body == `{"through":0,"last_revision":0,"stages":[]}`
    opening = [
      hold("cup", "hand", 1, 50),
      hold("spoon", "cup", 40, 70),
      hold("hat", "head", 1, 100),
    ]
    _ = Edit { publish: opening }.send(ann, shot)
    expect merged_plan(pat, shot, "") == "1 of 1: [cup 1-50, hat 1-100, spoon 51-70] [spoon 40-50]"
    expect pat.get("{shot}/plan").json_at("stages")
      == pat.get("{shot}/revisions/1").json_at("stages")

    for frames in [Frames(10, 30), Frames(25, 45), Frames(46, 60)] {
      _ = revise(ann, shot, "hand", [frames])
    }

    expect merged_plan(pat, shot, "after=1") == "4 of 4: [hand 10-60] [cup 10-50] [spoon 40-50]"

    _ = revise(ann, shot, "head", [Frames(5, 8), Frames(20, 20)])
    expect merged_plan(pat, shot, "after=1")
      == "5 of 5: [hand 10-60, head 5-8, head 20-20] [cup 10-50, hat 5-8, hat 20-20] [spoon 40-50]"
    expect merged_plan(pat, shot, "after=1&limit=3")
      == "4 of 5: [hand 10-60] [cup 10-50] [spoon 40-50]"
    expect pat.get("{shot}/plan?after=5").body == `{"through":5,"last_revision":5,"stages":[]}`

    _ = retime(ann, shot, 3, Frames(1, 110))
    lamp = publish(ann, shot, "lamp", "desk", Frames(1, 5)).int_at("id")
    _ = ann.delete("{shot}/attachments/{lamp}")
    expect merged_plan(pat, shot, "after=5") == "8 of 8: [hat 101-110, lamp 1-5]"

    for frame in 1..=130 { _ = revise(ann, shot, "hand", [Frames(frame, frame)]) }
    own_plans = List.filled_by(138, at => pat.get("{shot}/revisions/{at + 1}").body)
    expect merged_plan(pat, shot, "after=8") == "108 of 138: [hand 1-100] [cup 1-50] [spoon 40-50]"
    expect merged_plan(pat, shot, "after=108") == "138 of 138: [hand 101-130]"

    for bad in ["after=-1", "after=139", "after=x", "limit=0", "limit=101"] {
      expect pat.get("{shot}/plan?{bad}").status() == 400
    }

    expect pat.get("/shots/99/plan").status() == 404
    expect anonymous().get("{shot}/plan").status() == 401
    expect last_revision(shot) == 138
    for at, body in own_plans { expect pat.get("{shot}/revisions/{at + 1}").body == body }
  })
}

test "a merged plan is ordered as its last revision left the shot, and keeps what was let go" {
  with_server(() => {
    shot = add_shot()
    _ = publish(admin(), shot, "cup", "hand", Frames(1, 9))
    _ = revise(admin(), shot, "hand", [Frames(1, 9)])
    _ = Edit { publish: [hold("hand", "cup", 4, 6)], withdraw: [1] }.send(admin(), shot)

    expect merged_plan(admin(), shot, "after=1")
      == "3 of 3: [cup 1-9, hand 1-3, hand 7-9] [hand 4-6]"
    expect merged_plan(admin(), shot, "after=1&limit=1") == "2 of 3: [hand 1-9] [cup 1-9]"
  })
}

test "a merged plan that could be very long covers fewer revisions, and the next goes on from there" {
  set_time_limit(2m)
  with_server(() => {
    // With this chain, a range of bead 0's is 500 pieces.
    shot = add_shot()
    chain = List.filled_by(499, at => hold("bead {at + 1}", "bead {at}", 1, 999))
    for links in chain.chunks(100) { _ = Edit { publish: links }.send(admin(), shot) }

    // Revisions 6 to 8 have 150,000 pieces, and 9 and 10 have one more each.
    for first in [1, 201, 401] {
      ranges = List.filled_by(100, at => Frames(first + 2 * at, first + 2 * at))
      _ = revise(admin(), shot, "bead 0", ranges)
    }

    for object in ["hat", "lamp"] { _ = revise(admin(), shot, object, [Frames(1, 9)]) }

    expect admin().get("{shot}/plan?after=5&limit=3").int_at("through") == 8
    halved = admin().get("{shot}/plan?after=5&limit=4")
    expect halved.int_at("through") == 7 and halved.int_at("last_revision") == 10
    expect halved.body == admin().get("{shot}/plan?after=5&limit=2").body
    expect admin().get("{shot}/plan?after=7").int_at("through") == 10
  })
}

test "a merged plan reaches the least frame and the greatest" {
  with_server(() => {
    (shot, end) = (add_shot(), 1_000_000_000)
    opening = [hold("cup", "hand", -end, end), hold("spoon", "cup", end, end)]
    _ = Edit { publish: opening }.send(admin(), shot)
    _ = Edit { retime: [shift(1, -end + 1, end - 1)] }.send(admin(), shot)
    expect stages_in(admin().get("{shot}/plan?after=1"))
      == ["cup {-end}-{-end}, cup {end}-{end}", "spoon {end}-{end}"]
  })
}

test "a stage is in order of its names' bytes, in a merged plan as in a movement's" {
  with_server(() => {
    shot = add_shot()
    names: List<Name> = ["é", "cup", "Cup", "z", "cup 10", "cup 2"]
    _ = Edit { publish: names.map(name => hold(name, "hand", 1, 9)) }.send(admin(), shot)

    expected: List<Text> = ["hand 3-3", "Cup 3-3, cup 3-3, cup 10 3-3, cup 2 3-3, z 3-3, é 3-3"]
    expect stages_in(revise(admin(), shot, "hand", [Frames(3, 3)])) == expected
    expect stages_in(admin().get("{shot}/plan?after=1")) == expected
  })
}
