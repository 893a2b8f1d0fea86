// Changes to a shot that are retried after crashes, outages and lost replies.
import /src/frames { Frames }
import /src/model_shot { ModelShot, Request }
import ./helpers/against_model { set_scene, wish_for }
import ./helpers/clients { add_account, add_shot, last_revision, publish, revise }
import ./helpers/edit_bodies { Edit, hold, shift }
import ./helpers/server { let_writes_finish, with_server }

with server

test "a retry doesn't publish or revise twice, even if a reply is lost" {
  with_server(() => {
    (ann, shot) = (add_account("ann"), add_shot())
    (first, second) =
      (ann.with_header("idempotency-key", "a"), ann.with_header("idempotency-key", "b"))
    simulate(only: [:lost_reply], () => {
      _ = publish(first, shot, "cup", "hand", Frames(1, 9))
      _ = revise(second, shot, "hand", [Frames(1, 9)])
    })

    expect publish(first, shot, "cup", "hand", Frames(1, 9)).status() == 201
    expect revise(second, shot, "hand", [Frames(1, 9)]).status() == 201
    expect last_revision(shot) == 2
  })
}

test "whatever fails, a retried retiming and withdrawal are each saved once, and whole" {
  set_time_limit(3m)
  with_server(() => {
    scene = set_scene()
    var expected = ModelShot {}
    scene.compare(edit expected, :ann, wish_for(:cup, :hand, 0, 5))
    scene.compare(edit expected, :ann, wish_for(:hand, :arm, 3, 9))

    (first, second) = (scene.with_key("a"), scene.with_key("b"))
    simulate(() => {
      if first.call(:ann, :retime(1, Frames(2, 8))).end is :status(200) {
        _ = second.call(:ann, :withdraw(2))
      }
    })

    first.compare(edit expected, :ann, :retime(1, Frames(2, 8)))
    second.compare(edit expected, :ann, :withdraw(2))
    for question in [Request.list_attachments, :feed(0), :plan(3), :plan(4)] {
      scene.compare(edit expected, :bo, question)
    }
  })
}

test "whatever fails, an edit is seen whole or not at all, and a retry saves it once" {
  set_time_limit(3m)
  with_server(() => {
    scene = set_scene()
    var expected = ModelShot {}
    opening = Edit { publish: [hold("cup", "hand", 0, 5), hold("arm", "rail", 3, 9)] }
    scene.compare(edit expected, :ann, :edited(opening))
    var untouched = copy expected

    keyed = scene.with_key("a")
    handover = Request.edited(Edit {
      publish: [hold("cup", "arm", 3, 9), hold("hand", "cup", 4, 5)],
      retime: [shift(1, 0, 2)],
      withdraw: [2],
    })

    simulate(() => { _ = keyed.call(:ann, handover) })
    let_writes_finish()

    reply = expected.answer(:ann, handover)
    questions = [Request.list_attachments, :feed(0), :plan(2)]
    whole = questions.map(question => expected.answer(:bo, question))
    seen = questions.map(question => scene.answer(:bo, question))
    expect seen == whole or seen == questions.map(question => untouched.answer(:bo, question))

    expect keyed.answer(:ann, handover) == reply
    expect questions.map(question => scene.answer(:bo, question)) == whole
  })
}
