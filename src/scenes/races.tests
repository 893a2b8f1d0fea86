// Animators change a shot at the same moment, while the pipeline reads it.
import concurrency_check
import tasks
import /src/frames { Frames }
import /src/model_shot { Action, Answer, ModelShot, Person, Request }
import ./helpers/against_model { Scene, Wishes, set_scene, wish_for }
import ./helpers/clients {
  add_account, add_shot, admin, last_revision, merged_plan, publish, revise,
}
import ./helpers/edit_bodies { Edit, hold, shift }
import ./helpers/server { with_server }

with server

test "when three animators close a circle at once, just one is refused" {
  with_server(() => {
    (animators, shot) = (["ann", "bo", "cy"].map(name => add_account(name)), add_shot())
    objects = ["cup", "hand", "railing", "cup"]
    replies =
      tasks.map_index(3, i => publish(animators[i], shot, objects[i], objects[i + 1], Frames(1, 9)))
    expect replies.map(reply => reply.status()).sorted() == [201, 201, 409]
    expect last_revision(shot) == 2 and admin().get("{shot}/attachments").int_at("items.size") == 2
  })
}

test "a merged plan is wholly from before a change, or wholly from after it" {
  with_server(() => {
    shot = add_shot()
    _ = revise(admin(), shot, "hand", [Frames(1, 9)])
    simulate(only: [], () => {
      (_, plan) = tasks.all(
        () => publish(admin(), shot, "cup", "hand", Frames(5, 12)),
        () => merged_plan(admin(), shot, ""),
      )

      expect plan is "1 of 1: [hand 1-9]" | "2 of 2: [cup 10-12, hand 1-9] [cup 5-9]"
    })
  })
}

// ## Races against the model

type Call = concurrency_check.Call<(Person, Request), Answer>

// The gaps let one caller begin while another is partway through its transaction.
fn Scene.timed(self, who: Person, request: Request) -> Call {
  pace = concurrency_check.Timing { gaps: [0s, 0s, 1ms, 3ms] }
  concurrency_check.call((who, request), pace, _ => @answer(who, request))
}

// Does as the pipeline would: reads on from the last revision that it saw, and gets each plan.
fn Scene.follow(self, take seen: Int, polls: Int) -> List<Call> {
  var calls = List<Call>()
  for _ in 0..polls {
    polled = @timed(:bo, :feed(seen))
    calls.push(polled)
    some(:feed(feed)) = polled.result else panic("the feed is always there")
    for revision in feed.items {
      calls.push(@timed(:bo, :plan(revision.number)))
      seen = revision.number
    }
  }

  calls
}

// The same by merged plans, passing each one's `through` back.
fn Scene.catch_up(self, take seen: Int, polls: Int) -> List<Call> {
  var calls = List<Call>()
  for _ in 0..polls {
    polled = @timed(:bo, :merged_plan(seen, 100))
    calls.push(polled)
    some(:merged_plan(plan)) = polled.result else panic("`through` can always be passed back")
    seen = plan.through
  }

  calls
}

type Pipeline = follows | catches_up

fn Scene.poll(self, pipeline: Pipeline, seen: Int, polls: Int) -> List<Call> {
  match pipeline {
    :follows => @follow(seen, polls)
    :catches_up => @catch_up(seen, polls)
  }
}

// Each animator sends their requests while the others do, and while the pipeline follows. All of
// the answers, and the shot that's left, have to be the model's for some order of those requests.
fn Scene.race(
  self,
  before: ModelShot,
  animators: [List<(Person, Request)>],
  pipeline: Pipeline = :follows,
) {
  known = before.history.size
  (written, followed) = tasks.all(
    () => tasks.map(animators, requests => requests.map(((who, request)) => @timed(who, request))),
    () => @poll(pipeline, known, polls: 3),
  )

  afterward = @poll(pipeline, known, polls: 1) + [@timed(:bo, :list_attachments)]
  calls = concurrency_check.merge(written + [followed, afterward])
  expect calls.all(call => call.result is not none)
  expect concurrency_check.find_violation(before, calls, (expected, call) => {
    call.result == expected.answer(call.request.0, call.request.1)
  }) is none
}

test "any two changes that get in each other's way are taken one at a time" {
  set_time_limit(3m)
  rivals: List<Request> = [
    :retime(1, Frames(0, 5)),
    :retime(2, Frames(4, 9)),     // With the first, this would close a circle.
    wish_for(:hand, :cup, 4, 5),  // So would this, and with the second it's a double hold.
    :retime(1, Frames(1, 8)),     // This is only accepted once 2 is withdrawn.
    :withdraw(1),
    :withdraw(2),
    :revise(:hand, [Frames(0, 9)]),
  ]

  one = each(0..rivals.size)
  other = each(one..rivals.size)
  with_server(() => {
    scene = set_scene()
    var expected = ModelShot {}
    scene.compare(edit expected, :ann, wish_for(:cup, :hand, 0, 2))
    scene.compare(edit expected, :ann, wish_for(:hand, :cup, 7, 9))
    scene.compare(edit expected, :bo, wish_for(:arm, :cup, 0, 9))
    simulate(only: [], () => scene.race(expected, [
      [(:ann, rivals[one])],
      [(:admin, rivals[other])],
    ]))
  })
}

test "nobody sees part of an edit, or changes the shot in the middle of one" {
  set_time_limit(3m)
  swap = Edit {
    publish: [hold("rail", "cart", 0, 9), hold("cart", "arm", 0, 9)],
    retime: [shift(1, 4, 9), shift(2, 0, 3)],
  }

  rival: Request = each(
    :edited(swap),
    :edited(swap.dry()),
    :edited(Edit { publish: [hold("hand", "rail", 4, 5)], withdraw: [3] }),
    :edited(Edit { publish: [hold("hand", "rail", 4, 5)] }),  // Together they'd close a circle.
    wish_for(:hand, :rail, 3, 3),  // This takes an id, and frames that the edit wants.
    :withdraw(2),
    :list_attachments,
  )

  with_server(() => {
    scene = set_scene()
    var expected = ModelShot {}
    opening = [hold("cup", "hand", 0, 2), hold("hand", "cup", 7, 9), hold("arm", "cup", 0, 9)]
    scene.compare(edit expected, :ann, :edited(Edit { publish: opening }))
    simulate(only: [], () => scene.race(expected, [[(:ann, :edited(swap))], [(:admin, rival)]]))
  })
}

test "a pipeline that passes `through` back misses nothing, while animators are saving" {
  set_time_limit(3m)
  with_server(() => {
    scene = set_scene()
    var expected = ModelShot {}
    scene.compare(edit expected, :ann, wish_for(:cup, :hand, 0, 9))
    turn = Edit { publish: [hold("hand", "cup", 4, 6)], withdraw: [1] }
    animators: List<List<(Person, Request)>> = [
      [(:ann, :edited(turn)), (:ann, :revise(:cup, [Frames(5, 9)]))],
      [(:admin, :revise(:hand, [Frames(0, 5)])), (:admin, wish_for(:arm, :hand, 0, 9))],
    ]

    simulate(only: [], () => scene.race(expected, animators, :catches_up))
  })
}

type FewActions = List<Action> where it.size <= 3

test "three animators and the pipeline agree with some order of their requests" (
  wishes: Wishes,
  actions: [FewActions; 3],
) {
  with_server(() => {
    scene = set_scene()
    var expected = ModelShot {}
    for (who, wish) in wishes { scene.compare(edit expected, who, :publish(wish)) }
    scene.race(expected, Person.all.map(who => {
      actions[Int(who)].map(action => (who, expected.request_for(action)))
    }))
  })
}
