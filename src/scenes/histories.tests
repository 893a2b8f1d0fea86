// Generated histories of a shot, in which each answer has to be the slow model's.
import /src/model_shot { Action, EditWish, ModelShot, Person }
import ./helpers/against_model { Scene, Wishes, set_scene, wish_for }
import ./helpers/clients { add_shot }
import ./helpers/edit_bodies { Edit, shift }
import ./helpers/server { with_server }

with server

type Actions = List<(Person, Action)> where it.size <= 12

test "every answer in a shot's history agrees with the model" (wishes: Wishes, actions: Actions) {
  with_server(() => {
    scene = set_scene()

    // Another shot has the same names, ids and revision numbers, and neither may affect the other.
    other = Scene { ..scene, shot: add_shot("stairs") }
    var expected = ModelShot {}, expected_other = ModelShot {}
    for (who, wish) in wishes {
      scene.compare(edit expected, who, :publish(wish))
      other.compare(edit expected_other, who, :publish(wish))
    }

    for (who, action) in actions {
      scene.compare(edit expected, who, expected.request_for(action))
      scene.compare(edit expected, who, :list_attachments)
    }

    scene.compare_everything(edit expected)
    other.compare_everything(edit expected_other)
  })
}

type Edits = List<(Person, EditWish)> where it.size <= 8

// Each edit is tried and then sent, so both are compared with the model's one answer.
test "every answer in a history of edits agrees with the model" (wishes: Wishes, edits: Edits) {
  with_server(() => {
    scene = set_scene()
    var expected = ModelShot {}
    for (who, wish) in wishes { scene.compare(edit expected, who, :publish(wish)) }
    for (who, wish) in edits {
      wanted = expected.edit_for(wish)
      scene.compare(edit expected, who, :edited(wanted.dry()))
      scene.compare(edit expected, who, :edited(wanted))
    }

    scene.compare_everything(edit expected)
  })
}

type NearId = Int where 0 <= it <= 8
type GivenIds = List<(NearId, Bool)> where it.size <= 6

// Each id is retimed or else withdrawn. Of them, 1 to 6 stand, and each person has two.
test "an edit's 404 or 403 has just the model's ids" (who: Person, ids: GivenIds, dry_run: Bool) {
  with_server(() => {
    scene = set_scene()
    var expected = ModelShot {}
    for frame in 0..6 {
      scene.compare(edit expected, Person.all[frame % 3], wish_for(:cup, :hand, frame, frame))
    }

    var wanted = Edit { dry_run }
    for (id, is_retimed) in ids {
      if is_retimed { wanted.retime.push(shift(id, id, id)) } else { wanted.withdraw.push(id) }
    }

    scene.compare(edit expected, who, :edited(wanted))
  })
}
