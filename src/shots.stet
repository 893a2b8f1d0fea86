// Finds, lists and adds shots. A shot keeps its objects apart from those of every other shot.
import error
import json { Json }
import sql { Row }
import server/db { Page, Tx }
import server/http { Created }
import server/owned
import server/row_ids { Id }
import server/verbs { Verbs }
import ./access { Animator, Bearer, Reader, Shots }
import ./names { Name }

pub fn add_routes(edit router: http.Router<Bearer>) {
  router.query("GET /shots", list_shots)
  router.change("POST /shots", add_shot)
}

pub data Shot is Json, Row { id: Id<Shots>, name: Name, last_revision: Int }

pub fn find(edit tx: Tx, id: Int) -> Shot { error.found(tx.find<Shot>(access.shots(), id)) }

fn list_shots(_: Reader, edit tx: Tx, paging: owned.Wanted<100>) -> Page<Shot> {
  tx.page<Shot>(access.shots(), "id", paging.page())
}

data NewShot is Json { name: Name }

fn add_shot(animator: Animator, edit tx: Tx, new: NewShot) -> Created<Shot> {
  writer = access.lock_token(edit tx, animator)
  added = tx.execute_one<Shot>("""
    insert into {access.shots_to_change(writer)} (name) values ({new.name})
    on conflict (name) do nothing returning *
    """)

  Created(added else fail error.conflict("A shot already has that name.", code: "name_taken"))
}
