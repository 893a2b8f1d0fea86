// What happens to rows that another program writes straight into the database.
import error
import sim
import sql
import /src/frames { Frames }
import ./helpers/clients { add_account, add_shot, admin, publish, retime, revise }
import ./helpers/server { account_id, run_directly, with_server }

with server

test "the database refuses a double hold, whoever writes it" {
  with_server(() => {
    shot = add_shot()
    _ = publish(admin(), shot, "cup", "hand", Frames(1, 9))
    _ = publish(admin(), shot, "cup", "tray", Frames(10, 20))
    expect run_directly("update attachment set last_frame = 10 where id = 1") fails error.Error {
      status: 409,
      ..,
    }
  })
}

fn insert_hat_by(author_id: Int) {
  run_directly("""
    insert into attachment (shot_id, id, since, child, parent, first_frame, last_frame, author_id)
    values (1, 2, 1, 'hat', 'head', 1, 9, {author_id})
    """)
}

// tokens.tests shows that this check doesn't hold up the ending of the author's token.
test "the database refuses an attachment whose author isn't an account" {
  with_server(() => {
    (ann, shot) = (add_account("ann"), add_shot())
    _ = publish(admin(), shot, "cup", "hand", Frames(1, 9))
    expect insert_hat_by(99) fails error.Error { status: 409, .. }
    expect ann.get("{shot}/attachments").int_at("items.size") == 1

    insert_hat_by(account_id("ann"))
    expect ann.get("{shot}/attachments").int_at("items.1.author_id") == account_id("ann")
  })
}

test "the database refuses to rewrite history, whoever asks" {
  with_server(() => {
    (ann, shot) = (add_account("ann"), add_shot())
    _ = publish(ann, shot, "cup", "hand", Frames(1, 9))
    _ = retime(ann, shot, 1, Frames(1, 5))
    _ = revise(ann, shot, "hand", [Frames(1, 9)])
    plans = [1, 2, 3].map(number => ann.get("{shot}/revisions/{number}").body)

    // No constraint stands in the way of these, and that would give a 4xx.
    rewrites: List<sql.Statement> = [
      "update revision set object = 'hat' where number = 3",
      "delete from revision where number = 3",
      "delete from attachment where since = 2",
      "update attachment set until = 3 where since = 1",
      "update attachment set id = 7 where since = 2",
      "update attachment set since = 3 where since = 2",
      "update attachment set child = 'hat' where since = 2",
      "update attachment set parent = 'tray' where since = 2",
      "update attachment set first_frame = 2 where since = 2",
      "update attachment set last_frame = 6 where since = 2",
      "update attachment set author_id = 1 where since = 2",
    ]

    for rewrite in rewrites {
      expect run_directly(rewrite) fails error.Error { status: 500, .. }
    }

    expect [1, 2, 3].map(number => ann.get("{shot}/revisions/{number}").body) == plans
  })
}

test "a circle that's written straight into the database fails a search, and can be withdrawn" {
  sim.allow_panics(2)  // Each of the two searches gives up, which ends just its request.
  with_server(() => {
    shot = add_shot()
    _ = publish(admin(), shot, "cup", "hand", Frames(1, 9))
    _ = revise(admin(), shot, "hand", [Frames(1, 9)])
    run_directly("""
      insert into attachment (shot_id, id, since, child, parent, first_frame, last_frame, author_id)
      values (1, 2, 2, 'hand', 'cup', 9, 20, 1)
      """)

    expect admin().get("{shot}/frames/9").status() == 500
    expect admin().get("{shot}/revisions/2").status() == 500
    expect admin().delete("{shot}/attachments/2").status() == 204
    expect admin().get("{shot}/frames/9").text_at("objects.0.driver") == "hand"
  })
}
