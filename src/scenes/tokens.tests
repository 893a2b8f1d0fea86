// Issuing a token, which ends the account's last one, and what happens to that one's requests.
import sql
import tasks
import server/scenarios { Reply, TestClient, anonymous, wait }
import server/test_db
import /src/access { Role }
import /src/frames { Frames }
import /src/model_shot { Action, ModelShot, Request }
import ./helpers/against_model { Wishes, set_scene, wish_for }
import ./helpers/clients { add_account, add_shot, admin, end_token_of, publish, revise, with_token }
import ./helpers/edit_bodies { Edit, beads }
import ./helpers/server {
  Rows, account_id, let_writes_finish, saved_rows, with_prepared_server, with_server,
  with_upgraded_server,
}
import ./helpers/stalls { commit_lock, held_up_by, shot_lock, stall_commits }
import ./helpers/write_routes { set_up_for_writes, write_to, writes }

with server

// ## Issuing a token

test "only staff hand out tokens, and a new token ends the last one" {
  with_server(() => {
    ann = add_account("ann")
    expect ann.get("/shots").status() == 200 and anonymous().get("/shots").status() == 401
    expect ann.post("/accounts/2/token", "").status() == 403
    expect admin().post("/accounts/2/token", "").status() == 201
    expect ann.get("/shots").status() == 401
  })
}

test "the admin isn't issued a token, since that wouldn't end ADMIN_TOKEN" {
  with_server(() => {
    refused = admin().post("/accounts/1/token", "")
    expect refused.status() == 409 and refused.text_at("code") == "token_is_a_setting"
  })
}

test "an upgrade ends a token that was stored for the admin, and nobody else's" {
  inserts: [Sql] = [
    "update account set token_hash = sha256('stored for the admin')",
    "insert into account (name, role, token_hash) values ('ann', 'staff', sha256('stored for ann'))",
  ]

  with_upgraded_server(before: "admin_has_no_stored_token", inserts: inserts, () => {
    expect with_token("old admin", "stored for the admin").get("/shots").status() == 401
    expect with_token("ann", "stored for ann").get("/shots").status() == 200
    expect admin().get("/shots").status() == 200
  })
}

test "every account has just one working token, which is the last that it was given" {
  with_server(() => {
    holders = [admin()] + Role.all.map(role => add_account(role.name, role))
    for at, holder in holders {
      reply = admin().post("/accounts/{at + 1}/token", "")
      var given: List<TestClient> = [holder]
      if reply.status() == 201 { given.push(with_token("new", reply.text_at("token"))) }
      working = given.filter(client => client.get("/shots").status() == 200)
      expect working.size == 1 and working.last() == given.last()
    }
  })
}

test "a request for a token that's repeated with its idempotency key issues another" {
  with_server(() => {
    (ann, shot) = (add_account("ann"), add_shot())
    _ = publish(ann, shot, "cup", "hand", Frames(1, 9))

    keyed = admin().with_header("idempotency-key", "a")
    replies = List.filled_by(2, _ => keyed.post("/accounts/{account_id("ann")}/token", ""))
    expect replies.all(reply => reply.status() == 201)

    holders = [ann] + replies.map(reply => with_token("ann", reply.text_at("token")))
    expect holders.map(client => client.delete("{shot}/attachments/1").status()) == [401, 401, 204]
  })
}

fn has_working_token(reply: Reply) -> Bool {
  reply.end is :status(201)
    and with_token("holder", reply.text_at("token")).get("/shots").status() == 200
}

test "when two of the staff issue a token at once, the list names the one whose token works" {
  with_server(() => {
    staff = [add_account("sam", :staff), add_account("sue", :staff)]
    _ = add_account("ann")
    simulate(only: [], () => {
      replies = tasks.map(staff, client => client.post("/accounts/4/token", ""))
      expect replies.all(reply => reply.status() == 201)
      issuer = admin().get("/accounts").int_at("items.3.token_issued_by")
      expect replies.map(has_working_token) == [issuer == 2, issuer == 3]
    })
  })
}

test "when two of the staff end each other's tokens at once, the list names just the first" {
  with_server(() => {
    (sam, sue) = (add_account("sam", :staff), add_account("sue", :staff))
    simulate(only: [], () => {
      (by_sam, by_sue) =
        tasks.all(() => sam.post("/accounts/3/token", ""), () => sue.post("/accounts/2/token", ""))
      list = admin().get("/accounts")
      issuers = (list.int_at("items.1.token_issued_by"), list.int_at("items.2.token_issued_by"))
      expect (by_sam.status(), by_sue.status(), issuers) is (201, 401, (1, 2)) | (401, 201, (3, 1))
    })
  })
}

test "whatever fails, a token and its issuer are replaced together or not at all" {
  set_time_limit(3m)
  with_server(() => {
    (sam, ann) = (add_account("sam", :staff), add_account("ann"))
    simulate(() => { _ = sam.post("/accounts/3/token", "") })
    let_writes_finish()
    issuer = admin().get("/accounts").int_at("items.2.token_issued_by")
    expect (ann.get("/shots").status(), issuer) is (200, 1) | (401, 2)
  })
}

// ## Requests that are arriving or waiting

// Holds a request up with this lock, and meanwhile ends the leaver's token. Returns the request's
// reply, and the rows that had been saved when the ending was answered.
fn end_token_during(leaver: Str, lock: sql.Statement, send: fn() -> Reply) -> (Reply, Rows) {
  held_up_by(lock, send, () => {
    end_token_of(leaver)
    saved_rows()
  })
}

test "someone whose token is ended during their request can't give themselves a new one" {
  with_server(() => {
    sam = add_account("sam", :staff).with_slow_body(2s)
    (held, ended) = tasks.all(
      () => sam.post("/accounts/2/token", "\{        }"),
      () => {
        wait(1s)
        admin().post("/accounts/2/token", "")
      },
    )

    expect ended.status() == 201 and held.status() == 401
    expect with_token("sam", ended.text_at("token")).get("/shots").status() == 200
  })
}

// This finds each route by itself, so it covers those that are added later.
test "no route serves a token that's ended while the request is arriving" {
  with_server(() => {
    _ = publish(admin(), add_shot(), "cup", "hand", Frames(1, 9))
    sam = admin().post("/accounts", `{"name":"sam","role":"staff"}`).int_at("id")
    var served = List<Text>()
    for (method, pattern) in scenarios.served_routes() {
      if pattern == "/healthz" { continue }
      token = admin().post("/accounts/{sam}/token", "").text_at("token")
      path = scenarios.fill_in_path(pattern, ["1"])[0]
      (held, _) = tasks.all(
        () => with_token("sam", token).with_slow_body(2s).call(method, path, "\{        }"),
        () => {
          wait(1s)
          admin().post("/accounts/{sam}/token", "")
        },
      )

      if held.status() != 401 { served.push("{method} {pattern}: {held.status()}") }
    }

    expect served == []
  })
}

test "one of the staff can't issue a token once their own has been ended, however long the list" {
  inserts: [Sql] = [
    "insert into account (name, role, token_hash) values ('sam', 'staff', sha256('stored for sam'))",
    "insert into account (name, role) select 'spare', 'staff' from generate_series(3, 800)",
    "analyze account",
  ]

  with_prepared_server(inserts, () => {
    (issued, _) = held_up_by(
      "select 1 from account where id = 800 for key share",
      () => with_token("sam", "stored for sam").post("/accounts/800/token", ""),
      () => end_token_of("sam"),
    )

    expect issued.status() == 401
    expect test_db.rows("select id from account where issued_by = 2") == []
  })
}

test "a request that's waiting for its shot gets 401 once its token has been ended" {
  request: Request = each(wish_for(:hand, :cup, 1, 9), :retime(1, Frames(1, 9)))
  with_server(() => {
    scene = set_scene()
    _ = scene.call(:ann, wish_for(:cup, :hand, 1, 9))
    (reply, _) = held_up_by(shot_lock(), () => scene.call(:ann, request), () => end_token_of("ann"))

    expect reply.status() == 401
  })
}

test "whatever a change that's waiting for its shot would have got, an ended token's gets 401" (
  wishes: Wishes,
  action: Action,
) {
  with_server(() => {
    scene = set_scene()
    var expected = ModelShot {}
    for (who, wish) in wishes { scene.compare(edit expected, who, :publish(wish)) }
    request = expected.request_for(action)
    (reply, when_ended) = end_token_during("ann", shot_lock(), () => scene.call(:ann, request))

    // A dry run doesn't wait for its shot, and nor does a request that can't be read.
    is_dry = request is :edited(wanted) and wanted.dry_run
    expect (reply.status() == 401) == not (is_dry or expected.answer(:ann, request) == :bad_form)
    expect saved_rows() == when_ended
  })
}

// ## Writes that are being committed

test "on every route, what's read after a token's ending has all that the token will ever save" {
  write = each(writes)
  with_prepared_server([stall_commits], () => {
    (sam, _) = set_up_for_writes()
    (reply, when_ended) = end_token_during("sam", commit_lock(), () => write.send(sam))

    expect saved_rows() == when_ended
    expect reply.status() is 200 | 201 | 204 or reply.text_at("code") == "already_done"
  })
}

test "an ending doesn't wait for anyone else's change to a shot, even of the account's own work" {
  write = each(
    writes.filter(each => each.pattern.starts_with("/shots"))
      + [write_to("POST", "/shots/1/edits", `{"retime":[{"id":3,"frames":{"first":1,"last":5}}]}`)]
  )

  with_prepared_server([stall_commits], () => {
    _ = Edit { publish: beads(0, 3) }.send(add_account("ann"), add_shot())
    sam = add_account("sam", :staff)
    (reply, when_ended) = end_token_during("ann", commit_lock(), () => write.send(sam))

    expect reply.status() is 200 | 201 | 204 and saved_rows() != when_ended
  })
}

// ## Requests that are sent after the ending

// Ends the leaver's token while a write of theirs is under way, and then sends a `later` request.
// Returns the statuses of the ending and of that request.
fn overtake_ending(leaver: TestClient, ender: TestClient, later: fn() -> Reply) -> (Int, Int) {
  (shot, leaver_id) = (add_shot("under way"), account_id(leaver.name))
  (_, statuses) = held_up_by(
    commit_lock(),
    () => revise(leaver, shot, "cup", [Frames(1, 9)]),
    () => tasks.all(
      () => ender.post("/accounts/{leaver_id}/token", "").status(),
      () => {
        wait(500ms)
        later().status()
      },
    ),
  )

  statuses
}

test "an edit that's sent after its token's ending doesn't get ahead of it" {
  with_prepared_server([stall_commits], () => {
    (ann, shot) = (add_account("ann"), add_shot())
    expect overtake_ending(ann, admin(), () => Edit { publish: beads(0, 1) }.send(ann, shot))
      == (201, 401)
  })
}

// Among these, sam tries to end the token of sue, who is ending his, and to replace his own.
test "on every route, a request that's sent after its token's ending gets 401" {
  write = each(writes + [write_to("POST", "/accounts/2/token")])
  with_prepared_server([stall_commits], () => {
    (sam, sue) = set_up_for_writes()
    expect overtake_ending(sam, each(admin(), sue), () => write.send(sam)) == (201, 401)
  })
}
