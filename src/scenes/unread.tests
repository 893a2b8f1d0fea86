// A write refuses a query or a body that it wouldn't read, such as a misplaced `dry_run`.
import json
import server/scenarios { Reply, TestClient, anonymous }
import ./helpers/clients { add_account, add_shot, admin, last_revision, set_up_cup_and_hat }
import ./helpers/edit_bodies { Edit, beads }
import ./helpers/server { saved_rows, with_server }
import ./helpers/write_routes { Write, set_up_for_writes, writes }

with server

test "a try-out that's asked for in the wrong place is refused, and isn't saved" {
  with_server(() => {
    (ann, shot) = set_up_cup_and_hat()
    keyed = ann.with_header("idempotency-key", "a")
    shorter = `{"retime":[{"id":1,"frames":{"first":1,"last":5}}]}`
    spoon = `{"child":"spoon","parent":"cup","frames":{"first":1,"last":9}}`
    requests: List<(TestClient, Text, Text, Text)> = [
      (keyed, "POST", "{shot}/edits?dry_run=true", shorter),
      (ann, "DELETE", "{shot}/attachments/1?dry_run=true", ""),
      (ann, "DELETE", "{shot}/attachments/1", `{"dry_run":true}`),
      (ann, "POST", "{shot}/attachments?x=1", spoon),
      (ann, "PUT", "{shot}/attachments/1/frames?x=1", `{"first":1,"last":5}`),
      (ann, "POST", "{shot}/revisions?x=1", `{"object":"cup","ranges":[{"first":1,"last":9}]}`),
      (ann, "POST", "/shots?x=1", `{"name":"stairs"}`),
      (admin(), "POST", "/accounts?x=1", `{"name":"cy","role":"animator"}`),
      (admin(), "POST", "/accounts/2/token?x=1", ""),
      (admin(), "POST", "/accounts/2/token", `{"dry_run":true}`),
    ]

    for (client, method, target, body) in requests {
      expect client.call(method, target, body).status() == 400
      expect anonymous().call(method, target, body).status() == 401
    }

    expect last_revision(shot) == 2 and ann.get("{shot}/plan?x=1").status() == 200
    saved = keyed.post("{shot}/edits", shorter)
    expect saved.status() == 201 and saved.int_at("revision") == 3
  })
}

// Sends the write with something extra, and then as it should be, under the same key. Returns the
// reply to the first when it's sent once more.
fn Write.expect_refused(self, target: Str, body: Str, why: Str) -> Reply {
  keyed = set_up_for_writes().0.with_header("idempotency-key", "a")
  before = saved_rows()
  refused = keyed.call(@method, target, body)
  expect refused.status() == 400 and refused.text_at("error").contains(why)
  expect anonymous().call(@method, target, body).status() == 401
  expect saved_rows() == before

  expect @send(keyed).status() is 200 | 201 | 204
  after = saved_rows()
  again = keyed.call(@method, target, body)
  expect after != before and saved_rows() == after
  again
}

test "no route that writes takes a query" {
  write = each(writes)
  query = each("dry_run=true", "dry_run", "x=", "=1", "%zz&a=1&a=2")
  with_server(() => {
    expect write.expect_refused("{write.path()}?{query}", write.body, "query").status() == 400
  })
}

test "a route that needs no body only takes an empty one, or an empty object" {
  write = each(writes.filter(each => each.body.is_empty()))
  body = each(`{"dry_run":true}`, `{"x":null}`, "dry_run=true", "null", "[]", " ", `{}{}`)
  with_server(() => {
    // A used key is refused before a body is read, and a request for a token has no use for one.
    again = write.expect_refused(write.path(), body, "body")
    expect if write.method == "DELETE" {
      again.text_at("code") == "key_reused"
    } else {
      again.status() == 400
    }
  })
}

test "an empty object is as good as no body, and an empty query is as good as none" {
  write = each(writes.filter(each => each.body.is_empty()))
  (query, body) = each(("", `{}`), ("", "\{ }\n"), ("?", ""))
  with_server(() => {
    expect set_up_for_writes().0.call(write.method, write.path() + query, body).status() is 201
      | 204
  })
}

test "no route saves a request that has `dry_run` in any object of its body" {
  write = each(writes.filter(each => not each.body.is_empty()))
  with_server(() => {
    (sam, _) = set_up_for_writes()
    before = saved_rows()
    for at, byte in write.body.bytes {
      if byte != '{' { continue }
      body = write.body[..=at] + `"dry_run":true,` + write.body[at + 1..]
      is_tried = at == 0 and write.pattern.ends_with("/edits")
      expect sam.call(write.method, write.path(), body).status() == if is_tried { 200 } else { 400 }
    }

    expect saved_rows() == before
  })
}

test "a query or a body is refused after the token and the role, and before the path's id" {
  with_server(() => {
    (ann, pat, shot) = (add_account("ann"), add_account("pat", :pipeline), add_shot())
    wanted = Edit { publish: beads(0, 1) }
    replies = [anonymous(), pat, ann].map(by => by.post("{shot}/edits?x=1", json.encode(wanted)))
    expect replies.map(reply => reply.status()) == [401, 403, 400]
    expect ann.post("/shots/99/edits?x=1", json.encode(wanted)).status() == 400

    for (id, status) in [(1, 409), (99, 404)] {
      expect admin().post("/accounts/{id}/token", `{"x":1}`).status() == 400
      expect admin().post("/accounts/{id}/token", `{}`).status() == status
    }
  })
}
