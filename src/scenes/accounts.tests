// Looking accounts up, and the staff's list of who let each one in. tokens.tests has the rest of
// issuing a token.
import json { Json }
import sql
import server/scenarios { TestClient, anonymous }
import /src/access { Role }
import ./helpers/clients {
  add_account, add_shot, admin, decoded, issue_token, post_account, with_token,
}
import ./helpers/server { run_directly, with_server, with_upgraded_server }

with server

test "anyone who's signed in learns an account's id and name, and nothing more" {
  with_server(() => {
    _ = admin().post("/accounts", `{"name":"ann","role":"staff"}`)  // This ann has no token.
    readers = [add_account("ann"), add_account("pat", :pipeline), add_account("sam", :staff)]
    for reader in readers {
      expect reader.get("/accounts/1").body == `{"id":1,"name":"admin"}`
      expect reader.get("/accounts/2").body == `{"id":2,"name":"ann"}`
      expect reader.get("/accounts/3").body == `{"id":3,"name":"ann"}`
      for unknown in ["99", "0", "-1", "9223372036854775807", "9223372036854775808", "ann"] {
        expect reader.get("/accounts/{unknown}").status() == 404
      }
    }

    for id in [3, 99] { expect anonymous().get("/accounts/{id}").status() == 401 }
  })
}

// ## The staff's list

// An account's item, exactly as it's sent.
fn item_of(id: Int) -> Text { admin().get("/accounts").json_at("items.{id - 1}") }

test "the list shows who let each account in, before and after one of the staff leaves" {
  with_server(() => {
    expect admin().get("/accounts").json_at("items")
      == `[{"id":1,"name":"admin","role":"staff","added_by":null,"has_token":true,"token_issued_by":null}]`

    expect post_account(admin(), "sam", :staff).body == `{"id":2}`
    expect item_of(2)
      == `{"id":2,"name":"sam","role":"staff","added_by":1,"has_token":false,"token_issued_by":null}`
    sam = issue_token(admin(), 2, "sam")
    expect item_of(2).ends_with(`"added_by":1,"has_token":true,"token_issued_by":1}`)

    ann = issue_token(sam, post_account(sam, "ann", :animator).int_at("id"), "ann")
    pat = issue_token(sam, post_account(sam, "pat", :pipeline).int_at("id"), "pat")
    expect item_of(3)
      == `{"id":3,"name":"ann","role":"animator","added_by":2,"has_token":true,"token_issued_by":2}`
    expect item_of(4)
      == `{"id":4,"name":"pat","role":"pipeline","added_by":2,"has_token":true,"token_issued_by":2}`
    for reader in [ann, pat, sam] {
      expect reader.get("/accounts/3").body == `{"id":3,"name":"ann"}`
      expect reader.get("/accounts/99").status() == 404
    }

    expect [ann, pat, sam].map(client => client.get("/accounts").status()) == [403, 403, 200]

    first_spare = issue_token(sam, post_account(sam, "spare", :staff).int_at("id"), "spare")
    spare = issue_token(first_spare, 5, "spare")
    expect item_of(5).ends_with(`"added_by":2,"has_token":true,"token_issued_by":5}`)

    // Sam leaves.
    for id in [2, 5] {
      expect admin().post("/accounts/{id}/token", "").status() == 201
    }

    for outsider in [sam, first_spare, spare, anonymous()] {
      for path in ["/accounts", "/accounts/3"] { expect outsider.get(path).status() == 401 }
    }

    expect item_of(2).ends_with(`"added_by":1,"has_token":true,"token_issued_by":1}`)
    expect item_of(5).ends_with(`"added_by":2,"has_token":true,"token_issued_by":1}`)
    expect item_of(3).ends_with(`"added_by":2,"has_token":true,"token_issued_by":2}`)
    expect ann.get("/shots").status() == 200

    before = admin().get("/accounts").body
    expect ann.post("/accounts/4/token", "").status() == 403
    refused = admin().post("/accounts/1/token", "")
    expect refused.status() == 409 and refused.text_at("code") == "token_is_a_setting"
    expect admin().get("/accounts").body == before
  })
}

data Numbered is Json { id: Int }
data NumberedPage is Json { items: List<Numbered>, next: Text? }

// The ids on each page, from the first to the last.
fn pages_of(path: Str, query: Str) -> List<List<Int>> {
  var pages = List<List<Int>>(), after = ""
  loop {
    page = decoded<NumberedPage>(admin().get("{path}?{query}{after}"), 200)
    pages.push(page.items.map(item => item.id))
    after = "&after={page.next else return pages}"
  }
}

test "accounts are paged just as shots are" {
  (count, query, sizes) = each(
    (5, "limit=2", "[2, 2, 1]"),
    (4, "limit=2", "[2, 2]"),
    (101, "limit=100", "[100, 1]"),
    (101, "", "[100, 1]"),
  )

  with_server(() => {
    for _ in 1..count { _ = post_account(admin(), "ann", :animator) }
    for number in 0..count { _ = add_shot("shot {number}") }
    _ = issue_token(admin(), 2, "ann")  // An update moves a row in the table, but not in the list.

    pages = pages_of("/accounts", query)
    expect "{pages.map(ids => ids.size)}" == sizes and pages == pages_of("/shots", query)
    expect pages.flat_map(ids => ids) == List.filled_by(count, at => at + 1)
    for bad in ["limit=0", "limit=101", "after=nonsense"] {
      refused = admin().get("/accounts?{bad}")
      expect refused.status() == 400 and refused.body == admin().get("/shots?{bad}").body
    }
  })
}

test "accounts and tokens from before the list still work, and name nobody" {
  inserts: [Sql] = [
    "insert into account (name, role, token_hash) values ('ann', 'animator', sha256('stored for ann'))",
    "insert into account (name, role) values ('bo', 'staff')",
  ]

  with_upgraded_server(before: "add added_by", inserts: inserts, () => {
    expect with_token("ann", "stored for ann").get("/shots").status() == 200
    expect item_of(2)
      == `{"id":2,"name":"ann","role":"animator","added_by":null,"has_token":true,"token_issued_by":null}`
    expect item_of(3).ends_with(`"added_by":null,"has_token":false,"token_issued_by":null}`)

    _ = issue_token(admin(), 2, "ann")
    expect item_of(2).ends_with(`"added_by":null,"has_token":true,"token_issued_by":1}`)
  })
}

test "a token from an older copy that's still running isn't put down to the last one's issuer" {
  with_server(() => {
    _ = add_account("ann")
    run_directly("update account set token_hash = sha256('from an older copy') where id = 2")

    expect with_token("ann", "from an older copy").get("/shots").status() == 200
    expect item_of(2).ends_with(`"added_by":1,"has_token":true,"token_issued_by":null}`)
  })
}

// ## The list against who really did what

data Listed {
  id: Int,
  name: Text,
  role: Role,
  added_by: Int?,
  has_token: Bool,
  token_issued_by: Int?,
}

Listed is Json { writes_null = true }

data HeldToken { client: TestClient, account_id: Int, is_ended: Bool = false }

// What the list should be, and every token that was ever handed out.
data Studio { accounts: List<Listed>, tokens: List<HeldToken> }

// Picks a token or an account, by counting round those that there are.
type Pick = Int where 0 <= it < 12
type AccountAction = add(Role) | issue(Pick)
type AccountActions = List<(Pick, AccountAction)> where it.size <= 16

fn Studio.act(edit self, caller: HeldToken, action: AccountAction) {
  is_staff = @accounts[caller.account_id - 1].role == :staff
  refusal: Int? = if caller.is_ended { 401 } else if not is_staff { 403 } else { none }
  expect caller.client.get("/accounts").status() == (refusal else 200)

  unused_id = @accounts.size + 1
  match action {
    :add(role) => {
      expect post_account(caller.client, "ann", role).status() == (refusal else 201)
      if refusal is not none { return }
      @accounts.push(Listed {
        id: unused_id,
        name: "ann",
        role,
        added_by: caller.account_id,
        has_token: false,
        token_issued_by: none,
      })
    }
    :issue(pick) => {
      id = 1 + pick % unused_id
      status = refusal else if id == 1 { 409 } else if id == unused_id { 404 } else { 201 }
      reply = caller.client.post("/accounts/{id}/token", "")
      expect reply.status() == status
      if status != 201 { return }
      for edit held in @tokens {
        if held.account_id == id { held.is_ended = true }
      }

      @tokens.push(HeldToken { client: with_token("ann", reply.text_at("token")), account_id: id })
      @accounts[id - 1].has_token = true
      @accounts[id - 1].token_issued_by = caller.account_id
    }
  }
}

test "whoever adds accounts and issues tokens, the list says just that" (actions: AccountActions) {
  with_server(() => {
    first = Listed {
      id: 1,
      name: "admin",
      role: :staff,
      added_by: none,
      has_token: true,
      token_issued_by: none,
    }

    var studio = Studio {
      accounts: [first],
      tokens: [HeldToken { client: admin(), account_id: 1 }],
    }

    // Every run begins with two more staff, one of whom has replaced their own token.
    opening: AccountActions = [
      (0, :add(:staff)),
      (0, :issue(1)),
      (1, :add(:staff)),
      (1, :issue(2)),
      (1, :issue(1)),
    ]
    for (pick, action) in opening + actions {
      studio.act(studio.tokens[pick % studio.tokens.size], action)
      expect admin().get("/accounts").json_at("items") == json.encode(studio.accounts)
    }

    for held in studio.tokens {
      expect held.client.get("/shots").status() == if held.is_ended { 401 } else { 200 }
    }
  })
}
