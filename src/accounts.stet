// Staff add and list accounts, and hand out tokens. Anyone who's signed in may look up a name.
import error
import json { Json }
import sql { Row }
import server/auth
import server/db { Page, Tx }
import server/http { Created }
import server/owned
import server/row
import server/verbs { Verbs }
import ./access { Bearer, Reader, Role, Staff }
import ./names { Name }
import ./unread

pub fn add_routes(edit router: http.Router<Bearer>) {
  router.query("GET /accounts", list_accounts)
  router.query("GET /accounts/:id", show_account)
  router.change("POST /accounts", add_account)

  // This isn't a `change`, which would be serializable. It has no use for an idempotency key: a
  // token is never stored, so a retry can't be sent the same one, and gets a new one.
  router.write("POST /accounts/:id/token", replace_token)
}

pub data ListedAccount is Row {
  id: Int,
  name: Name,
  role: Role,
  added_by: Int?,
  has_token: Bool,
  token_issued_by: Int?,
}

pub ListedAccount is Json { writes_null = true }

fn list_accounts(staff: Staff, edit tx: Tx, paging: owned.Wanted<100>) -> Page<ListedAccount> {
  tx.page<ListedAccount>(access.account_list(staff), "id", paging.page())
}

// All that anyone but the staff may learn of an account.
pub data NamedAccount is Json, Row { id: Int, name: Name }

fn show_account(_: Reader, edit tx: Tx, id: Int) -> NamedAccount {
  error.found(tx.find<NamedAccount>(access.account_names(), id))
}

data NewAccount is Json { name: Name, role: Role }
data Added is Json, Row { id: Int }

fn add_account(staff: Staff, edit tx: Tx, new: NewAccount) -> Created<Added> {
  writer = access.lock_token(edit tx, staff)
  Created(row.required(tx.execute_one<Added>("""
    insert into {access.accounts_for_staff(writer)} (name, role, added_by)
    values ({new.name}, {new.role}, {staff.account_id}) returning id
    """)))
}

// The account's last token stops working. `must_change` fails with 404 if no row matches.
fn replace_token(staff: Staff, id: Int, body: http.Body) -> http.Response {
  unread.check_body(body)
  if id == access.admin_id {
    fail error.conflict(
      "To replace the admin's token, change ADMIN_TOKEN and restart.",
      code: "token_is_a_setting",
    )
  }

  token = auth.new_token()
  db.read_committed(tx => {
    writer = access.lock_for_ending(edit tx, staff, id)
    tx.must_change("""
      update {access.accounts_for_staff(writer)}
      set token_hash = {token.hash}, issued_hash = {token.hash}, issued_by = {staff.account_id}
      where id = {id}
      """)
  })

  http.json_with_token(201, "token", token)
}
