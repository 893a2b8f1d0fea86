// Who is calling, and which rows they may reach. A statement takes each table from one of these
// functions. Everyone who is signed in may read every shot, and writing takes a role and a held
// token.

import error
import json { Json }
import keys
import sql { Row }
import server/auth
import server/db { Tx }
import server/http
import server/row_ids { Id }
import server/tables
import server/verbs
import ./names { Name }
import ./unread

// ## Callers

// In order of rank, since the library knows a role by its number.
pub type Role = pipeline | animator | staff
pub Role is Json
pub Role is Row

// Whose token a request came with. The admin's is a setting, and every other is stored as its hash.
pub type Bearer { account_id: Int, token_hash: [u8; 32]? }

// The first migration adds this account, which is staff.
pub const admin_id = 1

data TokenOwner is Row { id: Int, role: Role }

pub fn sign_in(request: http.SignInRequest, admin_token: keys.Key) -> auth.SignIn<Bearer> {
  proof = auth.verify_key("ADMIN_TOKEN", request.bearer(), admin_token) catch e {
    return auth.key_unavailable(e)
  }

  if proof is not none {
    admin = Bearer { account_id: admin_id, token_hash: none }
    return auth.by_proof_lookup_with_id(proof, _ => :found(admin, Int(Role.staff)), id_of)
  }

  auth.by_hash_with_id(request.bearer(), find_bearer, id_of)
}

fn find_bearer(take hash: [u8; 32]) -> auth.LookupResult<Bearer> {
  owner = Accounts.whole().find_by_token<TokenOwner>("token_hash", hash) else return :unknown
  :found(Bearer { account_id: owner.id, token_hash: hash }, Int(owner.role))
}

fn id_of(bearer: Bearer) -> Text { "{bearer.account_id}" }

// A caller who has at least this rank, and whose token stood when the transaction began.
pub check Admitted<least> { pub account_id: Int, rank: Int, token_hash: [u8; 32]? }

// Each takes in the roles above it too.
pub type Reader = Admitted<0>
pub type Animator = Admitted<1>
pub type Staff = Admitted<2>
expect Role.all == [:pipeline, :animator, :staff]

pub data Sent { request: http.Request }

pub Admitted<least> is verbs.Caller<Bearer> {
  role = least
  checks = ["token"]

  // `sign_in` ran when the headers arrived, and a client can hold the body back. So the token is
  // looked up again in the request's own transaction.
  fn admit(take by: http.SignedIn<Bearer>, given: Sent, edit tx: Tx) -> Admitted<least> {
    check_token(edit tx, by.id.token_hash)
    unread.check_query(given.request)
    Admitted { account_id: by.id.account_id, rank: by.role, token_hash: by.id.token_hash }
  }
}

// A stream's handler reads in a later transaction than the one that admitted its caller.
pub fn admit_again(edit tx: Tx, reader: Reader) { check_token(edit tx, reader.token_hash) }

fn check_token(edit tx: Tx, token_hash: [u8; 32]?) {
  if token_hash is some(hash)
      and tx.one<Int>("select id from {Accounts.rows()} where token_hash = {hash}") is none {
    fail token_ended()
  }
}

fn token_ended() -> error.Error { error.new(401, "sign in to do this") }

pub fn may_change_work_of(animator: Animator, author_id: Int) -> Bool {
  animator.account_id == author_id or animator.rank == Int(Role.staff)
}

// ## Holding a token

// A caller whose token stands, and can't be ended until this transaction is over. Every write takes
// one, since a serializable transaction can otherwise commit after an ending that it didn't see.
pub check Held<least> { pub account_id: Int }

pub type HeldAnimator = Held<1>
pub type HeldStaff = Held<2>

pub fn hold_token<least>(edit tx: Tx, caller: Admitted<least>) -> Held<least> {
  if caller.token_hash is some(hash) {
    // This queues behind an ending that's waiting, where a row's shared lock would go ahead of it.
    tx.execute("select pg_advisory_xact_lock_shared({token_lock(caller.account_id)})")

    // A plain read would miss an ending since the transaction began. With `for share` that's a
    // conflict, so the transaction is run again, and its caller isn't admitted.
    _ = tx.one<Int>("select id from {Accounts.rows()} where token_hash = {hash} for share")
      else fail token_ended()
  }

  Held { account_id: caller.account_id }
}

// Returns the shot's last revision too. The token is only held once the shot is, so an ending
// doesn't wait for the shot's queue, and whoever was in that queue gets 401.
pub fn lock_shot(edit tx: Tx, animator: Animator, id: Int) -> (HeldAnimator, Int) {
  found = tx.one<Int>("select last_revision from {Shots.rows()} where id = {id} for no key update")
  (hold_token(edit tx, animator), error.found(found))
}

// Waits until nobody holds that account's token, so that the caller can end it. The transaction has
// to be at read committed, to see what was saved while it waited.
pub fn lock_account(edit tx: Tx, staff: Staff, id: Int) -> HeldStaff {
  // If the caller's own token is being ended, that goes first. Their hold is let go again, since
  // two of the staff who were ending each other's tokens would deadlock.
  tx.savepoint(briefly => {
    _ = hold_token(edit briefly, staff)
    briefly.rollback()
  })

  tx.execute("select pg_advisory_xact_lock({token_lock(id)})")
  _ = tx.one<Int>("select id from {Accounts.rows()} where id = {id} for update")

  // From here endings take turns, so none can end the caller's token before this one commits.
  tx.execute("select pg_advisory_xact_lock({lock_named("endings")})")
  check_token(edit tx, staff.token_hash)
  Held { account_id: staff.account_id }
}

type LockKey {}

fn token_lock(account_id: Int) -> sql.Fragment<LockKey> { lock_named("token {account_id}") }

// Advisory locks belong to the whole database, which another schema may share.
fn lock_named(name: Str) -> sql.Fragment<LockKey> {
  "hashtextextended(current_schema() || ' ' || {name}, 0)"
}

// ## Tables

pub type Accounts {}

Accounts is tables.Shared {
  name = "account"
  fixed = ["added_by"]
}

pub fn accounts_for_staff(_: HeldStaff) -> sql.Writable<Accounts, sql.Everyone> { Accounts.rows() }

// All that anyone but the staff may learn of an account.
pub data NamedAccount is Json, Row { id: Int, name: Name }

pub fn account_names() -> sql.Rows<NamedAccount> { "select id, name from {Accounts.rows()}" }

pub data ListedAccount is Row {
  id: Int,
  name: Name,
  role: Role,
  added_by: Int?,
  has_token: Bool,
  token_issued_by: Int?,
}

pub ListedAccount is Json { writes_null = true }

// An issuer is only named for the token that they issued, and not for one that has replaced it.
pub fn account_list(_: Staff) -> sql.Rows<ListedAccount> {
  """
    select id, name, role, added_by,
      id = {admin_id} or token_hash is not null as has_token,
      case when issued_hash = token_hash then issued_by end as token_issued_by
    from {Accounts.rows()}
    """
}

pub type Shots {}
Shots is tables.Shared { name = "shot" }

pub Shots is row_ids.Table {
  Key = Int
  fn column() -> row_ids.Column { Shots.whole().ids_in("id") }
}

pub fn shots() -> sql.Rows<Shots> { Shots.rows().read_only() }
pub fn shots_to_change(_: HeldAnimator) -> sql.Writable<Shots, sql.Everyone> { Shots.rows() }

pub type Revisions {}
Revisions is tables.Shared { name = "revision" }

pub fn revisions(shot_id: Int) -> sql.Rows<Revisions> {
  Revisions.rows().where("shot_id = {shot_id}").read_only()
}

pub fn revisions_to_add(_: HeldAnimator) -> sql.Writable<Revisions, sql.Everyone> {
  Revisions.rows()
}

pub type Attachments {}
Attachments is tables.Shared { name = "attachment" }

pub fn attachments(shot_id: Int) -> sql.Rows<Attachments> {
  Attachments.rows().where("shot_id = {shot_id}").read_only()
}

pub fn attachments_to_change(
  _: HeldAnimator,
  shot_id: Int,
) -> sql.Writable<Attachments, sql.Everyone> {
  Attachments.rows().restrict_to("shot_id = {shot_id}")
}
