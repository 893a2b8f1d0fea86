// Who is calling, and in what role. Everyone who is signed in may read every shot, and writing
// takes a role and a lock on the caller's token. The locks and the tables are parts of this module,
// so that no other can name a table, or make a caller who may write.
part locks, reachable

import error
import json { Json }
import keys
import sql { Row }
import server/auth
import server/db { Tx }
import server/http
import server/row_ids { Id }
import server/tables
import server/verbs
import ./accounts { ListedAccount, NamedAccount }
import ./unread

// In order of rank, since the library knows a role by its number.
pub type Role = pipeline | animator | staff
pub Role is Json
pub Role is Row

// Whose token a request came with. The admin's is a setting, and every other is stored as its hash.
pub type Bearer { account_id: Int, token_hash: [u8; 32]? }

// The first migration adds this account, which is staff.
pub const admin_id = 1

data TokenOwner is Row { id: Int, role: Role }

pub fn sign_in(request: http.SignInRequest, admin_token: keys.Key) -> auth.SignIn<Bearer> {
  proof = auth.verify_key("ADMIN_TOKEN", request.bearer(), admin_token) catch e {
    return auth.key_unavailable(e)
  }

  if proof is not none {
    admin = Bearer { account_id: admin_id, token_hash: none }
    return auth.by_proof_lookup_with_id(proof, _ => :found(admin, Int(Role.staff)), id_of)
  }

  auth.by_hash_with_id(request.bearer(), find_bearer, id_of)
}

fn find_bearer(take hash: [u8; 32]) -> auth.LookupResult<Bearer> {
  owner = Accounts.whole().find_by_token<TokenOwner>("token_hash", hash) else return :unknown
  :found(Bearer { account_id: owner.id, token_hash: hash }, Int(owner.role))
}

fn id_of(bearer: Bearer) -> Text { "{bearer.account_id}" }

// A caller who has at least this rank, and whose token stood when the transaction began.
pub check Admitted<least> { pub account_id: Int, rank: Int, token_hash: [u8; 32]? }

// Each takes in the roles above it too.
pub type Reader = Admitted<0>
pub type Animator = Admitted<1>
pub type Staff = Admitted<2>
expect Role.all == [:pipeline, :animator, :staff]

pub Admitted<least> is verbs.Caller<Bearer> {
  role = least
  checks = ["token"]

  // `sign_in` ran when the headers arrived, and a client can hold the body back. So the token is
  // looked up again in the request's own transaction.
  fn admit(take by: http.SignedIn<Bearer>, given: unread.Sent, edit tx: Tx) -> Admitted<least> {
    check_token(edit tx, by.id.token_hash)
    unread.check_query(given)
    Admitted { account_id: by.id.account_id, rank: by.role, token_hash: by.id.token_hash }
  }
}

// A stream's handler reads in a later transaction than the one that admitted its caller.
pub fn admit_again(edit tx: Tx, reader: Reader) { check_token(edit tx, reader.token_hash) }

fn check_token(edit tx: Tx, token_hash: [u8; 32]?) {
  if token_hash is some(hash)
      and tx.one<Int>("select id from {Accounts.rows()} where token_hash = {hash}") is none {
    fail token_ended()
  }
}

fn token_ended() -> error.Error { error.new(401, "sign in to do this") }

pub fn may_change_work_of(animator: Animator, author_id: Int) -> Bool {
  animator.account_id == author_id or animator.rank == Int(Role.staff)
}
