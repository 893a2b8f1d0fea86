// Who is calling, and which rows they may reach. A statement takes each table from one of these
// functions. Everyone who is signed in may read every shot, and writing takes a role.

import json { Json }
import keys
import sql { Row }
import server/auth
import server/http { Staff }
import server/row_ids { Id }
import server/tables
import server/verbs

// ## Callers

// In order of rank, since the library knows a role by its number.
pub type Role = pipeline | animator | staff
pub Role is Json
pub Role is Row

const animator_rank = 1
expect animator_rank == Int(Role.animator)

// An animator, or one of the staff.
pub type Animator = verbs.HasRole<Text, animator_rank>

pub fn account_id(animator: Animator) -> Int {
  animator.caller.id.to_int() else panic("sign_in names each caller by their account's id")
}

pub fn may_change_work_of(animator: Animator, author_id: Int) -> Bool {
  account_id(animator) == author_id or animator.caller.role == Int(Role.staff)
}

// The first migration adds this account, which is staff.
const admin_id: Str = "1"

data TokenOwner is Row { id: Int, role: Role }

// The admin's token is a setting. Every other is stored, as its hash.
pub fn sign_in(request: http.SignInRequest, admin_token: keys.Key) -> auth.SignIn<Text> {
  proof = auth.verify_key("ADMIN_TOKEN", request.bearer(), admin_token) catch e {
    return auth.key_unavailable(e)
  }

  if proof is not none {
    return auth.by_proof_lookup(proof, _ => :found(copy admin_id, Int(Role.staff)))
  }

  auth.by_hash(request.bearer(), hash => {
    owner = Accounts.whole().find_by_token<TokenOwner>("token_hash", hash) else return :unknown
    :found("{owner.id}", Int(owner.role))
  })
}

// ## Tables

pub type Accounts {}

Accounts is tables.OfMember {
  name = "account"
  member_column = "id"
}

pub fn accounts_for_staff(staff: Staff<Text>) -> sql.Writable<Accounts, sql.Everyone> {
  Accounts.whole().for_staff(staff)
}

pub type Shots {}
Shots is tables.Shared { name = "shot" }

pub Shots is row_ids.Table {
  Key = Int
  fn column() -> row_ids.Column { Shots.whole().ids_in("id") }
}

pub fn shots() -> sql.Rows<Shots> { Shots.rows().read_only() }
pub fn shots_to_change(_: Animator) -> sql.Writable<Shots, sql.Everyone> { Shots.rows() }

pub type Revisions {}
Revisions is tables.Shared { name = "revision" }

pub fn revisions(shot_id: Int) -> sql.Rows<Revisions> {
  Revisions.rows().where("shot_id = {shot_id}").read_only()
}

pub fn revisions_to_add(_: Animator) -> sql.Writable<Revisions, sql.Everyone> { Revisions.rows() }

pub type Attachments {}
Attachments is tables.Shared { name = "attachment" }

pub fn attachments(shot_id: Int) -> sql.Rows<Attachments> {
  Attachments.rows().where("shot_id = {shot_id}").read_only()
}

pub fn attachments_to_change(_: Animator, shot_id: Int) -> sql.Writable<Attachments, sql.Everyone> {
  Attachments.rows().restrict_to("shot_id = {shot_id}")
}
