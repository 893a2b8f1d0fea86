// The rows that each caller reaches. A statement takes each table from one of these functions.
part of access

pub type Accounts {}

Accounts is tables.Shared {
  name = "account"
  fixed = ["added_by"]
}

pub fn accounts_for_staff(_: StaffWriter) -> sql.Writable<Accounts, sql.Everyone> {
  Accounts.rows()
}

pub fn account_names() -> sql.Rows<NamedAccount> { "select id, name from {Accounts.rows()}" }

// An issuer is only named for the token that they issued, and not for one that has replaced it.
pub fn account_list(_: Staff) -> sql.Rows<ListedAccount> {
  """
    select id, name, role, added_by,
      id = {admin_id} or token_hash is not null as has_token,
      case when issued_hash = token_hash then issued_by end as token_issued_by
    from {Accounts.rows()}
    """
}

pub type Shots {}
Shots is tables.Shared { name = "shot" }

pub Shots is row_ids.Table {
  Key = Int
  fn column() -> row_ids.Column { Shots.whole().ids_in("id") }
}

pub fn shots() -> sql.Rows<Shots> { Shots.rows().read_only() }
pub fn shots_to_change(_: AnimatorWriter) -> sql.Writable<Shots, sql.Everyone> { Shots.rows() }

pub type Revisions {}
Revisions is tables.Shared { name = "revision" }

pub fn revisions(shot_id: Int) -> sql.Rows<Revisions> {
  Revisions.rows().where("shot_id = {shot_id}").read_only()
}

pub fn revisions_to_add(_: AnimatorWriter) -> sql.Writable<Revisions, sql.Everyone> {
  Revisions.rows()
}

pub type Attachments {}
Attachments is tables.Shared { name = "attachment" }

pub fn attachments(shot_id: Int) -> sql.Rows<Attachments> {
  Attachments.rows().where("shot_id = {shot_id}").read_only()
}

pub fn attachments_to_change(
  _: AnimatorWriter,
  shot_id: Int,
) -> sql.Writable<Attachments, sql.Everyone> {
  Attachments.rows().restrict_to("shot_id = {shot_id}")
}
