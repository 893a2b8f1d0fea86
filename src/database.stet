// The tables.
import server/db
import server/db_rules
import server/idempotency_sql

pub type Migrations {}

// At startup the server runs any of these that it hasn't run before. To change a table, add a step
// at the end, and never edit one that has run.
pub Migrations is db.Schema {
  steps = [
    // Another app has another id, so neither starts on the other's database. Only change it if you
    // copy this project to begin a new app.
    db.app_id("9e53b64012b702ff"),
    idempotency_sql.create_table,
    db.step(
      "create_account",
      """
        create table account (
          id bigserial primary key,
          name text not null,
          role text not null,
          token_hash bytea unique);
        insert into account (name, role) values ('admin', 'staff')
        """,
    ),
    db.step(
      "create_shot",
      "create table shot (id bigserial primary key, name text not null unique)",
    ),
    db.step(
      "create_revision",
      """
        alter table shot add last_revision bigint not null default 0;
        create table revision (
          shot_id bigint not null references shot,
          number bigint not null,
          cause text not null,
          object text not null,
          ranges jsonb not null,
          author_id bigint not null references account,
          made_at timestamptz not null default now(),
          primary key (shot_id, number))
        """,
    ),
    // A row is one version of an attachment, which holds from the revision `since` to just before
    // `until`. Old versions are kept, so that any revision's plan can be worked out again.
    db.step(
      "create_attachment",
      """
        create extension if not exists btree_gist;
        create table attachment (
          shot_id bigint not null,
          id bigint not null,
          since bigint not null,
          until bigint check (until > since),
          child text not null,
          parent text not null check (parent <> child),
          first_frame integer not null,
          last_frame integer not null check (last_frame >= first_frame),
          author_id bigint not null references account,
          primary key (shot_id, since),
          foreign key (shot_id, since) references revision,
          foreign key (shot_id, until) references revision,
          constraint one_parent_at_a_time exclude using gist (
            shot_id with =, child with =, int4range(first_frame, last_frame, '[]') with &&
          ) where (until is null));
        create unique index current_attachment on attachment (shot_id, id) where until is null
        """,
    ),

    // A plan is worked out from these rows each time it's asked for, so they're never rewritten.
    db_rules.on_update("revision_is_final", "revision", "false"),
    db_rules.on_delete("revision_is_kept", "revision", "false"),
    db_rules.on_delete("attachment_is_kept", "attachment", "false"),
    db_rules.on_update(
      "attachment_is_only_retired",
      "attachment",
      """
        old.until is null
        and (new.shot_id, new.id, new.since) = (old.shot_id, old.id, old.since)
        and (new.child, new.parent, new.author_id) = (old.child, old.parent, old.author_id)
        and (new.first_frame, new.last_frame) = (old.first_frame, old.last_frame)
        """,
    ),

    // The admin's only token is ADMIN_TOKEN, so changing that ends all access to the account.
    db.step(
      "admin_has_no_stored_token",
      """
        update account set token_hash = null where id = 1;
        alter table account
          add constraint admin_has_no_stored_token check (id <> 1 or token_hash is null)
        """,
    ).ignorable(),

    // An older build replaces `token_hash` and leaves the rest, so `issued_hash` says which token
    // `issued_by` is about. There are no foreign keys (src/locks.stet says why), and accounts are
    // never deleted.
    db.step(
      "record_who_let_them_in",
      "alter table account add added_by bigint, add issued_by bigint, add issued_hash bytea",
    ).ignorable(),

    // An older build would take a revision's number for an id, which an edit may already have used.
    db.step(
      "let_a_revision_add_several_attachments",
      """
        alter table attachment drop constraint attachment_pkey, add primary key (shot_id, since, id);
        create index attachment_by_id on attachment (shot_id, id)
        """,
    ).block_rollback(),

    // An edit has `changed` in place of `object` and `ranges`, which an older build can't read.
    db.step(
      "record_edits",
      """
        alter table revision
          alter object drop not null, alter ranges drop not null, add changed jsonb,
          add constraint says_what_was_revised check (
            (cause = 'edited') = (changed is not null)
            and (cause = 'edited') = (object is null)
            and (cause = 'edited') = (ranges is null))
        """,
    ).block_rollback(),

    // When the staff retimed an attachment, this key locked its author's row (src/locks.stet).
    db.step(
      "let_attachments_leave_accounts_unlocked",
      "alter table attachment drop constraint attachment_author_id_fkey",
    ).ignorable(),

    // This checks what that key did, and locks nothing. A step from `db_rules` would make all the
    // changes to one author's attachments take turns. The author can't be changed later, and the
    // key of the revision that they published it in keeps their account from being deleted.
    db.step(
      "attachment_author_is_an_account",
      """
        create function check_attachment_author() returns trigger
        language plpgsql set search_path from current as $$ begin
          if not exists (select from account where id = new.author_id) then
            raise foreign_key_violation using message = 'an attachment''s author must be an account';
          end if;
          return null;
        end $$;
        create trigger author_is_an_account after insert on attachment
          for each row execute function check_attachment_author()
        """,
    ).ignorable(),
  ]
}
