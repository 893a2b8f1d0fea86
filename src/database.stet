// The tables.
import server/db
import server/idempotency_sql

pub type Migrations {}

// At startup the server runs any of these that it hasn't run before. To change a table, add a step
// at the end, and never edit one that has run.
pub Migrations is db.Schema {
  steps = [
    // Another app has another id, so neither starts on the other's database. Only change it if you
    // copy this project to begin a new app.
    db.app_id("9e53b64012b702ff"),
    idempotency_sql.create_table,
    db.step(
      "create_account",
      """
        create table account (
          id bigserial primary key,
          name text not null,
          role text not null,
          token_hash bytea unique);
        insert into account (name, role) values ('admin', 'staff')
        """,
    ),
    db.step(
      "create_shot",
      "create table shot (id bigserial primary key, name text not null unique)",
    ),
    db.step(
      "create_revision",
      """
        alter table shot add last_revision bigint not null default 0;
        create table revision (
          shot_id bigint not null references shot,
          number bigint not null,
          cause text not null,
          object text not null,
          ranges jsonb not null,
          author_id bigint not null references account,
          made_at timestamptz not null default now(),
          primary key (shot_id, number))
        """,
    ),
  ]
}
