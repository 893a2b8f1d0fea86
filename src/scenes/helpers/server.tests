// Starts the real server beside an empty database, on a simulated network and clock, and reaches
// that database directly. A file of scenes says `with server`, for the fakes in server.fakes.
import sql
import server/db { Schema }
import server/scenarios { wait }
import server/test_db
import /src/database
import /src/main

pub fn with_server(scene: fn()) { test_db.run(main.main, database.Migrations.steps, scene) }

// The same, on a database that these statements have prepared.
pub fn with_prepared_server(statements: [Sql], scene: fn()) {
  test_db.run(main.main, database.Migrations.steps, inserts: statements, scene)
}

// The server starts on an older build's rows, and upgrades them. That build had the migrations up
// to the first whose SQL has `before` in it.
pub fn with_upgraded_server(before: Str, inserts: [Sql], scene: fn()) {
  steps = database.Migrations.steps
  count = steps.find_where(step => step.statement().with_placeholders().contains(before))
    else panic("a migration has that text")

  test_db.run(main.main, steps[..count], inserts: inserts, scene)
}

// Runs a statement straight on the database, as another program would. With `undo_after`, it keeps
// its locks for that long, and is then rolled back.
pub fn run_directly(statement: sql.Statement, undo_after: Duration? = none) {
  var own = test_db.of_scene()
  own.idle_transaction_timeout = none
  with db.Pool = db.new_pool(), db.Db = own {
    db.transaction_no_retry(tx => {
      _ = tx.execute_and_count(statement)
      if undo_after is some(delay) {
        wait(delay)
        tx.rollback()
      }
    })
  }
}

pub type Rows = List<List<Text?>>

pub fn saved_rows() -> Rows {
  test_db.rows("""
    select account::text from account union all select shot::text from shot
    union all select revision::text from revision union all select attachment::text from attachment
    order by 1
    """)
}

pub fn account_id(name: Str) -> Int {
  rows = test_db.rows("select name, id from account")
  some([_, some(id)]) = rows.first_where(row => row[0] == name) else panic("it has been added")
  id.to_int() else panic("an id is a number")
}

// A write goes on after its client has been cut off, and could be saved between two reads.
pub fn let_writes_finish() { wait(1s) }
