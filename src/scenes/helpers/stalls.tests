// Holds a request up at a chosen point, so that something else can happen meanwhile.
import sql
import tasks
import server/scenarios { Reply, wait }
import ./server { run_directly }

// Holds the statement's locks for two seconds. Meanwhile a request is sent, and then `end` is run.
pub fn held_up_by<T: Owned>(
  lock: sql.Statement,
  send: fn() -> Reply,
  end: fn() -> T,
) -> (Reply, T) {
  (_, reply, ended) = tasks.all(
    () => run_directly(lock, undo_after: 2s),
    () => {
      wait(500ms)
      send()
    },
    () => {
      wait(1s)
      end()
    },
  )

  (reply, ended)
}

// Changes to any shot queue behind this.
pub fn shot_lock() -> sql.Statement { "select 1 from shot for update" }

// Commits queue behind this, in a database that has `stall_commits`.
pub fn commit_lock() -> sql.Statement { "select pg_advisory_xact_lock(1)" }

// Makes each write wait for `commit_lock` as it commits. Account 2's row is left out, so a scene
// that ends a token adds that token's account first.
pub const stall_commits: Sql = """
  create function stall() returns trigger language plpgsql as $$ begin
    if tg_table_name <> 'account' or to_jsonb(new)->>'id' <> '2' then
      perform pg_advisory_xact_lock_shared(1);
    end if;
    return null;
  end $$;
  do $$ declare name text; begin
    for name in select tablename from pg_tables where schemaname = current_schema() loop
      execute format('create constraint trigger stall after insert or update or delete on %I
        initially deferred for each row execute function stall()', name);
    end loop;
  end $$
  """
