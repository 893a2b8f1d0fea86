// The locks that writes take, and the order that keeps them from deadlocking.
//
// Transactions are serializable, which keeps what a handler has checked true until it commits. But
// the order in which they seem to run needn't be the order of their answers, so a write could still
// commit after its token's ending had been answered. To prevent that, a write locks its caller's
// token until it commits, and an ending waits for that lock.
//
// There are four kinds of lock, and a transaction takes those that it needs in this order:
//
//   1. A shot's row. Its changes take turns, so its revisions appear in order and with no gaps, and
//      a reader who asks for those after a number can't miss one. This wait can be long, so it
//      comes first. An ending then doesn't wait for a shot's queue, and whoever was in it gets 401.
//   2. An account's queue, which its writes share and its ending takes alone. It's an advisory
//      lock, since those are granted in order. A row's shared lock can go ahead of an ending that's
//      waiting, and a busy caller could then put theirs off.
//   3. That account's row, which is shared or taken alone in the same way. A write that began
//      before an ending committed finds out here, since its plain reads can't see that.
//   4. The turn that all endings take, so that nobody ends the caller's own token between an
//      ending's last look at it and its commit.
//
// A change to a shot takes 1, and then 2 and 3 for its caller. Adding a shot or an account takes
// just those two. An ending takes 2 and 3 for the account whose token it ends, and then 4.
//
// A transaction never has two locks of one kind, and only waits for a later kind than any that it
// has, so no waits can form a circle. That's why an ending lets go of its own caller's 2 and 3
// before it takes the other account's.
//
// Only an ending may lock the row of an account other than its caller's, since that delays anyone
// who's ending that account's token. A foreign key locks the row that it refers to, so the only key
// to an account is a revision's author, who is the caller. Who added an account or issued its token
// has no key, and a trigger checks an attachment's author.
part of access

// A caller whose token stands, and can't be ended until this transaction is over. It takes one of
// these to write any table.
pub check Writer<least> { pub account_id: Int }

pub type AnimatorWriter = Writer<1>
pub type StaffWriter = Writer<2>

// Takes locks 2 and 3 for the caller. The admin's token can't be ended, so it needs neither.
pub fn lock_token<least>(edit tx: Tx, caller: Admitted<least>) -> Writer<least> {
  if caller.token_hash is some(hash) {
    tx.execute("select pg_advisory_xact_lock_shared({queue_of(caller.account_id)})")

    // If the token has been ended since the transaction began, `for share` makes that a conflict.
    // The transaction is then run again, and its caller isn't admitted.
    _ = tx.one<Int>("select id from {Accounts.rows()} where token_hash = {hash} for share")
      else fail token_ended()
  }

  Writer { account_id: caller.account_id }
}

// The right to save a shot's next revision. Only one can be saved with it, since a second would
// take the same number, and the database would refuse it.
pub check ShotLock { pub writer: AnimatorWriter, pub shot_id: Int, pub next_revision: Int }

// Takes lock 1, and then 2 and 3. An ended token's 401 comes before an unknown shot's 404.
pub fn lock_shot(edit tx: Tx, animator: Animator, id: Int) -> ShotLock {
  found = tx.one<Int>("select last_revision from {Shots.rows()} where id = {id} for no key update")
  writer = lock_token(edit tx, animator)
  ShotLock { writer, shot_id: id, next_revision: error.found(found) + 1 }
}

// Takes locks 2 and 3 for that account, and then 4, so that the caller can end its token. The
// transaction has to be at read committed, to see what was saved while it waited.
pub fn lock_for_ending(edit tx: Tx, staff: Staff, id: Int) -> StaffWriter {
  // If the caller's own token is being ended, that goes first. The rollback lets its locks go.
  tx.savepoint(briefly => {
    _ = lock_token(edit briefly, staff)
    briefly.rollback()
  })

  tx.execute("select pg_advisory_xact_lock({queue_of(id)})")

  // Replacing the token needs this lock anyway, since its hash is a unique column. Taking it now
  // means that a wait for the row, as behind an older copy's write, doesn't delay every ending.
  _ = tx.one<Int>("select id from {Accounts.rows()} where id = {id} for update")

  tx.execute("select pg_advisory_xact_lock({lock_named("endings")})")
  check_token(edit tx, staff.token_hash)
  Writer { account_id: staff.account_id }
}

type LockKey {}

fn queue_of(account_id: Int) -> sql.Fragment<LockKey> { lock_named("token {account_id}") }

// Advisory locks belong to the whole database, which another schema may share.
fn lock_named(name: Str) -> sql.Fragment<LockKey> {
  "hashtextextended(current_schema() || ' ' || {name}, 0)"
}
