// The locks that a write takes.
part of access

// A caller whose token stands, and can't be ended until this transaction is over. Every write takes
// one, since a serializable transaction can otherwise commit after an ending that it didn't see.
pub check Held<least> { pub account_id: Int }

pub type HeldAnimator = Held<1>
pub type HeldStaff = Held<2>

pub fn hold_token<least>(edit tx: Tx, caller: Admitted<least>) -> Held<least> {
  if caller.token_hash is some(hash) {
    // This queues behind an ending that's waiting, where a row's shared lock would go ahead of it.
    tx.execute("select pg_advisory_xact_lock_shared({token_lock(caller.account_id)})")

    // A plain read would miss an ending since the transaction began. With `for share` that's a
    // conflict, so the transaction is run again, and its caller isn't admitted.
    _ = tx.one<Int>("select id from {Accounts.rows()} where token_hash = {hash} for share")
      else fail token_ended()
  }

  Held { account_id: caller.account_id }
}

// Returns the shot's last revision too. The token is only held once the shot is, so an ending
// doesn't wait for the shot's queue, and whoever was in that queue gets 401.
pub fn lock_shot(edit tx: Tx, animator: Animator, id: Int) -> (HeldAnimator, Int) {
  found = tx.one<Int>("select last_revision from {Shots.rows()} where id = {id} for no key update")
  (hold_token(edit tx, animator), error.found(found))
}

// Waits until nobody holds that account's token, so that the caller can end it. The transaction has
// to be at read committed, to see what was saved while it waited.
pub fn lock_account(edit tx: Tx, staff: Staff, id: Int) -> HeldStaff {
  // If the caller's own token is being ended, that goes first. Their hold is let go again, since
  // two of the staff who were ending each other's tokens would deadlock.
  tx.savepoint(briefly => {
    _ = hold_token(edit briefly, staff)
    briefly.rollback()
  })

  tx.execute("select pg_advisory_xact_lock({token_lock(id)})")
  _ = tx.one<Int>("select id from {Accounts.rows()} where id = {id} for update")

  // From here endings take turns, so none can end the caller's token before this one commits.
  tx.execute("select pg_advisory_xact_lock({lock_named("endings")})")
  check_token(edit tx, staff.token_hash)
  Held { account_id: staff.account_id }
}

type LockKey {}

fn token_lock(account_id: Int) -> sql.Fragment<LockKey> { lock_named("token {account_id}") }

// Advisory locks belong to the whole database, which another schema may share.
fn lock_named(name: Str) -> sql.Fragment<LockKey> {
  "hashtextextended(current_schema() || ' ' || {name}, 0)"
}
