// Follows what is attached to what in animated shots. Any number of copies can share the database.
// NOTES.md lists what must always hold, and README.md says what checks each of those rules.

import cores
import keys
import settings
import system
import server/config
import server/db { Db }
import server/http
import ./access { Bearer }
import ./accounts
import ./attachments
import ./database
import ./edits
import ./history
import ./lookups
import ./refusals
import ./revisions
import ./shots

// Attachments are written by one function, which has the rules about them.
claim never uses access.attachments_to_change except [history.save]

// Other routes read accounts from rows that don't have a token's hash.
claim never uses access.accounts_for_staff except [accounts.add_account, accounts.replace_token]

// Only these functions write to the database.
claim never uses Db.write except [
  accounts.add_account,
  accounts.replace_token,
  shots.add_shot,
  history.lock,
  history.save,
  history.save_movement,
]

// The longest plans take over a second, and a movement's 300 MB, which is past the usual limits.
const rig_limits = http.Options { cpu: 10s, memory: 512 << 20 }

fn add_routes(edit router: http.Router<Bearer>) {
  accounts.add_routes(edit router)
  shots.add_routes(edit router)
  router.with(rig_limits, group => {
    attachments.add_routes(edit group)
    edits.add_routes(edit group)
    lookups.add_routes(edit group)
    revisions.add_routes(edit group)
  })

  router.health("/healthz", () => true)
}

// HOSTS lists the names that the server answers to, and DATABASE_URL names the database.
fn main() {
  system.private_file_modes()  // so that this machine's other users can't read what it saves
  host = settings.host("HOST") else "127.0.0.1"
  port = settings.port("PORT") else 8080
  admin_token = Keys.get("ADMIN_TOKEN") else fail config.invalid("ADMIN_TOKEN", "it isn't set")
  if not keys.has_min_size(admin_token, 16) {
    fail config.invalid("ADMIN_TOKEN", "it's under 16 bytes, so it could be guessed")
  }

  http_config = http.Config { max_body: 65_536 }

  // Check the settings first, since a migration can't be undone.
  http_config.validate(host)

  // Transactions behave as if they ran one at a time, across all copies of the server.
  // src/locks.stet says why a write takes locks as well.
  var opened = db.open_from_settings(db.all_serializable())
  opened.migrate<database.Migrations>()

  // Up to four cores serve requests. They share what's created above, and the database's
  // connections. Each has its own copy of anything that's created inside this call.
  cores.each(config.core_count(port), _ => {
    with Db = opened {
      http.serve(
        host,
        port,
        http_config,
        request => access.sign_in(request, admin_token),
        refusals.render_error,
        add_routes,
      )
    }
  })
}
