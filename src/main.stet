// An advertising exchange's service, which pays publishers only as buyers pay. Any number of copies
// can share the database. NOTES.md has the rules that must always hold.

import cores
import keys
import settings
import system
import server/config
import server/db { Db }
import server/http
import server/slots
import ./access { Role }
import ./accounts
import ./buyers
import ./corrections
import ./credits
import ./database
import ./disputes
import ./earnings
import ./invoices
import ./ledger
import ./payments
import ./publishers
import ./reports
import ./statements

fn add_routes(edit router: access.Router) {
  publishers.add_routes(edit router)
  accounts.add_routes(edit router)
  buyers.add_routes(edit router)
  invoices.add_routes(edit router)
  ledger.add_routes(edit router)
  payments.add_routes(edit router)
  disputes.add_routes(edit router)
  credits.add_routes(edit router)
  corrections.add_routes(edit router)
  statements.add_routes(edit router)
  earnings.add_routes(edit router)
  reports.add_routes(edit router)
  router.health("/healthz", () => true)
}

// HOSTS lists the names that the server answers to, and DATABASE_URL names the database.
pub fn main() {
  system.private_file_modes()  // so that this machine's other users can't read what it saves
  host = settings.host("HOST") else "127.0.0.1"
  port = settings.port("PORT") else 8080
  admin_token = Keys.get("ADMIN_TOKEN") else fail config.invalid("ADMIN_TOKEN", "it isn't set")
  if not keys.has_min_size(admin_token, 16) {
    fail config.invalid("ADMIN_TOKEN", "it's under 16 bytes, so it could be guessed")
  }

  http_config = http.Config { max_body: 65_536, staff_role: Int(Role.finance) }

  // Check the settings first, since a migration can't be undone.
  http_config.validate(host)

  // Changes of money take turns, by the lock that an access.Bookkeeper holds.
  var opened = db.open_from_settings(db.all_read_committed())
  opened.migrate<database.Migrations>()

  with slots.Slots = slots.SlotTable.new() {  // All cores share one queue for the books.
    cores.each(config.core_count(port), _ => {
      with Db = opened {
        http.serve(
          host,
          port,
          http_config,
          request => access.sign_in(request, admin_token),
          http.json_errors,
          add_routes,
        )
      }
    })
  }
}
