// A service that tells payers of each direct debit before it's collected. Any number of copies can
// share the database. NOTES.md has the rules that must always hold.

import cores
import keys
import settings
import system
import server/config
import server/db { Db }
import server/http
import ./access
import ./bank { Bank, SimulatedBank }
import ./calendar
import ./collection_routes
import ./database
import ./mailing
import ./mandate_routes
import ./submitting

fn add_routes(edit router: http.Router<Text>) {
  mandate_routes.add_routes(edit router)
  collection_routes.add_routes(edit router)
  bank.add_routes(edit router)
  router.background(submitting.run)
  router.health("/healthz", () => true)
}

fn main() {
  system.private_file_modes()
  host = settings.host("HOST") else "127.0.0.1"
  port = settings.port("PORT") else 8080
  token = Keys.get("API_TOKEN") else fail config.invalid("API_TOKEN", "it isn't set")
  if not keys.has_min_size(token, 16) {
    fail config.invalid("API_TOKEN", "it's under 16 bytes, so it could be guessed")
  }

  business_days = calendar.from_settings()
  sender = mailing.sender_from_settings()

  // Check the settings first, since a migration can't be undone.
  http_config = http.Config { max_body: 65_536 }
  http_config.validate(host)

  // Every change to a plan takes its lock first, so it sees all of the earlier ones.
  var opened = db.open_from_settings(db.all_read_committed())
  opened.migrate<database.Migrations>()

  cores.each(config.core_count(port), _ => {
    relay = mailing.relay_from_settings()
    with Db = opened, settings.Given = settings.give(business_days), Bank = SimulatedBank {} {
      http.serve(
        host,
        port,
        http_config,
        request => access.sign_in(request, token),
        http.json_errors,
        router => {
          add_routes(edit router)
          router.background(() => mailing.run(relay, sender))
        },
      )
    }
  })
}
