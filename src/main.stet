// A service that tells payers of each direct debit before it's collected. Any number of copies can
// share the database. NOTES.md has the rules that must always hold.

import keys
import net
import settings
import system
import time { Date }
import server/config
import server/db { Db }
import server/http
import ./access
import ./bank { Bank, SimulatedBank }
import ./collection_routes
import ./database
import ./holidays
import ./mailing
import ./mailroom { Mailroom }
import ./mandate_routes
import ./schedule_routes
import ./scheduling
import ./store
import ./submitting

// So the rules that are proved in store/rules.stet cover every change to a plan.
claim never uses Db.write except [
  store.update,
  store.update_due,
  store.record_delivery,
  store.end_submission,
  store.add_mandate,
  holidays.carry_over,
  SimulatedBank.submit,
]

// So the claims on these steps cover every call to the relay or the bank, and every answer that's
// saved.
claim never uses Mailroom.send except [mailing.send]
claim never uses store.record_delivery except [mailing.save]
claim never uses Bank except [submitting.call_bank]
claim never uses store.end_submission except [submitting.save]

fn add_routes(edit router: http.Router<Text>) {
  mandate_routes.add_routes(edit router)
  collection_routes.add_routes(edit router)
  schedule_routes.add_routes(edit router)
  bank.add_routes(edit router)
  router.background(holidays.apply)
  router.background(scheduling.run)
  router.background(mailing.run)
  router.background(submitting.run)
  router.health("/healthz", () => true)
}

const http_config = http.Config { max_body: 65_536 }

pub type Setup { host: net.Host, port: net.Port, token: keys.Key, listed_holidays: List<Date> }

pub fn read_setup() -> Setup {
  host = settings.host("HOST") else "127.0.0.1"
  port = settings.port("PORT") else 8080
  http_config.validate(host)
  token = Keys.get("API_TOKEN") else fail config.invalid("API_TOKEN", "it isn't set")
  if not keys.has_min_size(token, 16) {
    fail config.invalid("API_TOKEN", "it's under 16 bytes, so it could be guessed")
  }

  Setup { host, port, token, listed_holidays: holidays.from_settings() }
}

pub fn open_database() -> db.Database {
  // Every change to a plan takes its lock first, so it sees all of the earlier ones.
  var opened = db.open_from_settings(db.all_read_committed())
  opened.migrate<database.Migrations>()
  opened
}

// Serves the routes and runs the jobs, with the caller's database, bank and mailroom.
pub fn serve(setup: Setup) {
  with settings.Given = settings.give(holidays.carry_over(setup.listed_holidays)) {
    http.serve(
      setup.host,
      setup.port,
      http_config,
      request => access.sign_in(request, setup.token),
      http.json_errors,
      add_routes,
    )
  }
}

fn main() {
  system.private_file_modes()

  // Check the settings first, since a migration can't be undone.
  setup = read_setup()
  by_email = mailroom.from_settings()
  with Db = open_database(), Bank = SimulatedBank {}, Mailroom = by_email { serve(setup) }
}
