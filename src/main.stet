// An aging agency's service, which matches providers' claims for household help to service orders.
// NOTES.md lists the rules that must always hold.

import cores
import keys
import settings
import tzdata
import server/config
import server/db { Db, Tx }
import server/http
import server/slots
import ./access { Login, Role }
import ./admission
import ./agency_zone
import ./database
import ./follow_ups
import ./takeovers
import ./missed_visits
import ./ledger
import ./claims
import ./batches
import ./corrections
import ./pauses
import ./alerts
import ./orders
import ./residents
import ./workers
import ./contracts
import ./accounts
import ./providers

// A change may wait its turn behind other providers' batches, and then settle a great many claims.
// A report reads every order.
const longest_wait = 10m
const heavy = http.Options { time_limit: longest_wait, cpu: 60s, max_body: 65_536 }
const light = http.Options { time_limit: 30s, max_body: 65_536 }

fn add_routes(edit router: http.Router<Login>) {
  router.with(light, group => {
    claims.add_routes(edit group)
    ledger.add_routes(edit group)
  })

  router.with(heavy, group => {
    accounts.add_routes(edit group)
    providers.add_routes(edit group)
    contracts.add_routes(edit group)
    workers.add_routes(edit group)
    residents.add_routes(edit group)
    orders.add_routes(edit group)
    pauses.add_routes(edit group)
    alerts.add_routes(edit group)
    batches.add_routes(edit group)
    corrections.add_routes(edit group)
    missed_visits.add_routes(edit group)
    takeovers.add_routes(edit group)
    follow_ups.add_routes(edit group)
  })

  router.health("/healthz", () => true)
}

// HOSTS lists the names that the server answers to, and DATABASE_URL names the database.
pub fn main() {
  host = settings.host("HOST") else "127.0.0.1"
  port = settings.port("PORT") else 8080
  admin_token = Keys.get("ADMIN_TOKEN") else fail config.invalid("ADMIN_TOKEN", "it isn't set")
  if not keys.has_min_size(admin_token, 16) {
    fail config.invalid("ADMIN_TOKEN", "it's under 16 bytes, so it could be guessed")
  }

  zone_name = Env.get("TIME_ZONE") else fail config.invalid("TIME_ZONE", "it isn't set")
  region = tzdata.load(zone_name)
    else fail config.invalid("TIME_ZONE", "it isn't a name such as America/Chicago")

  // `admission` runs under these limits and not a route's, so they're the largest that any has.
  http_config = http.Config {
    max_body: batches.max_body,
    time_limit: longest_wait,
    staff_role: Int(Role.coordinator),
  }

  // Check the settings first, since a migration can't be undone.
  http_config.validate(host)

  // Writers take turns (see `access.Turn`), and at this level each sees what the last one saved.
  // Serializable transactions would make large batches run again and again at the end of a month.
  var opened = db.open_from_settings(db.all_read_committed())

  // A large batch computes between its statements. But this is also how long a connection that has
  // gone silent can keep every other writer waiting.
  opened.idle_transaction_timeout = 10s
  opened.migrate<database.Migrations>()
  with Db = opened { agency_zone.check_at_startup(zone_name) }

  with slots.Slots = slots.SlotTable.new() {
    cores.each(config.core_count(port), _ => {
      with Db = opened, settings.Given = settings.give(copy region) {
        http.serve(
          host,
          port,
          http_config,
          request => access.sign_in(request, admin_token),
          http.json_errors,
          add_routes,
          order: admission.FewWriters { longest_wait },
        )
      }
    })
  }
}
