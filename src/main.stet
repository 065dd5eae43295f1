// An API on Postgres that works out affiliates' commission, and issues their statements. Any number
// of copies can share the database. NOTES.md has the rules that must always hold.
//
// - The routes are in the modules that `add_routes` names, and turns runs before any of them.
// - The rules are pure functions, in rates, units, settlement and costs. rematch and early have
//   those for a report that doesn't fit an order's units as they stand.
// - history, handover, earnings, causes and audit have SQL that the routes call on.
// - access says who may reach which rows, and database has the tables.
// - inputs and report_bodies describe what callers send, and refusals what a failure sends back.

import cores
import keys
import settings
import system
import server/config
import server/db { Db, Tx }
import server/http
import server/slots
import ./access { Role }
import ./accounts
import ./database
import ./decisions
import ./refusals
import ./reports
import ./queries
import ./balance
import ./statements
import ./closing
import ./events
import ./orders
import ./terms
import ./turns

// A route loads and saves an order's units only after it has locked that order and its publisher,
// in the same transaction.
claim before orders.load_units(_, _, order_id) inside db.change {
  any orders.lock(_, _, _) returned order { order.id == order_id }
}

claim before orders.save_units(_, _, order_id, _) inside db.change {
  any orders.lock(_, _, _) returned order { order.id == order_id }
}

fn add_routes(edit router: http.Router<access.Identity>) {
  // Whatever a route adds has a key of its own, such as the shop's number for it, which recognizes
  // a repeat however late it comes.
  router.ignore_idempotency_keys()

  accounts.add_routes(edit router)
  terms.add_routes(edit router)
  orders.add_routes(edit router)
  events.add_routes(edit router)
  decisions.add_routes(edit router)
  closing.add_routes(edit router)
  statements.add_routes(edit router)
  balance.add_routes(edit router)
  queries.add_routes(edit router)
  reports.add_routes(edit router)
  router.health("/healthz", () => true)
}

// HOSTS lists the names that the server answers to, and DATABASE_URL names the database.
fn main() {
  system.private_file_modes()  // so that this machine's other users can't read what it saves
  host = settings.host("HOST") else "127.0.0.1"
  port = settings.port("PORT") else 8080
  admin_token = Keys.get("ADMIN_TOKEN") else fail config.invalid("ADMIN_TOKEN", "it isn't set")
  if not keys.has_min_size(admin_token, 16) {
    fail config.invalid("ADMIN_TOKEN", "it's under 16 bytes, so it could be guessed")
  }

  http_config = http.Config { max_body: 65_536, staff_role: Int(Role.analyst) }

  // Check the settings first, since a migration can't be undone.
  http_config.validate(host)

  // Writes take turns by locks. If they were serializable, a busy publisher's shipments could keep
  // restarting the long transaction that closes their month.
  var opened = db.open_from_settings(db.all_read_committed())
  opened.migrate<database.Migrations>()

  // Up to four cores serve requests. They share what's created above, and the database's
  // connections. Each has its own copy of anything that's created inside this call
  // (`stet doc SERVICE.cores`).
  with slots.Slots = slots.SlotTable.new() {
    cores.each(config.core_count(port), _ => {
      with Db = opened {
        http.serve(
          host,
          port,
          http_config,
          request => access.sign_in(request, admin_token),
          refusals.respond,
          add_routes,
          order: turns.PublishersTakeTurns {},
        )
      }
    })
  }
}
