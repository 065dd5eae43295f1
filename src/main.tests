// These tests run the real server beside an empty database, on a simulated network and clock. The
// clock starts on 2027-03-01, just after 09:00.
import sql
import tasks
import server/access_test { Customer }
import server/db { Schema }
import server/scenarios { Reply, TestClient, anonymous, becomes_true, set_peer }
import server/test_db
import server/two_worlds
import ./tests/helpers {
  accept, add_account, add_publisher, analyst, anns_sale, conflict, decide, decision, decline,
  exchanged, expect_refused, fields, item, tamper, ten_percent, three_orders, three_paid_orders,
  units_of,
}
import ./tests/races
import ./rates { Money }
import ./tests/season

with scenarios
with Keys, KeyChecks = helpers.fake_keys()

pub fn with_server(scene: fn()) { test_db.run(main, database.Migrations.steps, scene) }

// An early build had just this many migrations, the last of which is create_query.
const oldest_step_count = 15

// Starts the server on a database in which that build has saved `rows`.
pub fn after_upgrade(rows: sql.Sql, scene: fn()) {
  test_db.run(main, database.Migrations.steps[..oldest_step_count], inserts: [rows], scene)
}

// ## Taking turns

test "a publisher's slow reads of their balance don't hold up the shop or another publisher" {
  count = each(20, 100)
  with_server(() => {
    (ann, shop) = anns_sale("2026-10", 5, 200)
    bo = add_publisher("bo")
    _ = ann.close("2026-11")
    races.during_flood(
      count,
      "lock table statement",
      request: () => { expect ann.get("balance").status() == 200 },
      others: () => {
        expect shop.order("2", bo.id, "2027-01-05", 1, 1).status() == 201
        expect bo.get("orders/2").status() == 200
      },
    )

    expect tasks.map_index(20, _ => bo.get("balance").status()).all(status => status == 200)
  })
}

test "no flood of a publisher's requests holds up anyone else, whatever its route" {
  set_time_limit(2m)
  (method, path, status) = each(
    ("GET", "terms", 200),
    ("GET", "orders", 200),
    ("GET", "orders/1", 200),
    ("GET", "orders/missing", 404),
    ("GET", "decisions", 200),
    ("GET", "statements", 200),
    ("GET", "statements/2026-11", 200),
    ("GET", "statements/2026-11/entries", 200),
    ("GET", "balance", 200),
    ("GET", "queries", 200),
    ("POST", "queries", 409),
  )

  with_server(() => {
    (ann, shop) = anns_sale("2026-10", 5, 200)
    bo = add_publisher("bo")
    _ = ann.close("2026-11")
    races.during_flood(
      60,
      "lock table terms, orders, decision, statement, query",
      request: () => {
        reply = if method == "GET" { ann.get(path) } else { ann.ask("1") }
        expect reply.status() == status
      },

      // Each of these needs a transaction, but no table other than the accounts.
      others: () => {
        expect analyst().post("/accounts", `{"name":"cy","role":"shop"}`).status() == 201
        expect shop.get("terms").status() == 404
        expect bo.get("orders?month=never").status() == 400
      },
    )
  })
}

test "a publisher's request that waits too long for its turn is refused, and changes nothing" {
  with_server(() => {
    ann = add_publisher("ann")
    set_peer("sql", :slow(200ms))
    replies = tasks.map_index(40, n => ann.ask("{n}"))
    set_peer("sql", :ok)

    refused = replies.filter(reply => reply.status() != 201)
    expect 0 < refused.size < 40
    expect refused.all(
      reply => reply.status() == 429 and reply.text_at("code") == "too_many_requests"
    )
    expect ann.get("queries").int_at("items.size") == 40 - refused.size
  })
}

test "the shop's and an analyst's requests don't take turns" {
  role = each("shop", "analyst")
  with_server(() => {
    (ann, _) = anns_sale("2026-10", 5, 200)
    client = add_account("cy", role).client
    path = if role == "shop" { "/orders/1" } else { ann.path("orders/1") }
    races.during_flood(
      8,
      "lock table line",
      request: () => { expect client.get(path).status() == 200 },
      others: () => { expect client.get("{path}-missing").status() == 404 },
    )
  })
}

// ## The rules as a whole

test "over a random season, statements and reports agree with a plain model" {
  set_time_limit(5m)
  seed = each(0..12)
  with_server(() => season.play(u64(seed)))
}

test "every true report is taken, in whatever order the reports arrive" {
  set_time_limit(5m)
  seed = each(0..6)
  with_server(() => season.play_stories(u64(seed), season.true_story))
}

test "every true report is taken, even if replacements share reports with other units" {
  set_time_limit(5m)
  seed = each(0..6)
  with_server(() => season.play_stories(u64(seed), season.tangled_story))
}

test "nothing is payable while the reports show that it's waiting, in whatever order they arrive" {
  set_time_limit(5m)
  seed = each(0..6)
  with_server(() => season.play_doubtful_stories(u64(seed)))
}

test "when reports arrive between closes, recoveries have the causes that a plain model gives" {
  set_time_limit(5m)
  seed = each(0..6)
  with_server(() => season.play_late_stories(u64(seed)))
}

test "a return and a missing order that race with a close are each counted once" {
  set_time_limit(5m)
  with_server(() => {
    (ann, shop) = anns_sale("2026-10", 5, 200)
    shop.sell("2", none, "2026-10", 1, 100)
    query = ann.ask("2").int_at("id")
    statuses = simulate(only: [], () => tasks.map_index(3, i => match i {
      0 => ann.close("2026-11").status()
      1 => shop.refund("1", "2026-11-20", 1).status()
      else => accept(query).status()
    }))

    expect statuses == [201, 201, 200]
    expect ann.close("2026-12").status() == 201
    expect fields(ann.get("balance"), ["stated", "correction"]) == "45.00 0.00"
  })
}

test "a balance that's read during a close or a return is from before it or after it" {
  set_time_limit(2m)
  with_server(() => if each(true, false) {
    expect races.balance_with_close() == ["0.00 0.00 0.00 100.00", "100.00 100.00 0.00 0.00"]
  } else {
    expect races.balance_with_return() == ["100.00 100.00 0.00 0.00", "100.00 40.00 -60.00 0.00"]
  })
}

test "a cost report that's read during a close or a return is from before it or after it" {
  set_time_limit(2m)
  with_server(() => if each(true, false) {
    expect races.report_with_close() == ["0.00 100.00 100.00"]
  } else {
    expect races.report_with_return() == ["0.00 100.00 100.00", "200.00 40.00 40.00"]
  })
}

test "terms that race with a close are either used by it or refused" {
  set_time_limit(2m)
  with_server(() => {
    expect races.terms_with_close() == ["200 200.00 0.00", "409 100.00 0.00"]
  })
}

test "a return or a missing order that races with a close is on that statement or the next" {
  set_time_limit(2m)
  with_server(() => if each(true, false) {
    expect races.return_with_close() == ["40.00 0.00 0.00", "100.00 -60.00 -60.00"]
  } else {
    expect races.accept_with_close() == ["110.00 0.00 0.00", "100.00 10.00 10.00"]
  })
}

test "two closes at once pay for a unit once" {
  set_time_limit(2m)
  with_server(() => if each(true, false) {
    expect races.close_with_close("2026-11") == [`"month_closed" 100.00`, `100.00 "month_closed"`]
  } else {
    expect races.close_with_close("2026-12") == [`"month_closed" 100.00`, "100.00 0.00"]
  })
}

test "a return that races with its own repeat counts once" {
  set_time_limit(2m)
  with_server(() => {
    expect races.return_with_its_repeat() == ["200 201 200.00", "201 200 200.00"]
  })
}

test "a query that's sent again while it's being accepted is refused" {
  set_time_limit(2m)
  with_server(() => {
    expect races.accept_with_same_query() == ["already_asked", "already_credited"]
  })
}

test "a move that races with either publisher's close is on that statement or the next" {
  set_time_limit(2m)
  with_server(() => if each(true, false) {
    expect races.move_with_close(is_losers_close: true)
      == ["0.00 0.00 0.00 100.00", "100.00 -100.00 -100.00 100.00"]
  } else {
    expect races.move_with_close(is_losers_close: false)
      == ["100.00 0.00 0.00 0.00", "0.00 100.00 0.00 100.00"]
  })
}

test "a move that races with a return or with another move comes wholly before it or after it" {
  set_time_limit(2m)
  with_server(() => if each(true, false) {
    expect races.move_with_return() == ["false -100.00 40.00", "true -100.00 40.00"]
  } else {
    expect races.move_with_opposite_move()
      == ["credited removed 100.00 100.00", "removed credited 100.00 100.00"]
  })
}

test "a decision that races with its repeat or with an accepted query counts once" {
  set_time_limit(2m)
  with_server(() => if each(true, false) {
    expect races.decline_with_its_repeat() == ["200 201 declined", "201 200 declined"]
  } else {
    expect races.credit_with_accept() == ["200 [removed]", "409 []"]
  })
}

test "a publisher's queries don't wait for their close, and so can't hold up anyone else" {
  with_server(() => {
    (ann, _) = anns_sale("2026-10", 5, 200)
    bo = add_publisher("bo")
    races.during_long_close(ann, () => {
      expect tasks.map_index(20, n => ann.ask("missing-{n}").status()).all(status => status == 201)
      expect bo.get("balance").status() == 200
    })
  })
}

test "a close that's interrupted is saved whole or not at all" {
  set_time_limit(5m)
  with_server(() => {
    (ann, _) = anns_sale("2026-10", 5, 200)
    _ = simulate(() => ann.close("2026-11"))
    expect becomes_true(5m, () => ann.close("2026-11").end is :status(409))
    expect ann.entries("2026-11") == "2026-10 release 100.00"
    expect ann.close_for_entries("2026-12") == ""
  })
}

test "a move that's interrupted is saved whole or not at all" {
  set_time_limit(5m)
  with_server(() => {
    (ann, bo, _) = three_paid_orders()
    _ = simulate(() => bo.credit("2", "d1"))
    expect becomes_true(5m, () => bo.credit("2", "d1").end is :status(200))
    expect ann.effects() == "removed"
    expect ann.close_for_totals(["2026-03"]) == "-60.00"
      and bo.close_for_totals(["2026-03"]) == "32.00"
  })
}

// The access test can't recognize a leak of numbers alone.
test "a publisher's figures are hidden from other publishers and from the shop" {
  with_server(() => {
    (ann, shop) = anns_sale("2026-10", 5, 200)
    bo = add_publisher("bo")
    _ = ann.close("2026-11")
    for path in ["balance", "statements", "statements/2026-11", "statements/2026-11/entries"] {
      expect bo.client.get(ann.path(path)).status() == 404
      expect shop.client.get(ann.path(path)).status() == 404
    }

    expect bo.close_for_entries("2026-11") == ""
    expect fields(bo.get("balance"), ["stated", "recalculated", "accrued"]) == "0.00 0.00 0.00"
  })
}

// Each of these runs its scene with and without a secret, and compares all that outsiders are sent.

// Gives a publisher an order, a statement and a query, so that each of their routes has a reply.
fn do_business(
  publisher: helpers.Account,
  shop: helpers.Account,
  order: Str,
  price: Money,
) -> Reply {
  shop.sell(order, publisher.id, "2026-10", 5, price)
  _ = publisher.close("2026-11")
  _ = shop.refund(order, "2026-12-05", 1)
  _ = publisher.close("2026-12")
  publisher.ask("missing")
}

test "nothing that a publisher is sent depends on another's business" {
  set_time_limit(5m)
  two_worlds.run(with_server, worlds => {
    (ann, bo, shop) = (add_publisher("ann"), add_publisher("bo"), add_account("shop", "shop"))
    _ = worlds.secretly(owner: ann.client, outsiders: [bo.client, anonymous()], () => {
      _ = ann.set_terms("2026-10", `[{"from":0,"rate":0.2}]`)
      do_business(ann, shop, "ann-1", 200)
    })

    _ = do_business(bo, shop, "bo-1", 100)
    worlds.also_get([bo.path("queries?limit=1"), bo.path("orders?month=2026-10&limit=1")])
  })
}

test "a query doesn't tell a publisher whether an order exists, or whose it is" {
  set_time_limit(5m)
  is_referred = each(true, false)
  two_worlds.run(with_server, worlds => {
    (ann, bo, shop) = (add_publisher("ann"), add_publisher("bo"), add_account("shop", "shop"))
    _ = worlds.secretly(owner: shop.client, outsiders: [bo.client], () => {
      shop.order("wanted", if is_referred { some(ann.id) } else { none }, "2026-10-05", 1, 100)
    })

    query = bo.ask("wanted").int_at("id")
    expect conflict(bo.ask("wanted")) == "already_asked"
    expect analyst().post("/queries/{query}/reject", `{}`).status() == 200
    expect bo.ask("wanted").status() == 201
  })
}

test "a publisher can't tell who an order went to, or what became of it" {
  set_time_limit(5m)
  two_worlds.run(with_server, worlds => {
    (ann, shop) = anns_sale("2026-10", 5, 200)
    (bo, cy) = (add_publisher("bo"), add_publisher("cy"))
    _ = ann.close("2026-11")
    _ = worlds.secretly_either(
      owner: analyst(),
      outsiders: [ann.client],
      () => bo.credit("1", "to bo"),
      () => {
        _ = cy.credit("1", "to cy")
        _ = shop.refund("1", "2026-12-05", 1)
        _ = cy.close("2026-11")
        decline("1", "fraud")
      },
    )

    expect ann.close_for_totals(["2026-12"]) == "-100.00"

    // With a second decision, her list has a `next`.
    _ = shop.order("2", ann.id, "2026-10-05", 1, 100)
    _ = decline("2", "d1")
    worlds.also_get([ann.path("decisions?limit=1"), ann.path("statements/2026-12/entries")])
  })
}

test "the shop can't tell what a publisher is paid" {
  set_time_limit(5m)
  two_worlds.run(with_server, worlds => {
    (ann, shop) = anns_sale("2026-10", 5, 200)
    _ = worlds.secretly(owner: ann.client, outsiders: [shop.client], () => {
      _ = ann.set_terms("2026-10", `[{"from":0,"rate":0.2}]`)
      ann.close("2026-11")
    })

    expect shop.refund("1", "2026-12-05", 1).status() == 201
    expect shop.exchange("1", "2026-12-06", 1, "a", "b", 100).status() == 201
    expect shop.cancel("1", "2026-12-07", 1, "b").status() == 201
  })
}

fn set_up_publisher(name: Str) -> Customer {
  publisher = add_publisher(name)
  shop = add_account("shop for {name}", "shop")
  for order in ["{name}-1", "{name}-2"] {
    _ = shop.order(order, publisher.id, "2026-10-05", 2, 100)
    _ = shop.ship(order, "2026-10-06", 1)
    _ = publisher.ask("missing-{order}")
  }

  // The access test copies these, to try each field.
  _ = shop.order("{name}-3", publisher.id, "2026-10-05", 20, 100)
  _ = shop.ship("{name}-3", "2026-10-06", 10)
  _ = shop.report("{name}-3", "cancellations", "c", "2026-10-07", "{item("a", 1)},{item("a", 1)}")
  shipped = item("a", 1, shipment: "2026-10-06")
  _ = shop.report("{name}-3", "returns", "r", "2026-10-07", "{shipped},{shipped}")
  swapped = exchanged(1, "a", "b", 100, shipment: "2026-10-06")
  _ = shop.report("{name}-3", "exchanges", "x", "2026-10-07", swapped)
  _ = analyst().get("/reports/cost?from=2026-10&to=2026-12")
  for order in ["{name}-4", "{name}-5"] { _ = shop.order(order, none, "2026-10-05", 1, 100) }
  _ = accept(publisher.ask("{name}-4").int_at("id"))
  _ = publisher.ask("{name}-5")

  _ = publisher.set_terms("2027-01", `[{"from":0,"rate":0.07}]`)
  for month in ["2026-11", "2026-12"] { _ = publisher.close(month) }
  for order in ["{name}-2", "{name}-3"] {
    _ = decide(order, decision("d1", "decline", none, "{order} was a fraud."))
  }

  _ = decide("{name}-2", decision("d2", "credit", publisher.id, "{name} referred it."))
  for path in ["orders/{name}-1", "statements/2026-11", "statements/2026-11/entries"] {
    _ = publisher.get(path)
  }

  Customer {
    people: [publisher.client],
    staff: [analyst()],

    // A publisher can't change anything that their pay depends on.
    never_changes: [
      ([publisher.client], "select * from terms"),
      ([publisher.client], "select * from orders"),
      ([publisher.client], "select * from unit"),
      ([publisher.client], "select * from lost_unit"),
      ([publisher.client], "select * from decision"),
      ([publisher.client], "select * from statement"),
      ([publisher.client], "select * from query where status <> 'open'"),
    ],
    staff_only: [
      "/accounts/*",
      "/orders/*",
      "/queries/*",
      "/reports/*",
      "PUT /publishers/:publisher/terms/:month",
      "POST /publishers/:publisher/statements",
    ],
  }
}

// This finds each route by itself, and fails if one publisher can see or change another's data.
test "each route keeps publishers apart" {
  set_time_limit(5m)
  access_test.run(with_server, set_up_publisher, read_rows: test_db.rows)
}
