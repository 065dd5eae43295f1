// Who can see or change what.
import keys { KeyChecks }
import server/access_test { Customer }
import server/scenarios { Reply, anonymous }
import server/test_db
import server/two_worlds
import ../main { with_server }
import ../rates { Money }
import ./helpers {
  Account, accept, add_account, add_publisher, analyst, anns_sale, conflict, decide, decision,
  decline, exchanged, fields, item,
}

with scenarios
with Keys, KeyChecks = helpers.fake_keys()

// The access test can't recognize a leak of numbers alone.
test "a publisher's figures are hidden from other publishers and from the shop" {
  with_server(() => {
    (ann, shop) = anns_sale("2026-10", 5, 200)
    bo = add_publisher("bo")
    _ = ann.close("2026-11")
    for path in ["balance", "statements", "statements/2026-11", "statements/2026-11/entries"] {
      expect bo.client.get(ann.path(path)).status() == 404
      expect shop.client.get(ann.path(path)).status() == 404
    }

    expect bo.close_for_entries("2026-11") == ""
    expect fields(bo.get("balance"), ["stated", "recalculated", "accrued"]) == "0.00 0.00 0.00"
  })
}

// ## With and without a secret

// Each of these runs its scene with and without a secret, and compares all that outsiders are sent.

// Gives a publisher an order, a statement and a query, so that each of their routes has a reply.
fn do_business(publisher: Account, shop: Account, order: Str, price: Money) -> Reply {
  shop.sell(order, publisher.id, "2026-10", 5, price)
  _ = publisher.close("2026-11")
  _ = shop.refund(order, "2026-12-05", 1)
  _ = publisher.close("2026-12")
  publisher.ask("missing")
}

test "nothing that a publisher is sent depends on another's business" {
  set_time_limit(5m)
  two_worlds.run(with_server, worlds => {
    (ann, bo, shop) = (add_publisher("ann"), add_publisher("bo"), add_account("shop", "shop"))
    _ = worlds.secretly(owner: ann.client, outsiders: [bo.client, anonymous()], () => {
      _ = ann.set_terms("2026-10", `[{"from":0,"rate":0.2}]`)
      do_business(ann, shop, "ann-1", 200)
    })

    _ = do_business(bo, shop, "bo-1", 100)
    worlds.also_get([bo.path("queries?limit=1"), bo.path("orders?month=2026-10&limit=1")])
  })
}

test "a query doesn't tell a publisher whether an order exists, or whose it is" {
  set_time_limit(5m)
  is_referred = each(true, false)
  two_worlds.run(with_server, worlds => {
    (ann, bo, shop) = (add_publisher("ann"), add_publisher("bo"), add_account("shop", "shop"))
    _ = worlds.secretly(owner: shop.client, outsiders: [bo.client], () => {
      shop.order("wanted", if is_referred { some(ann.id) } else { none }, "2026-10-05", 1, 100)
    })

    query = bo.ask("wanted").int_at("id")
    expect conflict(bo.ask("wanted")) == "already_asked"
    expect analyst().post("/queries/{query}/reject", `{}`).status() == 200
    expect bo.ask("wanted").status() == 201
  })
}

test "a publisher can't tell who an order went to, or what became of it" {
  set_time_limit(5m)
  two_worlds.run(with_server, worlds => {
    (ann, shop) = anns_sale("2026-10", 5, 200)
    (bo, cy) = (add_publisher("bo"), add_publisher("cy"))
    _ = ann.close("2026-11")
    _ = worlds.secretly_either(
      owner: analyst(),
      outsiders: [ann.client],
      () => bo.credit("1", "to bo"),
      () => {
        _ = cy.credit("1", "to cy")
        _ = shop.refund("1", "2026-12-05", 1)
        _ = cy.close("2026-11")
        decline("1", "fraud")
      },
    )

    expect ann.close_for_totals(["2026-12"]) == "-100.00"

    // With a second decision, her list has a `next`.
    _ = shop.order("2", ann.id, "2026-10-05", 1, 100)
    _ = decline("2", "d1")
    worlds.also_get([ann.path("decisions?limit=1"), ann.path("statements/2026-12/entries")])
  })
}

test "the shop can't tell what a publisher is paid" {
  set_time_limit(5m)
  two_worlds.run(with_server, worlds => {
    (ann, shop) = anns_sale("2026-10", 5, 200)
    _ = worlds.secretly(owner: ann.client, outsiders: [shop.client], () => {
      _ = ann.set_terms("2026-10", `[{"from":0,"rate":0.2}]`)
      ann.close("2026-11")
    })

    expect shop.refund("1", "2026-12-05", 1).status() == 201
    expect shop.exchange("1", "2026-12-06", 1, "a", "b", 100).status() == 201
    expect shop.cancel("1", "2026-12-07", 1, "b").status() == 201
  })
}

// ## Every route

fn set_up_publisher(name: Str) -> Customer {
  publisher = add_publisher(name)
  shop = add_account("shop for {name}", "shop")
  for order in ["{name}-1", "{name}-2"] {
    _ = shop.order(order, publisher.id, "2026-10-05", 2, 100)
    _ = shop.ship(order, "2026-10-06", 1)
    _ = publisher.ask("missing-{order}")
  }

  // The access test copies these, to try each field.
  _ = shop.order("{name}-3", publisher.id, "2026-10-05", 20, 100)
  _ = shop.ship("{name}-3", "2026-10-06", 10)
  _ = shop.report("{name}-3", "cancellations", "c", "2026-10-07", "{item("a", 1)},{item("a", 1)}")
  shipped = item("a", 1, shipment: "2026-10-06")
  _ = shop.report("{name}-3", "returns", "r", "2026-10-07", "{shipped},{shipped}")
  swapped = exchanged(1, "a", "b", 100, shipment: "2026-10-06")
  _ = shop.report("{name}-3", "exchanges", "x", "2026-10-07", swapped)
  _ = analyst().get("/reports/cost?from=2026-10&to=2026-12")
  for order in ["{name}-4", "{name}-5"] { _ = shop.order(order, none, "2026-10-05", 1, 100) }
  _ = accept(publisher.ask("{name}-4").int_at("id"))
  _ = publisher.ask("{name}-5")

  _ = publisher.set_terms("2027-01", `[{"from":0,"rate":0.07}]`)
  for month in ["2026-11", "2026-12"] { _ = publisher.close(month) }
  for order in ["{name}-2", "{name}-3"] {
    _ = decide(order, decision("d1", "decline", none, "{order} was a fraud."))
  }

  _ = decide("{name}-2", decision("d2", "credit", publisher.id, "{name} referred it."))
  for path in ["orders/{name}-1", "statements/2026-11", "statements/2026-11/entries"] {
    _ = publisher.get(path)
  }

  Customer {
    people: [publisher.client],
    staff: [analyst()],

    // A publisher can't change anything that their pay depends on.
    never_changes: [
      ([publisher.client], "select * from terms"),
      ([publisher.client], "select * from orders"),
      ([publisher.client], "select * from unit"),
      ([publisher.client], "select * from lost_unit"),
      ([publisher.client], "select * from decision"),
      ([publisher.client], "select * from statement"),
      ([publisher.client], "select * from query where status <> 'open'"),
    ],
    staff_only: [
      "/accounts/*",
      "/orders/*",
      "/queries/*",
      "/reports/*",
      "PUT /publishers/:publisher/terms/:month",
      "POST /publishers/:publisher/statements",
    ],
  }
}

// This finds each route by itself, and fails if one publisher can see or change another's data.
test "each route keeps publishers apart" {
  set_time_limit(5m)
  access_test.run(with_server, set_up_publisher, read_rows: test_db.rows)
}
