// These tests run the real server beside an empty database, on a simulated network and clock. The
// clock starts on 2027-03-01, just after 09:00.
import sql
import tasks
import server/access_test { Customer }
import server/db { Schema }
import server/scenarios { Reply, TestClient, anonymous, becomes_true, set_peer }
import server/test_db
import server/two_worlds
import ./tests/helpers {
  accept, add_account, add_publisher, analyst, anns_sale, conflict, decide, decision, decline,
  exchanged, expect_refused, fields, item, tamper, ten_percent, three_orders, three_paid_orders,
  units_of,
}
import ./tests/races
import ./rates { Money }
import ./tests/season

with scenarios
with Keys, KeyChecks = helpers.fake_keys()

pub fn with_server(scene: fn()) { test_db.run(main, database.Migrations.steps, scene) }

// An early build had just this many migrations, the last of which is create_query.
const oldest_step_count = 15

// Starts the server on a database in which that build has saved `rows`.
pub fn after_upgrade(rows: sql.Sql, scene: fn()) {
  test_db.run(main, database.Migrations.steps[..oldest_step_count], inserts: [rows], scene)
}

// ## Taking turns

test "a publisher's slow reads of their balance don't hold up the shop or another publisher" {
  count = each(20, 100)
  with_server(() => {
    (ann, shop) = anns_sale("2026-10", 5, 200)
    bo = add_publisher("bo")
    _ = ann.close("2026-11")
    races.during_flood(
      count,
      "lock table statement",
      request: () => { expect ann.get("balance").status() == 200 },
      others: () => {
        expect shop.order("2", bo.id, "2027-01-05", 1, 1).status() == 201
        expect bo.get("orders/2").status() == 200
      },
    )

    expect tasks.map_index(20, _ => bo.get("balance").status()).all(status => status == 200)
  })
}

test "no flood of a publisher's requests holds up anyone else, whatever its route" {
  set_time_limit(2m)
  (method, path, status) = each(
    ("GET", "terms", 200),
    ("GET", "orders", 200),
    ("GET", "orders/1", 200),
    ("GET", "orders/missing", 404),
    ("GET", "decisions", 200),
    ("GET", "statements", 200),
    ("GET", "statements/2026-11", 200),
    ("GET", "statements/2026-11/entries", 200),
    ("GET", "balance", 200),
    ("GET", "queries", 200),
    ("POST", "queries", 409),
  )

  with_server(() => {
    (ann, shop) = anns_sale("2026-10", 5, 200)
    bo = add_publisher("bo")
    _ = ann.close("2026-11")
    races.during_flood(
      60,
      "lock table terms, orders, decision, statement, query",
      request: () => {
        reply = if method == "GET" { ann.get(path) } else { ann.ask("1") }
        expect reply.status() == status
      },

      // Each of these needs a transaction, but no table other than the accounts.
      others: () => {
        expect analyst().post("/accounts", `{"name":"cy","role":"shop"}`).status() == 201
        expect shop.get("terms").status() == 404
        expect bo.get("orders?month=never").status() == 400
      },
    )
  })
}

test "a publisher's request that waits too long for its turn is refused, and changes nothing" {
  with_server(() => {
    ann = add_publisher("ann")
    set_peer("sql", :slow(200ms))
    replies = tasks.map_index(40, n => ann.ask("{n}"))
    set_peer("sql", :ok)

    refused = replies.filter(reply => reply.status() != 201)
    expect 0 < refused.size < 40
    expect refused.all(
      reply => reply.status() == 429 and reply.text_at("code") == "too_many_requests"
    )
    expect ann.get("queries").int_at("items.size") == 40 - refused.size
  })
}

test "the shop's and an analyst's requests don't take turns" {
  role = each("shop", "analyst")
  with_server(() => {
    (ann, _) = anns_sale("2026-10", 5, 200)
    client = add_account("cy", role).client
    path = if role == "shop" { "/orders/1" } else { ann.path("orders/1") }
    races.during_flood(
      8,
      "lock table line",
      request: () => { expect client.get(path).status() == 200 },
      others: () => { expect client.get("{path}-missing").status() == 404 },
    )
  })
}

// ## Decisions

test "a declined order is recovered, and paid again once it's credited" {
  with_server(() => {
    (ann, _, _) = three_paid_orders()
    declined = decline("2", "d1")
    expect declined.status() == 201 and declined.body == ann.get("orders/2").body
    expect fields(declined, ["publisher_id", "declined"]) == "{ann.id} true"
    expect fields(ann.get("orders"), ["items.0.declined", "items.1.declined"]) == "false true"
    expect ann.get("balance").json_at("correction") == "-60.00"
    expect ann.close_for_entries("2026-03") == "2026-01 recovery -20.00, 2026-01 rate_change -40.00"
    expect fields(ann.get("statements/2026-03"), ["total", "debt_after"]) == "-60.00 60.00"

    closed = ["2026-02", "2026-02/entries", "2026-03", "2026-03/entries"]
    before = closed.map(path => ann.get("statements/{path}").body)
    expect ann.credit("2", "d2").status() == 201
    repeated = decline("2", "d1")
    expect repeated.status() == 200 and repeated.json_at("declined") == "false"
    expect fields(ann.close("2026-04"), ["total", "due", "debt_after"]) == "60.00 0.00 0.00"
    expect closed.map(path => ann.get("statements/{path}").body) == before
    expect ann.effects() == "declined credited"
  })
}

test "a moved order earns on its new publisher's terms, and is hidden from the last" {
  with_server(() => {
    (ann, bo, shop) = three_paid_orders()
    expect bo.credit("2", "d1").status() == 201
    again = shop.order("2", ann.id, "2026-01-05", 2, 100)
    expect again.status() == 200 and again.int_at("publisher_id") == bo.id
    expect bo.close_for_entries("2026-03") == "2026-01 rate_change 16.00, 2026-01 release 16.00"
    expect ann.get("balance").json_at("correction") == "-60.00"
    expect ann.close_for_totals(["2026-03"]) == "-60.00"
    expect ann.get("orders/2").status() == 404
    expect fields(ann.get("orders"), ["items.size", "items.0.id"]) == `1 "1"`
    expect ann.effects() == "removed" and bo.effects() == "credited"
    expect analyst().get("/orders/2/decisions").int_at("items.0.previous_publisher_id") == ann.id

    report = analyst().get("/reports/cost")
    expect fields(report, ["publishers.0.ordered_sales", "publishers.1.ordered_sales"])
      == "800.00 600.00"
    expect fields(report, ["publishers.0.true_cost", "publishers.1.true_cost"]) == "40.00 48.00"
  })
}

test "each publisher gives back just what their own statements counted" {
  with_server(() => {
    (ann, bo, shop) = three_paid_orders()
    _ = bo.credit("2", "d1")
    expect bo.close_for_totals(["2026-03"]) == "32.00"
    expect shop.refund("2", "2026-04-02", 1).status() == 201
    _ = ann.credit("2", "d2")
    expect ann.close_for_entries("2026-03") == "2026-01 recovery -10.00, 2026-01 rate_change -45.00"
    expect ann.get("statements/2026-03/entries").int_at("items.0.quantity") == 1
    expect bo.close_for_entries("2026-04") == "2026-01 recovery -16.00, 2026-01 rate_change -16.00"
    expect bo.get("statements/2026-04/entries").int_at("items.0.quantity") == 2
  })
}

test "decisions that are undone before a close make no entries" {
  with_server(() => {
    (ann, bo, _) = three_paid_orders()
    for reply in [decline("2", "d1"), bo.credit("2", "d2"), ann.credit("2", "d3")] {
      expect reply.status() == 201
    }

    expect ann.close_for_entries("2026-03") == "" and bo.close_for_entries("2026-03") == ""
    expect ann.effects() == "declined removed credited" and bo.effects() == "credited removed"
  })
}

test "an exchange goes with its order" {
  with_server(() => {
    (ann, bo, shop) = three_paid_orders()
    _ = bo.credit("2", "d1")
    expect shop.exchange("2", "2026-01-20", 1, "a", "b", 100).status() == 201
    expect shop.ship("2", "2026-03-10", 1, "b").status() == 201
    expect bo.close_for_totals(["2026-03", "2026-04"]) == "24.00 8.00"
    expect ann.close_for_totals(["2026-03", "2026-04"]) == "-60.00 0.00"
  })
}

test "a publisher can lose a month's only order, and be credited with one that was nobody's" {
  with_server(() => {
    (ann, bo, shop) = three_paid_orders()
    _ = if each(true, false) { decline("3", "d1") } else { ann.credit("3", "d1") }
    expect fields(bo.get("balance"), ["correction", "sale_months"]) == "-16.00 []"
    expect bo.close_for_totals(["2026-03", "2026-04"]) == "-16.00 0.00"

    shop.sell("4", none, "2026-01", 1, 500)
    expect conflict(decline("4", "d1")) == "not_credited"
    expect bo.credit("4", "d1").status() == 201
    expect bo.close_for_entries("2026-05") == "2026-01 release 40.00"
  })
}

test "a declined order's units leave the net sales, at what they'd have counted for" {
  with_server(() => {
    (ann, _, shop) = three_orders()
    _ = decline("2", "d1")
    expect ann.close_for_entries("2026-02") == "2026-01 release 40.00"
    expect shop.refund("2", "2026-03-02", 1).status() == 201
    expect analyst().get("/reports/cost?publisher_id={ann.id}").json_at("total")
      == `{"ordered_sales":1000.00,"canceled_sales":0.00,"returned_sales":100.00,`
        + `"exchanged_down":0.00,"declined_sales":100.00,"net_sales":800.00,`
        + `"pending_sales":0.00,"commission_as_ordered":100.00,"earned_commission":40.00,`
        + `"pending_commission":0.00,"true_cost":40.00,"debt":0.00}`

    // This replacement is cheaper, and would be pending.
    expect shop.exchange("2", "2026-01-20", 1, "a", "b", 60).status() == 201
    expect fields(analyst().get("/reports/cost"), [
      "months.0.exchanged_down", "months.0.declined_sales", "months.0.pending_sales",
    ]) == "40.00 60.00 0.00"
  })
}

test "a declined order can be queried, but accepting a query neither lifts that nor moves it" {
  with_server(() => {
    (ann, bo, _) = three_paid_orders()
    _ = decline("2", "d1")
    (anns, bos) = (ann.ask("2"), bo.ask("2"))
    for asked in [anns, bos] {
      expect asked.status() == 201
      expect conflict(accept(asked.int_at("id"))) == "declined"
    }

    expect conflict(ann.ask("2")) == "already_asked"
    _ = bo.credit("2", "d2")
    expect accept(bos.int_at("id")).status() == 200
    expect conflict(accept(anns.int_at("id"))) == "credited_to_another"
    expect bo.close_for_totals(["2026-03"]) == "32.00"
  })
}

test "analysts see each decision as it was sent, and a publisher just its effect and reason" {
  with_server(() => {
    (ann, bo, shop) = three_orders()
    cy = add_account("cy", "analyst")
    _ = shop.order("4", none, "2026-01-05", 1, 500)
    _ = cy.client.post("/orders/4/decisions", decision("z", "credit", ann.id, "Her link."))
    _ = decide("4", decision("a", "credit", bo.id, "A later link."))
    _ = decide("4", decision("m", "decline", none, "Fraud."))
    expect decide("4", decision("z", "credit", ann.id, "Her link.")).status() == 200
    expect helpers.listed(analyst(), "/orders/4/decisions", "id") == ["z", "a", "m"]

    all = analyst().get("/orders/4/decisions")
    times = [0, 1, 2].map(n => all.json_at("items.{n}.at"))
    expect times[0].starts_with(`"2027-03-01T09:`)
    expect all.json_at("items.0")
      == `{"id":"z","action":"credit","publisher_id":2,"reason":"Her link.","at":`
        + times[0]
        + `,"analyst_id":5,"previous_publisher_id":null}`
    expect all.json_at("items.2")
      == `{"id":"m","action":"decline","reason":"Fraud.","at":`
        + times[2]
        + `,"analyst_id":1,"previous_publisher_id":4}`
    expect ann.get("decisions").json_at("items.1")
      == `{"order_id":"4","at":` + times[1] + `,"effect":"removed","reason":"A later link."}`
    expect ann.effects() == "credited removed" and bo.effects() == "credited declined"
  })
}

test "an order's decisions stay in order, even if the last was made by a clock that's ahead" {
  with_server(() => {
    (ann, bo, _) = three_orders()
    tamper("""
      insert into decision values ('2', 'd1', 'decline', null, 'Fraud.', now() + {1h}, 1, {ann.id})
      """)
    tamper("update orders set declined = true where id = '2'")
    expect ann.credit("2", "d2").status() == 201 and bo.credit("2", "d3").status() == 201
    expect ann.effects() == "declined credited removed"
  })
}

test "a decision that can't be made is refused, and isn't saved" {
  with_server(() => {
    (ann, bo, shop) = three_paid_orders()
    for caller in [ann, bo, shop] {
      refused = caller.client.post("/orders/2/decisions", decision("d1", "credit", bo.id))
      expect refused.status() == 403
      expect caller.client.get("/orders/2/decisions").status() == 403
    }

    for caller in [ann, shop] {
      expect caller.client.get(bo.path("decisions")).status() == 404
    }

    expect decline("4", "d1").status() == 404
    expect analyst().get("/orders/4/decisions").status() == 404
    for (body, field) in [
      (decision("d1", "decline", none, ""), "reason"),
      (decision("d1", "decline", none, "x".repeat(2_001)), "reason"),
      (decision("d1", "credit", none), "publisher_id"),
      (decision("d1", "decline", ann.id), "publisher_id"),
      (decision("d1", "move", bo.id), "action"),
      (decision("d/1", "decline", none), "id"),
    ] {
      refused = decide("2", body)
      expect refused.status() == 400 and refused.text_at("field") == field
    }

    expect decide("2", decision("d1", "decline", none, "a{Char(0)}")).status() == 400
    expect conflict(ann.credit("2", "d1")) == "already_credited"
    for account in [add_publisher("cy", since: "2026-02").id, shop.id, -1, Int.max_value()] {
      expect conflict(decide("2", decision("d1", "credit", account))) == "no_terms"
    }

    expect analyst().get("/orders/2/decisions").int_at("items.size") == 0
    expect decline("2", "d1").status() == 201
    expect conflict(decline("2", "d2")) == "not_credited"
    expect conflict(decide("2", decision("d1", "decline", none, "Another."))) == "id_reused"
    expect conflict(shop.credit("2", "d1")) == "id_reused"
    expect decide("1", decision("d1", "decline", none, "é".repeat(2_000))).status() == 201
  })
}

// ## Why commission was recovered

// Ann's February has released 50.00, for the five units at 100.00 of order 1.
fn paid_sale(tiers: Str = ten_percent) -> (helpers.Account, helpers.Account) {
  (ann, shop) = anns_sale("2026-01", 5, 100, tiers)
  expect ann.close_for_causes("2026-02") == "release 50.00"
  (ann, shop)
}

test "a publisher and an analyst both read that units were returned" {
  with_server(() => {
    (ann, shop) = paid_sale()
    _ = shop.refund("1", "2026-03-02", 2)
    _ = ann.close("2026-03")
    for reader in [ann.client, analyst()] {
      expect reader.get(ann.path("statements/2026-03/entries")).json_at("items")
        == `[{"number":1,"sale_month":"2026-01","kind":"recovery","order_id":"1","line":"a",`
          + `"quantity":2,"volume":200.00,"rate":0.1000,"amount":-20.00,`
          + `"causes":[{"cause":"returned","quantity":2,"volume":200.00}]}]`
    }
  })
}

test "a unit that's exchanged for less after its window is exchanged down" {
  with_server(() => {
    (ann, shop) = paid_sale()
    _ = shop.exchange("1", "2026-03-02", 1, "a", "b", 60)
    expect ann.close_for_causes("2026-03") == "recovery -4.00 (exchanged_down 1 40.00)"
  })
}

test "a replacement is pending if its window hasn't passed by the end of the month" {
  with_server(() => {
    (ann, shop) = paid_sale()
    _ = shop.exchange("1", "2026-01-20", 1, "a", "b", 60)
    _ = shop.ship("1", "2026-03-10", 1, "b")
    expect ann.close_for_causes("2026-03") == "recovery -10.00 (replacement_pending 1 100.00)"
    expect ann.close_for_causes("2026-04") == "release 6.00"
  })
}

test "a cheaper replacement whose own window has passed is exchanged down" {
  with_server(() => {
    (ann, shop) = paid_sale()
    _ = shop.exchange("1", "2026-01-20", 1, "a", "b", 60)
    _ = shop.ship("1", "2026-01-22", 1, "b")
    expect ann.close_for_causes("2026-03") == "recovery -4.00 (exchanged_down 1 40.00)"
  })
}

test "a line has one recovery, however many causes it has" {
  with_server(() => {
    (ann, shop) = paid_sale()
    items = "{exchanged(2, "a", "b", 75)},{exchanged(1, "a", "c", 100)}"
    _ = shop.report("1", "exchanges", "x", "2026-03-02", items)
    _ = shop.refund("1", "2026-03-02", 1)
    _ = shop.cancel("1", "2026-03-03", 1, "c")
    expect ann.close_for_causes("2026-03")
      == "recovery -25.00 (returned 1 100.00; canceled 1 100.00; exchanged_down 2 50.00)"
    entries = ann.get("statements/2026-03/entries")
    expect fields(entries, ["items.0.quantity", "items.0.volume"]) == "4 250.00"
  })
}

test "all of a declined order's units are declined, even one that was returned" {
  with_server(() => {
    (ann, shop) = paid_sale()
    expect shop.refund("1", "2026-03-02", 1).status() == 201
    _ = decline("1", "d1")
    expect ann.close_for_causes("2026-03") == "recovery -50.00 (declined 5 500.00)"
  })
}

test "an order that's declined and then credited to another is removed" {
  with_server(() => {
    (ann, _) = paid_sale()
    bo = add_publisher("bo", "2026-01", ten_percent)
    expect decline("1", "d1").status() == 201
    _ = bo.credit("1", "d2")
    expect ann.close_for_causes("2026-03") == "recovery -50.00 (removed 5 500.00)"
    expect bo.close_for_causes("2026-03") == "release 50.00"
  })
}

test "a replacement that comes back is returned, and the change of rate has no causes" {
  with_server(() => {
    (ann, shop) = paid_sale(`[{"from":0,"rate":0.05},{"from":500,"rate":0.10}]`)
    _ = shop.exchange("1", "2026-03-02", 1, "a", "b", 60)
    _ = shop.ship("1", "2026-03-03", 1, "b")
    _ = shop.refund("1", "2026-03-10", 1, "b")
    expect ann.close_for_causes("2026-03")
      == "recovery -10.00 (returned 1 100.00), rate_change -20.00"
  })
}

test "a replacement whose window ends at midnight is still pending in the month that's ending" {
  (shipped, entries) = each(
    ("2026-03-01T23:59:59.999999Z", "recovery -4.00 (exchanged_down 1 40.00)"),
    ("2026-03-02T00:00:00Z", "recovery -10.00 (replacement_pending 1 100.00)"),
  )

  with_server(() => {
    (ann, shop) = paid_sale()
    _ = shop.exchange("1", "2026-01-20", 1, "a", "b", 60)
    expect shop.ship("1", shipped, 1, "b").status() == 201
    expect ann.close_for_causes("2026-03") == entries
  })
}

test "a recovery keeps its causes, whatever becomes of its units afterward" {
  with_server(() => {
    (ann, shop) = paid_sale()
    bo = add_publisher("bo", "2026-01", ten_percent)
    _ = shop.exchange("1", "2026-03-02", 1, "a", "b", 60)
    expect ann.close_for_causes("2026-03") == "recovery -4.00 (exchanged_down 1 40.00)"
    as_first_read = ann.get("statements/2026-03/entries").body

    _ = shop.cancel("1", "2026-03-03", 1, "b")
    expect ann.close_for_causes("2026-04") == "recovery -6.00 (canceled 1 60.00)"
    _ = bo.credit("1", "d1")
    expect ann.close_for_causes("2026-05") == "recovery -40.00 (removed 4 400.00)"
    expect ann.get("statements/2026-03/entries").body == as_first_read
  })
}

test "an order that's moved and then declined is declined only for the publisher who has it" {
  with_server(() => {
    (ann, shop) = paid_sale()
    bo = add_publisher("bo", "2026-01", ten_percent)
    _ = bo.credit("1", "d1")
    expect bo.close_for_causes("2026-02") == "release 50.00"
    expect shop.refund("1", "2026-03-02", 1).status() == 201
    _ = decline("1", "d2")
    expect ann.close_for_causes("2026-03") == "recovery -50.00 (removed 5 500.00)"
    expect bo.close_for_causes("2026-03") == "recovery -50.00 (declined 5 500.00)"
  })
}

test "a recovery has no causes if one of its units fits none" {
  with_server(() => {
    (ann, shop) = paid_sale()
    _ = shop.refund("1", "2026-03-02", 1)
    tamper("update unit set value = 60 where number = 5")
    expect ann.close_for_causes("2026-03") == "recovery -14.00"
  })
}

// ## The rules as a whole

test "over a random season, statements and reports agree with a plain model" {
  set_time_limit(5m)
  seed = each(0..12)
  with_server(() => season.play(u64(seed)))
}

test "every true report is taken, in whatever order the reports arrive" {
  set_time_limit(5m)
  seed = each(0..6)
  with_server(() => season.play_stories(u64(seed), season.true_story))
}

test "every true report is taken, even if replacements share reports with other units" {
  set_time_limit(5m)
  seed = each(0..6)
  with_server(() => season.play_stories(u64(seed), season.tangled_story))
}

test "nothing is payable while the reports show that it's waiting, in whatever order they arrive" {
  set_time_limit(5m)
  seed = each(0..6)
  with_server(() => season.play_doubtful_stories(u64(seed)))
}

test "when reports arrive between closes, recoveries have the causes that a plain model gives" {
  set_time_limit(5m)
  seed = each(0..6)
  with_server(() => season.play_late_stories(u64(seed)))
}

test "a return and a missing order that race with a close are each counted once" {
  set_time_limit(5m)
  with_server(() => {
    (ann, shop) = anns_sale("2026-10", 5, 200)
    shop.sell("2", none, "2026-10", 1, 100)
    query = ann.ask("2").int_at("id")
    statuses = simulate(only: [], () => tasks.map_index(3, i => match i {
      0 => ann.close("2026-11").status()
      1 => shop.refund("1", "2026-11-20", 1).status()
      else => accept(query).status()
    }))

    expect statuses == [201, 201, 200]
    expect ann.close("2026-12").status() == 201
    expect fields(ann.get("balance"), ["stated", "correction"]) == "45.00 0.00"
  })
}

test "a balance that's read during a close or a return is from before it or after it" {
  set_time_limit(2m)
  with_server(() => if each(true, false) {
    expect races.balance_with_close() == ["0.00 0.00 0.00 100.00", "100.00 100.00 0.00 0.00"]
  } else {
    expect races.balance_with_return() == ["100.00 100.00 0.00 0.00", "100.00 40.00 -60.00 0.00"]
  })
}

test "a cost report that's read during a close or a return is from before it or after it" {
  set_time_limit(2m)
  with_server(() => if each(true, false) {
    expect races.report_with_close() == ["0.00 100.00 100.00"]
  } else {
    expect races.report_with_return() == ["0.00 100.00 100.00", "200.00 40.00 40.00"]
  })
}

test "terms that race with a close are either used by it or refused" {
  set_time_limit(2m)
  with_server(() => {
    expect races.terms_with_close() == ["200 200.00 0.00", "409 100.00 0.00"]
  })
}

test "a return or a missing order that races with a close is on that statement or the next" {
  set_time_limit(2m)
  with_server(() => if each(true, false) {
    expect races.return_with_close() == ["40.00 0.00 0.00", "100.00 -60.00 -60.00"]
  } else {
    expect races.accept_with_close() == ["110.00 0.00 0.00", "100.00 10.00 10.00"]
  })
}

test "two closes at once pay for a unit once" {
  set_time_limit(2m)
  with_server(() => if each(true, false) {
    expect races.close_with_close("2026-11") == [`"month_closed" 100.00`, `100.00 "month_closed"`]
  } else {
    expect races.close_with_close("2026-12") == [`"month_closed" 100.00`, "100.00 0.00"]
  })
}

test "a return that races with its own repeat counts once" {
  set_time_limit(2m)
  with_server(() => {
    expect races.return_with_its_repeat() == ["200 201 200.00", "201 200 200.00"]
  })
}

test "a query that's sent again while it's being accepted is refused" {
  set_time_limit(2m)
  with_server(() => {
    expect races.accept_with_same_query() == ["already_asked", "already_credited"]
  })
}

test "a move that races with either publisher's close is on that statement or the next" {
  set_time_limit(2m)
  with_server(() => if each(true, false) {
    expect races.move_with_close(is_losers_close: true)
      == ["0.00 0.00 0.00 100.00", "100.00 -100.00 -100.00 100.00"]
  } else {
    expect races.move_with_close(is_losers_close: false)
      == ["100.00 0.00 0.00 0.00", "0.00 100.00 0.00 100.00"]
  })
}

test "a move that races with a return or with another move comes wholly before it or after it" {
  set_time_limit(2m)
  with_server(() => if each(true, false) {
    expect races.move_with_return() == ["false -100.00 40.00", "true -100.00 40.00"]
  } else {
    expect races.move_with_opposite_move()
      == ["credited removed 100.00 100.00", "removed credited 100.00 100.00"]
  })
}

test "a decision that races with its repeat or with an accepted query counts once" {
  set_time_limit(2m)
  with_server(() => if each(true, false) {
    expect races.decline_with_its_repeat() == ["200 201 declined", "201 200 declined"]
  } else {
    expect races.credit_with_accept() == ["200 [removed]", "409 []"]
  })
}

test "a publisher's queries don't wait for their close, and so can't hold up anyone else" {
  with_server(() => {
    (ann, _) = anns_sale("2026-10", 5, 200)
    bo = add_publisher("bo")
    races.during_long_close(ann, () => {
      expect tasks.map_index(20, n => ann.ask("missing-{n}").status()).all(status => status == 201)
      expect bo.get("balance").status() == 200
    })
  })
}

test "a close that's interrupted is saved whole or not at all" {
  set_time_limit(5m)
  with_server(() => {
    (ann, _) = anns_sale("2026-10", 5, 200)
    _ = simulate(() => ann.close("2026-11"))
    expect becomes_true(5m, () => ann.close("2026-11").end is :status(409))
    expect ann.entries("2026-11") == "2026-10 release 100.00"
    expect ann.close_for_entries("2026-12") == ""
  })
}

test "a move that's interrupted is saved whole or not at all" {
  set_time_limit(5m)
  with_server(() => {
    (ann, bo, _) = three_paid_orders()
    _ = simulate(() => bo.credit("2", "d1"))
    expect becomes_true(5m, () => bo.credit("2", "d1").end is :status(200))
    expect ann.effects() == "removed"
    expect ann.close_for_totals(["2026-03"]) == "-60.00"
      and bo.close_for_totals(["2026-03"]) == "32.00"
  })
}

// The access test can't recognize a leak of numbers alone.
test "a publisher's figures are hidden from other publishers and from the shop" {
  with_server(() => {
    (ann, shop) = anns_sale("2026-10", 5, 200)
    bo = add_publisher("bo")
    _ = ann.close("2026-11")
    for path in ["balance", "statements", "statements/2026-11", "statements/2026-11/entries"] {
      expect bo.client.get(ann.path(path)).status() == 404
      expect shop.client.get(ann.path(path)).status() == 404
    }

    expect bo.close_for_entries("2026-11") == ""
    expect fields(bo.get("balance"), ["stated", "recalculated", "accrued"]) == "0.00 0.00 0.00"
  })
}

// Each of these runs its scene with and without a secret, and compares all that outsiders are sent.

// Gives a publisher an order, a statement and a query, so that each of their routes has a reply.
fn do_business(
  publisher: helpers.Account,
  shop: helpers.Account,
  order: Str,
  price: Money,
) -> Reply {
  shop.sell(order, publisher.id, "2026-10", 5, price)
  _ = publisher.close("2026-11")
  _ = shop.refund(order, "2026-12-05", 1)
  _ = publisher.close("2026-12")
  publisher.ask("missing")
}

test "nothing that a publisher is sent depends on another's business" {
  set_time_limit(5m)
  two_worlds.run(with_server, worlds => {
    (ann, bo, shop) = (add_publisher("ann"), add_publisher("bo"), add_account("shop", "shop"))
    _ = worlds.secretly(owner: ann.client, outsiders: [bo.client, anonymous()], () => {
      _ = ann.set_terms("2026-10", `[{"from":0,"rate":0.2}]`)
      do_business(ann, shop, "ann-1", 200)
    })

    _ = do_business(bo, shop, "bo-1", 100)
    worlds.also_get([bo.path("queries?limit=1"), bo.path("orders?month=2026-10&limit=1")])
  })
}

test "a query doesn't tell a publisher whether an order exists, or whose it is" {
  set_time_limit(5m)
  is_referred = each(true, false)
  two_worlds.run(with_server, worlds => {
    (ann, bo, shop) = (add_publisher("ann"), add_publisher("bo"), add_account("shop", "shop"))
    _ = worlds.secretly(owner: shop.client, outsiders: [bo.client], () => {
      shop.order("wanted", if is_referred { some(ann.id) } else { none }, "2026-10-05", 1, 100)
    })

    query = bo.ask("wanted").int_at("id")
    expect conflict(bo.ask("wanted")) == "already_asked"
    expect analyst().post("/queries/{query}/reject", `{}`).status() == 200
    expect bo.ask("wanted").status() == 201
  })
}

test "a publisher can't tell who an order went to, or what became of it" {
  set_time_limit(5m)
  two_worlds.run(with_server, worlds => {
    (ann, shop) = anns_sale("2026-10", 5, 200)
    (bo, cy) = (add_publisher("bo"), add_publisher("cy"))
    _ = ann.close("2026-11")
    _ = worlds.secretly_either(
      owner: analyst(),
      outsiders: [ann.client],
      () => bo.credit("1", "to bo"),
      () => {
        _ = cy.credit("1", "to cy")
        _ = shop.refund("1", "2026-12-05", 1)
        _ = cy.close("2026-11")
        decline("1", "fraud")
      },
    )

    expect ann.close_for_totals(["2026-12"]) == "-100.00"

    // With a second decision, her list has a `next`.
    _ = shop.order("2", ann.id, "2026-10-05", 1, 100)
    _ = decline("2", "d1")
    worlds.also_get([ann.path("decisions?limit=1"), ann.path("statements/2026-12/entries")])
  })
}

test "the shop can't tell what a publisher is paid" {
  set_time_limit(5m)
  two_worlds.run(with_server, worlds => {
    (ann, shop) = anns_sale("2026-10", 5, 200)
    _ = worlds.secretly(owner: ann.client, outsiders: [shop.client], () => {
      _ = ann.set_terms("2026-10", `[{"from":0,"rate":0.2}]`)
      ann.close("2026-11")
    })

    expect shop.refund("1", "2026-12-05", 1).status() == 201
    expect shop.exchange("1", "2026-12-06", 1, "a", "b", 100).status() == 201
    expect shop.cancel("1", "2026-12-07", 1, "b").status() == 201
  })
}

fn set_up_publisher(name: Str) -> Customer {
  publisher = add_publisher(name)
  shop = add_account("shop for {name}", "shop")
  for order in ["{name}-1", "{name}-2"] {
    _ = shop.order(order, publisher.id, "2026-10-05", 2, 100)
    _ = shop.ship(order, "2026-10-06", 1)
    _ = publisher.ask("missing-{order}")
  }

  // The access test copies these, to try each field.
  _ = shop.order("{name}-3", publisher.id, "2026-10-05", 20, 100)
  _ = shop.ship("{name}-3", "2026-10-06", 10)
  _ = shop.report("{name}-3", "cancellations", "c", "2026-10-07", "{item("a", 1)},{item("a", 1)}")
  shipped = item("a", 1, shipment: "2026-10-06")
  _ = shop.report("{name}-3", "returns", "r", "2026-10-07", "{shipped},{shipped}")
  swapped = exchanged(1, "a", "b", 100, shipment: "2026-10-06")
  _ = shop.report("{name}-3", "exchanges", "x", "2026-10-07", swapped)
  _ = analyst().get("/reports/cost?from=2026-10&to=2026-12")
  for order in ["{name}-4", "{name}-5"] { _ = shop.order(order, none, "2026-10-05", 1, 100) }
  _ = accept(publisher.ask("{name}-4").int_at("id"))
  _ = publisher.ask("{name}-5")

  _ = publisher.set_terms("2027-01", `[{"from":0,"rate":0.07}]`)
  for month in ["2026-11", "2026-12"] { _ = publisher.close(month) }
  for order in ["{name}-2", "{name}-3"] {
    _ = decide(order, decision("d1", "decline", none, "{order} was a fraud."))
  }

  _ = decide("{name}-2", decision("d2", "credit", publisher.id, "{name} referred it."))
  for path in ["orders/{name}-1", "statements/2026-11", "statements/2026-11/entries"] {
    _ = publisher.get(path)
  }

  Customer {
    people: [publisher.client],
    staff: [analyst()],

    // A publisher can't change anything that their pay depends on.
    never_changes: [
      ([publisher.client], "select * from terms"),
      ([publisher.client], "select * from orders"),
      ([publisher.client], "select * from unit"),
      ([publisher.client], "select * from lost_unit"),
      ([publisher.client], "select * from decision"),
      ([publisher.client], "select * from statement"),
      ([publisher.client], "select * from query where status <> 'open'"),
    ],
    staff_only: [
      "/accounts/*",
      "/orders/*",
      "/queries/*",
      "/reports/*",
      "PUT /publishers/:publisher/terms/:month",
      "POST /publishers/:publisher/statements",
    ],
  }
}

// This finds each route by itself, and fails if one publisher can see or change another's data.
test "each route keeps publishers apart" {
  set_time_limit(5m)
  access_test.run(with_server, set_up_publisher, read_rows: test_db.rows)
}
