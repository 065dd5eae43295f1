// An analyst declines an order, or credits it to another publisher.
import keys { KeyChecks }
import server/scenarios
import ../main { with_server }
import ./helpers {
  accept, add_account, add_publisher, analyst, anns_sale, conflict, decide, decision, decline,
  fields, tamper, ten_percent, three_orders, three_paid_orders,
}

with scenarios
with Keys, KeyChecks = helpers.fake_keys()

test "a declined order is recovered, and paid again once it's credited" {
  with_server(() => {
    (ann, _, _) = three_paid_orders()
    declined = decline("2", "d1")
    expect declined.status() == 201 and declined.body == ann.get("orders/2").body
    expect fields(declined, ["publisher_id", "declined"]) == "{ann.id} true"
    expect fields(ann.get("orders"), ["items.0.declined", "items.1.declined"]) == "false true"
    expect ann.get("balance").json_at("correction") == "-60.00"
    expect ann.close_for_entries("2026-03") == "2026-01 recovery -20.00, 2026-01 rate_change -40.00"
    expect fields(ann.get("statements/2026-03"), ["total", "debt_after"]) == "-60.00 60.00"

    closed = ["2026-02", "2026-02/entries", "2026-03", "2026-03/entries"]
    before = closed.map(path => ann.get("statements/{path}").body)
    expect ann.credit("2", "d2").status() == 201
    repeated = decline("2", "d1")
    expect repeated.status() == 200 and repeated.json_at("declined") == "false"
    expect fields(ann.close("2026-04"), ["total", "due", "debt_after"]) == "60.00 0.00 0.00"
    expect closed.map(path => ann.get("statements/{path}").body) == before
    expect ann.effects() == "declined credited"
  })
}

test "a moved order earns on its new publisher's terms, and is hidden from the last" {
  with_server(() => {
    (ann, bo, shop) = three_paid_orders()
    expect bo.credit("2", "d1").status() == 201
    again = shop.order("2", ann.id, "2026-01-05", 2, 100)
    expect again.status() == 200 and again.int_at("publisher_id") == bo.id
    expect bo.close_for_entries("2026-03") == "2026-01 rate_change 16.00, 2026-01 release 16.00"
    expect ann.get("balance").json_at("correction") == "-60.00"
    expect ann.close_for_totals(["2026-03"]) == "-60.00"
    expect ann.get("orders/2").status() == 404
    expect fields(ann.get("orders"), ["items.size", "items.0.id"]) == `1 "1"`
    expect ann.effects() == "removed" and bo.effects() == "credited"
    expect analyst().get("/orders/2/decisions").int_at("items.0.previous_publisher_id") == ann.id

    report = analyst().get("/reports/cost")
    expect fields(report, ["publishers.0.ordered_sales", "publishers.1.ordered_sales"])
      == "800.00 600.00"
    expect fields(report, ["publishers.0.true_cost", "publishers.1.true_cost"]) == "40.00 48.00"
  })
}

test "each publisher gives back just what their own statements counted" {
  with_server(() => {
    (ann, bo, shop) = three_paid_orders()
    _ = bo.credit("2", "d1")
    expect bo.close_for_totals(["2026-03"]) == "32.00"
    expect shop.refund("2", "2026-04-02", 1).status() == 201
    _ = ann.credit("2", "d2")
    expect ann.close_for_entries("2026-03") == "2026-01 recovery -10.00, 2026-01 rate_change -45.00"
    expect ann.get("statements/2026-03/entries").int_at("items.0.quantity") == 1
    expect bo.close_for_entries("2026-04") == "2026-01 recovery -16.00, 2026-01 rate_change -16.00"
    expect bo.get("statements/2026-04/entries").int_at("items.0.quantity") == 2
  })
}

test "decisions that are undone before a close make no entries" {
  with_server(() => {
    (ann, bo, _) = three_paid_orders()
    for reply in [decline("2", "d1"), bo.credit("2", "d2"), ann.credit("2", "d3")] {
      expect reply.status() == 201
    }

    expect ann.close_for_entries("2026-03") == "" and bo.close_for_entries("2026-03") == ""
    expect ann.effects() == "declined removed credited" and bo.effects() == "credited removed"
  })
}

test "an exchange goes with its order" {
  with_server(() => {
    (ann, bo, shop) = three_paid_orders()
    _ = bo.credit("2", "d1")
    expect shop.exchange("2", "2026-01-20", 1, "a", "b", 100).status() == 201
    expect shop.ship("2", "2026-03-10", 1, "b").status() == 201
    expect bo.close_for_totals(["2026-03", "2026-04"]) == "24.00 8.00"
    expect ann.close_for_totals(["2026-03", "2026-04"]) == "-60.00 0.00"
  })
}

test "a publisher can lose a month's only order, and be credited with one that was nobody's" {
  with_server(() => {
    (ann, bo, shop) = three_paid_orders()
    _ = if each(true, false) { decline("3", "d1") } else { ann.credit("3", "d1") }
    expect fields(bo.get("balance"), ["correction", "sale_months"]) == "-16.00 []"
    expect bo.close_for_totals(["2026-03", "2026-04"]) == "-16.00 0.00"

    shop.sell("4", none, "2026-01", 1, 500)
    expect conflict(decline("4", "d1")) == "not_credited"
    expect bo.credit("4", "d1").status() == 201
    expect bo.close_for_entries("2026-05") == "2026-01 release 40.00"
  })
}

test "a declined order's units leave the net sales, at what they'd have counted for" {
  with_server(() => {
    (ann, _, shop) = three_orders()
    _ = decline("2", "d1")
    expect ann.close_for_entries("2026-02") == "2026-01 release 40.00"
    expect shop.refund("2", "2026-03-02", 1).status() == 201
    expect analyst().get("/reports/cost?publisher_id={ann.id}").json_at("total")
      == `{"ordered_sales":1000.00,"canceled_sales":0.00,"returned_sales":100.00,`
        + `"exchanged_down":0.00,"declined_sales":100.00,"net_sales":800.00,`
        + `"pending_sales":0.00,"commission_as_ordered":100.00,"earned_commission":40.00,`
        + `"pending_commission":0.00,"true_cost":40.00,"debt":0.00}`

    // This replacement is cheaper, and would be pending.
    expect shop.exchange("2", "2026-01-20", 1, "a", "b", 60).status() == 201
    expect fields(analyst().get("/reports/cost"), [
      "months.0.exchanged_down", "months.0.declined_sales", "months.0.pending_sales",
    ]) == "40.00 60.00 0.00"
  })
}

test "a declined order can be queried, but accepting a query neither lifts that nor moves it" {
  with_server(() => {
    (ann, bo, _) = three_paid_orders()
    _ = decline("2", "d1")
    (anns, bos) = (ann.ask("2"), bo.ask("2"))
    for asked in [anns, bos] {
      expect asked.status() == 201
      expect conflict(accept(asked.int_at("id"))) == "declined"
    }

    expect conflict(ann.ask("2")) == "already_asked"
    _ = bo.credit("2", "d2")
    expect accept(bos.int_at("id")).status() == 200
    expect conflict(accept(anns.int_at("id"))) == "credited_to_another"
    expect bo.close_for_totals(["2026-03"]) == "32.00"
  })
}

test "analysts see each decision as it was sent, and a publisher just its effect and reason" {
  with_server(() => {
    (ann, bo, shop) = three_orders()
    cy = add_account("cy", "analyst")
    _ = shop.order("4", none, "2026-01-05", 1, 500)
    _ = cy.client.post("/orders/4/decisions", decision("z", "credit", ann.id, "Her link."))
    _ = decide("4", decision("a", "credit", bo.id, "A later link."))
    _ = decide("4", decision("m", "decline", none, "Fraud."))
    expect decide("4", decision("z", "credit", ann.id, "Her link.")).status() == 200
    expect helpers.listed(analyst(), "/orders/4/decisions", "id") == ["z", "a", "m"]

    all = analyst().get("/orders/4/decisions")
    times = [0, 1, 2].map(n => all.json_at("items.{n}.at"))
    expect times[0].starts_with(`"2027-03-01T09:`)
    expect all.json_at("items.0")
      == `{"id":"z","action":"credit","publisher_id":2,"reason":"Her link.","at":`
        + times[0]
        + `,"analyst_id":5,"previous_publisher_id":null}`
    expect all.json_at("items.2")
      == `{"id":"m","action":"decline","reason":"Fraud.","at":`
        + times[2]
        + `,"analyst_id":1,"previous_publisher_id":4}`
    expect ann.get("decisions").json_at("items.1")
      == `{"order_id":"4","at":` + times[1] + `,"effect":"removed","reason":"A later link."}`
    expect ann.effects() == "credited removed" and bo.effects() == "credited declined"
  })
}

test "an order's decisions stay in order, even if the last was made by a clock that's ahead" {
  with_server(() => {
    (ann, bo, _) = three_orders()
    tamper("""
      insert into decision values ('2', 'd1', 'decline', null, 'Fraud.', now() + {1h}, 1, {ann.id})
      """)
    tamper("update orders set declined = true where id = '2'")
    expect ann.credit("2", "d2").status() == 201 and bo.credit("2", "d3").status() == 201
    expect ann.effects() == "declined credited removed"
  })
}

test "a decision that can't be made is refused, and isn't saved" {
  with_server(() => {
    (ann, bo, shop) = three_paid_orders()
    for caller in [ann, bo, shop] {
      refused = caller.client.post("/orders/2/decisions", decision("d1", "credit", bo.id))
      expect refused.status() == 403
      expect caller.client.get("/orders/2/decisions").status() == 403
    }

    for caller in [ann, shop] {
      expect caller.client.get(bo.path("decisions")).status() == 404
    }

    expect decline("4", "d1").status() == 404
    expect analyst().get("/orders/4/decisions").status() == 404
    for (body, field) in [
      (decision("d1", "decline", none, ""), "reason"),
      (decision("d1", "decline", none, "x".repeat(2_001)), "reason"),
      (decision("d1", "credit", none), "publisher_id"),
      (decision("d1", "decline", ann.id), "publisher_id"),
      (decision("d1", "move", bo.id), "action"),
      (decision("d/1", "decline", none), "id"),
    ] {
      refused = decide("2", body)
      expect refused.status() == 400 and refused.text_at("field") == field
    }

    expect decide("2", decision("d1", "decline", none, "a{Char(0)}")).status() == 400
    expect conflict(ann.credit("2", "d1")) == "already_credited"
    for account in [add_publisher("cy", since: "2026-02").id, shop.id, -1, Int.max_value()] {
      expect conflict(decide("2", decision("d1", "credit", account))) == "no_terms"
    }

    expect analyst().get("/orders/2/decisions").int_at("items.size") == 0
    expect decline("2", "d1").status() == 201
    expect conflict(decline("2", "d2")) == "not_credited"
    expect conflict(decide("2", decision("d1", "decline", none, "Another."))) == "id_reused"
    expect conflict(shop.credit("2", "d1")) == "id_reused"
    expect decide("1", decision("d1", "decline", none, "é".repeat(2_000))).status() == 201
  })
}

test "a publisher_id of null is the same as none" {
  with_server(() => {
    _ = anns_sale("2026-01", 2, 100, ten_percent)
    declining = `{"id":"d1","action":"decline","publisher_id":null,"reason":"Fraud."}`
    expect decide("1", declining).status() == 201
    expect decide("1", decision("d1", "decline", none, "Fraud.")).status() == 200

    refused = decide("1", `{"id":"d2","action":"credit","publisher_id":null,"reason":"Hers."}`)
    expect refused.status() == 400 and refused.text_at("field") == "publisher_id"

    saved = analyst().get("/orders/1/decisions")
    expect saved.int_at("items.size") == 1 and not saved.contains(`"publisher_id"`)
  })
}
