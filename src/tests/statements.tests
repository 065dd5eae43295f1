// Closing a month, what its statement has, and the balance in between.
import json
import keys { KeyChecks }
import tasks
import server/scenarios
import ../main { with_server }
import ./helpers {
  add_account, add_publisher, analyst, anns_sale, conflict, fields, item, order_body,
}

with scenarios
with Keys, KeyChecks = helpers.fake_keys()

test "commission is released as windows pass, and a late return lowers its month's tier" {
  with_server(() => {
    (ann, shop) = (add_publisher("ann"), add_account("shop", "shop"))
    _ = shop.order("1", ann.id, "2026-10-05", 6, 200)
    _ = shop.ship("1", "2026-10-06", 4)
    _ = shop.ship("1", "2026-11-06", 1)
    expect ann.close_for_entries("2026-10") == ""
    expect ann.close_for_entries("2026-11") == "2026-10 release 40.00"
    expect ann.close_for_entries("2026-12") == "2026-10 rate_change 40.00, 2026-10 release 20.00"

    closed = ["statements", "statements/2026-12", "statements/2026-12/entries"]
    before = closed.map(path => ann.get(path).body)
    _ = shop.refund("1", "2026-12-20", 1)
    expect closed.map(path => ann.get(path).body) == before
    expect ann.close_for_entries("2027-01") == "2026-10 recovery -20.00, 2026-10 rate_change -40.00"
    expect ann.get("statements/2026-12").body == before[1]

    january = ann.get("statements/2027-01")
    expect january.json_at("total") == "-60.00" and january.json_at("due") == "0.00"
    expect january.json_at("sale_months")
      == `[{"sale_month":"2026-10","volume":800.00,"rate":0.0500,"commission":40.00}]`

    // The debt comes out of the next statement.
    shop.sell("2", ann.id, "2027-01", 1, 1_000)
    february = ann.close("2027-02")
    expect fields(february, ["debt_before", "total", "due", "debt_after"])
      == "60.00 100.00 40.00 0.00"
  })
}

test "each line of an order has its own entry, after the order's own window" {
  with_server(() => {
    (ann, shop) = (add_publisher("ann"), add_account("shop", "shop"))
    lines = `{"id":"a","sku":"boots","quantity":2,"price":80},`
      + `{"id":"b","sku":"laces","quantity":3,"price":4}`
    order = order_body("1", ann.id, "2026-10-05", lines, return_days: 14)
    expect shop.client.post("/orders", order).status() == 201
    _ = shop.report("1", "shipments", "s", "2026-10-06", "{item("a", 1)},{item("b", 3)}")
    expect ann.close_for_entries("2026-10") == "2026-10 release 4.00, 2026-10 release 0.60"
    expect ann.get("statements/2026-10/entries").json_at("items.1")
      == `{"number":2,"sale_month":"2026-10","kind":"release","order_id":"1","line":"b",`
        + `"quantity":3,"volume":12.00,"rate":0.0500,"amount":0.60}`
  })
}

test "a window that ends at midnight belongs to the month that's starting" {
  with_server(() => {
    (ann, shop) = (add_publisher("ann"), add_account("shop", "shop"))
    _ = shop.order("1", ann.id, "2026-10-05", 3, 100)
    _ = shop.ship("1", "2026-10-31T23:59:59.999Z", 1)
    _ = shop.ship("1", "2026-11-01T00:00:00Z", 2)
    expect ann.close_for_entries("2026-11") == "2026-10 release 5.00"
    expect ann.close_for_entries("2026-12") == "2026-10 release 10.00"
  })
}

test "an exchanged unit earns once, in its first order's month, until it's returned" {
  with_server(() => {
    (ann, shop) = anns_sale("2026-10", 1, 100)
    _ = shop.exchange("1", "2026-11-02", 1, "a", "b", 100)
    _ = shop.ship("1", "2026-11-03", 1, "b")
    expect ann.close_for_entries("2026-11") == ""
    expect ann.close_for_entries("2026-12") == "2026-10 release 5.00"
    _ = shop.exchange("1", "2026-12-10", 1, "b", "c", 300)
    _ = shop.ship("1", "2026-12-11", 1, "c")
    expect ann.close_for_entries("2027-01") == ""
    _ = shop.refund("1", "2027-02-10", 1, "c")
    expect ann.close_for_entries("2027-02") == "2026-10 recovery -5.00"
  })
}

test "months close once, in order, after they end, and their terms are then fixed" {
  with_server(() => {
    ann = add_publisher("ann")
    expect conflict(ann.close("2026-09")) == "no_terms"
    expect conflict(ann.close("2027-03")) == "month_not_over"
    expect conflict(ann.close("9999-12")) == "month_not_over"
    expect ann.client.post(ann.path("statements"), `{"month":"2026-12"}`).status() == 403
    expect tasks.map_index(2, _ => ann.close("2026-12").status()).sorted() == [201, 409]
    expect conflict(ann.close("2026-11")) == "month_closed"
    expect conflict(ann.close("2027-02")) == "earlier_month_open"
    expect conflict(ann.set_terms("2026-12", `[{"from":0,"rate":1}]`)) == "month_closed"
    expect ann.set_terms("2027-01", `[{"from":0,"rate":1}]`).status() == 200
    expect ann.get("statements/2027-01/entries").status() == 404
  })
}

test "no month of the year 0000 can be closed" {
  with_server(() => {
    ann = add_publisher("ann", since: "0000-01")
    for month in ["0000-01", "0000-12"] {
      refused = ann.close(month)
      expect refused.status() == 400 and refused.text_at("code") == "bad_month"
    }

    expect ann.get("statements").int_at("items.size") == 0
    expect ann.close("2026-01").status() == 201

    // It's 400 even where another month would get 409.
    expect ann.close("0000-06").status() == 400
    expect add_publisher("bo").close("0000-06").status() == 400
  })
}

test "each route that takes a month has a proper answer, at every edge of the calendar" {
  with_server(() => {
    for year in [0, 1, 99, 100, 999, 1582, 1969, 1970, 2000, 2026, 2262, 9999] {
      for month in [1, 2, 12].map(n => "{year.zero_pad(4)}-{n.zero_pad(2)}") {
        publisher = add_publisher(month, since: month)
        closing = if year == 0 { 400 } else if year < 2027 { 201 } else { 409 }
        expect publisher.close(month).status() == closing
        for path in ["statements/{month}", "statements/{month}/entries"] {
          expect publisher.get(path).status() == (if closing == 201 { 200 } else { 404 })
        }

        for path in ["terms", "balance", "orders?month={month}"] {
          expect publisher.get(path).status() == 200
        }

        expect analyst().get("/reports/cost?from={month}&to={month}").status() == 200
      }
    }
  })
}

test "the balance shows a correction until the next statement makes it" {
  with_server(() => {
    (ann, shop) = (add_publisher("ann"), add_account("shop", "shop"))
    figures: List<Str> = ["stated", "recalculated", "correction", "accrued", "debt"]
    expect fields(ann.get("balance"), figures) == "0.00 0.00 0.00 0.00 0.00"

    shop.sell("1", ann.id, "2026-10", 5, 200)
    shop.sell("2", ann.id, "2027-01", 1, 100)
    _ = ann.close("2026-11")
    expect fields(ann.get("balance"), figures) == "100.00 100.00 0.00 5.00 0.00"
    _ = shop.refund("1", "2027-02-20", 1)
    expect fields(ann.get("balance"), figures) == "100.00 40.00 -60.00 5.00 0.00"
    _ = ann.close("2026-12")
    expect fields(ann.get("balance"), figures) == "40.00 40.00 0.00 5.00 60.00"
  })
}

test "an exchange that's reported after its unit was paid for still earns only once" {
  with_server(() => {
    (ann, shop) = anns_sale("2026-10", 1, 100)
    expect ann.close_for_entries("2026-11") == "2026-10 release 5.00"
    _ = shop.exchange("1", "2026-10-20", 1, "a", "b", 100)
    _ = shop.ship("1", "2026-12-15", 1, "b")
    expect ann.close_for_entries("2026-12") == "2026-10 recovery -5.00"
    expect ann.close_for_entries("2027-01") == "2026-10 release 5.00"
  })
}
