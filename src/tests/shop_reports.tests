// What the shop's reports do to an order's units, when each finds the units that it asks for.
import keys { KeyChecks }
import tasks
import server/scenarios
import ../main { with_server }
import ./helpers {
  add_account, add_publisher, analyst, anns_sale, conflict, item, tamper, ten_percent, units_of,
}

with scenarios
with Keys, KeyChecks = helpers.fake_keys()

// ## Shipments and cancellations

test "each partial shipment starts its own return window" {
  with_server(() => {
    shop = add_account("shop", "shop")
    _ = shop.order("1", none, "2027-01-05", 4, 10)
    _ = shop.ship("1", "2027-01-06", 2)
    _ = shop.ship("1", "2027-01-20", 1)
    expect units_of(shop.cancel("1", "2027-01-21", 1))
      == "2 a shipped 2027-02-05, 1 a shipped 2027-02-19, 1 a canceled"
    expect conflict(shop.ship("1", "2027-01-22", 1)) == "too_few_units"
    expect conflict(shop.cancel("1", "2027-01-22", 1)) == "too_few_units"
  })
}

test "a report that's repeated or refused changes nothing" {
  with_server(() => {
    (ann, shop) = (add_publisher("ann"), add_account("shop", "shop"))
    _ = shop.order("1", ann.id, "2027-01-05", 3, 10)
    expect shop.ship("1", "2027-01-06", 1).status() == 201
    expect shop.ship("1", "2027-01-06", 1).status() == 200
    expect conflict(shop.ship("1", "2027-01-06", 2)) == "id_reused"
    expect conflict(shop.ship("1", "2027-01-04", 1)) == "too_few_units"
    expect conflict(shop.ship("1", "2027-01-07", 1, "z")) == "too_few_units"
    expect shop.ship("1", "2027-03-02", 1).status() == 400
    expect shop.ship("2", "2027-01-07", 1).status() == 404
    expect ann.ship("1", "2027-01-07", 1).status() == 403

    too_many = "{item("a", 2)},{item("a", 1)}"
    expect conflict(shop.report("1", "shipments", "s", "2027-01-07", too_many)) == "too_few_units"
    expect units_of(ann.get("orders/1")) == "1 a shipped 2027-02-05, 2 a awaiting_shipment"
  })
}

test "a report may be dated up to five minutes from now, and one that's refused leaves its id free" {
  with_server(() => {
    (ann, shop) = (add_publisher("ann", "2026-01", ten_percent), add_account("shop", "shop"))
    _ = shop.order("1", ann.id, "2026-01-05T10:00:00Z", 2, 100)
    refused = shop.report("1", "shipments", "s", "{Clock.now() + 6m}", item("a", 2))
    expect refused.status() == 400 and refused.text_at("code") == "bad_time"
    expect shop.report("1", "shipments", "s", "{Clock.now() + 4m}", item("a", 2)).status() == 201
  })
}

test "a unit that's shipped and canceled at once gets one of the two" {
  with_server(() => {
    shop = add_account("shop", "shop")
    _ = shop.order("1", none, "2027-01-05", 1, 10)
    statuses = tasks.map(["shipments", "cancellations"], kind => {
      shop.report("1", kind, "x", "2027-01-06", item("a", 1)).status()
    })

    expect statuses.sorted() == [201, 409]
  })
}

// ## Returns

test "a return takes the units last shipped before it, unless it names a shipment" {
  with_server(() => {
    shop = add_account("shop", "shop")
    _ = shop.order("1", none, "2027-01-05", 5, 10)
    for day in ["2027-01-06", "2027-01-08", "2027-01-10", "2027-01-20"] {
      _ = shop.ship("1", day, 1)
    }

    expect units_of(shop.refund("1", "2027-01-15", 1))
      == "1 a shipped 2027-02-05, 1 a shipped 2027-02-07, 1 a returned, "
        + "1 a shipped 2027-02-19, 1 a awaiting_shipment"

    expect units_of(shop.refund("1", "2027-01-25", 1, shipment: "2027-01-06"))
      == "1 a returned, 1 a shipped 2027-02-07, 1 a returned, "
        + "1 a shipped 2027-02-19, 1 a awaiting_shipment"

    // What has come back, or was never sent, can't be returned.
    expect conflict(shop.refund("1", "2027-01-26", 1, shipment: "2027-01-06")) == "too_few_units"
    expect conflict(shop.refund("1", "2027-01-26", 3)) == "too_few_units"
  })
}

test "a report's id only has to be unique for its kind and its order" {
  with_server(() => {
    (ann, shop) = (add_publisher("ann", "2026-01", ten_percent), add_account("shop", "shop"))
    for order in ["1", "2"] {
      _ = shop.order(order, ann.id, "2026-01-05T10:00:00Z", 2, 100)
    }

    expect shop.report("1", "shipments", "x", "2026-01-06T10:00:00Z", item("a", 2)).status() == 201
    expect shop.report("1", "returns", "x", "2026-01-10T10:00:00Z", item("a", 1)).status() == 201
    expect shop.report("2", "shipments", "x", "2026-01-06T10:00:00Z", item("a", 1)).status() == 201

    reused = shop.report("1", "returns", "x", "2026-01-11T10:00:00Z", item("a", 1))
    expect conflict(reused) == "id_reused"
    expect reused.text_at("error") == "A different refund of this order has that id."
    expect ann.close_for_totals(["2026-02"]) == "20.00"
  })
}

test "a retry doesn't return a second unit, even if a reply is lost" {
  with_server(() => {
    shop = add_account("shop", "shop")
    shop.sell("1", none, "2027-01", 2, 10)
    _ = simulate(only: [:lost_reply], () => shop.refund("1", "2027-01-07", 1))
    expect units_of(shop.refund("1", "2027-01-07", 1)) == "1 a returned, 1 a shipped 2027-02-05"
  })
}

// ## Exchanges

test "an exchange inside the window waits for its replacement's window" {
  with_server(() => {
    (ann, shop) = (add_publisher("ann"), add_account("shop", "shop"))
    _ = shop.order("1", ann.id, "2027-01-05", 2, 100)
    expect conflict(shop.exchange("1", "2027-01-05", 1, "a", "b", 100)) == "too_few_units"
    _ = shop.ship("1", "2027-01-06", 2)
    expect conflict(shop.exchange("1", "2027-01-10", 1, "a", "a", 100)) == "line_id_taken"
    for _ in 0..2 {
      expect units_of(shop.exchange("1", "2027-01-10", 1, "a", "b", 100))
        == "1 b awaiting_shipment, 1 a shipped 2027-02-05"
    }

    _ = shop.ship("1", "2027-01-12", 1, "b")
    expect units_of(ann.get("orders/1")) == "1 b shipped 2027-02-11, 1 a shipped 2027-02-05"
    expect ann.get("orders/1").text_at("units.0.ordered_line") == "a"
  })
}

test "a unit that's exchanged once its window has passed stays payable" {
  with_server(() => {
    shop = add_account("shop", "shop")
    shop.sell("1", none, "2027-01", 2, 100)
    _ = shop.exchange("1", "2027-02-05T11:59:59Z", 1, "a", "b", 100)
    _ = shop.exchange("1", "2027-02-05T12:00:00Z", 1, "a", "c", 100)
    expect units_of(shop.ship("1", "2027-02-10", 1, "c"))
      == "1 b awaiting_shipment, 1 c shipped 2027-02-05"
  })
}

test "a replacement counts for its own price, up to the price first ordered" {
  with_server(() => {
    shop = add_account("shop", "shop")
    shop.sell("1", none, "2027-01", 1, 100)
    expect shop.exchange("1", "2027-01-10", 1, "a", "b", 60).json_at("units.0.value") == "60.00"
    _ = shop.ship("1", "2027-01-11", 1, "b")
    expect shop.exchange("1", "2027-01-12", 1, "b", "c", 150).json_at("units.0.value") == "100.00"
    expect shop.cancel("1", "2027-01-13", 1, "c").json_at("units.0.value") == "0.00"
  })
}

test "a free replacement takes nothing back, until it's returned or canceled" {
  with_server(() => {
    (ann, shop) = anns_sale("2026-01", 5, 200)
    expect ann.close_for_totals(["2026-02"]) == "100.00"

    figures: List<Text> = [ann.path("balance"), "/reports/cost"]
    before = figures.map(path => analyst().get(path).body)
    expect shop.exchange("1", "2026-03-02", 1, "a", "b", 0).status() == 201
    is_shipped = each(true, false)
    if is_shipped { expect shop.ship("1", "2026-03-03", 1, "b").status() == 201 }
    expect figures.map(path => analyst().get(path).body) == before
    expect ann.close_for_totals(["2026-03"]) == "0.00" and ann.entries("2026-03") == ""

    kind = if is_shipped { "returns" } else { "cancellations" }
    expect shop.report("1", kind, "last", "2026-04-10", item("b", 1)).status() == 201
    expect ann.close_for_totals(["2026-04"]) == "-60.00"
  })
}

test "a free replacement counts for what it replaces, and gets a window like any other" {
  with_server(() => {
    (ann, shop) = anns_sale("2026-01", 1, 100)
    expect shop.exchange("1", "2026-01-10", 1, "a", "b", 60).status() == 201
    expect shop.ship("1", "2026-01-12", 1, "b").status() == 201
    expect shop.exchange("1", "2026-01-20", 1, "b", "c", 0).status() == 201
    expect shop.ship("1", "2026-02-10", 1, "c").status() == 201
    expect ann.close_for_totals(["2026-02", "2026-03"]) == "0.00 3.00"
    expect shop.exchange("1", "2026-04-01", 1, "c", "d", 0.01).json_at("units.0.value") == "0.01"
  })
}

test "a free replacement that was saved as counting for nothing stays so" {
  with_server(() => {
    (ann, shop) = anns_sale("2026-01", 1, 100)
    _ = shop.exchange("1", "2026-01-10", 1, "a", "b", 0)
    tamper("update unit set value = 0")

    expect shop.exchange("1", "2026-01-10", 1, "a", "b", 0).status() == 200
    _ = shop.ship("1", "2026-01-11", 1, "b")
    _ = shop.exchange("1", "2026-01-12", 1, "b", "c", 0)
    expect units_of(shop.ship("1", "2026-01-13", 1, "c")) == "1 c shipped 2026-02-12"
    expect ann.close_for_entries("2026-02") == ""
  })
}
