// Reports that arrive out of order, or that need a unit which an earlier one was matched to
// (src/rematch.stet and src/early.stet).
import keys { KeyChecks }
import server/scenarios { Reply }
import ../main { with_server }
import ./helpers {
  Account, add_account, add_publisher, anns_sale, conflict, exchanged, item, tamper, ten_percent,
  units_of,
}

with scenarios
with Keys, KeyChecks = helpers.fake_keys()

// ## Stand-ins

test "a return isn't refused because an earlier one was matched to its unit" {
  with_server(() => {
    (ann, shop) = (add_publisher("ann"), add_account("shop", "shop"))
    for order in ["named", "together", "late"] {
      _ = shop.order(order, ann.id, "2027-01-05", 2, 100)
      _ = shop.ship(order, "2027-01-06", 1)
    }

    _ = shop.ship("named", "2027-01-20", 1)
    _ = shop.refund("named", "2027-01-25", 1)
    expect shop.refund("named", "2027-01-26", 1, shipment: "2027-01-20").status() == 201

    _ = shop.ship("together", "2027-01-20", 1)
    both = "{item("a", 1)},{item("a", 1, shipment: "2027-01-20")}"
    expect shop.report("together", "returns", "r", "2027-01-26", both).status() == 201

    // This return arrives ahead of its own shipment, and of the other unit's return.
    _ = shop.refund("late", "2027-01-25", 1)
    _ = shop.ship("late", "2027-01-20", 1)
    expect shop.refund("late", "2027-01-10", 1).status() == 201

    expect ann.close_for_entries("2027-02") == ""
  })
}

test "an exchange isn't refused because a return was matched to the shipment that it names" {
  with_server(() => {
    (ann, shop) = anns_sale("2026-01", 2, 100, one_ships_on: ["2026-01-06", "2026-02-10"])
    expect shop.refund("1", "2026-02-20", 1).status() == 201
    for status in [201, 200] {
      expect shop.exchange("1", "2026-02-25", 1, "a", "b", 60, "2026-02-10").status() == status
    }

    expect shop.ship("1", "2026-03-05", 1, "b").status() == 201
    expect ann.close_for_totals(["2026-02", "2026-03", "2026-04"]) == "0.00 0.00 3.00"
    expect shop.refund("1", "2026-05-04", 1, "b").status() == 201
    expect ann.close_for_totals(["2026-05"]) == "-3.00"
  })
}

test "an exchange that arrives out of order is taken, and dates from its own time" {
  with_server(() => {
    (ann, shop) = anns_sale("2026-01", 2, 100, one_ships_on: ["2026-01-06"])
    expect shop.refund("1", "2026-01-25", 1).status() == 201
    expect shop.ship("1", "2026-01-20", 1).status() == 201
    expect shop.exchange("1", "2026-01-10", 1, "a", "b", 60).status() == 201
    expect conflict(shop.ship("1", "2026-01-10T11:59:59Z", 1, "b")) == "too_few_units"
    expect conflict(shop.cancel("1", "2026-01-10T11:59:59Z", 1, "b")) == "too_few_units"
    if each(true, false) {
      expect units_of(shop.ship("1", "2026-01-12", 1, "b"))
        == "1 a returned, 1 b shipped 2026-02-11"
      expect ann.close_for_totals(["2026-02"]) == "3.00"
    } else {
      expect shop.cancel("1", "2026-01-10", 1, "b").status() == 201
      expect ann.close_for_totals(["2026-02"]) == "0.00"
    }
  })
}

test "an exchange that can't be true is refused, and changes nothing" {
  with_server(() => {
    (ann, shop) = anns_sale("2026-01", 2, 100, one_ships_on: ["2026-01-06", "2026-01-20"])
    returned = shop.refund("1", "2026-01-10", 1)
    expect returned.status() == 201
    refused = shop.exchange("1", "2026-01-25", 1, "a", "b", 60, "2026-01-06")
    expect conflict(refused) == "too_few_units"
    expect shop.client.get("/orders/1").body == returned.body
    expect ann.close_for_totals(["2026-02"]) == "5.00"
  })
}

test "an exchange that had to be matched again is recovered until its new window passes" {
  with_server(() => {
    (ann, shop) = anns_sale("2026-01", 2, 100, one_ships_on: ["2026-01-06", "2026-01-20"])
    expect ann.close_for_totals(["2026-02"]) == "10.00"
    expect shop.refund("1", "2026-03-02", 1).status() == 201
    expect shop.exchange("1", "2026-03-03", 1, "a", "b", 100, "2026-01-20").status() == 201
    expect shop.ship("1", "2026-03-05", 1, "b").status() == 201
    expect ann.close_for_totals(["2026-03", "2026-04"]) == "-10.00 5.00"
  })
}

test "an exchange's items are taken in any order, and keep their windows if they fit as listed" {
  with_server(() => {
    (_, shop) = anns_sale("2026-01", 2, 10, one_ships_on: ["2026-01-06", "2026-01-08"])
    (unnamed, last) = (exchanged(1, "a", "b", 10), exchanged(1, "a", "c", 10, "2026-01-08"))
    if each(true, false) {
      expect units_of(shop.report("1", "exchanges", "x", "2026-03-01", "{last},{unnamed}"))
        == "1 b awaiting_shipment 2026-02-05, 1 c awaiting_shipment 2026-02-07"
    } else {
      expect units_of(shop.report("1", "exchanges", "x", "2026-03-01", "{unnamed},{last}"))
        == "1 b awaiting_shipment, 1 c awaiting_shipment"
    }
  })
}

// ## Shipments that arrive ahead of their exchange

// A shipment that has the other unit of line a, and some of the replacement b.
fn ship_with_replacement(shop: Account, at: Str, quantity: Int = 1) -> Reply {
  shop.report("1", "shipments", "s2", at, "{item("a", 1)},{item("b", quantity)}")
}

test "an exchange and the shipment that has its replacement don't wait for each other" {
  with_server(() => {
    (ann, shop) = anns_sale("2026-01", 2, 100, one_ships_on: ["2026-01-06"])

    // This is really the second unit. Until that has shipped, it's matched to the exchange's.
    expect shop.refund("1", "2026-01-25", 1).status() == 201
    expect conflict(shop.exchange("1", "2026-01-10", 1, "a", "b", 60)) == "too_few_units"
    expect ship_with_replacement(shop, "2026-01-20").status() == 201
    expect units_of(shop.exchange("1", "2026-01-10", 1, "a", "b", 60))
      == "1 a returned, 1 b shipped 2026-02-19"
    expect ship_with_replacement(shop, "2026-01-20").status() == 200
    expect ann.close_for_totals(["2026-02"]) == "3.00"
  })
}

test "a shipment is refused for an unknown line, unless an exchange may be waiting for it" {
  with_server(() => {
    (_, shop) = anns_sale("2026-01", 3, 100, one_ships_on: ["2026-01-06", "2026-01-07"])
    _ = shop.refund("1", "2026-01-19", 1)
    _ = shop.exchange("1", "2026-01-25", 1, "a", "c", 100, "2026-01-06")
    expect conflict(ship_with_replacement(shop, "2026-01-20")) == "too_few_units"
    expect conflict(ship_with_replacement(shop, "2026-01-04")) == "too_few_units"
    expect ship_with_replacement(shop, "2026-01-19").status() == 201
  })
}

test "an exchange can't be true if its replacement had already shipped, or more of it than it makes" {
  with_server(() => {
    (_, shop) =
      anns_sale("2026-01", 4, 100, one_ships_on: ["2026-01-06", "2026-01-07", "2026-01-08"])
    _ = shop.refund("1", "2026-01-25", 1)
    shipped = ship_with_replacement(shop, "2026-01-20", 2)
    expect conflict(shop.exchange("1", "2026-01-21", 2, "a", "b", 60)) == "too_few_units"
    expect conflict(shop.exchange("1", "2026-01-20", 1, "a", "b", 60)) == "too_few_units"
    expect shop.client.get("/orders/1").body == shipped.body
    expect units_of(shop.exchange("1", "2026-01-20", 2, "a", "b", 60))
      == "1 a shipped 2026-02-05, 2 b shipped 2026-02-19, 1 a returned"
  })
}

// ## Exchanges that a later report puts in doubt

test "an exchange waits for its replacement, once a return shows that it was inside its window" {
  with_server(() => {
    (ann, shop) = anns_sale("2026-01", 2, 100, ten_percent, one_ships_on: ["2026-01-06"])
    expect shop.exchange("1", "2026-02-15", 1, "a", "b", 100).status() == 201
    expect shop.ship("1", "2026-02-10", 1).status() == 201
    expect shop.refund("1", "2026-02-20", 1, shipment: "2026-01-06").status() == 201
    expect ann.close_for_totals(["2026-02", "2026-03"]) == "0.00 0.00"
    expect shop.ship("1", "2026-04-02", 1, "b").status() == 201
    expect ann.close_for_totals(["2026-04", "2026-05"]) == "0.00 10.00"
  })
}

test "an exchange that was paid for too soon is recovered, until its replacement's window passes" {
  with_server(() => {
    (ann, shop) = anns_sale("2026-01", 2, 100, ten_percent, one_ships_on: ["2026-01-06"])
    expect shop.exchange("1", "2026-02-15", 1, "a", "b", 100).status() == 201
    expect ann.close_for_totals(["2026-02"]) == "10.00"
    expect shop.ship("1", "2026-03-05", 1, "b").status() == 201
    expect shop.ship("1", "2026-02-10", 1).status() == 201
    expect shop.refund("1", "2026-03-06", 1, shipment: "2026-01-06").status() == 201
    expect ann.close_for_causes("2026-03") == "recovery -10.00 (replacement_pending 1 100.00)"
    expect ann.close_for_totals(["2026-04"]) == "10.00"
  })
}

test "an exchange that another puts in doubt waits for its latest replacement" {
  with_server(() => {
    (ann, shop) = anns_sale("2026-01", 2, 100, ten_percent, one_ships_on: ["2026-01-06"])
    expect shop.exchange("1", "2026-02-15", 1, "a", "b", 100).status() == 201
    expect shop.ship("1", "2026-02-16", 1, "b").status() == 201
    expect shop.exchange("1", "2026-02-20", 1, "b", "c", 60).status() == 201
    expect shop.ship("1", "2026-02-10", 1).status() == 201
    expect shop.exchange("1", "2026-02-25", 1, "a", "d", 30, "2026-01-06").status() == 201
    expect ann.close_for_totals(["2026-02"]) == "0.00"
    expect shop.ship("1", "2026-03-01", 1, "d").status() == 201
    expect shop.ship("1", "2026-03-05", 1, "c").status() == 201
    expect ann.close_for_totals(["2026-03", "2026-04"]) == "3.00 6.00"
  })
}

test "an exchange stays payable if every window had passed by its time" {
  with_server(() => {
    (ann, shop) = anns_sale("2026-01", 2, 100, ten_percent, one_ships_on: ["2026-01-06"])
    expect shop.ship("1", "2026-01-20", 1).status() == 201
    expect shop.exchange("1", "2026-02-19", 1, "a", "b", 100).status() == 201
    expect ann.close_for_totals(["2026-02"]) == "20.00"
    expect shop.refund("1", "2026-03-03", 1, shipment: "2026-01-20").status() == 201
    expect ann.close_for_causes("2026-03") == "recovery -10.00 (returned 1 100.00)"
  })
}

test "an exchange's first match stands if nothing shows which unit it was" {
  with_server(() => {
    (ann, shop) = anns_sale("2026-01", 2, 100, ten_percent, one_ships_on: ["2026-01-06"])
    expect shop.exchange("1", "2026-02-15", 1, "a", "b", 100).status() == 201
    expect shop.ship("1", "2026-02-10", 1).status() == 201
    expect ann.close_for_totals(["2026-02", "2026-03"]) == "10.00 10.00"
  })
}

test "an exchange is in doubt from when a shipment goes out until its window ends" {
  (at, units) = each(
    ("2026-02-10T11:59:59.999999Z", "1 b awaiting_shipment 2026-02-06"),
    ("2026-02-10T12:00:00Z", "1 b awaiting_shipment"),
    ("2026-03-12T11:59:59.999999Z", "1 b awaiting_shipment"),
    ("2026-03-12T12:00:00Z", "1 b awaiting_shipment 2026-02-06"),
  )

  with_server(() => {
    (_, shop) = anns_sale("2026-01", 3, 100, one_ships_on: ["2026-01-06", "2026-01-07"])
    _ = shop.exchange("1", at, 1, "a", "b", 100)
    _ = shop.ship("1", "2026-02-10", 1)
    returned = shop.refund("1", "2026-03-20", 1, shipment: "2026-01-07")
    expect units_of(returned).split_text(", ").has(units)
  })
}

test "an exchange that named its shipment is never in doubt" {
  with_server(() => {
    (_, shop) = anns_sale("2026-01", 3, 100, one_ships_on: ["2026-01-06", "2026-01-07"])
    _ = shop.exchange("1", "2026-02-15", 1, "a", "b", 100, "2026-01-06")
    _ = shop.exchange("1", "2026-02-16", 1, "a", "c", 100)
    _ = shop.ship("1", "2026-02-10", 1)
    expect units_of(shop.refund("1", "2026-02-20", 1, shipment: "2026-01-07"))
      == "1 b awaiting_shipment 2026-02-05, 1 c awaiting_shipment, 1 a returned"
  })
}

test "an exchange that's refused for its line's id puts nothing in doubt" {
  with_server(() => {
    (_, shop) = anns_sale("2026-01", 2, 100, ten_percent, one_ships_on: ["2026-01-06"])
    _ = shop.exchange("1", "2026-02-15", 1, "a", "b", 100)
    shipped = shop.ship("1", "2026-02-10", 1)
    for line in ["a", "b"] {
      expect conflict(shop.exchange("1", "2026-01-20", 1, "a", line, 100)) == "line_id_taken"
    }

    expect shop.client.get("/orders/1").body == shipped.body
  })
}

test "an exchange that was saved as payable waits only once another report puts it in doubt" {
  with_server(() => {
    (_, shop) = anns_sale("2026-01", 4, 100, one_ships_on: ["2026-01-06", "2026-01-07"])
    _ = shop.exchange("1", "2026-02-15", 2, "a", "b", 100)
    _ = shop.ship("1", "2026-02-10", 2)
    expect shop.refund("1", "2026-02-20", 1, shipment: "2026-01-06").status() == 201
    tamper("update unit set payable_at = '2026-02-05Z' where line = 'b'")

    expect units_of(shop.refund("1", "2026-02-20", 1, shipment: "2026-01-06"))
      == "2 b awaiting_shipment 2026-02-05, 1 a returned, 1 a shipped 2026-03-12"
    expect units_of(shop.refund("1", "2026-02-21", 1, shipment: "2026-01-07"))
      == "2 b awaiting_shipment, 2 a returned"
  })
}
