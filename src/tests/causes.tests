// Why commission was recovered.
import keys { KeyChecks }
import server/scenarios
import ../main { with_server }
import ./helpers {
  Account, add_publisher, analyst, anns_sale, decline, exchanged, fields, tamper, ten_percent,
}

with scenarios
with Keys, KeyChecks = helpers.fake_keys()

// Ann's February has released 50.00, for the five units at 100.00 of order 1.
fn paid_sale(tiers: Str = ten_percent) -> (Account, Account) {
  (ann, shop) = anns_sale("2026-01", 5, 100, tiers)
  expect ann.close_for_causes("2026-02") == "release 50.00"
  (ann, shop)
}

test "a publisher and an analyst both read that units were returned" {
  with_server(() => {
    (ann, shop) = paid_sale()
    _ = shop.refund("1", "2026-03-02", 2)
    _ = ann.close("2026-03")
    for reader in [ann.client, analyst()] {
      expect reader.get(ann.path("statements/2026-03/entries")).json_at("items")
        == `[{"number":1,"sale_month":"2026-01","kind":"recovery","order_id":"1","line":"a",`
          + `"quantity":2,"volume":200.00,"rate":0.1000,"amount":-20.00,`
          + `"causes":[{"cause":"returned","quantity":2,"volume":200.00}]}]`
    }
  })
}

test "a unit that's exchanged for less after its window is exchanged down" {
  with_server(() => {
    (ann, shop) = paid_sale()
    _ = shop.exchange("1", "2026-03-02", 1, "a", "b", 60)
    expect ann.close_for_causes("2026-03") == "recovery -4.00 (exchanged_down 1 40.00)"
  })
}

test "a replacement is pending if its window hasn't passed by the end of the month" {
  with_server(() => {
    (ann, shop) = paid_sale()
    _ = shop.exchange("1", "2026-01-20", 1, "a", "b", 60)
    _ = shop.ship("1", "2026-03-10", 1, "b")
    expect ann.close_for_causes("2026-03") == "recovery -10.00 (replacement_pending 1 100.00)"
    expect ann.close_for_causes("2026-04") == "release 6.00"
  })
}

test "a cheaper replacement whose own window has passed is exchanged down" {
  with_server(() => {
    (ann, shop) = paid_sale()
    _ = shop.exchange("1", "2026-01-20", 1, "a", "b", 60)
    _ = shop.ship("1", "2026-01-22", 1, "b")
    expect ann.close_for_causes("2026-03") == "recovery -4.00 (exchanged_down 1 40.00)"
  })
}

test "a line has one recovery, however many causes it has" {
  with_server(() => {
    (ann, shop) = paid_sale()
    items = "{exchanged(2, "a", "b", 75)},{exchanged(1, "a", "c", 100)}"
    _ = shop.report("1", "exchanges", "x", "2026-03-02", items)
    _ = shop.refund("1", "2026-03-02", 1)
    _ = shop.cancel("1", "2026-03-03", 1, "c")
    expect ann.close_for_causes("2026-03")
      == "recovery -25.00 (returned 1 100.00; canceled 1 100.00; exchanged_down 2 50.00)"
    entries = ann.get("statements/2026-03/entries")
    expect fields(entries, ["items.0.quantity", "items.0.volume"]) == "4 250.00"
  })
}

test "all of a declined order's units are declined, even one that was returned" {
  with_server(() => {
    (ann, shop) = paid_sale()
    expect shop.refund("1", "2026-03-02", 1).status() == 201
    _ = decline("1", "d1")
    expect ann.close_for_causes("2026-03") == "recovery -50.00 (declined 5 500.00)"
  })
}

test "an order that's declined and then credited to another is removed" {
  with_server(() => {
    (ann, _) = paid_sale()
    bo = add_publisher("bo", "2026-01", ten_percent)
    expect decline("1", "d1").status() == 201
    _ = bo.credit("1", "d2")
    expect ann.close_for_causes("2026-03") == "recovery -50.00 (removed 5 500.00)"
    expect bo.close_for_causes("2026-03") == "release 50.00"
  })
}

test "a replacement that comes back is returned, and the change of rate has no causes" {
  with_server(() => {
    (ann, shop) = paid_sale(`[{"from":0,"rate":0.05},{"from":500,"rate":0.10}]`)
    _ = shop.exchange("1", "2026-03-02", 1, "a", "b", 60)
    _ = shop.ship("1", "2026-03-03", 1, "b")
    _ = shop.refund("1", "2026-03-10", 1, "b")
    expect ann.close_for_causes("2026-03")
      == "recovery -10.00 (returned 1 100.00), rate_change -20.00"
  })
}

test "a replacement whose window ends at midnight is still pending in the month that's ending" {
  (shipped, entries) = each(
    ("2026-03-01T23:59:59.999999Z", "recovery -4.00 (exchanged_down 1 40.00)"),
    ("2026-03-02T00:00:00Z", "recovery -10.00 (replacement_pending 1 100.00)"),
  )

  with_server(() => {
    (ann, shop) = paid_sale()
    _ = shop.exchange("1", "2026-01-20", 1, "a", "b", 60)
    expect shop.ship("1", shipped, 1, "b").status() == 201
    expect ann.close_for_causes("2026-03") == entries
  })
}

test "a recovery keeps its causes, whatever becomes of its units afterward" {
  with_server(() => {
    (ann, shop) = paid_sale()
    bo = add_publisher("bo", "2026-01", ten_percent)
    _ = shop.exchange("1", "2026-03-02", 1, "a", "b", 60)
    expect ann.close_for_causes("2026-03") == "recovery -4.00 (exchanged_down 1 40.00)"
    as_first_read = ann.get("statements/2026-03/entries").body

    _ = shop.cancel("1", "2026-03-03", 1, "b")
    expect ann.close_for_causes("2026-04") == "recovery -6.00 (canceled 1 60.00)"
    _ = bo.credit("1", "d1")
    expect ann.close_for_causes("2026-05") == "recovery -40.00 (removed 4 400.00)"
    expect ann.get("statements/2026-03/entries").body == as_first_read
  })
}

test "an order that's moved and then declined is declined only for the publisher who has it" {
  with_server(() => {
    (ann, shop) = paid_sale()
    bo = add_publisher("bo", "2026-01", ten_percent)
    _ = bo.credit("1", "d1")
    expect bo.close_for_causes("2026-02") == "release 50.00"
    expect shop.refund("1", "2026-03-02", 1).status() == 201
    _ = decline("1", "d2")
    expect ann.close_for_causes("2026-03") == "recovery -50.00 (removed 5 500.00)"
    expect bo.close_for_causes("2026-03") == "recovery -50.00 (declined 5 500.00)"
  })
}

test "a recovery has no causes if one of its units fits none" {
  with_server(() => {
    (ann, shop) = paid_sale()
    _ = shop.refund("1", "2026-03-02", 1)
    tamper("update unit set value = 60 where number = 5")
    expect ann.close_for_causes("2026-03") == "recovery -14.00"
  })
}
