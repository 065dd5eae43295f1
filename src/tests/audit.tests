// A close is refused if it fails its audit. No route can bring that about, so these edit the rows.
import keys { KeyChecks }
import server/scenarios
import ../main { with_server }
import ./helpers { add_account, add_publisher, decline, tamper, three_paid_orders }

with scenarios
with Keys, KeyChecks = helpers.fake_keys()

test "a statement is refused if any month of sales is wrong, even when the total is right" {
  with_server(() => {
    (ann, shop) = (add_publisher("ann"), add_account("shop", "shop"))
    for (order, day) in [("1", "2026-10-05"), ("2", "2026-11-05")] {
      _ = shop.order(order, ann.id, day, 1, 100)
      _ = shop.ship(order, day, 1)
    }

    expect ann.close_for_entries("2026-11") == "2026-10 release 5.00"

    // October's unit would now be paid twice, and November's not at all.
    tamper("update unit set stated = 100 - stated")
    refused = ann.close("2026-12")
    expect refused.status() == 500 and refused.text_at("code") == "does_not_add_up"
    expect ann.get("statements").int_at("items.size") == 1

    tamper("update unit set stated = 100 - stated")
    expect ann.close_for_entries("2026-12") == "2026-11 release 5.00"
  })
}

test "a statement is refused if it doesn't recover an order that its publisher has lost" {
  with_server(() => {
    (ann, bo, _) = three_paid_orders()
    _ = if each(true, false) { decline("3", "d1") } else { ann.credit("3", "d1") }
    tamper("delete from lost_unit")
    expect bo.close("2026-03").text_at("code") == "does_not_add_up"
  })
}
