// Simulations, which interrupt a request at each step, or reorder the server's tasks.
import keys { KeyChecks }
import tasks
import server/scenarios { becomes_true }
import ../main { with_server }
import ./helpers { accept, anns_sale, fields, three_paid_orders }

with scenarios
with Keys, KeyChecks = helpers.fake_keys()

test "a close that's interrupted is saved whole or not at all" {
  set_time_limit(5m)
  with_server(() => {
    (ann, _) = anns_sale("2026-10", 5, 200)
    _ = simulate(() => ann.close("2026-11"))
    expect becomes_true(5m, () => ann.close("2026-11").end is :status(409))
    expect ann.entries("2026-11") == "2026-10 release 100.00"
    expect ann.close_for_entries("2026-12") == ""
  })
}

test "a move that's interrupted is saved whole or not at all" {
  set_time_limit(5m)
  with_server(() => {
    (ann, bo, _) = three_paid_orders()
    _ = simulate(() => bo.credit("2", "d1"))
    expect becomes_true(5m, () => bo.credit("2", "d1").end is :status(200))
    expect ann.effects() == "removed"
    expect ann.close_for_totals(["2026-03"]) == "-60.00"
      and bo.close_for_totals(["2026-03"]) == "32.00"
  })
}

test "a return and a missing order that race with a close are each counted once" {
  set_time_limit(5m)
  with_server(() => {
    (ann, shop) = anns_sale("2026-10", 5, 200)
    shop.sell("2", none, "2026-10", 1, 100)
    query = ann.ask("2").int_at("id")
    statuses = simulate(only: [], () => tasks.map_index(3, i => match i {
      0 => ann.close("2026-11").status()
      1 => shop.refund("1", "2026-11-20", 1).status()
      else => accept(query).status()
    }))

    expect statuses == [201, 201, 200]
    expect ann.close("2026-12").status() == 201
    expect fields(ann.get("balance"), ["stated", "correction"]) == "45.00 0.00"
  })
}
