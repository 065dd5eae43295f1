// The rules that the database keeps by itself, even against statements that no route would send.
import keys { KeyChecks }
import sql
import server/scenarios
import ../main { with_server }
import ./helpers { add_publisher, anns_sale, decline, expect_refused, tamper, three_paid_orders }

with scenarios
with Keys, KeyChecks = helpers.fake_keys()

test "the database refuses to change or delete any part of a closed statement" {
  with_server(() => {
    (ann, _) = anns_sale("2026-10", 5, 200)
    expect ann.close_for_entries("2026-11") == "2026-10 release 100.00"
    expect_refused("statement_pays_out", "update statement set due = 0")
    expect_refused("statement_never_changes", "update statement set entry_count = entry_count")
    expect_refused("standing_is_fixed", "update standing set rate = 0")
    expect_refused("entry_is_fixed", "update entry set line = 'b'")
    expect_refused("entry_is_kept", "delete from entry")
    expect_refused("standing_is_kept", "delete from standing")
  })
}

test "nothing can be added to a closed statement, even if it adds up to nothing" {
  with_server(() => {
    (ann, _) = anns_sale("2026-10", 5, 200)
    _ = ann.close("2026-11")
    expect_refused(
      "statement_has_its_entries",
      """
        insert into entry (publisher_id, month, number, sale_month, kind, volume, rate, amount)
        select publisher_id, month, 2, sale_month, kind, volume, rate, amount from entry
        """,
    )
    expect_refused(
      "statement_has_its_entries",
      """
        insert into entry (publisher_id, month, number, sale_month, kind, volume, rate, amount)
        select publisher_id, month, added.number, sale_month, kind, volume, rate, added.amount
        from entry, (values (2, 5), (3, -5)) as added (number, amount)
        """,
    )
    expect_refused(
      "statement_has_its_standings",
      """
        insert into standing select publisher_id, month, '2026-11', 0, 0, 0 from standing
        """,
    )
    expect ann.entries("2026-11") == "2026-10 release 100.00"
  })
}

test "the database refuses a statement whose subtotals aren't those of its entries" {
  with_server(() => {
    _ = add_publisher("ann")
    expect_refused(
      "statement_has_its_entries",
      """
        insert into statement (publisher_id, month, closed_at, released, recovered, rate_changes,
          total, debt_before, due, debt_after, entry_count, standing_count)
        select id, '2026-11', now(), 5, -5, 0, 0, 0, 0, 0, 0, 0 from account where name = 'ann'
        """,
    )
  })
}

// Adds a statement with no entries for Ann.
fn empty_statement(month: Str, debt_before: Int, due: Int, debt_after: Int) -> sql.Statement {
  """
    insert into statement (publisher_id, month, closed_at, released, recovered, rate_changes, total,
      debt_before, due, debt_after, entry_count, standing_count)
    select id, {month}, now(), 0, 0, 0, 0, {debt_before}, {due}, {debt_after}, 0, 0
    from account where name = 'ann'
    """
}

test "the database refuses a statement that doesn't carry on from the last one" {
  with_server(() => {
    (ann, shop) = anns_sale("2026-10", 5, 200)
    expect_refused("statement_carries_debt", empty_statement("2026-11", 60, 0, 60))
    _ = ann.close("2026-11")
    _ = shop.refund("1", "2026-12-20", 1)
    expect ann.close("2026-12").json_at("debt_after") == "60.00"

    expect_refused("statement_carries_debt", empty_statement("2027-01", 0, 0, 0))
    expect_refused("statement_pays_out", empty_statement("2027-01", 60, 0, 0))
    expect_refused("statement_pays_out", empty_statement("2027-01", 60, 5, 65))
    expect_refused("statement_is_next", empty_statement("2027-02", 60, 0, 60))
    expect_refused("statement_is_next", empty_statement("2026-10", 0, 0, 0))
    tamper(empty_statement("2027-01", 60, 0, 60))
    expect ann.close("2027-02").json_at("debt_before") == "60.00"
  })
}

test "the database refuses to change the terms of a closed month" {
  with_server(() => {
    (ann, _) = anns_sale("2026-10", 5, 200)
    _ = ann.set_terms("2026-12", `[{"from":0,"rate":0.07}]`)
    _ = ann.close("2026-11")
    expect_refused(
      "terms_start_after_closes",
      "insert into terms select publisher_id, '2026-11', tiers from terms limit 1",
    )
    expect_refused("closed_terms_are_fixed", "update terms set tiers = '[]'")
    expect_refused(
      "closed_terms_are_fixed",
      "update terms set from_month = '2027-01' where from_month = '2026-10'",
    )
    expect_refused("terms_are_kept", "delete from terms")
    expect ann.set_terms("2026-12", `[{"from":0,"rate":0.08}]`).status() == 200
  })
}

test "the database lets a referred order change only as its last decision says" {
  with_server(() => {
    (ann, bo, shop) = three_paid_orders()
    _ = shop.order("4", none, "2026-01-05", 1, 500)
    _ = bo.credit("2", "d1")
    _ = ann.credit("2", "d2")
    _ = decline("3", "d1")

    rule = "only_a_decision_moves_an_order"
    for id in ["1", "2", "3"] {
      expect_refused(rule, "update orders set publisher_id = {bo.id} where id = {id}")
      expect_refused(rule, "update orders set publisher_id = {ann.id} where id = {id}")
      expect_refused(rule, "update orders set publisher_id = null where id = {id}")
      expect_refused(rule, "update orders set declined = not declined where id = {id}")
      expect_refused(rule, "update orders set month = '2026-02' where id = {id}")
    }

    expect_refused(rule, "update orders set declined = true where id = '4'")
    expect_refused("decision_is_fixed", "update decision set reason = 'Another.'")
    expect_refused("decision_is_kept", "delete from decision")

    // A decision doesn't let anything else change along with it.
    tamper("insert into decision values ('1', 'd1', 'decline', null, 'Fraud.', now(), 1, {ann.id})")
    expect_refused(rule, "update orders set declined = true, return_days = 0 where id = '1'")
    tamper("update orders set declined = true where id = '1'")
  })
}
