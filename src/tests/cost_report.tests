// The analysts' report of pending commission, true cost and debts.
import keys { KeyChecks }
import server/scenarios
import ../main { with_server }
import ./helpers { add_account, add_publisher, analyst, anns_sale, fields, ten_percent }

with scenarios
with Keys, KeyChecks = helpers.fake_keys()

test "analysts see pending commission, and the cost after returns" {
  with_server(() => {
    (ann, bo, shop) = (add_publisher("ann"), add_publisher("bo"), add_account("shop", "shop"))
    _ = bo.set_terms("2027-02", `[{"from":0,"rate":0.2}]`)
    _ = shop.order("1", ann.id, "2027-01-05", 8, 200)
    _ = shop.ship("1", "2027-01-06", 6)
    _ = shop.cancel("1", "2027-01-07", 1)
    _ = shop.refund("1", "2027-01-10", 1)
    _ = shop.exchange("1", "2027-01-11", 1, "a", "b", 150)
    _ = shop.order("2", bo.id, "2027-01-05", 1, 100)
    _ = shop.order("3", bo.id, "2027-02-05", 1, 100)
    _ = shop.order("4", none, "2027-02-05", 1, 100)

    expect analyst().get("/reports/cost?publisher_id={ann.id}").json_at("total")
      == `{"ordered_sales":1600.00,"canceled_sales":200.00,"returned_sales":200.00,`
        + `"exchanged_down":50.00,"declined_sales":0.00,"net_sales":1150.00,`
        + `"pending_sales":350.00,"commission_as_ordered":160.00,"earned_commission":40.00,`
        + `"pending_commission":75.00,"true_cost":115.00,"debt":0.00}`

    report = analyst().get("/reports/cost")
    expect fields(report, ["months.0.true_cost", "months.1.true_cost"]) == "120.00 20.00"
    expect fields(report, ["publishers.0.true_cost", "publishers.1.true_cost"]) == "115.00 25.00"
    expect fields(report, ["total.true_cost", "total.pending_commission"]) == "140.00 100.00"
    expect analyst().get("/reports/cost?from=2027-02").json_at("total.true_cost") == "20.00"
    expect analyst().get("/reports/cost?to=2027-01").json_at("total.true_cost") == "120.00"
    expect ann.client.get("/reports/cost").status() == 403
    expect shop.client.get("/reports/cost").status() == 403
  })
}

test "analysts see the commission that we paid and haven't had back" {
  with_server(() => {
    (ann, shop) = anns_sale("2026-01", 5, 100, ten_percent)
    expect ann.close_for_causes("2026-02") == "release 50.00"
    bo = add_publisher("bo", "2026-01", ten_percent)
    _ = bo.credit("1", "d1")
    expect analyst().get("/reports/cost").json_at("total.debt") == "0.00"
    expect ann.close_for_totals(["2026-03"]) == "-50.00"

    only_debt =
      `{"publisher_id":2,"ordered_sales":0.00,"canceled_sales":0.00,"returned_sales":0.00,`
        + `"exchanged_down":0.00,"declined_sales":0.00,"net_sales":0.00,"pending_sales":0.00,`
        + `"commission_as_ordered":0.00,"earned_commission":0.00,"pending_commission":0.00,`
        + `"true_cost":0.00,"debt":50.00}`
    report = analyst().get("/reports/cost")
    expect report.json_at("publishers.0") == only_debt
    expect fields(report, ["publishers.1.debt", "publishers.1.true_cost"]) == "0.00 50.00"
    expect fields(report, ["total.debt", "total.true_cost"]) == "50.00 50.00"
    expect not report.json_at("months.0").contains("debt")

    later = analyst().get("/reports/cost?from=2026-06")
    expect fields(later, ["publishers", "months", "total.debt"]) == "[{only_debt}] [] 50.00"
    expect analyst().get("/reports/cost?publisher_id={bo.id}").json_at("total.debt") == "0.00"

    _ = shop.order("2", ann.id, "2026-03-01", 1, 200)
    _ = shop.ship("2", "2026-03-02", 1)
    expect ann.close_for_totals(["2026-04"]) == "20.00"
    expect analyst().get("/reports/cost").json_at("publishers.0.debt") == "30.00"
  })
}

test "a report whose filter matches nothing is empty" {
  with_server(() => {
    _ = anns_sale("2026-01", 2, 100, ten_percent)
    for filter in ["from=2026-02&to=2026-01", "publisher_id=999999"] {
      report = analyst().get("/reports/cost?{filter}")
      expect report.status() == 200 and fields(report, ["months", "publishers"]) == "[] []"
      expect report.json_at("total")
        == `{"ordered_sales":0.00,"canceled_sales":0.00,"returned_sales":0.00,`
          + `"exchanged_down":0.00,"declined_sales":0.00,"net_sales":0.00,"pending_sales":0.00,`
          + `"commission_as_ordered":0.00,"earned_commission":0.00,"pending_commission":0.00,`
          + `"true_cost":0.00,"debt":0.00}`
    }
  })
}
