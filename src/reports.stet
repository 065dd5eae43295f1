// The analysts' view of pending commission and true cost, by the month of the sale, and of what
// publishers owe.
import format
import json { Json }
import sql { Row }
import time { YearMonth }
import server/db { Tx }
import server/http
import server/verbs { Verbs }
import ./access { Analyst }
import ./costs { Cost, Sales }
import ./earnings
import ./rates { Money }
import ./terms
import ./units { State }

pub fn add_routes(edit router: http.Router<access.Identity>) {
  options = http.Options { time_limit: 5m, cpu: 10s }
  router.with(options, group => group.query("GET /reports/cost", show_cost))
}

data Filter is http.Query {
  from: YearMonth? = none,
  to: YearMonth? = none,
  publisher_id: Int? = none,
}

data MonthCost is Json { sale_month: YearMonth, cost: format.Flat<Cost> }
data PublisherCost is Json { publisher_id: Int, cost: format.Flat<Cost>, debt: Money }
data TotalCost is Json { cost: format.Flat<Cost>, debt: Money }
data Report is Json { total: TotalCost, months: List<MonthCost>, publishers: List<PublisherCost> }

data MonthOfSales is Row { publisher_id: Int, month: YearMonth, sales: Sales }

fn show_cost(analyst: Analyst, edit tx: Tx, filter: Filter) -> Report {
  var rows = access.all_sales(analyst)
  if filter.from is some(from) { rows = rows.where("month >= {from}") }
  if filter.to is some(to) { rows = rows.where("month <= {to}") }
  if filter.publisher_id is some(id) { rows = rows.where("publisher_id = {id}") }

  payable = earnings.payable_value(Clock.now())
  found = tx.all<MonthOfSales>("""
    select publisher_id, month,
      sum(ordered_price) as ordered,
      coalesce(sum(ordered_price) filter (where state = {State.canceled}), 0) as canceled,
      coalesce(sum(ordered_price) filter (where state = {State.returned}), 0) as returned,
      coalesce(sum(value) filter (where declined), 0) as declined,
      coalesce(sum({payable}) filter (where not declined), 0) as payable,
      coalesce(sum(value - {payable}) filter (where not declined), 0) as waiting
    from {rows} where publisher_id is not null
    group by publisher_id, month
    """)

  histories = terms.histories(edit tx, analyst)
  var total = Cost {}, by_month = Map<YearMonth, Cost>(), by_publisher = Map<Int, Cost>()
  for each in found {
    history = histories.get(each.publisher_id) else panic("a publisher with orders has terms")
    cost = costs.cost_of(terms.tiers_in(history, each.month), each.sales)
    total.add(cost)
    by_month.get_or_insert(each.month, Cost {}).add(cost)
    by_publisher.get_or_insert(each.publisher_id, Cost {}).add(cost)
  }

  debts = find_debts(edit tx, analyst, filter.publisher_id)
  for debtor, _ in debts {
    if not by_publisher.has(debtor) { by_publisher[debtor] = Cost {} }
  }

  months = by_month.map((sale_month, cost) => MonthCost { sale_month, cost: format.Flat(cost) })
  publishers = by_publisher.map((publisher_id, cost) => {
    PublisherCost { publisher_id, cost: format.Flat(cost), debt: debts.get(publisher_id) else 0 }
  })

  Report {
    total: TotalCost { cost: format.Flat(total), debt: publishers.sum(each => each.debt) },
    months: months.sorted_by(each => each.sale_month),
    publishers: publishers.sorted_by(each => each.publisher_id),
  }
}

data Debt is Row { publisher_id: Int, debt_after: Money }

// Returns the debt on each publisher's last statement, for those who have one.
fn find_debts(edit tx: Tx, analyst: Analyst, only_publisher: Int?) -> Map<Int, Money> {
  var rows = access.all_statements(analyst)
  if only_publisher is some(id) { rows = rows.where("publisher_id = {id}") }

  found = tx.all<Debt>("""
    select * from (
      select distinct on (publisher_id) publisher_id, debt_after from {rows}
      order by publisher_id desc, month desc) as latest
    where debt_after > 0
    """)

  Map.of(found, each => (each.publisher_id, each.debt_after))
}
