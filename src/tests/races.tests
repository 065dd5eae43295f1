// Races two requests at every offset. A simulation tries only a few orders of requests this long.
import tasks
import server/scenarios { Reply, set_peer, wait }
import ./helpers { Account, add_account, add_publisher, analyst, fields }

// How long the database takes over each statement during a race.
const statement_time = 10ms

// The second request starts this many statements after the first. They go from well before it to
// well after it, which each test confirms by seeing both outcomes.
const offsets = List.filled_by(50, i => i - 25)

fn race(
  offset: Int,
  first: concurrent fn() -> Reply,
  second: concurrent fn() -> Reply,
) -> (Reply, Reply) {
  set_peer("sql", :slow(statement_time))
  replies = tasks.map_index(2, i => if i == 0 {
    wait(statement_time * max(-offset, 0))
    first()
  } else {
    wait(statement_time * max(offset, 0) + statement_time / 2)
    second()
  })

  set_peer("sql", :ok)
  (replies[0], replies[1])
}

// Runs a race at each offset, and returns the different outcomes. Each has a new publisher, who
// earns 100.00 in November on an order that has their name.
fn outcomes(run: fn(Int, Account, Account, Str) -> Text) -> List<Text> {
  shop = add_account("shop", "shop")
  var seen = List<Text>()
  for offset in offsets {
    name = "ann{offset}"
    ann = add_publisher(name)
    shop.sell(name, ann.id, "2026-10", 5, 200)
    seen.push_unique(run(offset, ann, shop, name))
  }

  seen
}

const figures: List<Str> = ["stated", "recalculated", "correction", "accrued"]

pub fn balance_with_close() -> List<Text> {
  outcomes((offset, ann, _, _) => {
    (closed, balance) = race(offset, () => ann.close("2026-11"), () => ann.get("balance"))
    expect closed.status() == 201
    fields(balance, figures)
  })
}

pub fn balance_with_return() -> List<Text> {
  outcomes((offset, ann, shop, order) => {
    _ = ann.close("2026-11")
    (returned, balance) =
      race(offset, () => shop.refund(order, "2026-12-20", 1), () => ann.get("balance"))
    expect returned.status() == 201
    fields(balance, figures)
  })
}

fn cost_of(publisher: Account) -> Reply {
  analyst().get("/reports/cost?publisher_id={publisher.id}")
}

const costs: List<Str> = ["total.returned_sales", "total.earned_commission", "total.true_cost"]

pub fn report_with_close() -> List<Text> {
  outcomes((offset, ann, _, _) => {
    (closed, report) = race(offset, () => ann.close("2026-11"), () => cost_of(ann))
    expect closed.status() == 201
    fields(report, costs)
  })
}

pub fn report_with_return() -> List<Text> {
  outcomes((offset, ann, shop, order) => {
    (returned, report) = race(offset, () => shop.refund(order, "2026-12-20", 1), () => cost_of(ann))
    expect returned.status() == 201
    fields(report, costs)
  })
}

// Describes a close, and the correction that it has left for the next statement.
fn after_close(publisher: Account, closed: Reply) -> Text {
  expect closed.status() == 201
  "{closed.json_at("total")} {publisher.get("balance").json_at("correction")}"
}

pub fn terms_with_close() -> List<Text> {
  outcomes((offset, ann, _, _) => {
    (closed, set) = race(
      offset,
      () => ann.close("2026-11"),
      () => ann.set_terms("2026-10", `[{"from":0,"rate":0.2}]`),
    )
    "{set.status()} {after_close(ann, closed)}"
  })
}

pub fn return_with_close() -> List<Text> {
  outcomes((offset, ann, shop, order) => {
    (closed, returned) =
      race(offset, () => ann.close("2026-11"), () => shop.refund(order, "2026-12-20", 1))
    expect returned.status() == 201
    "{after_close(ann, closed)} {ann.close("2026-12").json_at("total")}"
  })
}

pub fn close_with_close(second_month: Str) -> List<Text> {
  outcomes((offset, ann, _, _) => {
    (first, second) = race(offset, () => ann.close("2026-11"), () => ann.close(second_month))
    expect fields(ann.get("balance"), figures) == "100.00 100.00 0.00 0.00"
    [first, second]
      .map(reply => reply.json_at(if reply.status() == 201 { "due" } else { "code" }))
      .join(" ")
  })
}

pub fn accept_with_close() -> List<Text> {
  outcomes((offset, ann, shop, order) => {
    shop.sell("{order}-missing", none, "2026-10", 1, 100)
    query = ann.ask("{order}-missing").int_at("id")
    (closed, accepted) = race(offset, () => ann.close("2026-11"), () => helpers.accept(query))
    expect accepted.status() == 200
    "{after_close(ann, closed)} {ann.close("2026-12").json_at("total")}"
  })
}

pub fn accept_with_same_query() -> List<Text> {
  outcomes((offset, ann, shop, order) => {
    missing = "{order}-missing"
    _ = shop.order(missing, none, "2026-10-05", 1, 100)
    query = ann.ask(missing).int_at("id")
    (accepted, asked) = race(offset, () => helpers.accept(query), () => ann.ask(missing))
    expect accepted.status() == 200
    helpers.conflict(asked)
  })
}

pub fn return_with_its_repeat() -> List<Text> {
  outcomes((offset, ann, shop, order) => {
    (first, second) = race(
      offset,
      () => shop.refund(order, "2026-12-20", 1),
      () => shop.refund(order, "2026-12-20", 1),
    )
    "{first.status()} {second.status()} {cost_of(ann).json_at("total.returned_sales")}"
  })
}

// The order moves from Ann to Bo while one of them closes November. Both then close December.
pub fn move_with_close(is_losers_close: Bool) -> List<Text> {
  outcomes((offset, ann, _, order) => {
    bo = add_publisher("bo{offset}")
    closing = if is_losers_close { ann } else { bo }
    (closed, moved) = race(offset, () => closing.close("2026-11"), () => bo.credit(order, "d1"))
    expect moved.status() == 201
    "{after_close(closing, closed)} {ann.close_for_totals(["2026-12"])} {bo.close_for_totals(["2026-12"])}"
  })
}

pub fn move_with_return() -> List<Text> {
  outcomes((offset, ann, shop, order) => {
    bo = add_publisher("bo{offset}")
    _ = ann.close("2026-11")
    (moved, returned) =
      race(offset, () => bo.credit(order, "d1"), () => shop.refund(order, "2026-12-20", 1))
    expect moved.status() == 201 and returned.status() == 201
    "{returned.int_at("publisher_id") == bo.id} {ann.close_for_totals(["2026-12"])} {bo.close_for_totals(["2026-12"])}"
  })
}

// Ann and Bo each get the other's order. An outcome has Ann's list of decisions.
pub fn move_with_opposite_move() -> List<Text> {
  outcomes((offset, ann, shop, order) => {
    bo = add_publisher("bo{offset}")
    shop.sell("bo{offset}", bo.id, "2026-10", 5, 200)
    (first, second) =
      race(offset, () => bo.credit(order, "d1"), () => ann.credit("bo{offset}", "d1"))
    expect first.status() == 201 and second.status() == 201
    "{ann.effects()} {ann.close_for_totals(["2026-11"])} {bo.close_for_totals(["2026-11"])}"
  })
}

pub fn decline_with_its_repeat() -> List<Text> {
  outcomes((offset, ann, _, order) => {
    (first, second) =
      race(offset, () => helpers.decline(order, "d1"), () => helpers.decline(order, "d1"))
    "{first.status()} {second.status()} {ann.effects()}"
  })
}

// Ann's query is accepted as the order is credited to Bo, who has it in the end either way.
pub fn credit_with_accept() -> List<Text> {
  outcomes((offset, ann, shop, order) => {
    (bo, missing) = (add_publisher("bo{offset}"), "{order}-missing")
    _ = shop.order(missing, none, "2026-10-05", 1, 100)
    query = ann.ask(missing).int_at("id")
    (credited, accepted) = race(offset, () => bo.credit(missing, "d1"), () => helpers.accept(query))
    expect credited.status() == 201 and bo.get("orders/{missing}").status() == 200
    "{accepted.status()} [{ann.effects()}]"
  })
}
