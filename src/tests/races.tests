// Races two requests at every offset. A simulation tries only a few orders of requests this long.
import keys { KeyChecks }
import tasks
import server/scenarios { Reply, set_peer, wait }
import ../main { with_server }
import ./helpers { Account, accept, add_account, add_publisher, analyst, conflict, decline }

with scenarios
with Keys, KeyChecks = helpers.fake_keys()

// How long the database takes over each statement during a race.
const statement_time = 10ms

// The second request starts this many statements after the first. They go from well before it to
// well after it, which each test confirms by seeing both outcomes.
const offsets = List.filled_by(50, i => i - 25)

fn race(
  offset: Int,
  first: concurrent fn() -> Reply,
  second: concurrent fn() -> Reply,
) -> (Reply, Reply) {
  set_peer("sql", :slow(statement_time))
  replies = tasks.map_index(2, i => if i == 0 {
    wait(statement_time * max(-offset, 0))
    first()
  } else {
    wait(statement_time * max(offset, 0) + statement_time / 2)
    second()
  })

  set_peer("sql", :ok)
  (replies[0], replies[1])
}

// Each run of a race has its own Ann, who earns 100.00 in November, on five units of `order`.
data Run { offset: Int, ann: Account, shop: Account, order: Text }

// Runs a race at each offset, and returns its different outcomes. So the one in which the second
// request is ahead comes first.
fn outcomes(play: fn(Run) -> Text) -> List<Text> {
  shop = add_account("shop", "shop")
  var seen = List<Text>()
  for offset in offsets {
    (ann, order) = (add_publisher("ann{offset}"), "ann{offset}")
    shop.sell(order, ann.id, "2026-10", 5, 200)
    seen.push_unique(play(Run { offset, ann, shop, order }))
  }

  seen
}

fn Run.return_one(self) -> Reply { @shop.refund(@order, "2026-12-20", 1) }

fn Run.add_bo(self) -> Account { add_publisher("bo{@offset}") }

// ## Describing an outcome

// Returns some of a reply's fields with their names, as in "stated 100.00, accrued 0.00".
fn labeled(reply: Reply, names: [Str], under: Str = "") -> Text {
  names.map(name => "{name} {reply.json_at(under + name)}").join(", ")
}

fn describe_balance(balance: Reply) -> Text {
  labeled(balance, ["stated", "recalculated", "correction", "accrued"])
}

fn cost_report(publisher: Account) -> Reply {
  analyst().get("/reports/cost?publisher_id={publisher.id}")
}

fn describe_cost(report: Reply) -> Text {
  labeled(report, ["returned_sales", "earned_commission", "true_cost"], under: "total.")
}

// Describes a close of November, and the correction that it has left for the next statement.
fn describe_november(publisher: Account, closed: Reply) -> Text {
  expect closed.status() == 201
  "November {closed.json_at("total")}, {labeled(publisher.get("balance"), ["correction"])}"
}

fn close_december(publisher: Account) -> Text {
  "December {publisher.close_for_totals(["2026-12"])}"
}

// ## Reads

test "a balance that's read during a close is from before it or after it" {
  set_time_limit(2m)
  with_server(() => {
    seen = outcomes(run => {
      (closed, balance) =
        race(run.offset, () => run.ann.close("2026-11"), () => run.ann.get("balance"))
      expect closed.status() == 201
      describe_balance(balance)
    })

    expect seen == [
      "stated 0.00, recalculated 0.00, correction 0.00, accrued 100.00",
      "stated 100.00, recalculated 100.00, correction 0.00, accrued 0.00",
    ]
  })
}

test "a balance that's read during a return is from before it or after it" {
  set_time_limit(2m)
  with_server(() => {
    seen = outcomes(run => {
      _ = run.ann.close("2026-11")
      (returned, balance) = race(run.offset, () => run.return_one(), () => run.ann.get("balance"))
      expect returned.status() == 201
      describe_balance(balance)
    })

    expect seen == [
      "stated 100.00, recalculated 100.00, correction 0.00, accrued 0.00",
      "stated 100.00, recalculated 40.00, correction -60.00, accrued 0.00",
    ]
  })
}

test "a cost report is the same at any time during a close" {
  set_time_limit(2m)
  with_server(() => {
    seen = outcomes(run => {
      (closed, report) =
        race(run.offset, () => run.ann.close("2026-11"), () => cost_report(run.ann))
      expect closed.status() == 201
      describe_cost(report)
    })

    expect seen == ["returned_sales 0.00, earned_commission 100.00, true_cost 100.00"]
  })
}

test "a cost report that's read during a return is from before it or after it" {
  set_time_limit(2m)
  with_server(() => {
    seen = outcomes(run => {
      (returned, report) = race(run.offset, () => run.return_one(), () => cost_report(run.ann))
      expect returned.status() == 201
      describe_cost(report)
    })

    expect seen == [
      "returned_sales 0.00, earned_commission 100.00, true_cost 100.00",
      "returned_sales 200.00, earned_commission 40.00, true_cost 40.00",
    ]
  })
}

// ## Closes

test "terms that race with a close are either used by it or refused" {
  set_time_limit(2m)
  with_server(() => {
    seen = outcomes(run => {
      (closed, set) = race(
        run.offset,
        () => run.ann.close("2026-11"),
        () => run.ann.set_terms("2026-10", `[{"from":0,"rate":0.2}]`),
      )
      "terms got {set.status()}, {describe_november(run.ann, closed)}"
    })

    expect seen == [
      "terms got 200, November 200.00, correction 0.00",
      "terms got 409, November 100.00, correction 0.00",
    ]
  })
}

test "a return that races with a close is on that statement or the next" {
  set_time_limit(2m)
  with_server(() => {
    seen = outcomes(run => {
      (closed, returned) = race(run.offset, () => run.ann.close("2026-11"), () => run.return_one())
      expect returned.status() == 201
      "{describe_november(run.ann, closed)}, {close_december(run.ann)}"
    })

    expect seen == [
      "November 40.00, correction 0.00, December 0.00",
      "November 100.00, correction -60.00, December -60.00",
    ]
  })
}

test "a missing order that's accepted during a close is on that statement or the next" {
  set_time_limit(2m)
  with_server(() => {
    seen = outcomes(run => {
      missing = "{run.order}-missing"
      run.shop.sell(missing, none, "2026-10", 1, 100)
      query = run.ann.ask(missing).int_at("id")
      (closed, accepted) = race(run.offset, () => run.ann.close("2026-11"), () => accept(query))
      expect accepted.status() == 200
      "{describe_november(run.ann, closed)}, {close_december(run.ann)}"
    })

    expect seen == [
      "November 110.00, correction 0.00, December 0.00",
      "November 100.00, correction 10.00, December 10.00",
    ]
  })
}

// Races a close of November with one of `month`, which have to pay for Ann's units once in all.
fn race_two_closes(run: Run, month: Str) -> Text {
  (first, second) = race(run.offset, () => run.ann.close("2026-11"), () => run.ann.close(month))
  expect describe_balance(run.ann.get("balance"))
    == "stated 100.00, recalculated 100.00, correction 0.00, accrued 0.00"
  "first {describe_close(first)}, second {describe_close(second)}"
}

fn describe_close(reply: Reply) -> Text {
  if reply.status() == 201 { labeled(reply, ["due"]) } else { conflict(reply) }
}

test "two closes of one month at once pay for a unit once" {
  set_time_limit(2m)
  with_server(() => {
    expect outcomes(run => race_two_closes(run, "2026-11"))
      == ["first month_closed, second due 100.00", "first due 100.00, second month_closed"]
  })
}

test "closes of a month and the next at once pay for a unit once" {
  set_time_limit(2m)
  with_server(() => {
    expect outcomes(run => race_two_closes(run, "2026-12"))
      == ["first month_closed, second due 100.00", "first due 100.00, second due 0.00"]
  })
}

// ## Repeats

test "a return that races with its own repeat counts once" {
  set_time_limit(2m)
  with_server(() => {
    seen = outcomes(run => {
      (first, second) = race(run.offset, () => run.return_one(), () => run.return_one())
      expect cost_report(run.ann).json_at("total.returned_sales") == "200.00"
      "first got {first.status()}, second got {second.status()}"
    })

    expect seen == ["first got 200, second got 201", "first got 201, second got 200"]
  })
}

test "a decision that races with its own repeat counts once" {
  set_time_limit(2m)
  with_server(() => {
    seen = outcomes(run => {
      (first, second) =
        race(run.offset, () => decline(run.order, "d1"), () => decline(run.order, "d1"))
      expect run.ann.effects() == "declined"
      "first got {first.status()}, second got {second.status()}"
    })

    expect seen == ["first got 200, second got 201", "first got 201, second got 200"]
  })
}

test "a query that's sent again while it's being accepted is refused" {
  set_time_limit(2m)
  with_server(() => {
    seen = outcomes(run => {
      missing = "{run.order}-missing"
      _ = run.shop.order(missing, none, "2026-10-05", 1, 100)
      query = run.ann.ask(missing).int_at("id")
      (accepted, asked) = race(run.offset, () => accept(query), () => run.ann.ask(missing))
      expect accepted.status() == 200
      conflict(asked)
    })

    expect seen == ["already_asked", "already_credited"]
  })
}

// ## Moves

test "a move that races with the loser's close is on that statement or the next" {
  set_time_limit(2m)
  with_server(() => {
    seen = outcomes(run => {
      (ann, bo) = (run.ann, run.add_bo())
      (closed, moved) =
        race(run.offset, () => ann.close("2026-11"), () => bo.credit(run.order, "d1"))
      expect moved.status() == 201
      "Ann: {describe_november(ann, closed)}, {close_december(ann)}. Bo: {close_december(bo)}"
    })

    expect seen == [
      "Ann: November 0.00, correction 0.00, December 0.00. Bo: December 100.00",
      "Ann: November 100.00, correction -100.00, December -100.00. Bo: December 100.00",
    ]
  })
}

test "a move that races with the gainer's close is on that statement or the next" {
  set_time_limit(2m)
  with_server(() => {
    seen = outcomes(run => {
      (ann, bo) = (run.ann, run.add_bo())
      (closed, moved) =
        race(run.offset, () => bo.close("2026-11"), () => bo.credit(run.order, "d1"))
      expect moved.status() == 201
      "Ann: {close_december(ann)}. Bo: {describe_november(bo, closed)}, {close_december(bo)}"
    })

    expect seen == [
      "Ann: December 0.00. Bo: November 100.00, correction 0.00, December 0.00",
      "Ann: December 0.00. Bo: November 0.00, correction 100.00, December 100.00",
    ]
  })
}

test "a move that races with a return comes wholly before it or after it" {
  set_time_limit(2m)
  with_server(() => {
    seen = outcomes(run => {
      (ann, bo) = (run.ann, run.add_bo())
      _ = ann.close("2026-11")
      (moved, returned) = race(run.offset, () => bo.credit(run.order, "d1"), () => run.return_one())
      expect moved.status() == 201 and returned.status() == 201
      owner = if returned.int_at("publisher_id") == bo.id { "Bo" } else { "Ann" }
      "returned while {owner}'s. Ann: {close_december(ann)}. Bo: {close_december(bo)}"
    })

    expect seen == [
      "returned while Ann's. Ann: December -100.00. Bo: December 40.00",
      "returned while Bo's. Ann: December -100.00. Bo: December 40.00",
    ]
  })
}

test "two publishers can each be given the other's order at once" {
  set_time_limit(2m)
  with_server(() => {
    seen = outcomes(run => {
      (ann, bo, bos_order) = (run.ann, run.add_bo(), "bo{run.offset}")
      run.shop.sell(bos_order, bo.id, "2026-10", 5, 200)
      (first, second) =
        race(run.offset, () => bo.credit(run.order, "d1"), () => ann.credit(bos_order, "d1"))
      expect first.status() == 201 and second.status() == 201
      for publisher in [ann, bo] { expect publisher.close_for_totals(["2026-11"]) == "100.00" }
      "Ann is told [{ann.effects()}]"
    })

    expect seen == ["Ann is told [credited removed]", "Ann is told [removed credited]"]
  })
}

test "an order that's credited as another publisher's query is accepted goes where it's credited" {
  set_time_limit(2m)
  with_server(() => {
    seen = outcomes(run => {
      (bo, missing) = (run.add_bo(), "{run.order}-missing")
      _ = run.shop.order(missing, none, "2026-10-05", 1, 100)
      query = run.ann.ask(missing).int_at("id")
      (credited, accepted) = race(run.offset, () => bo.credit(missing, "d1"), () => accept(query))
      expect credited.status() == 201 and bo.get("orders/{missing}").status() == 200
      "accepting got {accepted.status()}, Ann is told [{run.ann.effects()}]"
    })

    expect seen == ["accepting got 200, Ann is told [removed]", "accepting got 409, Ann is told []"]
  })
}
