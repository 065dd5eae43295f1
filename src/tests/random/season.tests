// Plays five random months on both the server and the model, and compares them at each step.
import json
import keys { KeyChecks }
import random { Rng }
import time
import server/scenarios { Reply }
import ../../main { with_server }
import ../../rates { Money }
import ../helpers { Account, accept, analyst, conflict, one_of }
import ./books { Books, cents, end_of, months, payable, tier_lists }
import ./model { Decision, Item, Kind, Order, Part, Report, ordered }
import ./shop { Shop, expect_order }

with scenarios
with Keys, KeyChecks = helpers.fake_keys()

const prices: [Int] = [0, 10, 1_999, 25_000, 33_333, 50_000]
const windows: [Int] = [0, 1, 14, 30, 30, 60]

// Nothing happens after this, since the server's clock is at the start of March.
const last_day = months[months.size - 1].last_day().start_of_day()

type World {
  shop: Shop,
  books: List<Books>,
  today: Moment,
  decided: List<(Int, Decision)> = [],  // each with its order
}

// ## Orders and reports

// Returns the first moment of today, its noon or its last moment, so that times often tie.
fn World.now(self, edit rng: Rng) -> Moment { @today + one_of([0h, 12h, 24h - 1us], edit rng) }

fn World.order(edit self, id: Str, edit rng: Rng) {
  // Some orders are reported late, even after their month has closed.
  at = max(
    @now(edit rng) - 24h * one_of([0, 0, 0, 35], edit rng),
    months[0].first_day().start_of_day(),
  )
  publisher = @books.get(rng.below(5) / 2)?.publisher.id
  var order = Order {
    id,
    publisher,
    sold_in: time.date(at).year_month(),
    days: one_of(windows, edit rng),
    items: [],
  }

  for line in ["a", "b", "c"][..1 + rng.below(3)] {
    (price, quantity) = (one_of(prices, edit rng), 1 + rng.below(4))
    order.items.grow_by(quantity, ordered(line, price, at))
  }

  @shop.place(order)
}

// Makes up a report that suits some of an order's items. It may ask for too many, or be too early.
fn World.report(edit self, id: Str, edit rng: Rng) {
  var live = List<(Int, Item)>()
  for i, each in @shop.orders {
    for item in each.items {
      if item.place is :warehouse | :customer { live.push((i, item)) }
    }
  }

  (order, first) = copy rng.choice(live) else return
  kind: Kind = if first.place is :customer {
    one_of([Kind.returns, :exchanges], edit rng)
  } else if rng.below(8) == 0 {
    :cancellations
  } else {
    :shipments
  }

  alike = @shop.orders[order].items.filter(item => item.place == first.place)
  var parts = List<Part>()
  for n in 0..one_of([1, 1, 2, 3], edit rng) {
    item = if n == 0 { first } else { one_of(alike, edit rng) }
    left = alike.count(other => other.line == item.line)
      - parts.sum(part => if part.line == item.line { part.quantity } else { 0 })
    if left <= 0 and rng.below(8) > 0 { continue }

    most = if kind is :shipments { left } else { min(left, 2) }
    parts.push(Part {
      line: item.line,
      quantity: if rng.below(16) == 0 { max(left, 0) + 1 } else { 1 + rng.below(max(most, 1)) },
      shipment: if rng.below(2) == 0 { item.shipment } else { none },
      new_line: "{id}-{n}",
      new_price: one_of(prices, edit rng),
    })
  }

  at = match rng.below(6) {
    0 => @now(edit rng) - 24h * rng.below(30)
    1 => min((first.window_ends else first.since) - 1us * rng.below(2), last_day)
    else => max(@now(edit rng), first.since)
  }

  @shop.report(order, Report { kind, id, at, parts })
}

// A publisher asks for an order, which may be nobody's, another's, declined or already theirs.
fn World.query(edit self, edit rng: Rng) {
  account = @books[rng.below(@books.size)].account
  edit order = @shop.orders[rng.below(@shop.orders.size)]
  asked = account.ask(order.id)
  if order.publisher == account.id and not order.is_declined {
    expect conflict(asked) == "already_credited"
  } else if order.publisher is none {
    expect accept(asked.int_at("id")).status() == 200
    order.publisher = account.id
  } else {
    code = if order.is_declined { "declined" } else { "credited_to_another" }
    expect conflict(accept(asked.int_at("id"))) == code
    expect analyst().post("/queries/{asked.int_at("id")}/reject", `{}`).status() == 200
  }
}

// ## Decisions

fn post_decision(order: Order, decision: Decision) -> Reply {
  action = if decision.credits is none { "decline" } else { "credit" }
  helpers.decide(order.id, helpers.decision(decision.id, action, decision.credits))
}

// Half are about the first few orders, so that those are paid for and then go back and forth.
fn World.decide(edit self, id: Str, edit rng: Rng) {
  i = rng.below(one_of([min(4, @shop.orders.size), @shop.orders.size], edit rng))
  (order, decision) =
    (@shop.orders[i], Decision { id, credits: @books.get(rng.below(3))?.publisher.id })
  reply = post_decision(order, decision)
  changed = order.decided(decision) else {
    code = if decision.credits is none { "not_credited" } else { "already_credited" }
    expect conflict(reply) == code
    return
  }

  expect_order(reply, 201, changed)
  for edit books in @books {
    is_theirs = changed.publisher == books.publisher.id
    expect books.account.get("orders/{order.id}").status() == (if is_theirs { 200 } else { 404 })
    if is_theirs {
      books.told.push(if changed.is_declined { "declined" } else { "credited" })
    } else if order.publisher == books.publisher.id {
      books.told.push("removed")
    }
  }

  @shop.orders[i] = changed
  @decided.push((i, decision))
}

fn World.repeat_decision(self, edit rng: Rng) {
  (i, decision) = rng.choice(@decided) else return
  expect_order(post_decision(@shop.orders[i], decision), 200, @shop.orders[i])
}

// ## The season

// However the cost report is narrowed, it shows what each publisher has been paid past what their
// statements have earned.
fn World.compare_debts(self) {
  for only in [none, some(@books[0].publisher.id), some(@books[1].publisher.id)] {
    for (range, sold_in) in [
      ("", months[..]),
      ("to=2026-10", months[..1]),
      ("from=2027-03", months[..0]),
    ] {
      var expected = List<(Int, Int)>()
      for books in @books {
        (id, overpaid) = (books.publisher.id, books.overpaid())
        has_sales = @shop.orders.any(order => order.publisher == id and sold_in.has(order.sold_in))
        if (only else id) == id and (has_sales or overpaid > 0) { expected.push((id, overpaid)) }
      }

      filter = if only is some(id) { "&publisher_id={id}" } else { "" }
      report = analyst().get("/reports/cost?{range}{filter}")
      listed = json.parse(report.body).at("publishers").items().map(each => {
        (each.at("publisher_id").int(), each.at("debt").decode<Money>().units)
      })

      expect listed == expected
      expect cents(report, "total.debt") == expected.sum(each => each.1)
    }
  }
}

// The seed also sets how quickly the days pass.
fn play(seed: u64) {
  var rng = random.new(seed), all_books = List<Books>()
  for name in ["ann", "bo"] {
    var books = Books(name)
    for month in [months[0], months[2]] { books.set_terms(month, one_of(tier_lists, edit rng)) }
    all_books.push(books)
  }

  var world = World { shop: Shop(), books: all_books, today: months[0].first_day().start_of_day() }

  for round, month in months {
    for step in 0..40 {
      id = "{round}-{step}"
      if step % 8 == 0 { world.order(id, edit rng) } else { world.report(id, edit rng) }
      match rng.below(24) {
        0..=3 => if not world.shop.sent.is_empty() {
          world.shop.send(rng.below(world.shop.sent.size))
        }
        4 => world.shop.place_again(rng.below(world.shop.orders.size))
        5 => world.query(edit rng)
        6 => world.books[rng.below(2)].set_terms(
          one_of(months, edit rng),
          one_of(tier_lists, edit rng),
        )
        7..=11 => world.decide(id, edit rng)
        12 => world.repeat_decision(edit rng)
        else => {}
      }

      world.today = min(world.today + 24h * rng.below(2 + Int(seed % 3)), last_day)
    }

    // Either may close first, and orders change hands in between.
    for i in one_of([[0, 1], [1, 0]], edit rng) {
      world.decide("{round} before close {i}", edit rng)
      edit books = world.books[i]
      books.compare_figures(world.shop.orders)

      // Bo's first statement may be for a later month, and cover those before it.
      if i == 0 or round >= seed % 4 { books.close(world.shop.orders, month) }
      books.compare_figures(world.shop.orders)
    }

    world.compare_debts()
    report = analyst().get("/reports/cost")
    expect cents(report, "total.true_cost")
      == world.books.sum(books => books.total(world.shop.orders, item => item.worth()))
    expect cents(report, "total.earned_commission") == world.books.sum(
      books => books.total(world.shop.orders, item => payable(item, Clock.now()))
    )
  }

  // A season in which little was taken, or nothing refused, would show little.
  taken = world.shop.sent.filter(sent => sent.was_taken)
  expect 80 <= taken.size < world.shop.sent.size
  expect Kind.all.all(kind => taken.any(sent => sent.report.kind == kind))
  expect taken.count(sent => sent.report.parts.size > 1) >= 10
  expect world.decided.size >= 20

  for books in world.books {
    expect books.account.effects() == books.told.join(" ")
    books.expect_statements_unchanged()
  }
}

test "over a random season, statements and reports agree with a plain model" {
  set_time_limit(5m)
  seed = each(0..12)
  with_server(() => play(u64(seed)))
}
