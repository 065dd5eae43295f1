// A plain version of the rules, written from SPEC.md and NOTES.md. It calls none of the server's
// code, and keeps nothing from one calculation to the next. Money is in cents.
import json
import random
import time { Date, YearMonth }
import server/scenarios { Reply }
import ./helpers { Account, accept, add_account, add_publisher, analyst }
import ./rates { Money }

data Item {
  order: Text,
  sold_in: YearMonth,
  is_referred: Bool,
  first_price: Int,
  price: Int,
  line: Text = "a",
  shipment: Text? = none,
  window_ends: Date? = none,
  is_gone: Bool = false,
}

// 5%, or 10% from 1,000. From December it's 3.33%, or 12.5% from 700.
const december_tiers: Str = `[{"from":0,"rate":0.0333},{"from":700,"rate":0.125}]`

fn basis_points(sold_in: YearMonth, cents: Int) -> Int {
  if sold_in < (YearMonth { year: 2026, month: 12 }) {
    return if cents >= 100_000 { 1_000 } else { 500 }
  }

  if cents >= 70_000 { 1_250 } else { 333 }
}

fn commission(items: [Item], counts: fn(Item) -> Bool) -> Money {
  var volumes = Map<YearMonth, Int>(), total = 0
  for item in items {
    if item.is_referred and not item.is_gone and counts(item) {
      volumes.get_or_insert(item.sold_in, 0) += min(item.first_price, item.price)
    }
  }

  for month, cents in volumes {
    total += (cents * basis_points(month, cents) + 5_000) / 10_000
  }

  Money.units(total)
}

fn earned_through(items: [Item], month: YearMonth) -> Money {
  commission(items, item => item.window_ends is some(day) and day <= month.last_day())
}

// ## A random season, played on both the server and the model

type World { publisher: Account, shop: Account, today: Date, items: List<Item> = [] }

const prices: [Int] = [0, 10, 1_999, 25_000, 33_333, 50_000]

fn World.order(edit self, id: Str, edit rng: random.Rng) {
  (price, quantity, is_referred) =
    (prices[rng.below(prices.size)], 1 + rng.below(3), rng.below(5) > 0)
  referrer = if is_referred { some(@publisher.id) } else { none }
  expect @shop.order(id, referrer, "{@today}", quantity, Money.units(price)).status() == 201
  item = Item { order: id, sold_in: @today.year_month(), is_referred, first_price: price, price }
  @items.grow_by(quantity, item)
}

// Moves one item on, in a way that suits its state.
fn World.move(edit self, id: Str, edit rng: random.Rng) {
  edit item = @items[rng.below(@items.size)]
  if item.is_gone { return }

  var body = json.object().put("line", item.line).put("quantity", 1), kind = ""
  if item.shipment is some(shipment) {
    body = body.put("shipment", shipment)
    if rng.below(2) == 0 {
      (kind, item.is_gone) = ("returns", true)
    } else {
      (kind, item.line, item.price, item.shipment) =
        ("exchanges", id, prices[rng.below(prices.size)], none)
      if item.window_ends is some(day) and day > @today { item.window_ends = none }
      replacement =
        json.object().put("line", id).put("sku", "x").put("price", Money.units(item.price))
      body = body.object("replacement", replacement)
    }
  } else if rng.below(8) == 0 {
    (kind, item.is_gone) = ("cancellations", true)
  } else {
    (kind, item.shipment) = ("shipments", id)
    if item.window_ends is none { item.window_ends = @today.plus_days(30) }
  }

  expect @shop.report(item.order, kind, id, "{@today}", body.finish()).status() == 201
}

fn World.claim_missing_order(edit self) {
  order = copy (@items.first_where(item => not item.is_referred) else return).order
  expect accept(@publisher.ask(order).int_at("id")).status() == 200
  for edit item in @items {
    if item.order == order { item.is_referred = true }
  }
}

fn money(reply: Reply, path: Str) -> Money { json.decode<Money>(reply.json_at(path)) }

// The seed also sets how quickly the days pass.
pub fn play_season(seed: u64) {
  var rng = random.new(seed)
  var month = YearMonth { year: 2026, month: 10 }
  var world = World {
    publisher: add_publisher("ann"),
    shop: add_account("shop", "shop"),
    today: month.first_day(),
  }

  expect world.publisher.set_terms("2026-12", december_tiers).status() == 200

  var stated: Money = 0, paid: Money = 0
  for round in 0..5 {
    for step in 0..24 {
      id = "{round}-{step}"
      if step % 8 == 0 { world.order(id, edit rng) } else { world.move(id, edit rng) }
      if rng.below(30) == 0 { world.claim_missing_order() }
      if world.today < (Date { year: 2027, month: 2, day: 25 }) {
        world.today =
          world.today.plus_days(rng.below(2 + Int(seed % 3))) else panic("it's a near date")
      }
    }

    statement = world.publisher.close("{month}")
    stated += money(statement, "total")
    paid += money(statement, "due")
    expect stated == earned_through(world.items, month)
    expect paid - money(statement, "debt_after") == stated
    expect money(world.publisher.get("balance"), "correction") == 0

    // Every window that ends in February has passed by the server's clock, and no later one has.
    report = analyst().get("/reports/cost")
    expect money(report, "total.true_cost") == commission(world.items, _ => true)
    expect money(report, "total.earned_commission")
      == earned_through(world.items, YearMonth { year: 2027, month: 2 })
    month = month.plus_months(1) else panic("it's a near month")
  }
}
