// Sets a publisher's terms and closes their months, and compares each figure with the model's.
import json
import time { YearMonth }
import server/scenarios { Reply }
import ../../rates { Money, Rate }
import ../helpers { Account, add_account, analyst, causes_of, conflict }
import ./model { Item, Order, Publisher, Tier }

pub const months = YearMonth { year: 2026, month: 10 }.through(YearMonth { year: 2027, month: 2 })

pub const tier_lists: List<List<Tier>> = [
  [Tier { from: 0, rate: 500 }, Tier { from: 100_000, rate: 1_000 }],
  [Tier { from: 0, rate: 333 }, Tier { from: 70_000, rate: 1_250 }],
  [Tier { from: 0, rate: 0 }, Tier { from: 25_000, rate: 199 }, Tier { from: 50_000, rate: 725 }],
]

pub fn end_of(month: YearMonth) -> Moment {
  (month.plus_months(1) else panic("it's a near month")).first_day().start_of_day()
}

pub fn cents(reply: Reply, path: Str) -> Int { json.decode<Money>(reply.json_at(path)).units }

pub fn payable(item: Item, before: Moment) -> Int {
  if item.is_payable_before(before) { item.worth() } else { 0 }
}

// A statement and its entries, as they were first read.
data Closed { month: YearMonth, body: Text }

// A publisher, and what their statements have said so far.
pub type Books {
  pub readonly account: Account,
  pub readonly publisher: Publisher,
  closed: List<Closed> = [],
  entered: Map<YearMonth, Int> = Map(),    // by the month of the sale
  counted: Map<(Text, Int), Int> = Map(),  // by the order, and the item's position in it
  pub told: List<Text> = [],               // the effects of the decisions that touched them
  paid: Int = 0,
  debt: Int = 0,
}

pub fn Books.new(name: Str) -> Books {
  account = add_account(name, "publisher")
  Books { account, publisher: Publisher { id: account.id, terms: Map() } }
}

pub fn Books.set_terms(edit self, month: YearMonth, tiers: List<Tier>) {
  listed = tiers.map(tier => {
    json.object().put("from", Money.units(tier.from)).put("rate", Rate.units(tier.rate)).finish()
  })

  reply = @account.set_terms("{month}", "[{listed.join(",")}]")
  if @closed.any(closed => closed.month >= month) {
    expect conflict(reply) == "month_closed"
  } else {
    expect reply.status() == 200
    @publisher.terms[month] = tiers
  }
}

pub fn Books.total(self, orders: [Order], value: fn(Item) -> Int) -> Int {
  months.sum(month => @publisher.commission(orders, month, value))
}

// What they've been paid past what their statements have earned.
pub fn Books.overpaid(self) -> Int { @paid - @entered.values().sum() }

// ## Statements

// A statement has at most one release and one recovery for each line.
data EntryKey { kind: Text, order: Text, line: Text }
data LineEntry { quantity: Int, volume: Int, causes: Text? }

// How much more or less one item counts for. Only a loss has a cause.
data ItemChange { volume: Int, cause: Text? }

fn describe_causes(changes: [ItemChange]) -> Text? {
  var described = List<Text>()
  for cause in model.causes {
    alike = changes.filter(change => change.cause == some(cause))
    if alike.is_empty() { continue }
    described.push("{cause} {alike.size} {Money.units(alike.sum(change => change.volume))}")
  }

  if described.is_empty() { none } else { described.join("; ") }
}

// Counts each item again, and returns the entries that the differences call for.
fn Books.recount(edit self, orders: [Order], month: YearMonth) -> Map<EntryKey, LineEntry> {
  var by_entry = Map<EntryKey, List<ItemChange>>()
  for order in orders {
    earns = order.publisher == @publisher.id and not order.is_declined
    for n, item in order.items {
      value = if earns { payable(item, end_of(month)) } else { 0 }
      gain = value - (@counted.get((order.id, n)) else 0)
      if gain == 0 { continue }

      @counted[(order.id, n)] = value
      kind: Text = if gain > 0 { "release" } else { "recovery" }
      cause = if gain > 0 { none } else { some(order.cause(item, @publisher.id, end_of(month))) }
      key = EntryKey { kind, order: order.id, line: item.first_line }
      by_entry.get_or_insert(key, []).push(ItemChange { volume: gain.abs(), cause })
    }
  }

  var entries = Map<EntryKey, LineEntry>()
  for key, changes in by_entry {
    volume = changes.sum(change => change.volume)
    entries[key] = LineEntry { quantity: changes.size, volume, causes: describe_causes(changes) }
  }

  entries
}

pub fn Books.close(edit self, orders: [Order], month: YearMonth) {
  statement = @account.close("{month}")
  expect statement.status() == 201
  @closed.push(Closed { month, body: @read_statement(month) })

  var total = 0, lines = Map<EntryKey, LineEntry>()
  for entry in json.parse(@account.get("statements/{month}/entries").body).at("items").items() {
    amount = entry.at("amount").decode<Money>().units
    @entered.get_or_insert(entry.at("sale_month").decode<YearMonth>(), 0) += amount
    total += amount
    if entry.at("order_id").opt_text() is some(id) {
      key = EntryKey { kind: entry.at("kind").text(), order: id, line: entry.at("line").text() }
      lines[key] = LineEntry {
        quantity: entry.at("quantity").int(),
        volume: entry.at("volume").decode<Money>().units,
        causes: causes_of(entry),
      }
    }
  }

  expect lines == @recount(orders, month)
  for sold_in in months {
    expect (@entered.get(sold_in) else 0)
      == @publisher.commission(orders, sold_in, item => payable(item, end_of(month)))
  }

  // They're paid up to what they've earned, and never past it.
  earned = @total(orders, item => payable(item, end_of(month)))
  expect cents(statement, "total") == total and cents(statement, "debt_before") == @debt
  expect cents(statement, "due") == max(earned - @paid, 0)
  @paid = max(@paid, earned)
  @debt = @paid - earned
  expect cents(statement, "debt_after") == @debt
}

fn Books.read_statement(self, month: YearMonth) -> Text {
  @account.get("statements/{month}").body + @account.get("statements/{month}/entries").body
}

pub fn Books.expect_statements_unchanged(self) {
  for closed in @closed { expect @read_statement(closed.month) == closed.body }
}

// Whether a recovery has listed this cause after another.
pub fn Books.has_later_cause(self, cause: Str) -> Bool {
  @closed.any(closed => closed.body.contains(`},{"cause":"` + cause))
}

// ## The balance and the cost report

pub fn Books.compare_figures(self, orders: [Order]) {
  stated = @entered.values().sum()
  earned = @total(orders, item => payable(item, Clock.now()))
  fresh = match @closed.last() {
    some(last) => @total(orders, item => payable(item, end_of(last.month)))
    none => 0
  }

  balance = @account.get("balance")
  expect ["stated", "recalculated", "correction", "accrued", "debt"].map(
    name => cents(balance, name)
  ) == [stated, fresh, fresh - stated, earned - fresh, @debt]

  report = analyst().get("/reports/cost?publisher_id={@publisher.id}")
  true_cost = @total(orders, item => item.worth())
  expect cents(report, "total.true_cost") == true_cost
  expect cents(report, "total.earned_commission") == earned
  expect cents(report, "total.pending_commission") == true_cost - earned

  as_ordered = orders.map(order => Order { ..order, is_declined: false })
  declined = orders.filter(order => order.publisher == @publisher.id and order.is_declined)
  expect cents(report, "total.commission_as_ordered")
    == @total(as_ordered, item => item.first_price)
  expect cents(report, "total.declined_sales")
    == declined.sum(order => order.items.sum(item => item.worth()))
}
