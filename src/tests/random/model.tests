// A plain version of the rules, written from SPEC.md, README.md and NOTES.md. It calls none of the
// server's code, and keeps nothing from one calculation to the next. Money is in cents, and a rate
// is in hundredths of a percent.
import time { YearMonth }

pub type Place = warehouse | customer | returned | canceled

// One unit of an order.
pub data Item {
  first_line: Text,
  first_price: Int,
  line: Text,
  price: Int,
  since: Moment,
  place: Place = :warehouse,
  shipment: Text? = none,
  window_ends: Moment? = none,
  exchanges: List<Trip> = [],  // as they were reported
}

pub fn ordered(line: Str, price: Int, at: Moment) -> Item {
  Item { first_line: line, first_price: price, line, price, since: at }
}

pub fn Item.worth(self) -> Int {
  if @place is :returned | :canceled { 0 } else { min(@first_price, @price) }
}

pub fn Item.is_payable_before(self, time: Moment) -> Bool {
  @window_ends is some(end) and end < time
}

// One unit going out, or being said to have come back.
pub data Trip { line: Text, shipment: Text?, at: Moment }

pub data Order {
  id: Text,
  publisher: Int?,
  sold_in: YearMonth,
  days: Int,
  items: List<Item>,
  is_declined: Bool = false,
  taken_back: List<Trip> = [],     // how each unit that has come back went out
  reported_back: List<Trip> = [],  // what the returns and exchanges said
  new_lines: List<Text> = [],      // that exchanges have made
  early: List<Report> = [],        // the parts of shipments that came before their lines
}

// ## Reports

pub table Kind  | takes_from: Place {
  shipments     | :warehouse
  cancellations | :warehouse
  returns       | :customer
  exchanges     | :customer
}

// Only an exchange uses `new_line` and `new_price`.
pub data Part { line: Text, quantity: Int, shipment: Text?, new_line: Text, new_price: Int }

pub data Report { kind: Kind, id: Text, at: Moment, parts: List<Part> }

// Returns the order after a report, or none if its units weren't there.
pub fn Order.after(self, report: Report) -> Order? {
  var order = copy self
  if report.kind.takes_from is :customer {
    for part in report.parts {
      trip = Trip { line: part.line, shipment: part.shipment, at: report.at }
      order.reported_back.grow_by(part.quantity, trip)
    }
  }

  in_turn = order.after_in_turn(report)
  match report.kind {
    :shipments => in_turn else order.after_early_shipment(report)
    :cancellations => in_turn
    :returns => in_turn else order.after_any_way(report)
    :exchanges => {
      exchanged = try (in_turn else order.after_any_way(report))
      exchanged.with_new_lines(report.parts.map(part => part.new_line))
    }
  }
}

// A shipment may have lines that don't exist yet, if one of its units may already have been
// reported back with no shipment named.
fn Order.after_early_shipment(self, report: Report) -> Order? {
  may_be_back = @reported_back.any(trip => {
    trip.shipment is none
      and report.at <= trip.at
      and report.parts.any(part => part.line == trip.line)
  })

  if not may_be_back { return none }
  lines = @items.map(item => item.first_line) + @new_lines
  var order = try @after_in_turn(report.only(part => lines.has(part.line)))
  order.early.push(report.only(part => not lines.has(part.line)))
  order
}

fn Order.with_new_lines(self, lines: [Text]) -> Order? {
  var order = copy self
  order.new_lines.extend(lines)
  for shipment in @early.sorted_by(each => (each.at, each.id[..])) {
    order = try order.after_in_turn(shipment.only(part => lines.has(part.line)))
  }

  order
}

fn Report.only(self, is_kept: fn(Part) -> Bool) -> Report {
  Report { ..self, parts: @parts.filter(is_kept) }
}

fn Order.after_in_turn(self, report: Report) -> Order? {
  var order = copy self
  for part in report.parts {
    for _ in 0..part.quantity {
      var chosen: Int? = none
      for i, item in order.items {
        is_there = item.line == part.line
          and item.place == report.kind.takes_from
          and item.since <= report.at
          and (part.shipment is none or part.shipment == item.shipment)
        if is_there and not (chosen is some(best) and order.items[best].since >= item.since) {
          chosen = i
        }
      }

      order.apply(try chosen, report, part)
    }
  }

  order
}

// Picks each unit that some report could account for, from the last shipped to the first.
fn Order.could_be_back(self, report: Report) -> List<Int> {
  var picked = List<Int>()
  for i in List.filled_by(@items.size, n => n).sorted_by(n => report.at - @items[n].since) {
    item = @items[i]
    gone = @taken_back + picked.map(n => @items[n].trip())
    out = gone.filter(trip => trip.line == item.line) + [item.trip()]
    if item.place is :customer and can_account_for(out, @reported_back) { picked.push(i) }
  }

  picked
}

// A part gets the picked units from the shipment that it names, before any part gets others.
fn Order.after_any_way(self, report: Report) -> Order? {
  var order = @doubting_exchanges(report), parts = copy report.parts
  picked = @could_be_back(report)
  for any_shipment in [false, true] {
    for edit part in parts {
      for i in picked {
        item = order.items[i]
        fits = item.line == part.line and (any_shipment or item.shipment == part.shipment)
        if fits and item.place is :customer and part.quantity > 0 {
          order.apply(i, report, part)
          order.items[i].window_ends = none
          part.quantity -= 1
        }
      }
    }
  }

  if order.taken_back.size == @reported_back.size { order } else { none }
}

// An earlier exchange on the report's lines that named no shipment has to wait for its latest
// replacement, if any of that line's shipments was inside its window at the time.
fn Order.doubting_exchanges(self, report: Report) -> Order {
  sent = @taken_back + @items.filter(item => item.place is :customer).map(item => item.trip())
  var order = copy self
  for edit item in order.items {
    is_covered = item.exchanges.any(exchange => {
      exchange.shipment is none
        and report.parts.any(part => part.line == exchange.line)
        and sent.any(out => out.line == exchange.line and 0s <= exchange.at - out.at < 24h * @days)
    })

    if is_covered and item.place is :warehouse { item.window_ends = none }
    if is_covered and item.place is :customer { item.window_ends = item.since + 24h * @days }
  }

  order
}

// Tries every way to give each unit that went out a report of its own.
fn can_account_for(out: [Trip], back: [Trip]) -> Bool {
  first = out.first() else return true
  for i, trip in back {
    fits = trip.line == first.line
      and trip.at >= first.at
      and (trip.shipment is none or trip.shipment == first.shipment)
    if fits and can_account_for(out[1..], back[..i] + back[i + 1..]) { return true }
  }

  false
}

fn Item.trip(self) -> Trip { Trip { line: @line, shipment: @shipment, at: @since } }

fn Order.apply(edit self, i: Int, report: Report, part: Part) {
  if report.kind.takes_from is :customer { @taken_back.push(@items[i].trip()) }
  @items[i].undergo(report, part, @days)
}

pub fn Item.undergo(edit self, report: Report, part: Part, days: Int) {
  @since = report.at
  match report.kind {
    :shipments => {
      (@place, @shipment) = (:customer, report.id)
      if @window_ends is none { @window_ends = report.at + 24h * days }
    }
    :cancellations => (@place, @window_ends) = (:canceled, none)
    :returns => (@place, @window_ends) = (:returned, none)
    :exchanges => {
      @exchanges.push(Trip { line: part.line, shipment: part.shipment, at: report.at })
      (@place, @shipment, @line) = (:warehouse, none, part.new_line)
      if part.new_price > 0 { @price = part.new_price }
      if @window_ends is some(end) and report.at < end { @window_ends = none }
    }
  }
}

// ## Decisions

// It declines the order if `credits` is none.
pub data Decision { id: Text, credits: Int? }

// Returns the order after a decision, or none if that's refused.
pub fn Order.decided(self, decision: Decision) -> Order? {
  if decision.credits is none {
    if @publisher is none or @is_declined { return none }
    return Order { ..self, is_declined: true }
  }

  if @publisher == decision.credits and not @is_declined { return none }
  Order { ..self, publisher: decision.credits, is_declined: false }
}

// ## Causes

pub const causes: List<Text> = [
  "removed", "declined", "returned", "canceled", "replacement_pending", "exchanged_down",
]

// Why an item counts for less on a publisher's statement, whose month ends at `end`.
pub fn Order.cause(self, item: Item, publisher: Int, end: Moment) -> Text {
  was_exchanged = @new_lines.has(item.line)
  fits = [
    @publisher != publisher,
    @is_declined,
    item.place is :returned,
    was_exchanged and item.place is :canceled,
    was_exchanged and not item.is_payable_before(end),
    was_exchanged and item.is_payable_before(end) and item.price < item.first_price,
  ]

  causes[fits.find(true) else panic("every loss has a cause")]
}

// ## Commission

pub data Tier { from: Int, rate: Int }

// `terms` has the tiers that were set for each month.
pub data Publisher { id: Int, terms: Map<YearMonth, List<Tier>> }

fn Publisher.rate(self, sold_in: YearMonth, volume: Int) -> Int {
  var month = sold_in, rate = 0
  while not @terms.has(month) {
    month = month.plus_months(-1) else panic("it's a near month")
  }

  for tier in @terms[month] {
    if volume >= tier.from { rate = tier.rate }
  }

  rate
}

// What one month's orders earn, if each item counts for `value`.
pub fn Publisher.commission(
  self,
  orders: [Order],
  sold_in: YearMonth,
  value: fn(Item) -> Int,
) -> Int {
  var volume = 0
  for order in orders {
    if order.publisher == @id and not order.is_declined and order.sold_in == sold_in {
      volume += order.items.sum(value)
    }
  }

  (volume * @rate(sold_in, volume) + 5_000) / 10_000
}
