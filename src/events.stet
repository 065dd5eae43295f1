// What the shop reports about an order after it's placed. Each report has the shop's own id, so
// sending it again changes nothing.
import error
import json { Json }
import sql
import server/db { Tx }
import server/http
import server/verbs { Verbs }
import ./access { Shop }
import ./early
import ./inputs { Quantity, Reference, Sku, max_lines }
import ./orders { Line, Order }
import ./rematch { Changed, History, Trip }
import ./units { Movement, Price, Unit }

pub fn add_routes(edit router: http.Router<access.Identity>) {
  router.with(http.Options { max_body: 1 << 20, cpu: 2s }, group => {
    group.change("POST /orders/:id/shipments", add_shipment)
    group.change("POST /orders/:id/cancellations", add_cancellation)
    group.change("POST /orders/:id/returns", add_return)
    group.change("POST /orders/:id/exchanges", add_exchange)
  })
}

type Items<T> = List<T> where 1 <= it.size <= max_lines

data Report<T> { id: Reference, at: Moment, items: Items<T> }
Report<T: Json> is Json

data UnsentItem is Json { line: Reference, quantity: Quantity }

fn add_shipment(shop: Shop, edit tx: Tx, id: Reference, new: Report<UnsentItem>) -> http.Response {
  order = orders.lock(edit tx, shop, id)
  shipment = units.Shipment { id: new.id, window: order.window() }
  movements = new.items.map(item => {
    Movement { line: item.line, quantity: item.quantity, change: :ship(shipment) }
  })

  record(edit tx, shop, order, new.event(:shipment), movements)
}

fn add_cancellation(
  shop: Shop,
  edit tx: Tx,
  id: Reference,
  new: Report<UnsentItem>,
) -> http.Response {
  order = orders.lock(edit tx, shop, id)
  movements = new.items.map(item => {
    Movement { line: item.line, quantity: item.quantity, change: :cancel }
  })

  record(edit tx, shop, order, new.event(:cancellation), movements)
}

data ReturnedItem is Json { line: Reference, quantity: Quantity, shipment: Reference? = none }

fn add_return(shop: Shop, edit tx: Tx, id: Reference, new: Report<ReturnedItem>) -> http.Response {
  order = orders.lock(edit tx, shop, id)
  movements = new.items.map(item => {
    Movement { line: item.line, quantity: item.quantity, change: :refund, shipment: item.shipment }
  })

  record(edit tx, shop, order, new.event(:refund), movements)
}

// The replacement becomes a new line of the same order, and ships like any other.
data NewItem is Json { line: Reference, sku: Sku, price: Price }

data ExchangedItem is Json {
  line: Reference,
  quantity: Quantity,
  shipment: Reference? = none,
  replacement: NewItem,
}

fn add_exchange(
  shop: Shop,
  edit tx: Tx,
  id: Reference,
  new: Report<ExchangedItem>,
) -> http.Response {
  order = orders.lock(edit tx, shop, id)
  var movements = List<Movement>(), new_lines = List<Line>()
  for item in new.items {
    NewItem { line, sku, price } = item.replacement
    change: units.Change = :exchange(units.Replacement { line, price })
    movements.push(Movement {
      line: item.line,
      quantity: item.quantity,
      change,
      shipment: item.shipment,
    })

    new_lines.push(Line { id: line, sku, quantity: item.quantity, price })
  }

  record(edit tx, shop, order, new.event(:exchange), movements, new_lines)
}

type Kind = shipment | cancellation | refund | exchange
Kind is sql.Row

data Event is sql.Row { kind: Kind, id: Text, at: Moment, report: Text }

fn Report.event<T: Json>(self, kind: Kind) -> Event {
  Event { kind, id: @id, at: @at, report: json.encode(self) }
}

// The order has to be locked.
fn record(
  edit tx: Tx,
  shop: Shop,
  order: Order,
  event: Event,
  movements: [Movement],
  new_lines: [Line] = [],
) -> http.Response {
  inputs.check_has_happened(event.at)

  events = access.events(shop)
  earlier = tx.one<Text>("""
    select report from {events}
    where order_id = {order.id} and kind = {event.kind} and id = {event.id}
    """)

  if earlier is some(report) {
    if report != event.report {
      fail error.conflict("A different {event.kind} of this order has that id.", code: "id_reused")
    }

    return orders.reply(edit tx, shop, 200, order.id)
  }

  tx.execute("""
    insert into {events} (order_id, kind, id, at, report)
    values ({order.id}, {event.kind}, {event.id}, {event.at}, {event.report})
    """)

  before = orders.load_units(edit tx, shop, order.id)
  var changed = Changed(units.moved(before, movements, event.at)) catch units.TooFew { index } {
    matched_another_way(edit tx, shop, order, event, before, movements) else fail error.conflict(
      "At that time, items[{index}] had too few units that were {movements[index].change.needs()}.",
      code: "too_few_units",
    )
  }

  orders.add_lines(edit tx, shop, order.id, new_lines)
  if event.kind is :exchange {
    reported = history(edit tx, shop, order)
    changed.moved = early.ship_replacements(changed.moved, reported, order.window())
      else fail error.conflict(
        "A shipment has more of a replacement than this exchange had made by its time.",
        code: "too_few_units",
      )
  }

  orders.save_units(edit tx, shop, order.id, changed.moved + changed.reopened)
  orders.reply(edit tx, shop, 201, order.id)
}

// For a report whose items didn't each find their units in turn.
fn matched_another_way(
  edit tx: Tx,
  shop: Shop,
  order: Order,
  event: Event,
  before: [Unit],
  movements: [Movement],
) -> Changed? {
  match event.kind {
    :shipment => {
      lines = orders.line_ids(edit tx, shop, order.id)
      reported = history(edit tx, shop, order)
      Changed(try early.ship_known_lines(before, reported, lines, movements, event.at))
    }
    :refund | :exchange =>
      rematch.taken_back(before, history(edit tx, shop, order), movements, event.at, order.window())
    :cancellation => none
  }
}

// An item of any kind of report.
data AnyItem is Json {
  line: Reference,
  quantity: Quantity,
  shipment: Reference? = none,
  replacement: NewItem? = none,
}

fn history(edit tx: Tx, shop: Shop, order: Order) -> History {
  events = access.events(shop)
  var found = History {}
  for event in tx.all<Event>("select * from {events} where order_id = {order.id} order by at, id") {
    report = json.try_decode<Report<AnyItem>>(event.report) else panic("a report reads back")
    for item in report.items {
      trip = Trip {
        line: item.line,
        quantity: item.quantity,
        shipment: item.shipment,
        at: event.at,
        new_line: item.replacement?.line,
      }

      match event.kind {
        :shipment => found.sent.push(Trip { ..trip, shipment: event.id })
        :refund | :exchange => found.came_back.push(trip)
        :cancellation => {}
      }
    }
  }

  found
}
