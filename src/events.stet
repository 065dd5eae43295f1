// What the shop reports about an order after it's placed. Each report has the shop's own id, so
// sending it again changes nothing.
import error
import server/db { Tx }
import server/http
import server/verbs { Verbs }
import ./access { Shop }
import ./early
import ./history { Event }
import ./inputs { Reference }
import ./orders { Line, Order }
import ./rematch { Changed }
import ./report_bodies { ExchangedItem, NewItem, Report, ReturnedItem, UnsentItem }
import ./units { Movement, Unit }

pub fn add_routes(edit router: http.Router<access.Identity>) {
  router.with(http.Options { max_body: 1 << 20, cpu: 2s }, group => {
    group.change("POST /orders/:id/shipments", add_shipment)
    group.change("POST /orders/:id/cancellations", add_cancellation)
    group.change("POST /orders/:id/returns", add_return)
    group.change("POST /orders/:id/exchanges", add_exchange)
  })
}

fn add_shipment(shop: Shop, edit tx: Tx, id: Reference, new: Report<UnsentItem>) -> http.Response {
  order = orders.lock(edit tx, shop, id)
  shipment = units.Shipment { id: new.id, window: order.window() }
  movements = new.items.map(item => {
    Movement { line: item.line, quantity: item.quantity, change: :ship(shipment) }
  })

  record(edit tx, shop, order, Event.of(:shipment, new), movements)
}

fn add_cancellation(
  shop: Shop,
  edit tx: Tx,
  id: Reference,
  new: Report<UnsentItem>,
) -> http.Response {
  order = orders.lock(edit tx, shop, id)
  movements = new.items.map(item => {
    Movement { line: item.line, quantity: item.quantity, change: :cancel }
  })

  record(edit tx, shop, order, Event.of(:cancellation, new), movements)
}

fn add_return(shop: Shop, edit tx: Tx, id: Reference, new: Report<ReturnedItem>) -> http.Response {
  order = orders.lock(edit tx, shop, id)
  movements = new.items.map(item => {
    Movement { line: item.line, quantity: item.quantity, change: :refund, shipment: item.shipment }
  })

  record(edit tx, shop, order, Event.of(:refund, new), movements)
}

fn add_exchange(
  shop: Shop,
  edit tx: Tx,
  id: Reference,
  new: Report<ExchangedItem>,
) -> http.Response {
  order = orders.lock(edit tx, shop, id)
  var movements = List<Movement>(), new_lines = List<Line>()
  for item in new.items {
    NewItem { line, sku, price } = item.replacement
    change: units.Change = :exchange(units.Replacement { line, price })
    movements.push(Movement {
      line: item.line,
      quantity: item.quantity,
      change,
      shipment: item.shipment,
    })

    new_lines.push(Line { id: line, sku, quantity: item.quantity, price })
  }

  record(edit tx, shop, order, Event.of(:exchange, new), movements, new_lines)
}

// The order has to be locked.
fn record(
  edit tx: Tx,
  shop: Shop,
  order: Order,
  event: Event,
  movements: [Movement],
  new_lines: [Line] = [],
) -> http.Response {
  inputs.check_has_happened(event.at)

  if history.is_repeat(edit tx, shop, order.id, event) {
    return orders.reply(edit tx, shop, 200, order.id)
  }

  history.save(edit tx, shop, order.id, event)
  before = orders.load_units(edit tx, shop, order.id)
  var changed = Changed(units.moved(before, movements, event.at)) catch units.TooFew { index } {
    matched_another_way(edit tx, shop, order, event, before, movements) else fail error.conflict(
      "At that time, items[{index}] had too few units that were {movements[index].change.needs()}.",
      code: "too_few_units",
    )
  }

  orders.add_lines(edit tx, shop, order.id, new_lines)
  if event.kind is :exchange {
    reported = history.load(edit tx, shop, order.id)
    changed.moved = early.ship_replacements(changed.moved, reported, order.window())
      else fail error.conflict(
        "A shipment has more of a replacement than this exchange had made by its time.",
        code: "too_few_units",
      )
  }

  orders.save_units(edit tx, shop, order.id, changed.moved + changed.reopened)
  orders.reply(edit tx, shop, 201, order.id)
}

// For a report whose items didn't each find their units in turn.
fn matched_another_way(
  edit tx: Tx,
  shop: Shop,
  order: Order,
  event: Event,
  before: [Unit],
  movements: [Movement],
) -> Changed? {
  match event.kind {
    :shipment => {
      lines = orders.line_ids(edit tx, shop, order.id)
      reported = history.load(edit tx, shop, order.id)
      Changed(try early.ship_known_lines(before, reported, lines, movements, event.at))
    }
    :refund | :exchange => rematch.taken_back(
      before,
      history.load(edit tx, shop, order.id),
      movements,
      event.at,
      order.window(),
    )
    :cancellation => none
  }
}
