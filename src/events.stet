// What the shop reports about an order after it's placed. Each report has the shop's own id, so
// sending it again changes nothing.
import error
import json { Json }
import server/db { Tx }
import server/http
import server/verbs { Verbs }
import ./access { Shop }
import ./early
import ./history { Event, Kind }
import ./inputs { Reference }
import ./orders { Line, Order }
import ./rematch
import ./report_bodies { ExchangedItem, Report, ReturnedItem, UnsentItem }
import ./units { Change, Movement, Replacement, Shipment, TooFew, Unit }

pub fn add_routes(edit router: http.Router<access.Identity>) {
  router.with(http.Options { max_body: 1 << 20, cpu: 2s }, group => {
    group.change("POST /orders/:id/shipments", add_shipment)
    group.change("POST /orders/:id/cancellations", add_cancellation)
    group.change("POST /orders/:id/returns", add_return)
    group.change("POST /orders/:id/exchanges", add_exchange)
  })
}

fn add_shipment(shop: Shop, edit tx: Tx, id: Reference, new: Report<UnsentItem>) -> http.Response {
  record(edit tx, shop, id, :shipment, new, apply_shipment)
}

fn add_cancellation(
  shop: Shop,
  edit tx: Tx,
  id: Reference,
  new: Report<UnsentItem>,
) -> http.Response {
  record(edit tx, shop, id, :cancellation, new, apply_cancellation)
}

fn add_return(shop: Shop, edit tx: Tx, id: Reference, new: Report<ReturnedItem>) -> http.Response {
  record(edit tx, shop, id, :refund, new, apply_return)
}

fn add_exchange(
  shop: Shop,
  edit tx: Tx,
  id: Reference,
  new: Report<ExchangedItem>,
) -> http.Response {
  record(edit tx, shop, id, :exchange, new, apply_exchange)
}

// Takes a report, unless it's a repeat. If `apply` fails, nothing is saved.
fn record<T: Json>(
  edit tx: Tx,
  shop: Shop,
  order_id: Reference,
  kind: Kind,
  report: Report<T>,
  apply: fn(edit Tx, Shop, Order, [Unit], Report<T>) -> List<Unit> fails error.Error,
) -> http.Response {
  order = orders.lock(edit tx, shop, order_id)
  inputs.check_has_happened(report.at)
  event = Event.of(kind, report)
  if history.is_repeat(edit tx, shop, order.id, event) {
    return orders.reply(edit tx, shop, 200, order.id)
  }

  // This comes first, since a report is matched against a history that includes it.
  history.save(edit tx, shop, order.id, event)
  before = orders.load_units(edit tx, shop, order.id)
  changed = apply(edit tx, shop, order, before, report)
  orders.save_units(edit tx, shop, order.id, changed)
  orders.reply(edit tx, shop, 201, order.id)
}

// ## Applying a report to units

// Each of these is given all of the order's units, and returns those that the report changes. Its
// items take units in turn. If one finds too few, the order's history may show another way.

fn apply_shipment(
  edit tx: Tx,
  shop: Shop,
  order: Order,
  before: [Unit],
  report: Report<UnsentItem>,
) -> List<Unit> {
  movements = unsent(report.items, :ship(Shipment { id: report.id, window: order.window() }))
  units.moved(before, movements, report.at) catch TooFew { index } {
    lines = orders.line_ids(edit tx, shop, order.id)
    reported = history.load(edit tx, shop, order.id)
    early.ship_known_lines(before, reported, lines, movements, report.at)
      else fail too_few(movements, index)
  }
}

fn apply_cancellation(
  edit _: Tx,
  _: Shop,
  _: Order,
  before: [Unit],
  report: Report<UnsentItem>,
) -> List<Unit> {
  movements = unsent(report.items, :cancel)
  units.moved(before, movements, report.at) catch TooFew { index } {
    fail too_few(movements, index)
  }
}

fn apply_return(
  edit tx: Tx,
  shop: Shop,
  order: Order,
  before: [Unit],
  report: Report<ReturnedItem>,
) -> List<Unit> {
  movements = report.items.map(returned)
  units.moved(before, movements, report.at) catch TooFew { index } {
    reported = history.load(edit tx, shop, order.id)
    rematch.taken_back(before, reported, movements, report.at, order.window())
      else fail too_few(movements, index)
  }
}

// It also adds the replacements' lines, which a shipment may be waiting for.
fn apply_exchange(
  edit tx: Tx,
  shop: Shop,
  order: Order,
  before: [Unit],
  report: Report<ExchangedItem>,
) -> List<Unit> {
  (movements, reported) = (report.items.map(exchanged), history.load(edit tx, shop, order.id))
  changed = units.moved(before, movements, report.at) catch TooFew { index } {
    rematch.taken_back(before, reported, movements, report.at, order.window())
      else fail too_few(movements, index)
  }

  new_lines = report.items.map(replacement_line)
  orders.add_lines(edit tx, shop, order.id, new_lines)
  line_ids = Set.of(new_lines.map(line => line.id))
  early.ship_replacements(changed, reported, line_ids, order.window()) else fail error.conflict(
    "A shipment has more of a replacement than this exchange had made by its time.",
    code: "too_few_units",
  )
}

fn too_few(movements: [Movement], index: Int) -> error.Error {
  error.conflict(
    "At that time, items[{index}] had too few units that were {movements[index].change.needs()}.",
    code: "too_few_units",
  )
}

// ## What their items ask for

fn unsent(items: [UnsentItem], change: Change) -> List<Movement> {
  items.map(item => Movement { line: item.line, quantity: item.quantity, change })
}

fn returned(item: ReturnedItem) -> Movement {
  Movement { line: item.line, quantity: item.quantity, change: :refund, shipment: item.shipment }
}

fn exchanged(item: ExchangedItem) -> Movement {
  new = item.replacement
  change: Change = :exchange(Replacement { line: new.line, price: new.price })
  Movement { line: item.line, quantity: item.quantity, change, shipment: item.shipment }
}

fn replacement_line(item: ExchangedItem) -> Line {
  new = item.replacement
  Line { id: new.line, sku: new.sku, quantity: item.quantity, price: new.price }
}
