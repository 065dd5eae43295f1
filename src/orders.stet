// The shop reports its orders. It should send those with no referral too, so that one can be found
// if a publisher says that it's theirs.
import error
import format
import json { Json }
import sql { Row }
import time { YearMonth }
import server/db { Page, Tx }
import server/http
import server/owned
import server/verbs { Verbs }
import ./access { Analyst, Books, Shop }
import ./inputs { OrderId, Quantity, Reference, Sku, max_lines, max_units }
import ./terms
import ./units { Price, State, Unit }

pub fn add_routes(edit router: http.Router<access.Identity>) {
  router.with(http.Options { max_body: 1 << 20 }, group => group.change("POST /orders", add_order))
  router.query("GET /orders/:id", show_order)
  router.query("GET /publishers/:publisher/orders", list_referred_orders)
  router.query("GET /publishers/:publisher/orders/:id", show_referred_order)
}

// ## Saved rows

pub data Order is Row {
  id: Text,
  publisher_id: Int?,
  declined: Bool,
  placed_at: Moment,
  month: YearMonth,
  return_days: Int,
}

pub Order is Json { writes_null = true }

pub fn Order.window(self) -> Duration { 24h * @return_days }

// Returns the publisher whose volume the order adds to.
pub fn Order.earns_for(self) -> Int? {
  if @declined { none } else { @publisher_id }
}

pub data Line is Json, Row { id: Text, sku: Text, quantity: Int, price: Price }

data LineRow is Row { order_id: Text, line: Line }
data UnitRow is Row { order_id: Text, unit: Unit }

// ## Taking an order

type ReturnDays = Int where 0 <= it <= 3_650
data NewLine is Json { id: Reference, sku: Sku, quantity: Quantity, price: Price }

type NewLines = List<NewLine>
  where 1 <= it.size <= max_lines and it.sum(line => line.quantity) <= max_units,
    "must be 1 to 1,000 lines, with at most 10,000 units in all"

data NewOrder is Json {
  id: OrderId,
  publisher_id: Int? = none,
  placed_at: Moment,
  return_days: ReturnDays = 30,
  lines: NewLines,
}

fn add_order(shop: Shop, edit tx: Tx, new: NewOrder) -> http.Response {
  inputs.check_has_happened(new.placed_at)
  month = time.date(new.placed_at).year_month()
  if new.publisher_id is some(publisher) { terms.check_agreed(edit tx, shop, publisher, month) }

  (orders, report) = (access.orders(shop), json.encode(new))
  added = tx.execute_and_count("""
    insert into {orders} (id, publisher_id, placed_at, month, return_days, report)
    values ({new.id}, {new.publisher_id}, {new.placed_at}, {month}, {new.return_days}, {report})
    on conflict (id) do nothing
    """)

  if added == 0 {
    if tx.one<Text>("select report from {orders} where id = {new.id}") != some(report) {
      fail error.conflict("A different order has that id.", code: "id_reused")
    }

    return reply(edit tx, shop, 200, new.id)
  }

  var ordered = List<Unit>()
  for line in new.lines {
    for _ in 0..line.quantity {
      ordered.push(Unit.ordered(ordered.size + 1, line.id, line.price, new.placed_at))
    }
  }

  add_lines(edit tx, shop, new.id, new.lines.map(line => Line {
    id: line.id,
    sku: line.sku,
    quantity: line.quantity,
    price: line.price,
  }))

  _ = tx.insert_all(access.units(shop), ordered.map(unit => UnitRow { order_id: new.id, unit }))
  reply(edit tx, shop, 201, new.id)
}

pub fn add_lines(edit tx: Tx, shop: Shop, order_id: Str, lines: [Line]) {
  rows = lines.map(line => LineRow { order_id, line })
  if tx.insert_all(access.lines(shop), rows, on_conflict: "(order_id, id) do nothing") < rows.size {
    fail error.conflict("Each line of an order needs its own id.", code: "line_id_taken")
  }
}

pub fn line_ids(edit tx: Tx, shop: Shop, order_id: Str) -> Set<Text> {
  Set.of(tx.all<Text>("select id from {access.lines(shop)} where order_id = {order_id}"))
}

// ## Changing an order

// Locks the order and then its publisher, if it has one.
pub fn lock(edit tx: Tx, shop: Shop, id: Str) -> Order {
  claim if succeeds and result.publisher_id is some(publisher) {
    access.lock_publisher(id: publisher) returned _
  }

  order = error.found(tx.find_for_update<Order>(access.orders(shop), id))
  if order.publisher_id is some(publisher) { access.lock_publisher(edit tx, shop, publisher) }
  order
}

pub fn load_units(edit tx: Tx, shop: Shop, order_id: Str) -> List<Unit> {
  tx.all<Unit>("select * from {access.units(shop)} where order_id = {order_id} order by number")
}

pub fn save_units(edit tx: Tx, shop: Shop, order_id: Str, changed: [Unit]) {
  rows = changed.map(unit => UnitRow { order_id, unit })
  _ = tx.insert_all(access.units(shop), rows, on_conflict: """
    (order_id, number) do update set
      line = excluded.line, value = excluded.value, state = excluded.state, since = excluded.since,
      shipment = excluded.shipment, payable_at = excluded.payable_at
    """)
}

// ## Showing orders

// Units that are alike. `value` is that of each.
data UnitGroup is Json, Row {
  line: Text,
  ordered_line: Text,
  quantity: Int,
  value: Price,
  state: State,
  shipment: Text?,
  payable_at: Moment?,
}

data OrderView is Json { order: format.Flat<Order>, lines: List<Line>, units: List<UnitGroup> }

fn view(
  edit tx: Tx,
  order: Order,
  lines: sql.Rows<access.Lines>,
  all_units: sql.Rows<access.Units>,
) -> OrderView {
  OrderView {
    order: format.Flat(order),
    lines: tx.all<Line>("select * from {lines} where order_id = {order.id} order by id"),
    units: tx.all<UnitGroup>("""
      select line, ordered_line, count(*) as quantity, value, state, shipment, payable_at
      from {all_units} where order_id = {order.id}
      group by line, ordered_line, value, state, shipment, payable_at order by min(number)
      """),
  }
}

fn show_order(shop: Shop, edit tx: Tx, id: Reference) -> OrderView {
  order = error.found(tx.find<Order>(access.orders(shop), id))
  view(edit tx, order, access.lines(shop).read_only(), access.units(shop).read_only())
}

pub fn reply(edit tx: Tx, shop: Shop, status: u16, id: Reference) -> http.Response {
  http.json(status, json.encode(show_order(shop, edit tx, id)))
}

pub fn reply_to_analyst(edit tx: Tx, analyst: Analyst, status: u16, order: Order) -> http.Response {
  shown = view(edit tx, order, access.all_lines(analyst), access.all_units(analyst))
  http.json(status, json.encode(shown))
}

fn show_referred_order(books: Books, edit tx: Tx, id: Reference) -> OrderView {
  order = error.found(tx.find<Order>(access.referred_orders(books), id))
  view(edit tx, order, access.referred_lines(books), access.referred_units(books))
}

data Filter is http.Query { month: YearMonth? = none }

fn list_referred_orders(
  books: Books,
  edit tx: Tx,
  filter: Filter,
  paging: owned.Wanted<500>,
) -> Page<Order> {
  var rows = access.referred_orders(books)
  if filter.month is some(month) { rows = rows.where("month = {month}") }
  tx.page<Order>(rows, "month, id", paging.page())
}
