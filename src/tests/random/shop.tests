// Gives each order and report to both the server and the model, and compares what they make of it.
import json
import server/scenarios { Reply }
import ../../rates { Money }
import ../helpers { Account, add_account, conflict }
import ./model { Order, Report }

// `order` is a position in the shop's `orders`.
pub data Sent { order: Int, report: Report, was_taken: Bool = false }

pub type Shop {
  account: Account,
  pub orders: List<Order> = [],  // as the model has them
  order_bodies: List<Text> = [],
  pub readonly sent: List<Sent> = [],
}

pub fn Shop.new() -> Shop { Shop { account: add_account("shop", "shop") } }

// ## Orders

pub fn Shop.place(edit self, order: Order) {
  lines = order.items.chunks_by(item => item.line).map(alike => {
    json.object()
      .put("id", alike[0].line)
      .put("sku", "x")
      .put("quantity", alike.size)
      .put("price", Money.units(alike[0].price))
      .finish()
  })

  var body = json.object()
    .put("id", order.id)
    .put("placed_at", order.items[0].since)
    .raw("lines", "[{lines.join(",")}]")
  if order.days != 30 { body = body.put("return_days", order.days) }
  if order.publisher is some(referrer) { body = body.put("publisher_id", referrer) }
  @order_bodies.push(body.finish())
  @orders.push(order)
  expect_order(@account.client.post("/orders", @order_bodies[@orders.size - 1]), 201, order)
}

pub fn Shop.place_again(self, order: Int) {
  expect_order(@account.client.post("/orders", @order_bodies[order]), 200, @orders[order])
}

// ## Reports

pub fn Shop.report(edit self, order: Int, report: Report) {
  @sent.push(Sent { order, report })
  @send(@sent.size - 1)
}

// Sends the reports in turn, and then again those that were refused. Each round has to take at
// least one more.
pub fn Shop.report_until_all_are_taken(edit self, order: Int, reports: [Report]) {
  var waiting = List.filled_by(reports.size, n => @sent.size + n)
  @sent.append(reports.map(report => Sent { order, report }))
  while not waiting.is_empty() {
    for i in waiting { @send(i) }
    expect waiting.any(i => @sent[i].was_taken)
    waiting.retain(i => not @sent[i].was_taken)
  }
}

// Sends one of `sent`, which may have been taken or refused before.
pub fn Shop.send(edit self, index: Int) {
  sent = @sent[index]
  order = @orders[sent.order]
  reply = @post(order, sent.report)
  if sent.was_taken {
    expect_order(reply, 200, order)
    altered = Report { ..sent.report, at: sent.report.at + 1us }
    expect conflict(@post(order, altered)) == "id_reused"
  } else if order.after(sent.report) is some(changed) {
    expect_order(reply, 201, changed)
    @orders[sent.order] = changed
    @sent[index].was_taken = true
  } else {
    expect conflict(reply) == "too_few_units"
    expect_order(@account.client.get("/orders/{order.id}"), 200, order)
  }
}

fn Shop.post(self, order: Order, report: Report) -> Reply {
  items = report.parts.map(part => {
    var item = json.object().put("line", part.line).put("quantity", part.quantity)
    if part.shipment is some(shipment) { item = item.put("shipment", shipment) }
    if report.kind is :exchanges {
      new = json.object()
        .put("line", part.new_line)
        .put("sku", "x")
        .put("price", Money.units(part.new_price))
      item = item.object("replacement", new)
    }

    item.finish()
  })

  @account.report(order.id, report.kind.name, report.id, "{report.at}", items.join(","))
}

// ## What the server shows

pub data ShownUnits is json.Json {
  line: Text,
  ordered_line: Text,
  quantity: Int,
  value: Money,
  state: Text,
  shipment: Text?,
  payable_at: Moment?,
}

pub fn Shop.shown_units(self, order: Order) -> List<ShownUnits> {
  json.decode<List<ShownUnits>>(@account.client.get("/orders/{order.id}").json_at("units"))
}

table state_name(place: model.Place) -> Str {
  :warehouse => "awaiting_shipment"
  :customer  => "shipped"
  :returned  => "returned"
  :canceled  => "canceled"
}

pub fn expect_order(reply: Reply, status: Int, order: Order) {
  expect reply.status() == status
  expect json.parse(reply.body).at("publisher_id").opt_int() == order.publisher
  expect reply.json_at("declined") == "{order.is_declined}"

  // The server groups units that are alike, in the order of the first of each.
  var groups = List<ShownUnits>()
  for item in order.items {
    one = ShownUnits {
      line: item.line,
      ordered_line: item.first_line,
      quantity: 1,
      value: Money.units(item.worth()),
      state: state_name(item.place),
      shipment: item.shipment,
      payable_at: item.window_ends,
    }

    match groups.find_where(group => (ShownUnits { ..group, quantity: 1 }) == one) {
      some(i) => groups[i].quantity += 1
      none => groups.push(one)
    }
  }

  expect json.decode<List<ShownUnits>>(reply.json_at("units")) == groups
}
