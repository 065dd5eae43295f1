// Steps for the tests that run the whole server.
import json
import keys { FakeKeys }
import random { Rng }
import sql
import server/db
import server/scenarios { Reply, TestClient, as_user }
import server/test_db
import ../rates { Money }

// ## Accounts and terms

const admin_token: Str = "the admin's token for tests"

// The test database accepts any client, so its password is empty.
pub fn fake_keys() -> FakeKeys {
  FakeKeys.with_keys([("DATABASE_URL", "".bytes), ("ADMIN_TOKEN", admin_token.bytes)])
}

pub fn with_token(name: Str, token: Str) -> TestClient {
  as_user(name).with_header("authorization", "Bearer {token}")
}

pub fn analyst() -> TestClient { with_token("admin", admin_token) }

pub data Account { id: Int, client: TestClient }

pub fn add_account(name: Str, role: Str) -> Account {
  body = json.object().put("name", name).put("role", role).finish()
  id = analyst().post("/accounts", body).int_at("id")
  token = analyst().post("/accounts/{id}/token", "").text_at("token")
  Account { id, client: with_token(name, token) }
}

pub fn Account.path(self, rest: Str) -> Text { "/publishers/{@id}/{rest}" }

pub fn Account.get(self, rest: Str) -> Reply { @client.get(@path(rest)) }

pub fn Account.set_terms(self, month: Str, tiers: Str) -> Reply {
  analyst().put(@path("terms/{month}"), `{"tiers":` + tiers + "}")
}

// 5%, or 10% in a month whose volume reaches 1,000.
pub const two_tiers: Str = `[{"from":0,"rate":0.05},{"from":1000,"rate":0.10}]`
pub const ten_percent: Str = `[{"from":0,"rate":0.10}]`

pub fn add_publisher(name: Str, since: Str = "2026-10", tiers: Str = two_tiers) -> Account {
  publisher = add_account(name, "publisher")
  expect publisher.set_terms(since, tiers).status() == 200
  publisher
}

// ## Orders and reports

// In these steps a time may be a plain date, which stands for its noon.
fn moment(at: Str) -> Text {
  if at.has('T') { at } else { "{at}T12:00:00Z" }
}

// `lines` is the JSON of the order's lines, without the brackets.
pub fn order_body(id: Str, publisher: Int?, at: Str, lines: Str, return_days: Int? = none) -> Text {
  var body = json.object().put("id", id).put("placed_at", moment(at)).raw("lines", "[{lines}]")
  if publisher is some(referrer) { body = body.put("publisher_id", referrer) }
  if return_days is some(days) { body = body.put("return_days", days) }
  body.finish()
}

// The order has one line, whose id is "a".
pub fn Account.order(
  self,
  id: Str,
  publisher: Int?,
  at: Str,
  quantity: Int,
  price: Money,
  return_days: Int? = none,
) -> Reply {
  line = `{"id":"a","sku":"boots",` + "\"quantity\":{quantity},\"price\":{price}}"
  @client.post("/orders", order_body(id, publisher, at, line, return_days))
}

// `items` is the JSON of the report's items, without the brackets.
pub fn Account.report(self, order: Str, kind: Str, id: Str, at: Str, items: Str) -> Reply {
  body = json.object().put("id", id).put("at", moment(at)).raw("items", "[{items}]")
  @client.post("/orders/{order}/{kind}", body.finish())
}

pub fn item(line: Str, quantity: Int, shipment: Str? = none) -> Text {
  item_fields(line, quantity, shipment).finish()
}

pub fn exchanged(quantity: Int, from: Str, to: Str, price: Money, shipment: Str? = none) -> Text {
  replacement = json.object().put("line", to).put("sku", "other boots").put("price", price)
  item_fields(from, quantity, shipment).object("replacement", replacement).finish()
}

fn item_fields(line: Str, quantity: Int, shipment: Str?) -> json.Writer {
  counted = json.object().put("line", line).put("quantity", quantity)
  if shipment is some(named) { counted.put("shipment", named) } else { counted }
}

// Reports from these steps have their time as their id.
pub fn Account.ship(self, order: Str, at: Str, quantity: Int, line: Str = "a") -> Reply {
  @report(order, "shipments", at, at, item(line, quantity))
}

pub fn Account.cancel(self, order: Str, at: Str, quantity: Int, line: Str = "a") -> Reply {
  @report(order, "cancellations", at, at, item(line, quantity))
}

// Reports a return. This has another name, since `return` is a keyword.
pub fn Account.refund(
  self,
  order: Str,
  at: Str,
  quantity: Int,
  line: Str = "a",
  shipment: Str? = none,
) -> Reply {
  @report(order, "returns", at, at, item(line, quantity, shipment))
}

pub fn Account.exchange(
  self,
  order: Str,
  at: Str,
  quantity: Int,
  from: Str,
  to: Str,
  price: Money,
  shipment: Str? = none,
) -> Reply {
  @report(order, "exchanges", at, at, exchanged(quantity, from, to, price, shipment))
}

// ## Sales to start from

// Places an order on the 5th of `month`. It ships whole on the 6th, unless `one_ships_on` lists
// days for single units to ship on.
pub fn Account.sell(
  self,
  order: Str,
  publisher: Int?,
  month: Str,
  quantity: Int,
  price: Money,
  one_ships_on: [Str] = [],
) {
  expect @order(order, publisher, "{month}-05", quantity, price).status() == 201
  if one_ships_on.is_empty() { expect @ship(order, "{month}-06", quantity).status() == 201 }
  for day in one_ships_on { expect @ship(order, day, 1).status() == 201 }
}

// Returns Ann, whose terms start in `month`, and the shop, which has sold order 1 for her.
pub fn anns_sale(
  month: Str,
  quantity: Int,
  price: Money,
  tiers: Str = two_tiers,
  one_ships_on: [Str] = [],
) -> (Account, Account) {
  (ann, shop) = (add_publisher("ann", month, tiers), add_account("shop", "shop"))
  shop.sell("1", ann.id, month, quantity, price, one_ships_on)
  (ann, shop)
}

// Returns Ann, Bo and the shop. In January 2026, Ann refers orders 1 and 2, and Bo order 3.
pub fn three_orders() -> (Account, Account, Account) {
  (ann, shop) = anns_sale("2026-01", 4, 200)
  bo = add_publisher("bo", "2026-01", `[{"from":0,"rate":0.04},{"from":500,"rate":0.08}]`)
  shop.sell("2", ann.id, "2026-01", 2, 100)
  shop.sell("3", bo.id, "2026-01", 1, 400)
  (ann, bo, shop)
}

pub fn three_paid_orders() -> (Account, Account, Account) {
  (ann, bo, shop) = three_orders()
  expect ann.close_for_totals(["2026-02"]) == "100.00"
    and bo.close_for_totals(["2026-02"]) == "16.00"
  (ann, bo, shop)
}

// ## Closing months

pub fn Account.close(self, month: Str) -> Reply {
  analyst().post(@path("statements"), json.object().put("month", month).finish())
}

// Describes a statement's entries, as in "2026-10 release 5.00, 2026-10 rate_change -1.00".
pub fn Account.entries(self, month: Str) -> Text {
  json.parse(@get("statements/{month}/entries").body)
    .at("items")
    .items()
    .map(entry => {
      "{entry.at("sale_month").text()} {entry.at("kind").text()} {entry.at("amount").decode<Money>()}"
    })
    .join(", ")
}

// Closes a month, and describes its entries.
pub fn Account.close_for_entries(self, month: Str) -> Text {
  expect @close(month).status() == 201
  @entries(month)
}

// Describes an entry's causes, as in "returned 1 100.00; canceled 1 100.00". It's none only if
// they're left out.
pub fn causes_of(entry: json.Node) -> Text? {
  causes = try entry.get("causes")
  causes.items()
    .map(each => {
      "{each.at("cause").text()} {each.at("quantity").int()} {each.at("volume").decode<Money>()}"
    })
    .join("; ")
}

// Closes a month, and describes its entries with their causes, as in
// "recovery -10.00 (returned 1 100.00), rate_change -20.00".
pub fn Account.close_for_causes(self, month: Str) -> Text {
  expect @close(month).status() == 201
  json.parse(@get("statements/{month}/entries").body)
    .at("items")
    .items()
    .map(entry => {
      summary = "{entry.at("kind").text()} {entry.at("amount").decode<Money>()}"
      if causes_of(entry) is some(causes) { "{summary} ({causes})" } else { summary }
    })
    .join(", ")
}

// Closes each month in turn, and returns their totals with spaces between them.
pub fn Account.close_for_totals(self, months: [Str]) -> Text {
  months.map(month => @close(month).json_at("total")).join(" ")
}

// ## Queries and decisions

pub fn Account.ask(self, order: Str) -> Reply {
  @client.post(@path("queries"), json.object().put("order_id", order).finish())
}

pub fn accept(query: Int) -> Reply { analyst().post("/queries/{query}/accept", "\{}") }

pub fn decision(id: Str, action: Str, publisher: Int?, reason: Str = "We looked into it.") -> Text {
  var body = json.object().put("id", id).put("action", action)
  if publisher is some(named) { body = body.put("publisher_id", named) }
  body.put("reason", reason).finish()
}

pub fn decide(order: Str, body: Str) -> Reply { analyst().post("/orders/{order}/decisions", body) }

pub fn decline(order: Str, id: Str) -> Reply { decide(order, decision(id, "decline", none)) }

pub fn Account.credit(self, order: Str, id: Str) -> Reply {
  decide(order, decision(id, "credit", @id))
}

// Describes a publisher's list of decisions, as in "declined removed".
pub fn Account.effects(self) -> Text { listed(@client, @path("decisions"), "effect").join(" ") }

// ## Reading replies

// Returns the code of a reply that has to be a 409.
pub fn conflict(reply: Reply) -> Text {
  expect reply.status() == 409
  reply.text_at("code")
}

// Returns some of a reply's fields, with spaces between them.
pub fn fields(reply: Reply, paths: [Str]) -> Text {
  paths.map(path => reply.json_at(path)).join(" ")
}

// Reads a whole list, `limit` items at a time, and returns one field of each.
pub fn listed(client: TestClient, path: Str, field: Str, limit: Int = 2) -> List<Text> {
  var found = List<Text>(), after = ""
  loop {
    page = json.parse(client.get("{path}?limit={limit}&after={after}").body)
    found.extend(page.at("items").items().map(each => each.at(field).text()))
    after = page.at("next").opt_text() else return found
  }
}

// Describes the order in a reply, as in "2 a shipped 2027-02-05, 1 a canceled". A date is when
// those units are payable.
pub fn units_of(reply: Reply) -> Text {
  expect reply.status() is 200 | 201
  json.parse(reply.body)
    .at("units")
    .items()
    .map(group => {
      summary = "{group.at("quantity").int()} {group.at("line").text()} {group.at("state").text()}"
      if group.at("payable_at").opt_text() is some(at) { "{summary} {at[..10]}" } else { summary }
    })
    .join(", ")
}

// ## The database

// Sends a statement of the test's own to the server's database.
pub fn tamper(statement: sql.Statement) {
  with db.Pool = db.new_pool(), db.Db = test_db.of_scene() { _ = db.execute(statement) }
}

// Expects the database to refuse a statement, by the rule that's named.
pub fn expect_refused(rule: Str, statement: sql.Statement) {
  var why = "it wasn't refused"
  tamper(statement) catch e { why = "{e.detail()}" }
  expect why.contains(rule)
}

// ## Random choices

pub fn one_of<T: Copy>(choices: [T], edit rng: Rng) -> T { copy choices[rng.below(choices.size)] }
