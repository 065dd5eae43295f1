// Who is calling, and which rows they may reach. A statement takes each table from one of these
// functions, which ask for a caller who may use it.

import error
import json { Json }
import keys
import sql { Row }
import time { YearMonth }
import server/auth
import server/db { Tx }
import server/http { MaybeStaff, Staff }
import server/tables
import server/verbs
import ./units as unit_rules { Price, Unit }

// ## Callers

// In order of rank, since the library knows a role by its number.
pub type Role = publisher | shop | analyst
pub Role is Json
pub Role is Row

// The account that a request's token belongs to.
pub data Identity { account: Int, role: Role }
pub Identity is Row { account as "id" }

pub fn Identity.as_publisher(self) -> Int? {
  if @role is :publisher { @account } else { none }
}

pub type Analyst = Staff<Identity>

// The shop's order system, or an analyst who reports something by hand.
pub type Shop = verbs.HasRole<Identity, shop_rank>

// A type can only take a plain number, so the test keeps this in step with Role.
const shop_rank = 1
expect shop_rank == Int(Role.shop)

// The first migration adds this account, which is an analyst's.
pub const admin_id = 1

// The admin's token is a setting. Every other is stored, as its hash.
pub fn sign_in(request: http.SignInRequest, admin_token: keys.Key) -> auth.SignIn<Identity> {
  proof = auth.verify_key("ADMIN_TOKEN", request.bearer(), admin_token) catch e {
    return auth.key_unavailable(e)
  }

  if proof is not none {
    admin = Identity { account: admin_id, role: :analyst }
    return auth.by_proof_lookup_with_id(proof, _ => found(admin), who => "{who.account}")
  }

  auth.by_hash_with_id(
    request.bearer(),
    hash => found(Accounts.whole().find_by_token<Identity>("token_hash", hash)),
    who => "{who.account}",
  )
}

fn found(owner: Identity?) -> auth.LookupResult<Identity> {
  if owner is some(who) { :found(who, Int(who.role)) } else { :unknown }
}

// Whoever has an analyst's token can make decisions in their name.
pub fn may_have_token(analyst: Analyst, owner: Identity) -> Bool {
  owner.role is not :analyst or owner == analyst.id or analyst.id.account == admin_id
}

pub data InPublisher { publisher: Int }

// Lets a caller read and query the records of the publisher in the path. It's for that publisher,
// or an analyst.
pub check Books { pub readonly publisher: Int }

pub Books is verbs.Caller<Identity> {
  checks = ["that publisher, or an analyst"]

  fn admit(take by: MaybeStaff<Identity>, given: InPublisher, edit tx: Tx) -> Books {
    if by.staff is none and by.caller.id.account != given.publisher { fail error.not_found() }
    if not is_publisher(edit tx, given.publisher) { fail error.not_found() }
    Books { publisher: given.publisher }
  }
}

// Lets an analyst change the records of the publisher in the path, and holds that publisher's lock.
pub check EditableBooks { pub readonly books: Books }

pub EditableBooks is verbs.Caller<Identity> {
  checks = ["analyst"]

  fn admit(take by: Analyst, given: InPublisher, edit tx: Tx) -> EditableBooks {
    edit_books(edit tx, by, given.publisher)
  }
}

pub fn edit_books(edit tx: Tx, _: Analyst, publisher: Int) -> EditableBooks {
  lock_account(edit tx, publisher)
  EditableBooks { books: Books { publisher } }
}

fn is_publisher(edit tx: Tx, id: Int) -> Bool {
  tx.one<Int>("select id from {publishers()} where id = {id}") is not none
}

// Whatever changes what a publisher has earned takes this lock first, so it comes wholly before or
// wholly after the closing of a statement. A request that waits for a close holds a connection that
// everyone shares, so a publisher may not ask for it.
pub fn lock_publisher(edit tx: Tx, _: Shop, id: Int) { lock_account(edit tx, id) }

// A plain `for update` would block foreign keys too.
fn lock_account(edit tx: Tx, id: Int) {
  _ = error.found(tx.one<Int>("select id from {publishers()} where id = {id} for no key update"))
}

// A publisher's new queries take turns by this lock, which nothing holds for long.
pub fn lock_queries(edit tx: Tx, books: Books) {
  tx.execute("""
    select pg_advisory_xact_lock(hashtextextended(current_schema() || '.query', {books.publisher}))
    """)
}

// ## Tables

pub type Table<T> = sql.Writable<T, sql.Everyone>

pub type Accounts {}

Accounts is tables.Shared {
  name = "account"
  fixed = ["role"]
}

pub fn accounts(_: Analyst) -> Table<Accounts> { Accounts.rows() }

fn publishers() -> Table<Accounts> { Accounts.rows().where("role = {Role.publisher}") }

pub type Terms {}
Terms is tables.Shared { name = "terms" }

pub fn terms(books: Books) -> sql.Rows<Terms> {
  Terms.rows().where("publisher_id = {books.publisher}").read_only()
}

pub fn all_terms(_: Analyst) -> sql.Rows<Terms> { Terms.rows().read_only() }

pub fn editable_terms(editable: EditableBooks) -> Table<Terms> {
  Terms.rows().restrict_to("publisher_id = {editable.books.publisher}")
}

// The shop may know when a publisher's terms began, but not what they are.
pub fn first_month(edit tx: Tx, _: Shop, publisher: Int) -> YearMonth? {
  tx.one<YearMonth>("""
    select from_month from {Terms.rows()} where publisher_id = {publisher}
    order by from_month limit 1
    """)
}

pub type Orders {}

Orders is tables.Shared {
  name = "orders"
  fixed = ["placed_at", "month", "return_days", "report"]
}

pub fn orders(_: Shop) -> Table<Orders> { Orders.rows() }

pub fn all_orders(_: Analyst) -> sql.Rows<Orders> { Orders.rows().read_only() }

pub fn editable_orders(_: Analyst) -> Table<Orders> { Orders.rows() }

pub fn referred_orders(books: Books) -> sql.Rows<Orders> {
  Orders.rows().where("publisher_id = {books.publisher}").read_only()
}

pub fn earning_orders(books: Books) -> sql.Rows<Orders> {
  referred_orders(books).where("not declined")
}

pub type Lines {}
Lines is tables.Shared { name = "line" }

pub fn lines(_: Shop) -> Table<Lines> { Lines.rows() }

pub fn all_lines(_: Analyst) -> sql.Rows<Lines> { Lines.rows().read_only() }

pub fn referred_lines(books: Books) -> sql.Rows<Lines> {
  Lines.rows().where("order_id in (select orders.id from {referred_orders(books)})").read_only()
}

pub type Units {}

Units is tables.Shared {
  name = "unit"
  fixed = ["order_id", "ordered_line", "ordered_price"]
}

pub fn units(_: Shop) -> Table<Units> { Units.rows() }

pub fn all_units(_: Analyst) -> sql.Rows<Units> { Units.rows().read_only() }

pub fn referred_units(books: Books) -> sql.Rows<Units> {
  Units.rows().where("order_id in (select orders.id from {referred_orders(books)})").read_only()
}

pub fn editable_units(editable: EditableBooks) -> Table<Units> {
  Units.rows().where("order_id in (select orders.id from {earning_orders(editable.books)})")
}

// A unit, with the columns of its order that its commission depends on.
pub data Sale is Row {
  publisher_id: Int?,
  declined: Bool,
  month: YearMonth,
  placed_at: Moment,
  order_id: Text,
  unit: Unit,
  stated: Price,
}

pub fn referred_sales(books: Books) -> sql.Rows<Sale> { sales_in(referred_orders(books)) }

pub fn earning_sales(books: Books) -> sql.Rows<Sale> { sales_in(earning_orders(books)) }

pub fn all_sales(_: Analyst) -> sql.Rows<Sale> { sales_in(Orders.rows().read_only()) }

fn sales_in(chosen: sql.Rows<Orders>) -> sql.Rows<Sale> {
  """
    select orders.publisher_id, orders.declined, orders.month, orders.placed_at, unit.*
    from {Units.rows()} join {chosen} on orders.id = unit.order_id
    """
}

// What a publisher's statements have counted for orders that no longer earn for them.
pub type LostUnits {}
LostUnits is tables.Shared { name = "lost_unit" }

pub fn lost_units(books: Books) -> sql.Rows<LostUnits> {
  LostUnits.rows().where("publisher_id = {books.publisher}").read_only()
}

pub fn editable_lost_units(editable: EditableBooks) -> Table<LostUnits> {
  LostUnits.rows().restrict_to("publisher_id = {editable.books.publisher}")
}

pub type Decisions {}
Decisions is tables.Shared { name = "decision" }

pub fn decisions(_: Analyst) -> Table<Decisions> { Decisions.rows() }

pub fn decisions_touching(books: Books) -> sql.Rows<Decisions> {
  Decisions.rows()
    .where_any(["publisher_id = {books.publisher}", "previous_publisher_id = {books.publisher}"])
    .read_only()
}

pub type Events {}
Events is tables.Shared { name = "event" }

pub fn events(_: Shop) -> Table<Events> { Events.rows() }

pub type Statements {}
Statements is tables.Shared { name = "statement" }

pub fn statements(books: Books) -> sql.Rows<Statements> {
  Statements.rows().where("publisher_id = {books.publisher}").read_only()
}

pub fn all_statements(_: Analyst) -> sql.Rows<Statements> { Statements.rows().read_only() }

pub fn new_statements(editable: EditableBooks) -> Table<Statements> {
  Statements.rows().restrict_to("publisher_id = {editable.books.publisher}")
}

pub type Standings {}
Standings is tables.Shared { name = "standing" }

pub fn standings(books: Books) -> sql.Rows<Standings> {
  Standings.rows().where("publisher_id = {books.publisher}").read_only()
}

pub fn new_standings(editable: EditableBooks) -> Table<Standings> {
  Standings.rows().restrict_to("publisher_id = {editable.books.publisher}")
}

pub type Entries {}
Entries is tables.Shared { name = "entry" }

pub fn entries(books: Books) -> sql.Rows<Entries> {
  Entries.rows().where("publisher_id = {books.publisher}").read_only()
}

pub fn new_entries(editable: EditableBooks) -> Table<Entries> {
  Entries.rows().restrict_to("publisher_id = {editable.books.publisher}")
}

pub type Queries {}

Queries is tables.Shared {
  name = "query"
  fixed = ["publisher_id", "order_id"]
}

pub fn queries(_: Analyst) -> Table<Queries> { Queries.rows() }

pub fn own_queries(books: Books) -> Table<Queries> {
  Queries.rows().restrict_to("publisher_id = {books.publisher}")
}
