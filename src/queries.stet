// A publisher asks about an order that they believe they referred, and an analyst answers. Asking
// tells them nothing about an order that isn't theirs, not even whether it exists.
import clock
import error
import json { Json }
import sql { Row }
import server/db { Page, Tx }
import server/http { Created }
import server/owned
import server/row
import server/verbs { Verbs }
import ./access { Analyst, Books }
import ./inputs { Reference }
import ./orders { Order }
import ./terms

pub fn add_routes(edit router: http.Router<access.Identity>) {
  router.change("POST /publishers/:publisher/queries", ask)
  router.query("GET /publishers/:publisher/queries", list_own)
  router.query("GET /queries", list_all)
  router.change("POST /queries/:id/accept", accept)
  router.change("POST /queries/:id/reject", reject)
}

const max_open = 1_000
const max_id = 999_999_999_999_999  // Any JSON reader keeps 15 digits.

type Note = Text where it.char_count() <= 2_000

type Status = open | accepted | rejected
Status is Json
Status is Row

data Query is Json, Row {
  id: Int,
  publisher_id: Int,
  order_id: Text,
  note: Text,
  asked_at: Moment,
  status: Status,
  answer: Text?,
  answered_at: Moment?,
}

data NewQuery is Json { order_id: Reference, note: Note = "" }

fn ask(books: Books, edit tx: Tx, new: NewQuery) -> Created<Query> {
  access.lock_queries(edit tx, books)
  queries = access.own_queries(books)
  open = row.required(tx.one<Int>("select count(*) from {queries} where status = 'open'"))
  if open >= max_open {
    fail error.conflict("You have {max_open} queries waiting.", code: "too_many_queries")
  }

  // If ids came from a counter, the gaps in a publisher's own would count other publishers'
  // queries.
  id = 1 + clock.random_id(max_id)
  added = tx.execute_one<Query>("""
    insert into {queries} (id, publisher_id, order_id, note, asked_at, status)
    values ({id}, {books.publisher}, {new.order_id}, {new.note}, {Clock.now()}, 'open')
    on conflict (publisher_id, order_id) where status = 'open' do nothing returning *
    """)

  // The insert waits if their last query about it is being accepted, so this has to come after.
  if tx.find<Order>(access.earning_orders(books), new.order_id) is not none {
    fail error.conflict("That order is already credited to you.", code: "already_credited")
  }

  Created(added else fail error.conflict("You've asked about that order.", code: "already_asked"))
}

data Filter is http.Query { status: Status? = none }
type Paging = owned.Wanted<100>

fn list(
  edit tx: Tx,
  take rows: sql.Rows<access.Queries>,
  filter: Filter,
  paging: Paging,
) -> Page<Query> {
  if filter.status is some(status) { rows = rows.where("status = {status}") }
  tx.page<Query>(rows, "asked_at, id", paging.page())
}

fn list_own(books: Books, edit tx: Tx, filter: Filter, paging: Paging) -> Page<Query> {
  list(edit tx, access.own_queries(books).read_only(), filter, paging)
}

fn list_all(analyst: Analyst, edit tx: Tx, filter: Filter, paging: Paging) -> Page<Query> {
  list(edit tx, access.queries(analyst).read_only(), filter, paging)
}

data NewAnswer is Json { answer: Note? = none }

// The order then counts in the month that it was placed, along with all that has happened to it.
fn accept(analyst: Analyst, edit tx: Tx, id: Int, new: NewAnswer) -> Query {
  query = lock_open(edit tx, analyst, id)
  orders = access.editable_orders(analyst)
  order = tx.find_for_update<Order>(orders, query.order_id)
    else fail error.conflict("The shop hasn't reported that order.", code: "unknown_order")

  if order.declined {
    fail error.conflict("That order is declined.", code: "declined")
  }

  editable = access.edit_books(edit tx, analyst, query.publisher_id)
  match order.publisher_id {
    some(credited) => if credited != query.publisher_id {
      fail error.conflict("Another publisher referred that order.", code: "credited_to_another")
    }
    none => {
      terms.check_covered(terms.history(edit tx, editable.books), order.month)

      // This needs no handover. The order has never had a publisher, so no statement has counted
      // it.
      tx.must_change(
        "update {orders} set publisher_id = {query.publisher_id} where id = {order.id}"
      )
    }
  }

  save_answer(edit tx, analyst, query, :accepted, new)
}

fn reject(analyst: Analyst, edit tx: Tx, id: Int, new: NewAnswer) -> Query {
  save_answer(edit tx, analyst, lock_open(edit tx, analyst, id), :rejected, new)
}

fn lock_open(edit tx: Tx, analyst: Analyst, id: Int) -> Query {
  query = error.found(tx.find_for_update<Query>(access.queries(analyst), id))
  if query.status != :open {
    fail error.conflict("That query has been {query.status}.", code: "already_decided")
  }

  query
}

fn save_answer(
  edit tx: Tx,
  analyst: Analyst,
  query: Query,
  status: Status,
  new: NewAnswer,
) -> Query {
  row.required(tx.execute_one<Query>("""
    update {access.queries(analyst)}
    set status = {status}, answer = {new.answer}, answered_at = {Clock.now()}
    where id = {query.id} returning *
    """))
}
