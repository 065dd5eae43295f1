// Closed statements. A statement's month is when its units became payable, and each of its entries
// has the month of the sale.
import error
import format
import json { Json }
import sql { Row }
import time { YearMonth }
import server/db { Page, Tx }
import server/http
import server/owned
import server/row
import server/verbs { Verbs }
import ./access { Books }
import ./earnings { Earned }
import ./rates { Money }
import ./settlement { Entry }

pub fn add_routes(edit router: http.Router<access.Identity>) {
  router.query("GET /publishers/:publisher/statements", list_statements)
  router.query("GET /publishers/:publisher/statements/:month", show_statement)
  router.query("GET /publishers/:publisher/statements/:month/entries", list_entries)
}

pub data Statement is Json, Row {
  month: YearMonth,
  closed_at: Moment,
  released: Money,
  recovered: Money,
  rate_changes: Money,
  total: Money,
  debt_before: Money,
  due: Money,
  debt_after: Money,
}

// It starts with the debt that the last one left, and pays just what its total has over that.
pub spec fn Statement.follows(self, last: Statement?) -> Bool {
  @debt_before == (last?.debt_after else 0)
    and @due == max(@total - @debt_before, 0)
    and @debt_after == max(@debt_before - @total, 0)
}

// Over all of a publisher's statements, what's been due is what they've earned, plus any debt that
// the last one shows.
pub proof fn payments_add_up(all: [Statement]) {
  require every i, statement in all { statement.follows(all.get(i - 1)) }
  claim all.sum(each => each.due) == all.sum(each => each.total) + (all.last()?.debt_after else 0)
}

// `sale_months` has each month of sales that the statement changed, as it left it.
pub data StatementView is Json { statement: format.Flat<Statement>, sale_months: List<Earned> }

pub fn latest(edit tx: Tx, books: Books) -> Statement? {
  tx.one<Statement>("select * from {access.statements(books)} order by month desc limit 1")
}

// Adds up all of a publisher's statements.
pub fn total(edit tx: Tx, books: Books) -> Money {
  row.required(tx.one<Money>("select coalesce(sum(total), 0) from {access.statements(books)}"))
}

fn find(edit tx: Tx, books: Books, month: YearMonth) -> Statement {
  error.found(tx.one<Statement>("select * from {access.statements(books)} where month = {month}"))
}

fn list_statements(books: Books, edit tx: Tx, paging: owned.Wanted<100>) -> Page<Statement> {
  tx.page<Statement>(access.statements(books), "month", paging.page())
}

pub fn show_statement(books: Books, edit tx: Tx, month: YearMonth) -> StatementView {
  StatementView {
    statement: format.Flat(find(edit tx, books, month)),
    sale_months: tx.all<Earned>(
      "select * from {access.standings(books)} where month = {month} order by sale_month"
    ),
  }
}

pub data NumberedEntry is Row { number: Int, sale_month: YearMonth, entry: Entry }
data EntryView is Json { number: Int, sale_month: YearMonth, entry: format.Flat<Entry> }

fn list_entries(
  books: Books,
  edit tx: Tx,
  month: YearMonth,
  paging: owned.Wanted<1000>,
) -> Page<EntryView> {
  _ = find(edit tx, books, month)
  page =
    tx.page<NumberedEntry>(access.entries(books).where("month = {month}"), "number", paging.page())
  items = page.items.map(each => {
    EntryView { number: each.number, sale_month: each.sale_month, entry: format.Flat(each.entry) }
  })

  Page { items, next: page.next }
}
