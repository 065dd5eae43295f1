// Each publisher's tiers. Terms cover the orders placed from their month until the next terms.
import error
import json { Json }
import sql { Row }
import time { YearMonth }
import server/db { Page, Tx }
import server/http
import server/owned
import server/verbs { Verbs }
import ./access { Analyst, Books, EditableBooks, Shop }
import ./rates { Tiers }

pub fn add_routes(edit router: http.Router<access.Identity>) {
  router.query("GET /publishers/:publisher/terms", list_terms)
  router.change("PUT /publishers/:publisher/terms/:month", set_terms)
}

data NewTerms is Json { tiers: Tiers }
pub data Terms is Json { from_month: YearMonth, tiers: Tiers }
data TermsRow is Row { publisher_id: Int, from_month: YearMonth, tiers: json.AsText<Tiers> }

fn TermsRow.terms(self) -> Terms { Terms { from_month: @from_month, tiers: @tiers.value } }

fn list_terms(books: Books, edit tx: Tx, paging: owned.Wanted<100>) -> Page<Terms> {
  page = tx.page<TermsRow>(access.terms(books), "from_month", paging.page())
  Page { items: page.items.map(row => row.terms()), next: page.next }
}

fn set_terms(editable: EditableBooks, edit tx: Tx, month: YearMonth, new: NewTerms) -> Terms {
  closed = access.statements(editable.books)
  if tx.one<YearMonth>("select month from {closed} where month >= {month} limit 1") is not none {
    fail error.conflict("That month is closed.", code: "month_closed")
  }

  tx.execute("""
    insert into {access.editable_terms(editable)} (publisher_id, from_month, tiers)
    values ({editable.books.publisher}, {month}, {json.AsText(new.tiers)})
    on conflict (publisher_id, from_month) do update set tiers = excluded.tiers
    """)

  Terms { from_month: month, tiers: new.tiers }
}

// An order can only be credited to a publisher who had terms in the month that it was placed.
// Terms are never removed, so this stays true with no lock.
pub fn check_agreed(edit tx: Tx, shop: Shop, publisher: Int, month: YearMonth) {
  if not (access.first_month(edit tx, shop, publisher) is some(first) and first <= month) {
    fail no_terms()
  }
}

pub fn check_covered(all_terms: [Terms], month: YearMonth) {
  claim succeeds == any each in all_terms { each.from_month <= month }

  if not all_terms.any(each => each.from_month <= month) { fail no_terms() }
}

fn no_terms() -> error.Error {
  error.conflict("That publisher has no terms for that month.", code: "no_terms")
}

pub fn history(edit tx: Tx, books: Books) -> List<Terms> {
  tx.all<TermsRow>("select * from {access.terms(books)}").map(row => row.terms())
}

// It's empty if there's no such publisher.
pub fn history_of(edit tx: Tx, analyst: Analyst, publisher: Int) -> List<Terms> {
  tx.all<TermsRow>("select * from {access.all_terms(analyst)} where publisher_id = {publisher}")
    .map(row => row.terms())
}

// Returns each publisher's history, by their id.
pub fn histories(edit tx: Tx, analyst: Analyst) -> Map<Int, List<Terms>> {
  var found = Map<Int, List<Terms>>()
  for row in tx.all<TermsRow>("select * from {access.all_terms(analyst)}") {
    found.get_or_insert(row.publisher_id, []).push(row.terms())
  }

  found
}

// `history` may be in any order.
pub fn tiers_in(history: [Terms], sale_month: YearMonth) -> Tiers {
  // They're the tiers of the last terms to have begun by that month.
  claim any chosen in history {
    chosen.tiers == result and chosen.from_month <= sale_month and every other in history {
      other.from_month <= chosen.from_month or other.from_month > sale_month
    }
  }

  begun = history.filter(each => each.from_month <= sale_month)
  latest = begun.max_by(each => each.from_month) else panic("a referred order's month has terms")
  latest.tiers
}

// Whatever terms are set or replaced for later months, an earlier month earns what it did.
pub proof fn later_terms_change_nothing(before: [Terms], after: [Terms], sale_month: YearMonth) {
  require any each in before { each.from_month <= sale_month }
  require every a in before {
    every b in before { a.from_month != b.from_month or a.tiers == b.tiers }
  }

  require every each in before { each.from_month > sale_month or after.has(each) }
  require every each in after { each.from_month > sale_month or before.has(each) }
  claim tiers_in(before, sale_month) == tiers_in(after, sale_month)
}

test "terms apply from their own month, whatever order they're listed in" {
  listed: List<(time.Year, time.Month, rates.Rate)> = [
    (2027, 1, 0.03),
    (2026, 10, 0.01),
    (2026, 12, 0.02),
  ]
  history = listed.map(((year, month, rate)) => {
    Terms { from_month: YearMonth { year, month }, tiers: [rates.Tier { from: 0, rate }] }
  })

  months = YearMonth { year: 2026, month: 10 }.through(YearMonth { year: 2027, month: 2 })
  expect months.map(month => tiers_in(history, month)[0].rate) == [0.01, 0.01, 0.02, 0.03, 0.03]
}
