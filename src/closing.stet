// Closes a publisher's month. Each unit records the value that statements have counted for it, and
// a new statement has an entry wherever that differs from its payable value. It also recovers all
// that was counted for the units that they've lost (src/handover.stet).
import error
import json { Json }
import sql { Row }
import time { YearMonth }
import server/db { Tx }
import server/http { Created }
import server/verbs { Verbs }
import ./access { Books, EditableBooks }
import ./audit
import ./causes { Cause }
import ./earnings { Earned, payable_value }
import ./rates { Money }
import ./settlement { Kind, LineChange, Loss, LostPart, Settlement, Standing }
import ./statements { NumberedEntry, Statement, StatementView }
import ./terms { Terms }

pub fn add_routes(edit router: http.Router<access.Identity>) {
  // A large publisher's month has hundreds of thousands of entries, which are saved together.
  options = http.Options { time_limit: 10m, cpu: 10s, memory: 2 << 30 }
  router.with(options, group => group.change("POST /publishers/:publisher/statements", close))
}

data Closing is Json { month: YearMonth }

fn close(editable: EditableBooks, edit tx: Tx, closing: Closing) -> Created<StatementView> {
  // What's saved carries on from the statement that was found to be the last.
  claim before save(_, _, saved, _) {
    last statements.latest(_, _) returned found and saved.follows(found)
  }

  // It's only committed if it then passes the audit.
  claim if succeeds {
    after save(_, _, saved, _) returned _ {
      any audit.check(_, audited, month) returned _ {
        audited.publisher == editable.books.publisher and month == saved.month
      }
    }
  }

  (books, month, now) = (editable.books, closing.month, Clock.now())
  history = terms.history(edit tx, books)
  last = statements.latest(edit tx, books)
  check_can_close(month, history, last?.month, now)

  draft = draw_up(edit tx, books, history, cutoff: earnings.end_of(month))
  save(edit tx, editable, draft.statement(month, now, last), draft)
  audit.check(edit tx, books, month)
  Created(statements.show_statement(books, edit tx, month))
}

// A publisher's first statement may be for any month, and covers those before it.
fn check_can_close(month: YearMonth, history: [Terms], last_closed: YearMonth?, now: Moment) {
  // A month can be closed just if it's after the year 0000, it's over, it's the next one, and the
  // publisher had terms in it.
  claim succeeds
    == (month.year > 0
      and now >= earnings.end_of(month)
      and (if last_closed is some(last) {
        12 * month.year + month.month == 12 * last.year + last.month + 1
      })
      and any each in history { each.from_month <= month })

  // Postgres's dates have no year 0.
  if month.year == 0 {
    fail error.bad_request("No month of the year 0000 can be closed.", code: "bad_month")
  }

  if now < earnings.end_of(month) {
    fail error.conflict("That month hasn't ended.", code: "month_not_over")
  }

  if last_closed is some(last) {
    if month <= last {
      fail error.conflict("That month is closed.", code: "month_closed")
    }

    if last.months_until(month) > 1 {
      fail error.conflict("An earlier month has to be closed first.", code: "earlier_month_open")
    }
  }

  terms.check_covered(history, month)
}

// ## Drawing it up

// It covers the windows that ended before `cutoff`.
data Draft { cutoff: Moment, entries: List<NumberedEntry> = [], sale_months: List<Earned> = [] }

fn draw_up(edit tx: Tx, books: Books, history: [Terms], cutoff: Moment) -> Draft {
  var draft = Draft { cutoff }
  for sale_month, changes in find_changes(edit tx, books, cutoff) {
    tiers = terms.tiers_in(history, sale_month)
    stated = standing_of(edit tx, books, sale_month)
    draft.add(sale_month, settlement.settle(tiers, stated, changes.lost, changes.gained))
  }

  draft
}

fn Draft.add(edit self, sale_month: YearMonth, settled: Settlement) {
  Standing { volume, rate } = settled.standing
  @sale_months.push(Earned { sale_month, volume, rate, commission: settled.standing.commission() })
  for entry in settled.entries {
    @entries.push(NumberedEntry { number: @entries.size + 1, sale_month, entry })
  }
}

// What the lines of one month of sales have lost and gained since the last statement.
data Changes { lost: List<Loss> = [], gained: List<LineChange> = [] }

// What a line has gained, or what it has lost for one cause.
data Difference is Row { month: YearMonth, is_gain: Bool, cause: Cause?, change: LineChange }

fn find_changes(edit tx: Tx, books: Books, cutoff: Moment) -> Map<YearMonth, Changes> {
  // The `order by` sets the order of the entries, and brings together the causes of a line's loss.
  differences = tx.all<Difference>("""
    select month, gain > 0 as is_gain, order_id, ordered_line as line, cause,
      count(*) as quantity, abs(sum(gain)) as volume
    from (
      select month, order_id, ordered_line, {payable_value(cutoff)} - stated as gain,
        case when {payable_value(cutoff)} < stated then {causes.of_unit(cutoff)} end as cause
      from {access.earning_sales(books)}
      union all
      select lost_unit.month, order_id, ordered_line, -stated, {causes.of_lost_unit()}
      from {access.lost_units(books)}
        left join {access.referred_orders(books)} on orders.id = lost_unit.order_id) as compared
    where gain <> 0
    group by month, is_gain, order_id, ordered_line, cause
    order by month, is_gain, order_id, ordered_line
    """)

  var by_month = Map<YearMonth, Changes>()
  by_line =
    differences.chunks_by(each => (each.is_gain, each.change.order_id[..], each.change.line[..]))
  for of_line in by_line {
    first = of_line[0]
    edit changes = by_month.get_or_insert(first.month, Changes {})

    // A gain has no causes, so it's a single row.
    if first.is_gain {
      changes.gained.push(first.change)
    } else {
      changes.lost.push(loss_of(of_line))
    }
  }

  by_month
}

fn loss_of(of_line: [Difference]) -> Loss {
  parts = of_line.map(each => {
    LostPart { cause: each.cause, quantity: each.change.quantity, volume: each.change.volume }
  })

  Loss.of(of_line[0].change.order_id, of_line[0].change.line, parts)
}

fn standing_of(edit tx: Tx, books: Books, sale_month: YearMonth) -> Standing {
  latest = tx.one<Standing>("""
    select volume, rate from {access.standings(books)} where sale_month = {sale_month}
    order by month desc limit 1
    """)

  latest else Standing {}
}

fn Draft.sum_of(self, kind: Kind) -> Money {
  @entries.sum(each => if each.entry.kind == kind { each.entry.amount } else { 0 })
}

// `last` is the publisher's statement before this one.
fn Draft.statement(self, month: YearMonth, now: Moment, last: Statement?) -> Statement {
  claim result.month == month and result.follows(last)
  claim result.total == @entries.sum(each => each.entry.amount)
  claim result.total == result.released + result.recovered + result.rate_changes

  debt_before = last?.debt_after else 0
  total = @entries.sum(each => each.entry.amount)
  payout = settlement.pay_out(debt_before, total)
  Statement {
    month,
    closed_at: now,
    released: @sum_of(:release),
    recovered: @sum_of(:recovery),
    rate_changes: @sum_of(:rate_change),
    total,
    debt_before,
    due: payout.due,
    debt_after: payout.debt,
  }
}

// ## Saving it

data StatementRow is Row {
  publisher_id: Int,
  statement: Statement,
  entry_count: Int,
  standing_count: Int,
}

data StandingRow is Row { publisher_id: Int, month: YearMonth, earned: Earned }
data EntryRow is Row { publisher_id: Int, month: YearMonth, entry: NumberedEntry }

fn save(edit tx: Tx, editable: EditableBooks, statement: Statement, draft: Draft) {
  (publisher_id, month) = (editable.books.publisher, statement.month)
  tx.insert(access.new_statements(editable), StatementRow {
    publisher_id,
    statement,
    entry_count: draft.entries.size,
    standing_count: draft.sale_months.size,
  })

  standings = draft.sale_months.map(earned => StandingRow { publisher_id, month, earned })
  _ = tx.insert_all(access.new_standings(editable), standings)
  entries = draft.entries.map(entry => EntryRow { publisher_id, month, entry })
  _ = tx.insert_all(access.new_entries(editable), entries)

  // The next statement starts from what this one has counted.
  payable = payable_value(draft.cutoff)
  tx.execute(
    "update {access.editable_units(editable)} set stated = {payable} where stated <> {payable}"
  )
  tx.execute("delete from {access.editable_lost_units(editable)}")
}
