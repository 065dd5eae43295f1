// Sets a publisher's statements beside a fresh calculation of the same months.
import json { Json }
import time { YearMonth }
import server/db { Tx }
import server/http
import server/verbs { Verbs }
import ./access { Books }
import ./earnings { Earned }
import ./rates { Money }
import ./statements

pub fn add_routes(edit router: http.Router<access.Identity>) {
  router.query("GET /publishers/:publisher/balance", show_balance)
}

data Balance {
  closed_through: YearMonth?,
  stated: Money,        // the total of the closed statements
  recalculated: Money,  // what the same months come to, on what's known now
  correction: Money,    // the difference, which the next statement will put right
  accrued: Money,       // what has become payable since those months
  debt: Money,
  sale_months: List<Earned>,  // as they stand today
}

Balance is Json { writes_null = true }

fn show_balance(books: Books, edit tx: Tx) -> Balance {
  last = statements.latest(edit tx, books)
  stated = statements.total(edit tx, books)
  recalculated: Money = match last {
    some(statement) =>
      earnings.total(earnings.calculate(edit tx, books, earnings.end_of(statement.month)))
    none => 0
  }

  today = earnings.calculate(edit tx, books, Clock.now())
  Balance {
    closed_through: last?.month,
    stated,
    recalculated,
    correction: recalculated - stated,
    accrued: earnings.total(today) - recalculated,
    debt: last?.debt_after else 0,
    sale_months: today,
  }
}
