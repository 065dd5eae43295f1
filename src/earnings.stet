// The fresh calculation of what a publisher has earned. It reads only units and terms, and nothing
// that a statement has said.
import json { Json }
import sql { Row }
import time { YearMonth }
import server/db { Tx }
import ./access { Books }
import ./rates { Money, Rate, Volume }
import ./terms

pub type OfUnit {}

// What a unit adds to its month's volume, if only the windows that ended before `cutoff` count.
// Returns and exchanges count as soon as they're known, even if they happened after the cutoff.
pub fn payable_value(cutoff: Moment) -> sql.Fragment<OfUnit> {
  "case when payable_at < {cutoff} then value else 0 end"
}

pub fn end_of(month: YearMonth) -> Moment { month.last_day().start_of_day() + 24h }

// What the orders that were placed in one month have earned.
pub data Earned is Json, Row {
  sale_month: YearMonth,
  volume: Volume,
  rate: Rate,
  commission: Money,
}

data MonthVolume is Row { month: YearMonth, volume: Volume }

pub fn calculate(edit tx: Tx, books: Books, cutoff: Moment) -> List<Earned> {
  history = terms.history(edit tx, books)
  months = tx.all<MonthVolume>("""
    select month, sum({payable_value(cutoff)}) as volume from {access.earning_sales(books)}
    where placed_at < {cutoff} group by month order by month
    """)

  months.map(each => {
    tiers = terms.tiers_in(history, each.month)
    Earned {
      sale_month: each.month,
      volume: each.volume,
      rate: rates.rate_for(tiers, each.volume),
      commission: rates.commission(tiers, each.volume),
    }
  })
}

pub fn total(months: [Earned]) -> Money { months.sum(earned => earned.commission) }
