// A wrong statement could never be taken back, so each is compared with a second calculation before
// it's committed. That one is in SQL, and is meant to repeat the rules. If it called the code that
// draws up a statement, a slip there would pass.
import error
import sql { Row }
import time { YearMonth }
import server/db { Tx }
import ./access { Books }
import ./earnings
import ./rates { Money }
import ./terms

// One month of sales, as it's calculated afresh and as the saved rows have it.
data Comparison is Row {
  sale_month: YearMonth,
  volume: Money,
  commission: Money?,  // none if the month has no terms
  misstated_units: Int,
  entered: Money,
  standing_volume: Money,
  standing_commission: Money,
}

fn Comparison.agrees(self) -> Bool {
  @commission == some(@entered)
    and @commission == some(@standing_commission)
    and @volume == @standing_volume
    and @misstated_units == 0
}

// Fails unless the publisher's saved statements, the last of which is for `closed`, are right about
// every month of sales.
pub fn check(edit tx: Tx, books: Books, closed: YearMonth) {
  claim never uses earnings.payable_value
  claim never uses earnings.end_of
  claim never uses terms.tiers_in
  claim never uses rates.rate_for
  claim never uses rates.share

  months = tx.all<Comparison>("""
    with counted as (
      select month as sale_month, stated,
        case when not declined and payable_at < (
          select (({closed}::text || '-01')::date + interval '1 month') at time zone 'UTC')
        then value else 0 end as value
      from {access.referred_sales(books)}),
    sold as (
      select sale_month, sum(value) as volume, count(*) filter (where stated <> value) as misstated
      from counted group by sale_month),
    lost as (
      select month as sale_month, count(*) as units from {access.lost_units(books)} group by month),
    entered as (
      select sale_month, sum(amount) as amount from {access.entries(books)} group by sale_month),
    standings as (
      select distinct on (sale_month) sale_month, volume, commission
      from {access.standings(books)} order by sale_month, month desc)
    select sale_month,
      coalesce(sold.volume, 0) as volume,
      case when sold.volume is null then 0 else (
        select round(sold.volume * max((tier ->> 'rate')::numeric), 2)
        from jsonb_array_elements((
          select tiers from {access.terms(books)} where from_month <= sold.sale_month
          order by from_month desc limit 1)) as tier
        where (tier ->> 'from')::numeric <= sold.volume) end as commission,
      coalesce(sold.misstated, 0) + coalesce(lost.units, 0) as misstated_units,
      coalesce(entered.amount, 0) as entered,
      coalesce(standings.volume, 0) as standing_volume,
      coalesce(standings.commission, 0) as standing_commission
    from sold full join lost using (sale_month)
      full join entered using (sale_month) full join standings using (sale_month)
    """)

  if months.first_where(month => not month.agrees()) is some(wrong) {
    YearMonth { year, month } = wrong.sale_month
    fail error.new(
      500,
      "Publisher {books.publisher}'s statements don't add up for month {month} of {year}.",
      code: "does_not_add_up",
    )
  }
}
