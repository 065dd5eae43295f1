# Notes

## Rules that must always hold
1. A publisher's statements add up to what a fresh calculation of the same months gives. However an
   order has been declined or moved, once they've closed another month, that's what they'd have
   earned had it been its present publisher's from the start, or nobody's if it's declined.
2. A closed statement never changes. What has to be put right is on the next one.
3. We pay nothing for a unit until it has shipped and its return window has passed, and we get the
   commission back if the sale falls through.
4. An exchange stays with its order, whichever publisher has that, and never earns a second
   commission or makes a unit payable sooner.
5. A return never raises a publisher's rate or commission.
6. Nothing counts twice, however often it's sent, and no order earns for two publishers. One who has
   lost an order gives back what it earned on their next statement.
7. A publisher sees only their own business, and can't change what they're paid.
8. A true exchange is never lost. In whatever order an order's true reports arrive, all are taken
   once those that were refused have been sent again.
9. A free replacement that the customer keeps leaves the publisher with the same commission in the
   end.
10. Only a decision moves an order between publishers, declines it or lifts a decline. No decision
    is ever changed or deleted.
11. A recovery's causes add up to its quantity and its volume, and never change what anyone is paid.
12. If an order's reports show that a unit was exchanged inside its window, it earns nothing until
    its replacement has shipped and that window has passed, in whatever order they arrived.
13. No publisher can hold up other callers by sending many requests.
14. No analyst but the first can act in another analyst's name.

## Other rules
- A sale counts in the month in which its order was placed, in UTC, however late it ships.
- A month's volume is the value of its units that are payable and haven't come back. So a rate can
  rise as more windows pass, and an order that never ships can't lift it. The tier that's reached
  applies to the whole month, and not just to the part above its threshold.
- A return window starts at shipment, since deliveries aren't reported.
- An exchanged unit earns on the lower of the price first ordered and the price of the item that the
  customer now has, unless that's 0.00.
- Between a late return and the next close, the difference is shown as a correction.
- If recoveries exceed a statement's earnings, nothing is due, and the debt is set against later
  statements. The publisher isn't billed.
- An exchange that came after all of its line's windows keeps its first match, even if a later report
  shows that it was another unit. So the unit can be on an earlier month's statement than the real
  one would have been.
- There's one currency. A line's `price` is for one unit, and is what commission is paid on, so the
  shop takes off discounts and tax first.
- The return window is the order's `return_days`, or 30, in days of 24 hours. A unit is payable from
  the moment that it ends. Returns and exchanges are still taken after that.
- A statement covers the windows that ended in its month or before. It counts every return,
  cancellation and exchange that's known when it's closed, even one that happened after its month.
- A month can be closed once it has ended, and months close in order. A publisher's first statement
  may be for any month that they had terms in, and covers all before it. Nothing closes by itself.
- Closing a month of the year 0000 gets 400 with the code `bad_month`, and saves nothing.
- A close that fails its audit gets 500 with the code `does_not_add_up`, and saves nothing.
- A month's commission is rounded once, with half a cent going up. So an entry can be a cent away
  from its own volume times its rate, and a recovery a cent away from its release.
- A recovery's causes are those that fit when its statement was closed, whatever happens later. A
  publisher who has lost an order to another is told `removed`, and never what became of it.
- A recovery has no `causes` if it was closed by a build that didn't save them, or if any of its
  units fits none, which takes a change to the database by hand.
- Tiers start from 0, and no tier pays less than the one below. Terms can be set or replaced for any
  month after the publisher's last statement.
- An order is refused if its publisher had no terms in its month. It can be sent with no publisher.
- A return or an exchange that names no shipment takes the units last shipped before it. Where units
  tie, any report takes those that come first in the order.
- A return or an exchange is refused for too few units only if it can't be true along with the
  order's other reports. If it needs a unit that an item with no shipment was matched to, it takes
  the last shipped that that item could have meant instead. README.md says which earlier exchanges
  then have to wait. "Earlier" is by arrival, whatever their times.
- When an exchange is matched that way, an item that names a shipment has the first call on the
  units taken from it, and the rest go to the items in order. Its replacements can ship or be
  canceled from the exchange's own time on.
- A unit that's exchanged inside its window gets a new window when its replacement ships. One that's
  exchanged later stays payable, unless its replacement is canceled or returned.
- A replacement at exactly 0.00 leaves the unit counting for what it did just before that exchange.
  One that was saved before this rule left its unit counting for nothing, and that stands.
- If an exchange inside the window is reported after a statement has paid for the unit, that
  commission is recovered, unless the new window has passed too. It's released again when it has.
- A report is refused whole if its units weren't there to ship, cancel or take back at its time,
  apart from the early shipments described below. So a report that arrives ahead of one that
  it depends on may have to be sent again, once that one is taken. No time may be more than five
  minutes in the future.
- The shop's ids are 1 to 100 bytes, with no slash. An order's goes in paths, so it's also refused
  if it has a control character, or could be read as `.` or `..`, as `..;` could.
- An order or a report that's sent again gets 200 and changes nothing. A different one under the
  same id gets 409. A report's id only has to be unique for its kind and its order.
- A declined order keeps its publisher, but earns nothing and adds nothing to their volume. A month
  whose orders are all declined or removed is left out of their balance's `sale_months`.
- A moved order earns on its new publisher's terms, in the month that it was placed. An order with
  no publisher can be credited too. A decision that's undone before a publisher's next close makes
  no entry for them.
- A decision that's sent again, by any analyst, gets 200 with the order as it is now. A different
  one under that id gets 409. A `publisher_id` of null counts as left out.
- A decision's `at` is when it was saved, and is always after that of the order's last decision.
- A publisher may query their own declined order. A query can be accepted only if the shop has
  reported the order, it isn't declined and no other publisher has it. A publisher may have 1,000
  open queries, and one for each order.
- A query's id is a random number of up to 15 digits, so that it doesn't count other publishers'
  queries. Queries are listed oldest first. Accounts' ids do come from one counter.
- `true_cost` supposes that all that's pending will be kept. `commission_as_ordered` is what the
  same orders would have cost if nothing had fallen through.

The owner has settled these:
- The shop's reports wait for a close, for up to a request's 30 s, and aren't refused because of it.
  Enough of them hold up everyone else until the close ends.
- A replacement that's sent as a new order is a new sale, since only the shop can tell them apart.
- A mistaken report can't be withdrawn.
- The choice on early shipments stands. An exchange and its replacement's shipment each need the
  other first if the box also has a unit whose return was reported early, with no shipment named. To
  keep rule 8, a shipment may have lines that don't exist yet, if a return or an exchange that named
  no shipment could have meant one of its other units. Those items ship when an exchange makes their
  line. That exchange is refused if it's dated after the shipment, or makes too few. The price is
  that a mistyped line in such a shipment isn't refused, and ships nothing.
- The choice on "payable sooner" stands. In rule 4, it means sooner than the unit that really came
  back would have been. A unit that stands in for it may have shipped after the exchange, and then
  its `payable_at` can move earlier, to the end of the replacement's window.
- "Neither waits for the other" is about the order of closes: no close needs the other publisher to
  have closed. A decision waits for a running close of either publisher, as the shop's reports do.
  Until it's saved, or its 30 s are up, it may hold up the other's close and reports.
- The other choices on decisions stand, as they're given above. Among them, an order with no
  publisher can be credited, a repeat from another analyst gets 200, and a month that has lost all
  of its orders is left out of `sale_months`.
- A closed month's terms stay fixed, even if they were mistyped, since publishers rely on them.
- Older copies have to be stopped before an upgrade.
- A close keeps its limit on memory, which README.md gives.
