# Notes

README.md explains the terms that are used here, such as unit, volume and stand-in.

## Rules that must always hold
1. A publisher's statements add up to what a fresh calculation of the same months gives. However an
   order has been declined or moved, once they've closed another month, that's what they'd have
   earned had it been its present publisher's from the start, or nobody's if it's declined. So one
   who has lost an order gives back what it earned on their next statement.
2. A closed statement never changes. What has to be put right is on the next one.
3. We pay nothing for a unit until it has shipped and its return window has passed, and we get the
   commission back if the sale falls through.
4. An exchange stays with its order, whichever publisher has that, and never earns a second
   commission. Nor does it make a unit payable sooner than the one that really came back would have
   been. If an order's reports show that a unit was exchanged inside its window, it earns nothing
   until its replacement has shipped and that window has passed, in whatever order they arrived.
5. A return never raises a publisher's rate or commission.
6. Nothing counts twice, however often it's sent, and no order earns for two publishers.
7. A publisher sees only their own business, and can't change what they're paid.
8. A true exchange is never lost. In whatever order an order's true reports arrive, all are taken
   once those that were refused have been sent again.
9. A free replacement that the customer keeps leaves the publisher with the same commission in the
   end.
10. Only a decision moves an order between publishers, declines it or lifts a decline. No decision
    is ever changed or deleted.
11. A recovery's causes add up to its quantity and its volume, and never change what anyone is paid.
12. No publisher can hold up other callers by sending many requests.
13. No analyst but the first can act in another analyst's name. README.md says what that needs after
    an upgrade.

## Other rules

### Orders and reports
- The shop's ids are 1 to 100 bytes, with no slash. An order's goes in paths, so it's also refused
  if it has a control character, or could be read as `.` or `..`, as `..;` could. A report's id only
  has to be unique for its kind and its order.
- No time may be before 1970, or more than five minutes in the future.
- An order is refused if its publisher had no terms in its month. It can be sent with no publisher.
- A return window is in days of 24 hours, and a unit is payable from the moment that it ends.
  Returns and exchanges are still taken after that.

### Matching a report to units
- A report is refused whole if its units weren't there to ship, cancel or take back at its time,
  apart from the early shipments below. A return or an exchange is refused for too few units only if
  it can't be true along with the order's other reports.
- One that names no shipment takes the units last shipped before it. Where units tie, any report
  takes those that come first in the order.
- A stand-in is the last shipped unit that the earlier item could have meant. An item that names a
  shipment has the first call on the stand-ins from it, and the rest go to the items in order. Their
  replacements can ship or be canceled from the exchange's own time on. A stand-in may have shipped
  after the exchange, so its `payable_at` can move earlier, to the end of the replacement's window.
- The exchanges that a report can put in doubt are those that arrived before it, whatever their
  times. One that came after all of its line's windows keeps its first match, even if a later report
  shows that it was another unit. So the unit can be on an earlier month's statement than the real
  one would have been.
- An exchange and its replacement's shipment each need the other first, if the box also has a unit
  whose return was reported early with no shipment named. To keep rule 8, a shipment may have lines
  that don't exist yet, if a return or an exchange that named no shipment could have meant one of
  its other units. Those items ship when an exchange makes their line, and that exchange is refused
  if it's dated after the shipment, or makes too few. A mistyped line in such a shipment isn't
  refused, and ships nothing.

### What an exchanged unit earns
- It earns on the lower of the price first ordered and the price of the item that the customer now
  has, unless that's exactly 0.00. A free replacement that an older build saved as counting for
  nothing stays so.
- If it's exchanged after its window, it stays payable, unless its replacement is canceled or
  returned.
- If an exchange inside the window is reported after a statement has paid for the unit, that
  commission is recovered, unless the new window has passed too. It's released again when it has.
- One item may exchange a unit that's inside its window and one that's past it. If one replacement
  is then canceled, no report says which, so the rule for ties decides. The month in which the other
  is paid for can then depend on which shipment was reported first, but the amount is the same.

### Terms and statements
- Tiers start from 0, and no tier pays less than the one below. Terms can be set or replaced for any
  month after the publisher's last statement.
- A statement covers the windows that ended in its month or before. It counts every return,
  cancellation and exchange that's known when it's closed, even one that happened after its month.
- A month's commission is rounded once, with half a cent going up. So an entry can be a cent away
  from its own volume times its rate, and a recovery a cent away from its release.
- Closing a month of the year 0000 gets 400 `bad_month`, and a close that fails its audit gets 500
  `does_not_add_up`. Neither saves anything.
- A recovery has no `causes` if any of its units fits none, which takes a change to the database by
  hand.
- No close needs another publisher to have closed. The shop's reports and decisions wait for a
  running close, for up to a request's 30 s, and aren't refused because of it. A decision waits for
  either publisher's, and meanwhile may hold up the other's close and reports.

### Decisions
- An order with no publisher can be credited too.
- A decision that's sent again, by any analyst, gets 200 with the order as it is now. A different
  one under that id gets 409. A `publisher_id` of null counts as left out.
- A decision's `at` is when it was saved, and is always after that of the order's last decision.
- A decision that's undone before a publisher's next close makes no entry for them.
- A publisher who has lost an order to another is told `removed`, and never what became of it. A
  month whose orders are all declined or removed is left out of their balance's `sale_months`.

### Queries
- A publisher may query their own declined order. A query can be accepted only if the shop has
  reported the order, it isn't declined and no other publisher has it.
- A publisher may have 1,000 open queries, and one for each order. A note or an answer may have
  2,000 characters.
- A query's id is a random number of up to 15 digits, so that it doesn't count other publishers'
  queries. Queries are listed oldest first. Accounts' ids do come from one counter.
