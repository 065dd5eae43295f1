# Reviews

## 2027-01-08, independent review
Read the spec, the code and the claims, and then ran the built server on Postgres. Tried odd ids,
prices, times, months and page cursors; repeats; a kill during a close, and a restart; two copies on
one database; reports of 1,000 items on a line of 10,000 units; 12,000 small orders; closes of up to
5,000,000 lines (183 s), with other callers meanwhile; and each gap that README.md and NOTES.md name.
No statement failed to add up, and no publisher saw another's business.

### Bugs found, worst first
All four have been fixed.

1. **A true return is refused, and the publisher keeps the commission.** Two units at 100.00 ship in
   s1 and s2. One comes back with no shipment named, and then the other, naming s2. Both are back,
   so nothing is owed. The second got 409, and the statement paid 5.00. So did one report with both
   items. It also happened with no names: s1 ships on Jan 6, and then a return of Jan 25, a shipment
   of Jan 20 and a return of Jan 10 arrive in that order. The last is refused however it's sent.
2. **A publisher can stop the service for everyone while their month closes.** During an 18 s close,
   its publisher sent 20 queries. Another publisher's balance and a new order should have taken
   milliseconds, and each took 15.5 s.
3. **An order is taken that can never ship, be canceled or be read.** `POST /orders` with the id
   `"1001\n"` got 201, and then every route with that id in its path got 400. It never earns, and
   stays in the analysts' pending commission. It should be refused, as an id with a slash is. So
   should one with a tab, `..;` or `..\x`.
4. **Replacing the admin's token doesn't end it.** `POST /accounts/1/token` got 201, and README.md
   says that a new token ends the last, but ADMIN_TOKEN still worked. So did the new one, which
   changing ADMIN_TOKEN doesn't end.

### For the owner to decide
The owner has since decided all five, and NOTES.md has the rules.

- **An exchange can be refused as in bug 1,** if an earlier report with no shipment took its unit.
  Which unit is exchanged decides when commission is paid, so accepting it needs a rule.
- **The shop's reports can hold up everyone during a large close.** Twenty returns for that
  publisher made another's order wait until the close ended. They could get 503 instead, but the
  shop would then have to send them again.
- **A replacement that's sent as a new order earns a second commission.** One sale paid 10.00, and
  not 5.00. Only the shop can tell the two apart.
- **A free replacement takes back the whole commission.** One at 0.00 recovered all 5.00, though the
  customer wasn't refunded. The shop has to give a replacement its usual price.
- **Nothing that the shop reports can be withdrawn,** such as a return that was sent by mistake, or
  an order that names the wrong publisher.

### Gaps that need nothing
- The audit trusts each unit's window. One that was changed by hand in the database was paid for
  without shipping. No route can do that.
- A query about an order that exists took as long as one about an order that doesn't, over 400 each.
- Closing the month 0000-01 gets 500, and saves nothing. (It now gets 400.)

### What the claims permit
- `settle` could put an amount on the wrong line, as long as the month's total and the signs hold.
- `moved` could refuse every report, or take the right total in the wrong shares from its lines.
- Nothing proves that a close asks `check_can_close`, or that `settle` is given the right lines.

## 2027-01-08, second review, after decisions and causes
Read the spec, the code and the claims, and then ran the server on Postgres. Tried:
- 4,000 true stories of an order, reported in a random order between closes and decisions. Every
  report was taken in the end, and every statement and every recovery's causes added up.
- 3,000 decisions, returns and closes from 12 callers at once; repeats; a kill while 100,000 lines
  were being recovered, and a restart.
- A publisher, the shop and a stranger on others' routes; odd ids, reasons, times and page cursors.
- Declining and moving 15,000 small orders and ones of 10,000 units, 2,900 reports on one order, and
  closes of 1,600,000 lines.

### Bugs found
None.

### For the owner to decide
Each of these was seen, at 10% with a window of 30 days. The owner has since decided all three, and
README.md has the rules.

1. **A shipment that's reported late can get an exchanged unit paid for too soon.** Two units at
   100.00 ship in s1 on Jan 6 and s2 on Feb 10. One is exchanged on Feb 15, with no shipment named.
   The other is returned on Feb 20, naming s1, so it was s2's that was exchanged, inside its window.
   - Reported in that order, nothing is paid until the replacement has shipped and its window passed.
   - If the exchange arrives before s2, February pays 10.00, though all four reports were in before
     the close. It's still paid in April, with the replacement never shipped.

   NOTES.md allows it ("An exchange that was matched earlier keeps its window"), as did the ticket
   on exchanges. But its rule 4 forbids it, now that "sooner" means sooner than the unit that really
   came back. Which should give way?
2. **The cost report leaves out commission that was paid and never comes back.** A publisher's only
   order has 50.00 due in February, and is then declined. March shows a debt of 50.00, which isn't
   billed, and their `true_cost` is 0.00. If it's moved instead, the new publisher has 50.00 due as
   well. One who's dropped for fraud may never earn again, and analysts can only find such debts one
   publisher at a time. Should the report show them?
3. **A month can be too large to close, and then no later one can be.** 1,600,000 lines with ids of
   100 bytes were released in 86 s, and each then lost a unit to each of four causes. The next close
   got 500 after 30 s, at its limit of 2 GiB, and the one after got 409 `earlier_month_open`. Nothing
   was saved. README.md gives what a close costs, but not this limit. Could a publisher come near it?

### What the claims permit
- `Loss.of` could put all of a line's units under one cause, as long as the totals hold.
- `settle` could give a release the wrong order, line or quantity. The audit wouldn't notice that,
  or a wrong cause, since it compares only each month's totals.
- `exchange_is_never_sooner` supposes that the right unit was matched, or that it's a stand-in. So
  it leaves out the first case above.

## 2027-01-08, third review, where the second didn't look
Read the spec, the code and the claims, and then ran the server on Postgres. Tried:
- 54,000 random reports on 1,500 orders, most of which couldn't be true. Each was taken just if a
  separate matching of units found that it could be, and none got 500.
- 1,468 order ids made of escapes, quotes and odd Unicode, through paths, cursors and a close. Times
  with offsets or nanoseconds at a month's end, a whole story in one instant, and odd prices.
- 10,000 publishers and 1,000,000 orders over three years, with the orders loaded by SQL. The cost
  report took 3 s, and closing 9,960 small publishers, eight at a time, took 40 s.
- Declining and restoring orders of 10,000 units while Postgres's statistics were stale.
- An upgrade from the build before decisions, with closed statements. The database's connections
  cut during a close, and a caller who hangs up during one and then sends it again.
- A publisher who floods the service with reads.

### Bugs found
None.

### For the owner to decide
Each of these was seen. The owner has since decided all four, and README.md has the rules.

1. **A large publisher can slow the service for everyone, just by reading their balance.** One with
   500,000 orders of two units reads it in 2 s. While they kept 20 such requests going, another
   publisher's balance and the shop's new orders took about 5 s each, and up to 10 s, where they
   usually take under 10 ms. That's on four cores, shared with Postgres. It's the harm of the first
   review's bug 2, but needs no close, and lasts as long as they like. It isn't counted as a bug,
   since it's plain overload, and nobody else's request failed, even with 100 going. Should one
   account be limited to a few requests at once? (For a quick trial, 100 shipped orders of 10,000
   units and one close give waits of 1 to 3 s.)
2. **An old copy that's left running in an upgrade pays for a declined order.** The build before
   decisions (1bded2f) keeps serving once this one has migrated its database. An order of 500.00 at
   10% was declined through the new copy, and the old one then closed February at 50.00, not 0.00.
   In the new copy, March got 500 `does_not_add_up`, so no later month could close. Crediting the
   order and declining it again let March close, at -50.00. Is such a build still running anywhere?
   README.md doesn't say to stop it first.
3. **A mistyped rate is fixed for good before any statement shows it.** Terms from January have 0.5
   for 0.05, and an order of 500.00 ships on Jan 6 with a window of 30 days. January closes at 0.00,
   and correcting its terms then gets 409 `month_closed`. February pays 250.00, not 25.00, even with
   the right terms from February on. NOTES.md has that rule. Should there be a way to put it right?
4. **One analyst can make a decision in another's name.** Any analyst can get another's new token
   from `POST /accounts/:id/token`, unless it's the first analyst's. A decline that's sent with it
   has the other's `analyst_id` for good. The other's old token stops working, so they may notice.
   Should only the first analyst hand out analysts' tokens?

### Gaps that need nothing
- Two units are exchanged in one item, one inside its window and one past it, and then one of the
  replacements is canceled. Whether the other is paid for in February or March depends on which of
  the first two shipments was reported first. The amount is the same, no report says which was
  canceled, and NOTES.md has the rule for ties.
- Two items of an exchange can't share a replacement line. That gets 409 `line_id_taken`, whose
  message says to give each its own.
