# Reviews

## 2027-01-08, independent review
Read the spec, the code and the claims, and then ran the built server on Postgres. Tried odd ids,
prices, times, months and page cursors; repeats; a kill during a close, and a restart; two copies on
one database; reports of 1,000 items on a line of 10,000 units; 12,000 small orders; closes of up to
5,000,000 lines (183 s), with other callers meanwhile; and each gap that README.md and NOTES.md name.
No statement failed to add up, and no publisher saw another's business.

### Bugs found, worst first
All four have been fixed.

1. **A true return is refused, and the publisher keeps the commission.** Two units at 100.00 ship in
   s1 and s2. One comes back with no shipment named, and then the other, naming s2. Both are back,
   so nothing is owed. The second got 409, and the statement paid 5.00. So did one report with both
   items. It also happened with no names: s1 ships on Jan 6, and then a return of Jan 25, a shipment
   of Jan 20 and a return of Jan 10 arrive in that order. The last is refused however it's sent.
2. **A publisher can stop the service for everyone while their month closes.** During an 18 s close,
   its publisher sent 20 queries. Another publisher's balance and a new order should have taken
   milliseconds, and each took 15.5 s.
3. **An order is taken that can never ship, be canceled or be read.** `POST /orders` with the id
   `"1001\n"` got 201, and then every route with that id in its path got 400. It never earns, and
   stays in the analysts' pending commission. It should be refused, as an id with a slash is. So
   should one with a tab, `..;` or `..\x`.
4. **Replacing the admin's token doesn't end it.** `POST /accounts/1/token` got 201, and README.md
   says that a new token ends the last, but ADMIN_TOKEN still worked. So did the new one, which
   changing ADMIN_TOKEN doesn't end.

### For the owner to decide
The owner has since decided all five, and NOTES.md has the rules.

- **An exchange can be refused as in bug 1,** if an earlier report with no shipment took its unit.
  Which unit is exchanged decides when commission is paid, so accepting it needs a rule.
- **The shop's reports can hold up everyone during a large close.** Twenty returns for that
  publisher made another's order wait until the close ended. They could get 503 instead, but the
  shop would then have to send them again.
- **A replacement that's sent as a new order earns a second commission.** One sale paid 10.00, and
  not 5.00. Only the shop can tell the two apart.
- **A free replacement takes back the whole commission.** One at 0.00 recovered all 5.00, though the
  customer wasn't refunded. The shop has to give a replacement its usual price.
- **Nothing that the shop reports can be withdrawn,** such as a return that was sent by mistake, or
  an order that names the wrong publisher.

### Gaps that need nothing
- The audit trusts each unit's window. One that was changed by hand in the database was paid for
  without shipping. No route can do that.
- A query about an order that exists took as long as one about an order that doesn't, over 400 each.
- Closing the month 0000-01 gets 500, and saves nothing. (It now gets 400.)

### What the claims permit
- `settle` could put an amount on the wrong line, as long as the month's total and the signs hold.
- `moved` could refuse every report, or take the right total in the wrong shares from its lines.
- Nothing proves that a close asks `check_can_close`, or that `settle` is given the right lines.

## 2027-01-08, second review, after decisions and causes
Read the spec, the code and the claims, and then ran the server on Postgres. Tried:
- 4,000 true stories of an order, reported in a random order between closes and decisions. Every
  report was taken in the end, and every statement and every recovery's causes added up.
- 3,000 decisions, returns and closes from 12 callers at once; repeats; a kill while 100,000 lines
  were being recovered, and a restart.
- A publisher, the shop and a stranger on others' routes; odd ids, reasons, times and page cursors.
- Declining and moving 15,000 small orders and ones of 10,000 units, 2,900 reports on one order, and
  closes of 1,600,000 lines.

### Bugs found
None.

### For the owner to decide
Each of these was seen, at 10% with a window of 30 days.

1. **A shipment that's reported late can get an exchanged unit paid for too soon.** Two units at
   100.00 ship in s1 on Jan 6 and s2 on Feb 10. One is exchanged on Feb 15, with no shipment named.
   The other is returned on Feb 20, naming s1, so it was s2's that was exchanged, inside its window.
   - Reported in that order, nothing is paid until the replacement has shipped and its window passed.
   - If the exchange arrives before s2, February pays 10.00, though all four reports were in before
     the close. It's still paid in April, with the replacement never shipped.

   NOTES.md allows it ("An exchange that was matched earlier keeps its window"), as did the ticket
   on exchanges. But its rule 4 forbids it, now that "sooner" means sooner than the unit that really
   came back. Which should give way?
2. **The cost report leaves out commission that was paid and never comes back.** A publisher's only
   order has 50.00 due in February, and is then declined. March shows a debt of 50.00, which isn't
   billed, and their `true_cost` is 0.00. If it's moved instead, the new publisher has 50.00 due as
   well. One who's dropped for fraud may never earn again, and analysts can only find such debts one
   publisher at a time. Should the report show them?
3. **A month can be too large to close, and then no later one can be.** 1,600,000 lines with ids of
   100 bytes were released in 86 s, and each then lost a unit to each of four causes. The next close
   got 500 after 30 s, at its limit of 2 GiB, and the one after got 409 `earlier_month_open`. Nothing
   was saved. README.md gives what a close costs, but not this limit. Could a publisher come near it?

### What the claims permit
- `Loss.of` could put all of a line's units under one cause, as long as the totals hold.
- `settle` could give a release the wrong order, line or quantity. The audit wouldn't notice that,
  or a wrong cause, since it compares only each month's totals.
- `exchange_is_never_sooner` supposes that the right unit was matched, or that it's a stand-in. So
  it leaves out the first case above.
