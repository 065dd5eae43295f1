# Reviews

## 2027-01-08, independent review
Read the spec, the code and the claims, and then ran the built server on Postgres. Tried odd ids,
prices, times, months and page cursors; repeats; a kill during a close, and a restart; two copies on
one database; reports of 1,000 items on a line of 10,000 units; 12,000 small orders; closes of up to
5,000,000 lines (183 s), with other callers meanwhile; and each gap that README.md and NOTES.md name.
No statement failed to add up, and no publisher saw another's business.

### Bugs found, worst first
All four have been fixed.

1. **A true return is refused, and the publisher keeps the commission.** Two units at 100.00 ship in
   s1 and s2. One comes back with no shipment named, and then the other, naming s2. Both are back,
   so nothing is owed. The second got 409, and the statement paid 5.00. So did one report with both
   items. It also happened with no names: s1 ships on Jan 6, and then a return of Jan 25, a shipment
   of Jan 20 and a return of Jan 10 arrive in that order. The last is refused however it's sent.
2. **A publisher can stop the service for everyone while their month closes.** During an 18 s close,
   its publisher sent 20 queries. Another publisher's balance and a new order should have taken
   milliseconds, and each took 15.5 s.
3. **An order is taken that can never ship, be canceled or be read.** `POST /orders` with the id
   `"1001\n"` got 201, and then every route with that id in its path got 400. It never earns, and
   stays in the analysts' pending commission. It should be refused, as an id with a slash is. So
   should one with a tab, `..;` or `..\x`.
4. **Replacing the admin's token doesn't end it.** `POST /accounts/1/token` got 201, and README.md
   says that a new token ends the last, but ADMIN_TOKEN still worked. So did the new one, which
   changing ADMIN_TOKEN doesn't end.

### For the owner to decide
The owner has since decided all five, and NOTES.md has the rules.

- **An exchange can be refused as in bug 1,** if an earlier report with no shipment took its unit.
  Which unit is exchanged decides when commission is paid, so accepting it needs a rule.
- **The shop's reports can hold up everyone during a large close.** Twenty returns for that
  publisher made another's order wait until the close ended. They could get 503 instead, but the
  shop would then have to send them again.
- **A replacement that's sent as a new order earns a second commission.** One sale paid 10.00, and
  not 5.00. Only the shop can tell the two apart.
- **A free replacement takes back the whole commission.** One at 0.00 recovered all 5.00, though the
  customer wasn't refunded. The shop has to give a replacement its usual price.
- **Nothing that the shop reports can be withdrawn,** such as a return that was sent by mistake, or
  an order that names the wrong publisher.

### Gaps that need nothing
- The audit trusts each unit's window. One that was changed by hand in the database was paid for
  without shipping. No route can do that.
- A query about an order that exists took as long as one about an order that doesn't, over 400 each.
- Closing the month 0000-01 gets 500, and saves nothing. (It now gets 400.)

### What the claims permit
- `settle` could put an amount on the wrong line, as long as the month's total and the signs hold.
- `moved` could refuse every report, or take the right total in the wrong shares from its lines.
- Nothing proves that a close asks `check_can_close`, or that `settle` is given the right lines.
