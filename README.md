# Affiliate commission statements

This HTTP service works out what an online shop owes the publishers who refer its sales, and keeps
its data in Postgres. It pays commission only on what customers keep, and takes it back if a sale
falls through later.

- [The shop](#for-the-shop) reports orders, shipments, cancellations, returns and exchanges.
- [Analysts](#for-analysts) set each publisher's rates, and close a statement for them each month.
- [Publishers](#for-publishers) read their statements, and ask about orders that are missing.
- [Whoever runs the service](#for-whoever-runs-the-service) has settings and limits to know about.

The last section says [what is proved and what is only tested](#whats-proved-checked-and-tested).
NOTES.md has the rules that must always hold, and the finer ones that aren't given here.

## Trying it
You need Stet, curl 7.82 or later, and Postgres 14 or later. This builds the service, starts a
development database, and serves it at http://127.0.0.1:8080:

    export ADMIN_TOKEN=a-token-just-for-trying-it
    stet run

In another shell, add a publisher, sell five pairs of boots for them, and close a month. The
database has to be new, so that the publisher gets the id 2.

    export ADMIN_TOKEN=a-token-just-for-trying-it
    api() { curl -s -H "Authorization: Bearer $ADMIN_TOKEN" "127.0.0.1:8080$@"; echo; }
    api /accounts --json '{"name": "Boot Blog", "role": "publisher"}'
    api /publishers/2/terms/2026-01 -X PUT --json '{"tiers": [{"from": 0, "rate": 0.05}, {"from": 1000, "rate": 0.10}]}'
    api /orders --json '{"id": "1001", "publisher_id": 2, "placed_at": "2026-01-05T10:00:00Z",
      "lines": [{"id": "1", "sku": "boots", "quantity": 5, "price": 200.00}]}'
    api /orders/1001/shipments --json '{"id": "s1", "at": "2026-01-06T10:00:00Z", "items": [{"line": "1", "quantity": 5}]}'
    api /publishers/2/statements --json '{"month": "2026-02"}'

The boots' return window ended in February, and January's sales reached the 10% tier, so the
statement has `"due":100.00`. Now one pair comes back late:

    api /orders/1001/returns --json '{"id": "r1", "at": "2026-03-10T10:00:00Z", "items": [{"line": "1", "quantity": 1}]}'
    api /publishers/2/statements --json '{"month": "2026-03"}'
    api /publishers/2/statements/2026-03/entries

March's statement has `"total":-60.00`. It recovers that pair's 20.00, and 40.00 more because
January has dropped to 5%.

## How commission is worked out
A *unit* is one thing that was ordered, such as one pair of boots. Its return window starts when it
ships, and it becomes *payable* when that ends. An exchange changes the product, but it's still the
same unit.

A sale counts in the month in which its order was placed, in UTC, however late it ships. A month's
*volume* is the value of its units that are payable and haven't come back. So it rises as windows
pass, and an order that never ships adds nothing. A publisher's *terms* give a rate for each tier of
volume, and the tier that a month reaches sets the rate for all of that month.

A closed statement never changes. Whatever happens afterward shows at once as a `correction` in the
publisher's balance, and is put right on their next statement. If that recovers more than it
releases, nothing is due. The publisher isn't billed, but the *debt* is set against later
statements.

## Calling the service
Every route but `GET /healthz` takes a bearer token. An account is a `publisher`, the `shop` or an
`analyst`, and an analyst can call every route. Lists take `limit` and `after`, and return `items`
and `next`. A refusal is `{"error", "code"}`, with a `field` if one input didn't fit. Amounts have
two places and are all in one currency, and a rate of 0.05 is 5%.

## For the shop
| Route | What it takes or gives |
|-|-|
| `POST /orders` | `{id, publisher_id?, placed_at, return_days?, lines: [{id, sku, quantity, price}]}` |
| `POST /orders/:id/shipments`, `/cancellations` | `{id, at, items: [{line, quantity}]}` |
| `POST /orders/:id/returns` | The same, and an item may name its `shipment` |
| `POST /orders/:id/exchanges` | As a return, and each item has a `replacement: {line, sku, price}` |
| `GET /orders/:id` | The order, with its present `publisher_id`, whether it's `declined`, and what has become of its units |

An order can have 1,000 lines and 10,000 units, at up to 10,000,000.00 each. A `price` is for one
unit, and is what commission is paid on, so take off discounts and tax first. `return_days` can be
from 0 to 3,650, and is 30 if you leave it out.

It's safe to send an order or a report again, since a repeat gets 200 and changes nothing. A
different one under the same id gets 409. A report that arrives ahead of one that it depends on may
get 409 too, so send it again once that one has been taken. **A mistaken report can't be
withdrawn.**

### Exchanges
**Report a replacement as an exchange on the original order,** even if you give it an order number
of its own. Sent as a new order, it's a new sale, and earns a second commission.

Each item's replacement is a new line of the order, which ships like any other. It needs an id of
its own, so two items that share one get 409 `line_id_taken`. A warranty replacement can be priced
at 0.00, which leaves its unit counting for what it did just before.

### Name the shipment in every return and exchange
That avoids all of what follows. Without it, we have to guess which unit came back.

A report's items are matched to units in the order that they're listed. One may need a unit that an
earlier report or item with no `shipment` was matched to. The report is still taken, and it gets a
*stand-in*, which is another unit that the earlier one could have meant. We then can't be sure of
the return windows, which has two effects:

- Every unit in an exchange that needed a stand-in counts as exchanged inside its window, however
  late it was. It waits for its replacement to ship and for that window to pass, and whatever was
  paid for it is recovered until then.
- A return or an exchange that needed one puts earlier exchanges *in doubt*. That covers each
  exchange item on its lines that named no shipment, if any shipment of that line reported so far
  had gone out, and was inside its window, at that exchange's time. The item's units then wait for
  their latest replacement to ship and for that window to pass, and are recovered until then.

**Without such a report, the first match stands.** An exchange that arrives ahead of its unit's
shipment can be matched to an older unit, and be paid for though its replacement never ships. Older
builds put no exchange in doubt, and an order that one of them saved changes only when another such
report arrives.

## For analysts
| Route | What it takes or gives |
|-|-|
| `POST`, `GET /accounts` | `{name, role}` |
| `POST /accounts/:id/token` | A new token, which ends the last |
| `PUT /publishers/:id/terms/:month` | `{tiers: [{from, rate}]}`, with up to 50 tiers, for orders from that month on |
| `POST /publishers/:id/statements` | `{month}`, which it closes |
| `POST /orders/:id/decisions` | `{id, action, publisher_id?, reason}`, to `decline` the order or `credit` it to that publisher |
| `GET /orders/:id/decisions` | Each as it was sent, with `at`, `analyst_id` and `previous_publisher_id` |
| `GET /queries?status=` | Publishers' queries that are `open`, `accepted` or `rejected` |
| `POST /queries/:id/accept`, `/reject` | `{answer?}` |
| `GET /reports/cost?from=&to=&publisher_id=` | Sales, what fell through or was declined, earned and pending commission, and `true_cost`, in all, by month and by publisher |

### Tokens
The *first analyst* is the one whose token is ADMIN_TOKEN, and to replace that you change the
setting. Only they may get another analyst's token.

Older builds let any analyst get another's token, and one that was taken that way still works.
**After an upgrade from such a build, the first analyst should replace every other analyst's
token.**

### Closing a month
Nothing closes by itself. You can close a publisher's month once it has ended, and their months
close in order. Their first statement may be for any month that they had terms in, and covers all
before it.

**Check a publisher's terms before any close, even one at 0.00.** A closed month's terms can never
be corrected, and go on setting the rate for its orders as they become payable.

**Close a very large month at a quiet time,** for the reasons under [Large months](#large-months).

### Declining or moving an order
A declined order keeps its publisher, but earns nothing and adds nothing to their volume. A credited
one earns on its new publisher's terms, in the month that it was placed. Whoever loses an order sees
the correction in their balance at once, and their next statement recovers what they'd had for it.

**Both publishers read a decision's `reason`,** the one who loses the order and the one who gains
it, and it can never be changed or deleted. Nothing else tells either who the other is, so don't
name them in it.

### The cost report
`true_cost` supposes that all that's pending will be kept. `commission_as_ordered` is what the same
orders would have cost if nothing had fallen through.

The total and each publisher also have a `debt`, which is commission that we paid and haven't had
back. It's the `debt_after` of their last statement, and isn't part of `true_cost`. `publisher_id`
narrows debts, but `from` and `to` don't, so a publisher with a debt is listed even with no sales.

## For publishers
You can call these routes under your own id.

| Route | What it takes or gives |
|-|-|
| `GET /publishers/:id/terms`, `/orders?month=`, `/orders/:order` | Your terms, and the orders credited to you |
| `GET /publishers/:id/statements`, `/:month`, `/:month/entries` | Totals, what's `due`, and each `release`, `recovery` and `rate_change` |
| `GET /publishers/:id/balance` | What's been `stated`, the same months `recalculated`, the `correction` to come, and what has `accrued` since |
| `GET /publishers/:id/decisions` | `{order_id, at, effect, reason}` for each decision that touched you. The effect is `credited`, `declined` or `removed` |
| `POST`, `GET /publishers/:id/queries` | `{order_id, note?}`, about a missing order |

**Your requests run one at a time,** on each copy of the service, so that they can't hold up anyone
else. One that has waited 20 s for its turn gets 429 `too_many_requests`, and changes nothing. If
you send many hundreds at once, some get 503 `unavailable` instead. The shop and analysts aren't
limited, even on these routes.

### Why commission was recovered
A `recovery` on your statement takes back commission on one line of an order. Its `causes` say why:

    "causes": [{"cause": "returned", "quantity": 1, "volume": 100.00},
               {"cause": "exchanged_down", "quantity": 2, "volume": 50.00}]

`quantity` is how many units had that cause, and `volume` is the sales that you lost on them, not
the commission. They add up to the recovery's own quantity and volume. Each unit is counted once,
under the first of these that fits, and they're listed in this order.

| Cause | What happened | Will it be paid again? |
|-|-|-|
| `removed` | We credited the order to another publisher. Your list of decisions has the reason | Only if we credit it back to you |
| `declined` | We declined the order, so it earns nothing. Your list of decisions has the reason | Only if we credit it to you again |
| `returned` | The customer sent back the item, or its replacement | No |
| `canceled` | The customer exchanged the item, and the replacement was canceled | No |
| `replacement_pending` | The customer exchanged the item. By the end of the statement's month, the replacement hadn't shipped or was still in its return window | Yes, once it has shipped and that window has passed, if the customer keeps it. A cheaper replacement earns on its own price, unless it was free |
| `exchanged_down` | The customer exchanged the item for a cheaper one. You still earn on that, and `volume` is just the difference | Only if they exchange it again for one that costs more |

The causes are those that we knew of when the statement was closed, and they never change. If we
can't tell why a recovery was made, as on statements from before we recorded that, it has no
`causes`. Releases and changes of rate never have any.

## For whoever runs the service
`stet release` builds the server into out/. It needs Postgres 14 or later, and any number of copies
can share one database. It reads these settings:

| Setting | What it is |
|-|-|
| DATABASE_URL | The database, which the server migrates as it starts |
| ADMIN_TOKEN | The first analyst's token, of at least 16 bytes. `openssl rand -hex 16` makes one |
| HOST, PORT | Where it listens, which is 127.0.0.1 and 8080 unless you set them |
| HOSTS | The names that it answers to |

### Upgrading
**Stop every older copy before you upgrade.** One that's left running goes on serving by its own
rules. It can close a wrong statement, which can never be changed, and which can make that
publisher's next close fail. The first analyst may also have [tokens to replace](#tokens).

### Large months
On four cores, closing a month of 500,000 lines took 30 s and 250 MB. Recovering as many lines, each
for four causes, took 55 s and 720 MB. Reports and decisions on that publisher's orders wait
meanwhile, and 15 of them would hold up every other request until the close ends.

**A close may use 2 GiB.** With line ids of 100 bytes, that's reached at roughly 3,000,000 released
lines, or 1,400,000 that are each recovered for four causes. Past it, the close gets 500 and saves
nothing, and that publisher's later months can't be closed either.

## What's proved, checked and tested
`stet prove` proves the rules below for every input, and `stet test --scripts` runs the tests. No
proof covers the SQL. So for every rule that's proved, loading the right rows and saving the answer
are only tested.

### Proved about the arithmetic
- A month earns the best rate that its volume has reached, to the nearest cent, and less volume
  never earns a higher rate or more commission.
- A month uses the last terms to have begun by then, so terms for a later month never change its
  tiers.
- Given the lines that a month has lost and gained, a statement's entries bring what was stated for
  it to exactly its fresh calculation. A recovery never pays, and a release never charges.
  Each entry's own amount, and a release's order, line and quantity, are only tested.
- Given what a line has lost, it gets one recovery, for all of those units and their volume. The
  recovery's causes add up to both, and are left out just if one isn't known. No other entry has
  causes. That they're the right causes, each with its own share and in order, is only tested.
- A statement's total is the sum of its entries. It starts with the last statement's debt, and
  what's due is just what its total has over that debt. So all that a publisher has been due equals
  their statements' totals plus the debt that's left.
- A month passes the test for closing just if it's after the year 0000, it's over, it's the next,
  and the publisher had terms in it. Finding when it ends, and that every close applies the test,
  are only tested.
- Given a month's sales, its pending commission is never negative, and with what's earned makes up
  the true cost. Only payable and waiting sales count toward these. Finding those sales, keeping
  declined orders out of them, and adding up the report's totals are only tested.

### Proved about an order's units
These take a report's items as given.

- A report that's taken changes exactly as many units as its items ask for in all. Each was on an
  item's line, in the right state by that time, and in the item's shipment if it names one. That a
  report whose items all fit is taken, and that each item gets its own share, are only tested.
- Of the units that an item is matched against, it takes those shipped last, and it's refused only
  if too few fit. That it's matched against all of its line's units is only tested.
- Only a shipment gives a unit a time to be payable, which is the end of the window that it's given.
  A unit that's returned or canceled counts for nothing, and is never moved again.
- An exchange adds no unit, and a unit never counts for more than it was ordered at. One that's
  exchanged inside its window waits for its replacement, and one that's exchanged later keeps the
  time when it became payable, unless it's a
  [stand-in](#name-the-shipment-in-every-return-and-exchange).
- A replacement is never payable sooner than the unit that it replaces would have been, given the
  same window for both. That needs the exchange to be matched to the unit that really came back, or
  to a stand-in. One that names no shipment can be matched to an older unit, as when the later
  shipment hasn't been reported yet, and can then be paid for too soon, unless a later report puts
  it in doubt.
- A replacement at 0.00 doesn't change what its unit counts for, and nor does shipping it. Only a
  return or a cancellation takes away all that a unit counts for.

A stand-in may be from another shipment, or a later one. The first two rules don't cover choosing it
(src/rematch.stet), which is only tested. That a report takes the right number on each line is then
checked on every call. An exchanged stand-in is proved to wait for its replacement, however late the
exchange was. Which units count as stand-ins is only tested.

The rules above are about a report's own units, and leave out those of the earlier exchanges that it
puts in doubt. Each of those is proved to end up as if its last exchange had taken a stand-in,
whether or not its replacement has shipped. Finding them is only tested.

Nor does the first rule cover a shipment that's taken ahead of an exchange, as NOTES.md describes.
Holding its replacements, and shipping them when the exchange comes, are only tested
(src/early.stet).

### Proved about a decision
- A decline is refused just if the order has no publisher or is declined. Apart from the check of
  terms, a credit is refused just if the order is already that publisher's and isn't declined.
- A decline keeps the order's publisher, and a credit makes it the named one's and lifts any
  decline. Neither changes its dates or its return window.
- A publisher who had the order or now has it gets the right `effect`. Apart from its reason, the
  item in their list is the same whoever the other publisher or the analyst was.

Choosing which decisions are in a publisher's list, and finding what each publisher has to give back
(src/handover.stet), are only tested. The audit below checks the money at every close.

### Proved about the order of calls
- A report loads and saves an order's units only after it has asked for the locks on that order and
  its publisher, in the same transaction.
- A close succeeds only if the audit below has passed since its statement was saved.

### Checked as the service runs
- Before a statement is committed, src/audit.stet works out each month of sales again in SQL, with
  its own cutoff, choice of terms, tiers and rounding, from the orders that are now the publisher's
  and aren't declined. The close is refused unless each month's entries add up to that. The audit
  doesn't check single entries or their causes. It trusts each unit's saved value and window, and
  src/access.stet's choice of which rows are the publisher's.
- The database refuses to change or delete a closed statement, its entries or its months of sales,
  or to add to them. It refuses a statement whose totals differ from its entries, that isn't for
  the month after the last, or whose debt or amount due doesn't follow from the last.
- It also refuses to set or change the terms of a closed month, or to delete any terms, and it
  stores no token for the first analyst.
- It refuses to change or delete a decision. Once an order has a publisher, it refuses any update of
  it but the one that its last decision calls for.

### Only tested
All of the SQL is only tested, including which units are payable by a date and which lines have
changed. So are reading a request into a report's items and window, repeats, races, interrupted
closes, queries, the cost report's debts, a publisher's turns, who may get a token, and who may see
what. The tests in src/tests/ run the real server on Postgres, and include these:

- Random seasons with two publishers, decisions, and reports that are late, early or repeated, are
  compared with a plain model at each step (src/tests/random/season.tests).
- True stories of an order's units are reported in a random order, and every report has to be taken.
  Some have replacements that share reports with other units, and are exchanged again. Others arrive
  between closes, and each recovery's causes are compared with the model's, as in the seasons.
- For stories whose shipments arrive late, every way of matching the reports to units is tried. In
  one of them, all that the service would pay for after the last report has to be payable
  (src/tests/random/tellings.tests).
- A close is raced with a read, a return, a change of terms, an accepted query and a second close,
  and a return with a read and its own repeat, at each offset of one statement
  (src/tests/races.tests). So is a decision, with either publisher's close, a return, a move the
  other way, an accepted query and its own repeat.
- Scenes are run with and without a secret, and the replies compared. None to a publisher depends
  on another's business, on whether an order that they query exists, or on who got an order that
  they lost and what became of it. None to the shop depends on what a publisher is paid. How long a
  reply takes isn't compared.
- Other callers have to be answered while a flood stalls on each of a publisher's routes.
- test/large.py runs the largest orders through the built server. slow/flood.py has a publisher with
  1,000,000 units send it up to 3,000 requests at once, and is run by hand.
