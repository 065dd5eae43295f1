#!/usr/bin/env python3
"""Runs the built server with the largest orders that it takes, while months close around them.

ORDERS sets how many there are. Each has 1,000 lines and 10,000 units.
"""
import json
import os
import subprocess
import time
import urllib.error
import urllib.request
from collections import Counter
from concurrent.futures import ThreadPoolExecutor
from decimal import Decimal

ADMIN = "a token for this script only"
ORDERS = int(os.environ.get("ORDERS", 4))
PRICE = 10_000_000
LINES = [f"{n:0100}" for n in range(1000)]
SKU = "s" * 200
TEN_PERCENT = [{"from": 0, "rate": 0.1}]
slowest = {}


def call(method, path, body=None, name=None):
    request = urllib.request.Request(
        os.environ["URL"] + path,
        None if body is None else json.dumps(body).encode(),
        {"authorization": f"Bearer {ADMIN}", "content-type": "application/json"},
        method=method,
    )
    start = time.monotonic()
    try:
        with urllib.request.urlopen(request, timeout=600) as reply:
            text = reply.read()
    except urllib.error.HTTPError as refusal:
        raise AssertionError(f"{method} {path}: {refusal.code} {refusal.read()}") from None
    if name:
        slowest[name] = max(slowest.get(name, 0), time.monotonic() - start)
    return json.loads(text, parse_float=Decimal)


def wait_until_up():
    for _ in range(600):
        try:
            return urllib.request.urlopen(os.environ["URL"] + "/healthz", timeout=5).close()
        except OSError:
            time.sleep(0.1)
    raise AssertionError("the server didn't start")


def add_publisher(name, tiers):
    publisher = call("POST", "/accounts", {"name": name, "role": "publisher"})["id"]
    call("PUT", f"/publishers/{publisher}/terms/2024-01", {"tiers": tiers})
    return publisher, f"/publishers/{publisher}"


def own_line(line):
    return line


def first_line(_):
    """As a `line_of`, this puts all of an order's units on one line."""
    return LINES[0]


def place(order, publisher=None, line_of=own_line):
    counts = Counter(map(line_of, LINES))
    lines = [{"id": id, "sku": SKU, "quantity": 10 * n, "price": PRICE} for id, n in counts.items()]
    placed = {"id": order, "publisher_id": publisher, "placed_at": "2024-01-05T12:00:00Z"}
    call("POST", "/orders", {**placed, "lines": lines}, "order")


def items(quantity, line_of=own_line, **fields):
    """Returns an item for each of LINES."""
    return [{"line": line_of(line), "quantity": quantity, **fields} for line in LINES]


def new_line(prefix):
    """Returns the `line_of` for the replacements whose ids have this prefix."""
    return lambda line: prefix + line[1:]


def exchanged(quantity, prefix, price, line_of=own_line):
    return [
        {**item, "replacement": {"line": new_line(prefix)(line), "sku": SKU, "price": price}}
        for line, item in zip(LINES, items(quantity, line_of))
    ]


def report(order, kind, day, reported, id=None):
    body = {"id": id or day, "at": f"{day}T12:00:00Z", "items": reported}
    call("POST", f"/orders/{order}/{kind}", body, kind)


def sell(publisher, order):
    place(order, publisher)
    report(order, "cancellations", "2024-01-06", items(1))
    report(order, "shipments", "2024-01-06", items(9))


def take_back(order):
    report(order, "returns", "2024-03-01", items(4))
    report(order, "exchanges", "2024-03-02", exchanged(1, "x", PRICE))


def return_what_was_guessed():
    """The last return names the shipment that the first was matched to, on every line."""
    place("guessed")
    for day in ["2024-01-06", "2024-01-07"]:
        report("guessed", "shipments", day, items(5))
    report("guessed", "returns", "2024-01-08", items(5))
    report("guessed", "returns", "2024-01-09", items(5, shipment="2024-01-07"))
    assert {group["state"] for group in call("GET", "/orders/guessed")["units"]} == {"returned"}


def exchange_what_was_guessed(order, line_of):
    """The exchange arrives last, after a return that has its units and its replacements' shipment."""
    place(order, line_of=line_of)
    report(order, "shipments", "2024-01-06", items(5, line_of))
    report(order, "returns", "2024-01-25", items(5, line_of))
    for id, half in [("s2", slice(500)), ("s3", slice(500, None))]:
        boxed = items(5, line_of)[half] + items(5, new_line("x"))[half]
        report(order, "shipments", "2024-01-20", boxed, id)
    report(order, "exchanges", "2024-01-10", exchanged(5, "x", 0, line_of))
    units = call("GET", f"/orders/{order}")["units"]
    assert {(group["state"], group["value"]) for group in units} == {("returned", 0), ("shipped", PRICE)}
    assert sum(group["quantity"] for group in units if group["state"] == "shipped") == 5_000


def doubt_what_was_exchanged(order, line_of):
    """The return shows that the exchange, which arrived ahead of its shipment, was inside its window."""
    place(order, line_of=line_of)
    report(order, "shipments", "2024-01-06", items(5, line_of))
    report(order, "exchanges", "2024-02-15", exchanged(5, "x", PRICE, line_of))
    report(order, "shipments", "2024-02-16", items(2, new_line("x")))
    report(order, "shipments", "2024-02-10", items(5, line_of))
    report(order, "returns", "2024-02-20", items(5, line_of, shipment="2024-01-06"))
    units = call("GET", f"/orders/{order}")["units"]
    assert {(group["state"], group.get("payable_at")) for group in units} == {
        ("returned", None),
        ("awaiting_shipment", None),
        ("shipped", "2024-03-17T12:00:00.000Z"),
    }


def entries(books, month):
    after = ""
    while True:
        page = call("GET", f"{books}/statements/{month}/entries?after={after}", name="entries")
        yield from page["items"]
        after = page.get("next")
        if not after:
            return


def close(books, month):
    total = call("POST", f"{books}/statements", {"month": month}, "close")["total"]
    entered = 0
    for entry in entries(books, month):
        entered += entry["amount"]
        assert ("causes" in entry) == (entry["kind"] == "recovery")
        if "causes" in entry:
            assert sum(each["quantity"] for each in entry["causes"]) == entry["quantity"]
            assert sum(each["volume"] for each in entry["causes"]) == entry["volume"]
    assert entered == total
    return total


def lose_for_every_cause(order):
    report(order, "exchanges", "2024-01-20", exchanged(3, "p", PRICE))
    report(order, "exchanges", "2024-03-01", exchanged(3, "d", 1))
    report(order, "exchanges", "2024-03-02", exchanged(2, "c", PRICE))
    report(order, "cancellations", "2024-03-03", items(2, new_line("c")))
    report(order, "returns", "2024-03-04", items(1))


def recover_for_every_cause():
    """Each line has all four of the causes that one recovery can have together."""
    publisher, books = add_publisher("unlucky", TEN_PERCENT)
    orders = [f"unlucky-{n}" for n in range(ORDERS)]
    with ThreadPoolExecutor(4) as pool:
        list(pool.map(lambda order: sell(publisher, order), orders))
        close(books, "2024-02")
        list(pool.map(lose_for_every_cause, orders))

    close(books, "2024-03")
    causes = [
        {"cause": "returned", "quantity": 1, "volume": PRICE},
        {"cause": "canceled", "quantity": 2, "volume": 2 * PRICE},
        {"cause": "replacement_pending", "quantity": 3, "volume": 3 * PRICE},
        {"cause": "exchanged_down", "quantity": 3, "volume": 3 * (PRICE - 1)},
    ]
    assert [entry["causes"] for entry in entries(books, "2024-03")] == [causes] * (ORDERS * 1000)


def move_what_was_paid_for(publisher, orders, stated):
    """Each order leaves and comes back. It then goes to another publisher, and is declined."""
    books = f"/publishers/{publisher}"
    other, other_books = add_publisher("other", TEN_PERCENT)

    def decide_all(id, **action):
        body = {"id": id * 100, "reason": "\N{MANS SHOE}" * 2000, **action}
        with ThreadPoolExecutor(4) as pool:
            list(pool.map(lambda order: call("POST", f"/orders/{order}/decisions", body, "decision"), orders))

    decide_all("1", action="decline")
    decide_all("2", action="credit", publisher_id=publisher)
    assert close(books, "2024-05") == 0
    decide_all("3", action="credit", publisher_id=other)
    assert close(other_books, "2024-05") == 2 * stated
    decide_all("4", action="decline")
    assert close(books, "2024-06") == -stated
    assert close(other_books, "2024-06") == -2 * stated
    assert call("GET", "/reports/cost", name="report")["total"]["debt"] == sum(
        call("GET", f"{each}/balance")["debt"] for each in [books, other_books]
    ) >= 3 * stated
    assert len(call("GET", f"{books}/decisions", name="decisions")["items"]) == min(3 * ORDERS, 100)
    assert len(call("GET", f"/orders/{orders[0]}/decisions", name="decisions")["items"]) == 4


def main():
    shipped, kept = ORDERS * 9_000 * PRICE, ORDERS * 5_000 * PRICE
    tiers = [{"from": 0, "rate": 0.05}, {"from": shipped, "rate": 0.1}]
    publisher, books = add_publisher("big", tiers)

    orders = [f"order-{n}" for n in range(ORDERS)]
    with ThreadPoolExecutor(4) as pool:
        list(pool.map(lambda order: sell(publisher, order), orders))
        stated = close(books, "2024-02")
        assert stated == shipped // 10

        returns = pool.map(take_back, orders)
        stated += close(books, "2024-03")
        list(returns)

    stated += close(books, "2024-04")
    assert stated == kept // 20
    balance = call("GET", f"{books}/balance", name="balance")
    assert balance["stated"] == balance["recalculated"] == stated
    assert call("GET", "/reports/cost", name="report")["total"]["true_cost"] == stated
    assert len(call("GET", f"{books}/orders/order-0", name="show order")["lines"]) == 2000
    move_what_was_paid_for(publisher, orders, stated)
    recover_for_every_cause()
    return_what_was_guessed()
    exchange_what_was_guessed("many-lines", own_line)
    exchange_what_was_guessed("one-line", first_line)
    doubt_what_was_exchanged("many-in-doubt", own_line)
    doubt_what_was_exchanged("one-in-doubt", first_line)
    for name, seconds in slowest.items():
        print(f"{name}: {seconds:.2f} s")


server = subprocess.Popen([os.environ["PROGRAM"]], env={**os.environ, "ADMIN_TOKEN": ADMIN})
try:
    wait_until_up()
    main()
finally:
    server.terminate()
    server.wait()
