#!/usr/bin/env python3
"""Times other callers while a large publisher floods the built server. It needs four idle cores.

    stet build && DATA=$(mktemp -d) kit/bin/with-database slow/flood.py
"""
import asyncio
import json
import os
import statistics
import subprocess
import time
from collections import Counter

ADMIN = "a token for this script only"
PORT = int(os.environ.get("PORT", 8080))


async def send(token, method, path, body=None):
    sent = "" if body is None else json.dumps(body)
    reader, writer = await asyncio.open_connection("127.0.0.1", PORT)
    try:
        writer.write((
            f"{method} {path} HTTP/1.1\r\nhost: 127.0.0.1\r\nconnection: close\r\n"
            f"authorization: Bearer {token}\r\ncontent-type: application/json\r\n"
            f"content-length: {len(sent)}\r\n\r\n{sent}"
        ).encode())
        head, _, text = (await reader.read()).partition(b"\r\n\r\n")
        return int(head.split()[1]), json.loads(text)
    finally:
        writer.close()


async def call(token, method, path, body=None):
    status, reply = await send(token, method, path, body)
    assert status in (200, 201), f"{method} {path}: {status} {reply}"
    return reply


async def wait_until_up():
    for _ in range(600):
        try:
            return await call(ADMIN, "GET", "/accounts")
        except OSError:
            await asyncio.sleep(0.1)
    raise AssertionError("the server didn't start")


async def add_account(name, role):
    id = (await call(ADMIN, "POST", "/accounts", {"name": name, "role": role}))["id"]
    if role == "publisher":
        await call(ADMIN, "PUT", f"/publishers/{id}/terms/2026-01", {"tiers": [{"from": 0, "rate": 0.1}]})
    return id, (await call(ADMIN, "POST", f"/accounts/{id}/token"))["token"]


def order(id, publisher, quantity):
    lines = [{"id": "a", "sku": "s", "quantity": quantity, "price": 1}]
    return {"id": id, "publisher_id": publisher, "placed_at": "2026-01-05T10:00:00Z", "lines": lines}


async def timed(request):
    start = time.monotonic()
    await request
    return time.monotonic() - start


async def main():
    await wait_until_up()
    a, a_token = await add_account("a", "publisher")
    b, b_token = await add_account("b", "publisher")
    _, shop = await add_account("shop", "shop")
    shipment = {"id": "s1", "at": "2026-01-06T10:00:00Z", "items": [{"line": "a", "quantity": 10_000}]}
    for n in range(100):
        await call(shop, "POST", "/orders", order(f"a{n}", a, 10_000))
        await call(shop, "POST", f"/orders/a{n}/shipments", shipment)
    await call(ADMIN, "POST", f"/publishers/{a}/statements", {"month": "2026-02"})

    async def flood(at_once, hang_up_after=None):
        statuses, orders, balances = Counter(), [], []

        async def keep_reading():
            while True:
                try:
                    async with asyncio.timeout(hang_up_after):
                        status, _ = await send(a_token, "GET", f"/publishers/{a}/balance")
                    statuses[status] += 1
                except TimeoutError:
                    pass

        readers = [asyncio.create_task(keep_reading()) for _ in range(at_once)]
        end = time.monotonic() + 35  # long enough for some to run out of time
        while time.monotonic() < end:
            await asyncio.sleep(0.2)
            orders.append(await timed(call(shop, "POST", "/orders", order(f"b{time.time_ns()}", b, 1))))
            balances.append(await timed(call(b_token, "GET", f"/publishers/{b}/balance")))
        await asyncio.gather(*(call(b_token, "GET", f"/publishers/{b}/balance") for _ in range(20)))
        for reader in readers:
            assert reader.cancel(), reader.exception()

        print(f"{at_once} at once, hanging up after {hang_up_after}: {dict(statuses)}")
        for name, times in [("order", orders), ("balance", balances)]:
            print(f"  {name}: usually {statistics.median(times):.3f} s, at most {max(times):.3f} s")
            assert statistics.median(times) < 0.2

        # Past the server's 512 slots, a request can also run out of time in the library's queue.
        assert set(statuses) <= ({200, 429} if at_once <= 512 else {200, 429, 503})

    for at_once in [20, 100, 3_000]:
        await flood(at_once)
    await flood(20, hang_up_after=0.1)


program = os.environ.get("PROGRAM", "tmp/main")
server = subprocess.Popen([program], env={**os.environ, "ADMIN_TOKEN": ADMIN})
try:
    asyncio.run(main())
finally:
    server.terminate()
    server.wait()
