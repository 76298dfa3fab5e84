#!/usr/bin/env python3
"""Returns the largest order that's allowed to the built server, one item at a time."""
import json
import os
import subprocess
import time
import urllib.request
import uuid

ITEMS, PRICE = 200, 1_000_000
LOGIN = {"email": "manager@example.com", "password": "a-long-enough-password"}
browser = urllib.request.build_opener(
    urllib.request.HTTPCookieProcessor(), urllib.request.ProxyHandler({})
)


def call(name, **arguments):
    headers = {"content-type": "application/json", "idempotency-key": str(uuid.uuid4())}
    address = f"{os.environ['URL']}/_calls/{name}"
    request = urllib.request.Request(address, json.dumps(arguments).encode(), headers)
    with browser.open(request, timeout=30) as reply:
        return json.load(reply)


def wait_for_server():
    for _ in range(300):
        try:
            return browser.open(f"{os.environ['URL']}/healthz", timeout=5).close()
        except OSError:
            time.sleep(0.1)
    raise SystemExit("The server didn't start.")


def enter_order():
    sale = {
        "number": "LARGEST",
        "bought_on": "2020-01-01",
        "lines": [{"id": i, "name": "é" * 100, "price": PRICE} for i in range(ITEMS)],
        "promotion": {"discount": PRICE, "threshold": PRICE},
    }
    return call("orders/enter", entry={"customer": {"name": "Croesus"}, "sale": sale}), sale


def return_item(order, sale, position):
    number = call(
        "returns/open", order_id=order, seen=sale, positions=[position], reason="other", note=""
    )
    call("inspections/grade", number=number, findings={"grades": [{"position": position}]})
    call("payments/record", number=number, seen=call("return_details/one", number=number)["due"])


settings = {"ADMIN_EMAIL": LOGIN["email"], "ADMIN_PASSWORD": LOGIN["password"]}
server = subprocess.Popen([os.environ["PROGRAM"]], env={**os.environ, **settings})
try:
    wait_for_server()
    call("account/sign_in", **LOGIN)
    order, sale = enter_order()
    for position in range(ITEMS):
        return_item(order, sale, position)
    paid = ITEMS * PRICE - PRICE
    totals = call("ledger/totals")
    assert totals == {"paid": paid, "refunded": paid, "kept": 0}, totals
finally:
    server.terminate()
    server.wait()
