#!/usr/bin/env python3
"""Returns the largest order that's allowed to the built server, item by item and all at once."""
import json
import os
import re
import subprocess
import time
import urllib.request
import uuid

ITEMS, PRICE = 200, 1_000_000
LOGIN = {"email": "manager@example.com", "password": "a-long-enough-password"}


def new_browser():
    return urllib.request.build_opener(
        urllib.request.HTTPCookieProcessor(), urllib.request.ProxyHandler({})
    )


manager, colleague = new_browser(), new_browser()


def call(route, by=manager, **arguments):
    headers = {"content-type": "application/json", "idempotency-key": str(uuid.uuid4())}
    address = f"{os.environ['URL']}/_calls/{route}"
    request = urllib.request.Request(address, json.dumps(arguments).encode(), headers)
    with by.open(request, timeout=30) as reply:
        return json.load(reply)


def wait_for_server():
    for _ in range(300):
        try:
            return manager.open(f"{os.environ['URL']}/healthz", timeout=5).close()
        except OSError:
            time.sleep(0.1)
    raise SystemExit("The server didn't start.")


def hire_colleague():
    login = {**LOGIN, "email": "jo@example.com"}
    call("people/invite", name="Jo", email=login["email"], role="inspector")
    call("reset/set_password", by=colleague, code=printed_code(), password=login["password"])
    call("account/sign_in", by=colleague, **login)


def printed_code():
    for _ in range(300):
        with open("server.log") as printed:
            if link := re.search(r"/reset#([\w.~-]+)\W", printed.read()):
                return link[1]
        time.sleep(0.1)
    raise SystemExit("The invitation wasn't printed.")


def enter_order(number):
    sale = {
        "number": number,
        "bought_on": "2020-01-01",
        "lines": [{"id": i, "name": "é" * 100, "price": PRICE} for i in range(ITEMS)],
        "promotion": {"discount": PRICE, "threshold": PRICE},
    }
    return call("orders/enter", entry={"customer": {"name": "Croesus"}, "sale": sale}), sale


def findings(positions, deduction):
    grade = {"condition": "damaged", "deduction": deduction, "note": "é" * 500}
    return {"grades": [{"position": at, **grade} for at in positions], "remark": "é" * 500}


def pay(number):
    call("payments/record", number=number, seen=call("return_details/one", number=number)["due"])


def refund_and_top_up(order, sale, positions):
    number = call(
        "returns/open", order_id=order, seen=sale, positions=positions, reason="other", note=""
    )
    call("inspections/grade", number=number, findings=findings(positions, 10))
    pay(number)
    call("appeals/enter", number=number, grounds="é" * 2000)
    call("appeals/decide", by=colleague, number=number, findings=findings(positions, 0))
    pay(number)


settings = {"ADMIN_EMAIL": LOGIN["email"], "ADMIN_PASSWORD": LOGIN["password"], "SMTP": "log"}
with open("server.log", "w") as log:
    server = subprocess.Popen(
        [os.environ["PROGRAM"]], env={**os.environ, **settings}, stdout=log, stderr=log
    )
try:
    wait_for_server()
    call("account/sign_in", **LOGIN)
    hire_colleague()
    order, sale = enter_order("APART")
    for position in range(ITEMS):
        refund_and_top_up(order, sale, [position])
    refund_and_top_up(*enter_order("TOGETHER"), list(range(ITEMS)))
    paid = 2 * (ITEMS * PRICE - PRICE)
    totals = call("ledger/totals")
    assert totals == {"paid": paid, "refunded": paid, "kept": 0}, totals
finally:
    server.terminate()
    server.wait()
