#!/usr/bin/env python3
"""Returns the largest order that's allowed to the built server, item by item and all at once."""
import re
import time

from built_server import LOGIN, call, colleague, serving

ITEMS, PRICE = 200, 1_000_000


def hire_colleague():
    login = {**LOGIN, "email": "jo@example.com"}
    call("people/invite", name="Jo", email=login["email"], role="inspector")
    call("reset/set_password", by=colleague, code=printed_code(), password=login["password"])
    call("account/sign_in", by=colleague, **login)


def printed_code():
    for _ in range(300):
        with open("server.log") as printed:
            if link := re.search(r"/reset#([\w.~-]+)\W", printed.read()):
                return link[1]
        time.sleep(0.1)
    raise SystemExit("The invitation wasn't printed.")


def enter_order(number):
    sale = {
        "number": number,
        "bought_on": "2020-01-01",
        "lines": [{"id": i, "name": "é" * 100, "price": PRICE} for i in range(ITEMS)],
        "promotion": {"discount": PRICE, "threshold": PRICE},
    }
    return call("orders/enter", entry={"customer": {"name": "Croesus"}, "sale": sale}), sale


def findings(positions, condition, deduction):
    grade = {"condition": condition, "deduction": deduction, "note": "é" * 500}
    return {"grades": [{"position": at, **grade} for at in positions], "remark": "é" * 500}


def pay(number):
    call("payments/record", number=number, seen=call("return_details/one", number=number)["due"])


def refund_and_top_up(order, sale, positions, decided):
    number = call(
        "returns/open", order_id=order, seen=sale, positions=positions, reason="other", note=""
    )
    call("inspections/grade", number=number, findings=findings(positions, "damaged", 10))
    pay(number)
    call("appeals/enter", number=number, grounds="é" * 2000)
    call("appeals/decide", by=colleague, number=number, findings=findings(positions, decided, 0))
    pay(number)


with serving():
    hire_colleague()
    order, sale = enter_order("APART")
    for position in range(ITEMS):
        refund_and_top_up(order, sale, [position], "faulty" if position % 2 else "damaged")
    for decided in ["damaged", "faulty"]:
        refund_and_top_up(*enter_order(f"ALL {decided}"), list(range(ITEMS)), decided)
    paid = 3 * (ITEMS * PRICE - PRICE)
    totals = call("ledger/totals")
    assert totals == {"paid": paid, "refunded": paid, "kept": 0}, totals
