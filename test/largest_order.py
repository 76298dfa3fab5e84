#!/usr/bin/env python3
"""Returns the largest order that's allowed to the built server, item by item and all at once.

It also pays the longest list that an order can have, once for its refunds and once for its top-ups,
and reads the longest warning.
"""
import re
import time

from built_server import LOGIN, call, colleague, serving
from steps import details, open_return, pay

ITEMS, PRICE = 200, 1_000_000


def hire_colleague():
    login = {**LOGIN, "email": "jo@example.com"}
    call("people/invite", name="Jo", email=login["email"], role="inspector")
    call("reset/set_password", by=colleague, code=printed_code(), password=login["password"])
    call("account/sign_in", by=colleague, **login)


def printed_code():
    for _ in range(300):
        with open("server.log") as printed:
            if link := re.search(r"/reset#([\w.~-]+)\W", printed.read()):
                return link[1]
        time.sleep(0.1)
    raise SystemExit("The invitation wasn't printed.")


def enter_order(number):
    sale = {
        "number": number,
        "bought_on": "2020-01-01",
        "lines": [{"id": i, "name": "é" * 100, "price": PRICE} for i in range(ITEMS)],
        "promotion": {"discount": PRICE, "threshold": PRICE},
    }
    return call("orders/enter", entry={"customer": {"name": "Croesus"}, "sale": sale}), sale


def findings(positions, condition, deduction):
    grade = {"condition": condition, "deduction": deduction, "note": "é" * 500}
    return {"grades": [{"position": at, **grade} for at in positions], "remark": "é" * 500}


def open_and_grade(order, sale, positions, deduction=10):
    number = open_return(order, positions, sale)
    call("inspections/grade", number=number, findings=findings(positions, "damaged", deduction))
    return number


def win_appeal(number, positions, decided):
    call("appeals/enter", number=number, grounds="é" * 2000)
    call("appeals/decide", by=colleague, number=number, findings=findings(positions, decided, 0))


def refund_and_top_up(order, sale, positions, decided):
    number = open_and_grade(order, sale, positions)
    pay(number)
    win_appeal(number, positions, decided)
    pay(number)


def pay_all(order, numbers):
    due = call("orders/one", id=order)["due"]
    assert [payment["return_number"] for payment in due] == numbers, due
    assert details(numbers[0])["is_listed"]
    call("payments/record_all", order_id=order, seen=due)


with serving():
    hire_colleague()
    order, sale = enter_order("APART")
    for position in range(ITEMS):
        refund_and_top_up(order, sale, [position], "faulty" if position % 2 else "damaged")
    for decided in ["damaged", "faulty"]:
        refund_and_top_up(*enter_order(f"ALL {decided}"), list(range(ITEMS)), decided)

    order, sale = enter_order("LISTED")
    numbers = [open_and_grade(order, sale, [position]) for position in range(ITEMS)]
    pay_all(order, numbers)
    for position, number in enumerate(numbers):
        win_appeal(number, [position], "faulty" if position % 2 else "damaged")
    pay_all(order, numbers)

    paid = 4 * (ITEMS * PRICE - PRICE)
    totals = call("ledger/totals")
    assert totals == {"paid": paid, "refunded": paid, "kept": 0}, totals

    order, sale = enter_order("RUINED")
    numbers = [open_and_grade(order, sale, [position], PRICE) for position in range(ITEMS)]
    warning = call("orders/one", id=order)["warning"]
    assert warning == {"return_numbers": numbers, "total": 0, "may_change": False}, warning
