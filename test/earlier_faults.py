#!/usr/bin/env python3
"""Starts the built server on Faulty grades that were saved before faults counted, with no notes.

earlier_faults.zip is from commit cd5284f. Each order is Boots $80, Scarf $30 and two Socks at $12.50,
with $20 off above $100, and has one return, which the manager graded:

R-1001  Faulty boots, paid at $60.
R-1002  Faulty boots, unpaid.
R-1003  Faulty boots and the scarf with $6 off, paid at $84.
R-1004  The same.
R-1005  The same, and then Jo lowered the $6 to $4. Its top-up is waiting.
R-1006  As new boots and the scarf with $6 off, paid at $84. Jo then made the boots Faulty.
R-1007  Faulty boots and the scarf with $6 off, unpaid. Jo then made that As new and $4.
"""
import pathlib
import zipfile

from built_server import LOGIN, call, colleague, serving
from steps import details, grade_as_new, open_return, pay, refusal

BOOTS, SCARF = 0, 1


def decide(number, note, deduction):
    grades = [
        {"position": BOOTS, "condition": "faulty", "note": note},
        {"position": SCARF, "condition": "damaged", "deduction": deduction, "note": "Snagged"},
    ]
    findings = {"grades": grades, "remark": "I looked again."}
    call("appeals/decide", by=colleague, number=number, findings=findings)


def ledger():
    rows = call("ledger/payments", query={"sort": "at"})["rows"]
    columns = ["return_number", "goods", "promotion", "deductions", "absorbed", "amount"]
    return [tuple(row[column] for column in columns) for row in rows]


zipfile.ZipFile(pathlib.Path(__file__).with_suffix(".zip")).extractall("data")
with serving():
    call("account/sign_in", by=colleague, **{**LOGIN, "email": "jo@example.com"})
    saved = [(1001, 80, -20, 0, 0, 60)] + [(it, 110, -20, -6, 0, 84) for it in range(1003, 1007)]
    assert ledger() == saved, ledger()
    assert call("ledger/totals") == {"paid": 805, "refunded": 396, "kept": 409}
    to_pay = [it for it in range(1001, 1008) if details(it)["stage"] != "settled"]
    assert to_pay == [1002, 1005, 1007], to_pay

    # The boots that were paid for are still priced as if As new.
    order = details(1001)["order_id"]
    number = open_return(order, [SCARF])
    grade_as_new(number, [SCARF])
    assert pay(number) == 30
    assert call("orders/one", id=order)["refunded"] == 115 - 25

    # Whatever is unpaid follows the new rules, with the grades that stand.
    assert [pay(it) for it in to_pay] == [80, 22, 86]

    # A decision that keeps the boots Faulty needs a note, and their top-up counts them.
    call("appeals/enter", number=1003, grounds="Unfair")
    assert "a faulty item" in refusal(lambda: decide(1003, "", 4))
    decide(1003, "Sole split", 4)
    assert pay(1003) == 22

    # An appeal that's turned down brings no top-up.
    call("appeals/enter", number=1004, grounds="Unfair")
    decide(1004, "Sole split", 6)
    assert details(1004)["stage"] == "settled"
    assert ledger()[: len(saved)] == saved
