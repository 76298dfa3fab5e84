#!/usr/bin/env python3
"""Starts the built server on rows that an earlier release saved, and that today's rules would refuse.

earlier_data.zip is from commit 6816f59. It has the orders A-100, A100 and #. On A-100, Ivy took $10
off the boots in R-1001, which was appealed and canceled, and then $40 in R-1002. Ann, a second
manager, has invited Bo.
"""
import copy
import pathlib
import zipfile

from built_server import LOGIN, call, colleague, serving
from steps import details, grade_as_new, open_return, pay, refusal

SCARF = 1


def correct(order, number, scarf_price):
    entry = call("orders/one", id=order)["entry"]
    corrected = copy.deepcopy(entry)
    corrected["sale"]["number"] = number
    corrected["sale"]["lines"][SCARF]["price"] = scarf_price
    call("orders/correct", id=order, entry={"was": entry, "now": corrected})


zipfile.ZipFile(pathlib.Path(__file__).with_suffix(".zip")).extractall("data")
with serving():
    call("account/sign_in", by=colleague, **{**LOGIN, "email": "ivy@example.com"})
    orders = {row["number"]: row["id"] for row in call("lists/orders", query={})["rows"]}

    # Ivy's second grade stands, but she's barred from now on.
    second = details(1002)
    assert second["canceled_appeals"] == [1001], second
    pay(1002)
    assert call("ledger/totals")["refunded"] == 20
    number = open_return(orders["A-100"], [SCARF])
    assert "appealed and then canceled" in refusal(lambda: grade_as_new(number, [SCARF], by=colleague))

    # A saved number can stay, but can't change to another that matches.
    assert "“A-100”" in refusal(lambda: correct(orders["A100"], "A/100", 35))
    for kept in ["A100", "#"]:
        correct(orders[kept], kept, 35)
        number = open_return(orders[kept], [SCARF])
        assert details(number)["items"][0]["price"] == 35
        grade_as_new(number, [SCARF], by=colleague)

    # Nobody knows who invited Bo, so that invitation stays.
    ann = next(person for person in call("people/list") if person["name"] == "ann")
    call("people/set_disabled", id=ann["id"], is_disabled=True)
    assert [person["name"] for person in call("people/list") if person["is_invited"]] == ["bo"]
