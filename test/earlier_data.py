#!/usr/bin/env python3
"""Starts the built server on rows that an earlier release saved, and that today's rules would refuse.

earlier_data.zip is from commit 6816f59. It has the orders A-100, A100 and #. On A-100, Ivy took $10
off the boots in R-1001, which was appealed and canceled, and then $40 in R-1002. Ann, a second
manager, has invited Bo.
"""
import copy
import pathlib
import urllib.error
import zipfile

from built_server import LOGIN, call, colleague, serving

SCARF = 1


def refusal(action):
    try:
        action()
    except urllib.error.HTTPError as error:
        return error.read().decode()
    raise SystemExit("That should have been refused.")


def correct(order, number, scarf_price):
    entry = call("orders/one", id=order)["entry"]
    corrected = copy.deepcopy(entry)
    corrected["sale"]["number"] = number
    corrected["sale"]["lines"][SCARF]["price"] = scarf_price
    call("orders/correct", id=order, entry={"was": entry, "now": corrected})


def return_scarf(order):
    sale = call("orders/one", id=order)["entry"]["sale"]
    return call(
        "returns/open", order_id=order, seen=sale, positions=[SCARF], reason="other", note=""
    )


def grade_as_ivy(number):
    call("inspections/grade", by=colleague, number=number, findings={"grades": [{"position": SCARF}]})


zipfile.ZipFile(pathlib.Path(__file__).with_suffix(".zip")).extractall("data")
with serving():
    call("account/sign_in", by=colleague, **{**LOGIN, "email": "ivy@example.com"})
    orders = {row["number"]: row["id"] for row in call("lists/orders", query={})["rows"]}

    # Ivy's second grade stands, but she's barred from now on.
    second = call("return_details/one", number=1002)
    assert second["canceled_appeals"] == [1001], second
    call("payments/record", number=1002, seen=second["due"])
    assert call("ledger/totals")["refunded"] == 20
    number = return_scarf(orders["A-100"])
    assert "appealed and then canceled" in refusal(lambda: grade_as_ivy(number))

    # A saved number can stay, but can't change to another that matches.
    assert "“A-100”" in refusal(lambda: correct(orders["A100"], "A/100", 35))
    for kept in ["A100", "#"]:
        correct(orders[kept], kept, 35)
        number = return_scarf(orders[kept])
        assert call("return_details/one", number=number)["items"][0]["price"] == 35
        grade_as_ivy(number)

    # Nobody knows who invited Bo, so that invitation stays.
    ann = next(person for person in call("people/list") if person["name"] == "ann")
    call("people/set_disabled", id=ann["id"], is_disabled=True)
    assert [person["name"] for person in call("people/list") if person["is_invited"]] == ["bo"]
