"""The steps of a return, for the scripts in this folder. The manager takes them, unless `by` is given."""
import urllib.error

from built_server import call, manager


def details(number):
    return call("return_details/one", number=number)


def open_return(order, positions, sale=None):
    """Returns its number. `sale` is what the agent saw, which by default is the order as it stands."""
    seen = sale or call("orders/one", id=order)["entry"]["sale"]
    return call(
        "returns/open", order_id=order, seen=seen, positions=positions, reason="other", note=""
    )


def grade_as_new(number, positions, by=manager):
    grades = [{"position": position} for position in positions]
    call("inspections/grade", by=by, number=number, findings={"grades": grades})


def pay(number):
    """Pays what's due, and returns what that added to the ledger."""
    before = call("ledger/totals")["refunded"]
    call("payments/record", number=number, seen=details(number)["due"])
    return call("ledger/totals")["refunded"] - before


def refusal(step):
    """Returns the server's reply to a step that it has to refuse."""
    try:
        step()
    except urllib.error.HTTPError as error:
        return error.read().decode()
    raise SystemExit("That should have been refused.")
