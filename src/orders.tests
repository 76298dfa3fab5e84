import tasks
import test_tabs { BrowserTab, css }
import extra/data_table { Query }
import server/scenarios { anonymous }
import ../share/sale { Line, OrderNumber }
import ./lists
import ./main { play }
import ./testing/samples { date, outfit }
import ./testing/screens { slip }
import ./testing/staff { hired }
import ./testing/steps { entering, renumbering }

test "an order number is entered once, however it's spelled" with scenarios {
  play(() => {
    ann = hired("ann", :agent)
    _ = ann.send(entering(outfit("A-100")))
    expect ann.send(entering(outfit(each("A-100", " a-100 ")))) fails e
      and e.message == "That order has already been entered, as “A-100”."
    expect anonymous().send(entering(outfit("B-1"))) fails e and e.kind is :signed_out
  })
}

test "one receipt can't be entered again with other punctuation" with scenarios {
  play(() => {
    ann = hired("ann", :agent)
    _ = ann.send(entering(outfit("A-100")))
    expect ann.send(entering(outfit(each("A100", "#A-100", "a 100", "A-100.")))) fails e
      and e.message == "That order has already been entered, as “A-100”."
  })
}

test "a new or changed number needs letters or digits of its own, and shows as it was typed"
    with scenarios, test_tabs {
  play(() => {
    ann = hired("ann", :agent)
    (first, next) = (ann.send(entering(outfit("A-100"))), ann.send(entering(outfit("A-101"))))
    for number in ["A-0100", "1-23"] { _ = ann.send(entering(outfit(number))) }
    expect ann.send(entering(outfit("12-3"))) fails e and e.message.contains("“1-23”")
    for number in ["#", "--"] {
      expect ann.send(entering(outfit(number))) fails e
        and e.message.contains("a letter or a digit")
      expect ann.send(renumbering(ann, next, number)) fails e
        and e.message.contains("a letter or a digit")
    }

    expect ann.send(renumbering(ann, next, "A/100")) fails e and e.message.contains("“A-100”")
    _ = ann.send(renumbering(ann, first, "#A100"))
    expect ann.open_tab("/orders/{first}").texts(css("h1")) == ["Order #A100"]
  })
}

test "of two agents who enter one receipt at once, the second is told" with scenarios {
  play(() => {
    agents = ["ann", "bo"].map(name => hired(name, :agent))
    entries = [entering(outfit("A-100")), entering(outfit("A100"))]
    simulate(only: [], () => {
      replies = tasks.map_index(2, i => agents[i].post_call(entries[i]))
      expect replies.count(reply => reply.contains("already been entered")) == 1
    })
  })
}

test "an order needs 1 to 200 items, and a date that has begun somewhere" with scenarios {
  play(() => {
    ann = hired("ann", :agent)
    pins = Line { id: 9, name: "Pin", price: 1, quantity: 200 }
    for lines in [List<Line>(), outfit().lines + [pins]] {
      expect ann.send(entering(Sale { ..outfit(), lines })) fails e
        and e.message == "An order has to have 1 to 200 items."
    }

    expect ann.send(entering(Sale { ..outfit(), bought_on: date("2027-03-02") })) fails e
      and e.message == "That date is in the future."
    _ = ann.send(entering(Sale { ..outfit(), bought_on: date("2027-03-01"), lines: [pins] }))
  })
}

test "two lines can't share an id" with scenarios {
  play(() => {
    var sale = outfit()
    sale.lines[1].id = sale.lines[0].id
    expect hired("ann", :agent).send(entering(sale)) fails e and e.message.contains("id of its own")
  })
}

test "a correction reprices the order, but can't undo another that it hasn't seen" with scenarios {
  play(() => {
    (ann, bo) = (hired("ann", :agent), hired("bo", :agent))
    id = ann.send(entering(outfit()))
    order = bo.send(Server.orders.one(id))
    expect order.standing.paid == 115 and order.items.size == 4

    var corrected = copy order.entry
    corrected.sale.lines[0].price = 40
    _ = ann.send(Server.orders.correct(id, Edit.of(order.entry, corrected)))
    corrected.sale.lines[0].price = 90
    expect bo.send(Server.orders.correct(id, Edit.of(order.entry, corrected))) fails e
      and e.code == "changed_elsewhere"
    expect bo.send(Server.orders.one(id)).standing.paid == 95
  })
}

test "a correction saves the customer's details too" with scenarios {
  play(() => {
    ann = hired("ann", :agent)
    id = ann.send(entering(outfit()))
    entry = ann.send(Server.orders.one(id)).entry
    corrected = OrderEntry { ..entry, customer: Customer { name: "Zoë Lund", contact: "555-0100" } }
    _ = ann.send(Server.orders.correct(id, Edit.of(entry, corrected)))
    expect ann.send(Server.orders.one(id)).entry == corrected
  })
}

// ## Through the page

fn type_order(tab: BrowserTab, number: Str) {
  tab.type("Order number", number)
  tab.type("Customer", "Maya Okafor")
  tab.type("Item 1", "Boots")
  tab.type("Price of item 1", "80")
  tab.click("Add an item")
  tab.type("Item 2", "Socks")
  tab.type("Price of item 2", "12.5")
  tab.type("Quantity of item 2", "2")
}

test "an agent enters an order, sees it add up, and corrects it" with scenarios, test_tabs {
  play(() => {
    tab = hired("ann", :agent).open_tab("/orders/new")
    type_order(tab, "A-100")
    tab.click("The order had a promotion")
    tab.type("Money off ($)", "20")
    tab.type("On orders above ($)", "105")
    expect slip(tab, ".slip") == ["Items $105.00", "Promotion $0.00", "Paid $105.00"]
    tab.type("On orders above ($)", "10")
    tab.click("Save the order")
    expect tab.has_text(
      css("form"),
      "The money off has to be more than 0, and at most the threshold.",
    )
    tab.type("On orders above ($)", "100")
    expect slip(tab, ".slip") == ["Items $105.00", "Promotion −$20.00", "Paid $85.00"]
    tab.click("Save the order")
    expect slip(tab, "#receipt") == ["3 items $105.00", "Promotion −$20.00", "Paid $85.00"]

    tab.click("Correct")
    tab.click("Remove item 1")
    tab.click("Save the order")
    expect slip(tab, "#receipt") == ["2 items $25.00", "Promotion $0.00", "Paid $25.00"]
  })
}

test "a recent promotion takes one click, and a number that's taken keeps the typing"
    with scenarios, test_tabs {
  play(() => {
    ann = hired("ann", :agent)
    for number in ["A-1", "A-2"] { _ = ann.send(entering(outfit(number))) }
    tab = ann.open_tab("/orders/new")
    type_order(tab, "a-1")
    tab.click("$20.00 off above $100.00")
    tab.click("Save the order")
    expect tab.texts(css(".field-pairs .field-error"))
      == ["That order has already been entered, as “A-1”."]
    tab.type("Order number", "A-3")
    tab.click("Save the order")
    expect slip(tab, "#receipt").last() == "Paid $85.00"
  })
}

// Text that's copied from a mail or a PDF often has a direction mark or a non-breaking hyphen.
test "an order number that's pasted isn't taken for another order" with scenarios {
  play(() => {
    ann = hired("ann", :agent)
    pasted: OrderNumber = each("\u{200e}A-100", "A\u{2011}100")
    _ = ann.send(entering(outfit(pasted)))
    expect ann.send(entering(outfit("A-100"))) fails e
      and e.message == "That order has already been entered, as “{pasted}”."
    expect ann.send(Server.lists.orders(Query { search: "A-100" })).total == 1

    other = ann.send(entering(outfit("B-2")))
    expect ann.send(renumbering(ann, other, "A-100")) fails e
      and e.message == "That order has already been entered, as “{pasted}”."
  })
}

test "a half-typed order is still there after a look at another screen" with scenarios, test_tabs {
  play(() => {
    tab = hired("ann", :agent).open_tab("/orders/new")
    type_order(tab, "A-100")
    tab.click("Returns")
    tab.back()
    expect slip(tab, ".slip") == ["Items $105.00", "Paid $105.00"]
    tab.click("Save the order")
    expect slip(tab, "#receipt") == ["3 items $105.00", "Paid $105.00"]
    tab.visit("/orders/new")
    expect tab.value("Customer") == "" and not tab.screen().contains("Maya")
  })
}
