import server/scenarios { anonymous }
import ../share/pricing { Promotion }
import ../share/sale { Line, OrderNumber }
import ./main { play }
import ./people { hired }

// The order that most tests use. It comes to $135, so with $20 off above $100, $115 was paid.
pub fn outfit(number: OrderNumber = "A-100") -> Sale {
  Sale {
    number,
    bought_on: date("2027-02-20"),
    lines: [
      Line { id: 1, name: "Boots", price: 80 },
      Line { id: 2, name: "Scarf", price: 30 },
      Line { id: 3, name: "Socks", price: 12.50, quantity: 2 },
    ],
    promotion: Promotion { discount: 20, threshold: 100 },
  }
}

fn date(text: Str) -> time.Date { time.Date.parse(text) else panic("that's a date") }

test "an order number is entered once, however it's spelled" with scenarios {
  play(() => {
    ann = hired("ann", :agent)
    _ = ann.send(Server.orders.enter(outfit("A-100")))
    expect ann.send(Server.orders.enter(outfit(each("A-100", " a-100 ")))) fails e
      and e.message == "That order has already been entered."
    expect anonymous().send(Server.orders.enter(outfit("B-1"))) fails e and e.kind is :signed_out
  })
}

test "an order needs 1 to 200 items, and a date that has begun somewhere" with scenarios {
  play(() => {
    ann = hired("ann", :agent)
    pins = Line { id: 9, name: "Pin", price: 1, quantity: 200 }
    for lines in [List<Line>(), outfit().lines + [pins]] {
      expect ann.send(Server.orders.enter(Sale { ..outfit(), lines })) fails e
        and e.message == "An order has to have 1 to 200 items."
    }

    expect ann.send(Server.orders.enter(Sale { ..outfit(), bought_on: date("2027-03-02") })) fails e
      and e.message == "That date is in the future."
    _ = ann.send(Server.orders.enter(Sale {
      ..outfit(),
      bought_on: date("2027-03-01"),
      lines: [pins],
    }))
  })
}
