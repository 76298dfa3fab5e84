// The order and the grades that the tests use.
import time
import ../../share/grading { Grade }
import ../../share/pricing { Price, Promotion }
import ../../share/sale { Line, OrderNumber, Sale }

// This comes to $135, so with $20 off above $100, $115 was paid.
pub fn outfit(number: OrderNumber = "A-100") -> Sale {
  Sale {
    number,
    bought_on: date("2027-02-20"),
    lines: [
      Line { id: 1, name: "Boots", price: 80 },
      Line { id: 2, name: "Scarf", price: 30 },
      Line { id: 3, name: "Socks", price: 12.50, quantity: 2 },
    ],
    promotion: Promotion { discount: 20, threshold: 100 },
  }
}

pub fn date(text: Str) -> time.Date { time.Date.parse(text) else panic("that's a date") }

// The positions of the items in `outfit()`.
pub const boots = 0
pub const scarf = 1
pub const socks = 2
pub const more_socks = 3

pub fn as_new(position: Int) -> Grade { Grade { position } }

pub fn damaged(position: Int, deduction: Price) -> Grade {
  Grade { position, condition: :damaged, deduction, note: "Scuffed" }
}

pub fn faulty(position: Int) -> Grade { Grade { position, condition: :faulty, note: "Sole split" } }
