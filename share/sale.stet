// An order, as an agent copies it from the receipt.
import time
import ./pricing { Money, Price, Promotion }

// Each item is graded by itself, so this is also the most rows that a grading form can have.
pub const max_items = 200

pub type OrderNumber = Text
  where not it.is_blank() and it.char_count() <= 40, "Enter an order number of up to 40 characters."

pub type ItemName = Text
  where not it.is_blank() and it.char_count() <= 100, "Name the item, in up to 100 characters."

pub type Quantity = Int where 1 <= it <= max_items, "Enter 1 to 200."

pub data Line { key id: Int, name: ItemName, price: Price, quantity: Quantity = 1 }

pub data Sale {
  number: OrderNumber,
  bought_on: time.Date,
  lines: List<Line>,
  promotion: Promotion?,
}

pub type CustomerName = Text
  where not it.is_blank() and it.char_count() <= 100, "Enter a name of up to 100 characters."

pub type Contact = Text where it.char_count() <= 200, "Keep this to 200 characters."

pub data Customer { name: CustomerName, contact: Contact = "" }
