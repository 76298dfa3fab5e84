// The rows that the server saves, and what follows from each. state.stet has their tables.
import ../share/refund
import ../share/refund { Item, Items, Standing, Total }
import ../share/sale { Contact, CustomerName, Sale, max_items }

// Who did something, and when.
pub data Stamp { user_id: Text, at: Moment }

pub data SavedCustomer { name: CustomerName, contact: Contact }

// `items` has the sale's lines, one piece at a time.
pub data Order { sale: Sale, paid: Total, items: Items, entered: Stamp }

// Returns none unless the sale has 1 to `max_items` items.
pub fn Order.from_sale(sale: Sale, entered: Stamp) -> Order? {
  var items: Items = []
  for line in sale.lines {
    for _ in 0..line.quantity {
      if items.size == max_items { return none }
      items.push(Item { name: line.name, price: line.price })
    }
  }

  if items.is_empty() { return none }
  Order { sale, paid: refund.standing(items, sale.promotion).paid, items, entered }
}

pub fn Order.standing(self) -> Standing { refund.standing(@items, @sale.promotion) }
