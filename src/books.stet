// What's true of the saved rows at all times, which State.invariants names. None of this calls the
// code that changes them, since a slip there would then be in the rule too.
import ../share/pricing { discount_on }
import ../share/refund { Item }
import ../share/sale { Line, max_items }
import ./records { Order }

// The items are the lines that were typed, one piece at a time, and what was paid is their price.
pub fn matches_its_sale(order: Order) -> Bool {
  lines = order.sale.lines
  if not (1 <= lines.size <= max_items) { return false }
  bought = lines.sum(line => line.price * line.quantity)
  order.paid == bought - discount_on(bought, order.sale.promotion)
    and order.items.size == lines.sum(line => line.quantity)
    and every at in 0..lines.size { has_line(order.items, lines, at) }
}

// A line's pieces come straight after those of the lines above it.
pub fn has_line(items: [Item], lines: [Line], at: Int) -> Bool {
  require 0 <= at < lines.size

  (line, first) = (lines[at], lines[..at].sum(it => it.quantity))
  every position in first..first + line.quantity {
    items.get(position) is some(item) and item.name == line.name and item.price == line.price
  }
}

pub fn is_untouched(item: Item) -> Bool {
  item.return_number is none and not item.is_refunded and item.deduction == 0
}
