// What the page and the server both need to know about a return.
import ./pricing { Money, Price }
import ./refund { Refund }
import ./sale { ItemName }

// Why the customer is sending the goods back.
pub table Reason   | label: Str {
  changed_mind     | "Changed their mind"
  wrong_size       | "Wrong size or fit"
  not_as_described | "Not as described"
  faulty           | "Arrived damaged or faulty"
  other            | "Another reason"
}

pub type Grounds = Text
  where not it.is_blank() and it.char_count() <= 2_000,
    "Say what the customer disputes, in up to 2,000 characters."

pub table Stage | label: Str {
  to_inspect    | "To inspect"
  appealed      | "Under appeal"
  to_pay        | "To pay"
  settled       | "Settled"
  canceled      | "Canceled"
}

// What's given up by canceling a return.
pub data Stake { stage: Stage, due: Refund? }

// A line in the list of what's due on an order.
pub data DuePayment {
  key return_number: Int,
  refund: Refund,
  is_top_up: Bool,
  is_under_appeal: Bool,
}

pub fn total_due(due: [DuePayment]) -> Money { due.sum(payment => payment.refund.amount()) }

// Canceling these returns would leave `total` due on their order, which is no less than its list
// comes to.
pub data KeepWarning {
  return_numbers: List<Int>,
  total: Money,

  // Whether any of the order's returns is ungraded or under appeal. Unlike in ReturnDetails, one
  // that's only waiting to be paid doesn't count, since the list has priced it already.
  may_change: Bool,
}

pub const list_has_changed: Str = "What's due on this order has changed since you saw it, so this wasn't recorded. Check the new figures first."

// A return has its own copy of the name and the price, since its order can be corrected once it has
// been canceled.
pub data ReturnedItem { key position: Int, name: ItemName, price: Price }

pub fn reference(return_number: Int) -> Text { "R-{return_number}" }
