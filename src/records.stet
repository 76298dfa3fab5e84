// The rows that the server saves, and what follows from each. state.stet has their tables.
import ../share/grading { Findings, Grade, Note }
import ../share/pricing { Money }
import ../share/refund
import ../share/refund { Item, Items, Refund, Standing, Total }
import ../share/returning { Grounds, Reason, ReturnedItem, Stage }
import ../share/sale { Contact, CustomerName, Sale, max_items }
import ./books

// Who did something, and when.
pub data Stamp { user_id: Text, at: Moment }

pub data SavedCustomer { name: CustomerName, contact: Contact }

// `amount` is the money that moved, and `refund` and `grades` are how it was worked out.
// `counts_faults` is false if an earlier release recorded it, which priced Faulty goods as As new.
pub data Payment {
  return_number: Int,
  amount: Money,
  refund: Refund,
  grades: List<Grade>,
  by: Stamp,
  counts_faults: Bool = false,
}

// `items` has the sale's lines, one piece at a time.
pub data Order {
  sale: Sale,
  paid: Total,
  items: Items,
  payments: List<Payment> = [],
  entered: Stamp,
}

// Returns none unless the sale has 1 to `max_items` items.
pub fn Order.from_sale(sale: Sale, entered: Stamp) -> Order? {
  claim (result is not none) == (1 <= sale.lines.sum(line => line.quantity) <= max_items)
  claim if result is some(order) {
    order.sale == sale
      and order.entered == entered
      and books.matches_its_sale(order)
      and order.paid == order.standing().paid
      and order.payments.is_empty()
      and every item in order.items { books.is_untouched(item) }
  }

  var items: Items = []
  for at, line in sale.lines {
    invariant every item in items { books.is_untouched(item) }
    invariant at <= items.size == sale.lines[..at].sum(it => it.quantity)
    invariant items.sum(it => it.price) == sale.lines[..at].sum(it => it.price * it.quantity)
    invariant every done in 0..at { books.has_line(items, sale.lines, done) }

    spec earlier = items
    for count in 0..line.quantity {
      invariant every item in items { books.is_untouched(item) }
      invariant items.size == earlier.size + count and items[..earlier.size] == earlier
      invariant every item in items[earlier.size..] {
        item.name == line.name and item.price == line.price
      }

      invariant items.sum(it => it.price) == earlier.sum(it => it.price) + line.price * count

      if items.size == max_items { return none }
      items.push(Item { name: line.name, price: line.price })
    }
  }

  if items.is_empty() { return none }
  Order { sale, paid: refund.standing(items, sale.promotion).paid, items, entered }
}

pub fn Order.standing(self) -> Standing { refund.standing(@items, @sale.promotion) }

pub fn Order.refunded(self) -> Money { @payments.sum(payment => payment.amount) }

// What the graded items would be refunded if they were paid for next.
pub fn Order.quote(self, grades: [Grade]) -> Refund {
  refund.quote(@items, @sale.promotion, grades)
}

pub fn Order.payments_for(self, return_number: Int) -> List<Payment> {
  @payments.filter(payment => payment.return_number == return_number)
}

pub fn Order.due_for(self, saved: Return) -> Refund? {
  if saved.awaits_payment() { @quote(saved.grades()) } else { none }
}

// A return that was canceled doesn't count.
pub fn Order.has_returns(self) -> Bool {
  not @payments.is_empty() or @items.any(item => item.is_refunded or item.return_number is not none)
}

pub fn Order.with_items_held(self, returned: [ReturnedItem], number: Int) -> Order {
  claim has_same_money(self, result)

  items = List.filled_by(@items.size, position => {
    item = @items[position]
    if returned.any(it => it.position == position) {
      Item { ..item, return_number: number }
    } else {
      item
    }
  })

  Order { ..self, items }
}

pub fn Order.with_items_released(self, number: Int) -> Order {
  claim has_same_money(self, result)

  items = @items.map(item => {
    if item.return_number == number and not item.is_refunded {
      Item { ..item, return_number: none }
    } else {
      item
    }
  })

  Order { ..self, items }
}

pub spec fn has_same_money(was: Order, now: Order) -> Bool {
  now.standing() == was.standing() and books.matches_its_sale(now) == books.matches_its_sale(was)
}

pub fn Order.with_payment(self, return_number: Int, grades: [Grade], by: Stamp) -> Order {
  quoted = @quote(grades)
  payment = Payment {
    return_number,
    amount: quoted.amount(),
    refund: quoted,
    grades,
    by,
    counts_faults: true,
  }

  Order { ..self, items: refund.settled(@items, grades), payments: @payments + [payment] }
}

// A top-up is due when an appeal lowers a deduction, or makes another item Faulty, after the refund
// has been paid.
pub type Payout = unpaid | paid | top_up_due

pub data Inspection { findings: Findings, by: Stamp }
pub data Appeal { grounds: Grounds, by: Stamp }

pub data Return {
  order_id: Text,
  items: List<ReturnedItem>,
  reason: Reason,
  note: Note,
  opened: Stamp,
  inspection: Inspection? = none,
  appeal: Appeal? = none,
  decision: Inspection? = none,  // on the appeal
  payout: Payout = :unpaid,
  canceled: Stamp? = none,
} where (decision is none or appeal is not none) and (appeal is none or inspection is not none)

pub fn Return.stage(self) -> Stage {
  if @canceled is not none { return :canceled }
  if @inspection is none { return :to_inspect }
  if @appeal is not none and @decision is none { return :appealed }
  if @awaits_payment() { :to_pay } else { :settled }
}

pub fn Return.awaits_payment(self) -> Bool {
  @canceled is none and @inspection is not none and @payout != :paid
}

// The grades that stand, which are none at all before the inspection.
pub fn Return.grades(self) -> List<Grade> {
  if @decision is some(decision) { return decision.findings.grades }
  @inspection?.findings.grades else []
}
