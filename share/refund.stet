// The arithmetic of a refund.
//
// What the shop keeps depends only on which items have come back, and on their grades. A refund
// is how far that amount falls. So the refunds always add up, however the items are split between
// returns, and nothing is ever shared out or rounded. refund_proofs.stet proves that.
import ./grading { Grade }
import ./pricing { Money, Price, Promotion, discount_on }
import ./sale { ItemName, max_items }

// One piece of an order, so a line of three is three of these. It's priced as kept until it has
// been refunded, even while it's in a return. `is_faulty` says that it was refunded as Faulty, and
// so still counts toward the promotion's threshold.
pub data Item {
  name: ItemName,
  price: Price,
  return_number: Int? = none,
  is_refunded: Bool = false,
  deduction: Price = 0,
  is_faulty: Bool = false,
} where is_refunded or not is_faulty

pub type Items = List<Item> where it.size <= max_items
pub type Total = Money where 0 <= it <= 200_000_000

// Where an order stands. Goods are at full price.
pub data Standing {
  paid: Total,
  goods: Total,     // that the customer keeps
  discount: Total,  // that comes off those
  deductions: Total,
  faulty: Total = 0,  // the refunded goods that still count toward the threshold
  unused: Total = 0,  // the rest of the promotion, which the kept goods are too cheap to use
} where discount <= goods

pub fn standing(items: Items, promotion: Promotion?) -> Standing {
  claim result.goods
    == items.sum(item => if item.is_refunded { Money.units(0) } else { item.price })
  claim result.faulty == items.sum(item => if item.is_faulty { item.price } else { Money.units(0) })
  claim result.discount + result.unused == discount_on(result.goods + result.faulty, promotion)
  claim result.unused == 0 or result.discount == result.goods
  claim result.deductions == items.sum(item => item.deduction)

  // What was paid caps the money kept, and no return changes it.
  spec full_price = items.sum(item => item.price)
  claim result.paid == full_price - discount_on(full_price, promotion)

  // Until something has been refunded, the shop keeps just what was paid.
  claim if every item in items { not item.is_refunded } { result.repriced() == result.paid }

  bought = items.sum(item => item.price)
  goods = items.sum(item => if item.is_refunded { Money.units(0) } else { item.price })
  faulty = items.sum(item => if item.is_faulty { item.price } else { Money.units(0) })
  earned = discount_on(goods + faulty, promotion)
  Standing {
    paid: bought - discount_on(bought, promotion),
    goods,
    discount: min(earned, goods),
    deductions: items.sum(item => item.deduction),
    faulty,
    unused: max(0, earned - goods),
  }
}

// What's measured against the threshold.
pub fn Standing.counted(self) -> Money { @goods + @faulty }

// The whole promotion while it holds, and otherwise nothing.
pub fn Standing.earned(self) -> Money { @discount + @unused }

// What the kept goods now cost.
pub fn Standing.repriced(self) -> Money { @goods - @discount }

// A lost promotion or a large deduction can come to more than was paid. The shop absorbs that.
pub fn Standing.absorbed(self) -> Money { max(0, @repriced() + @deductions - @paid) }

pub fn Standing.money_kept(self) -> Money {
  // A customer never gets back more than they paid, and never pays more than they did at first.
  claim 0 <= result <= @paid
  claim result == min(@paid, @goods - @discount + @deductions)

  @repriced() + @deductions - @absorbed()
}

// A step from one standing to the next, from which each line of an itemized refund follows.
pub data Refund { before: Standing, after: Standing }

pub fn Refund.goods(self) -> Money { @before.goods - @after.goods }
pub fn Refund.deductions(self) -> Money { @after.deductions - @before.deductions }
pub fn Refund.absorbed(self) -> Money { @after.absorbed() - @before.absorbed() }

pub fn Refund.discount_lost(self) -> Money {
  if @after.earned() == 0 { @before.discount } else { 0 }
}

pub fn Refund.discount_won(self) -> Money {
  if @after.earned() == 0 { 0 } else { @after.earned() - @before.earned() }
}

pub fn Refund.discount_unused(self) -> Money {
  if @after.earned() == 0 { 0 } else { @after.unused - @before.unused }
}

// All that the promotion adds to the refund, or takes from it.
pub fn Refund.promotion(self) -> Money {
  claim result == @discount_won() - @discount_lost() - @discount_unused()

  @after.discount - @before.discount
}

// It's negative if the customer has to pay back part of an earlier refund.
pub fn Refund.amount(self) -> Money {
  // The itemized lines add up to the amount.
  claim result == @goods() + @promotion() - @deductions() + @absorbed()

  @before.money_kept() - @after.money_kept()
}

// Returns the items as they are once the graded ones have been refunded.
pub fn settled(items: Items, grades: [Grade]) -> Items {
  claim result.size == items.size
  claim every i in 0..items.size {
    if grades.any(grade => grade.position == i) {
      grades.any(
        grade => grade.position == i
          and result[i] == Item {
            ..items[i],
            is_refunded: true,
            deduction: grade.deduction,
            is_faulty: grade.condition is :faulty,
          }
      )
    } else {
      result[i] == items[i]
    }
  }

  List.filled_by(items.size, position => {
    match grades.first_where(grade => grade.position == position) {
      some(grade) => Item {
        ..items[position],
        is_refunded: true,
        deduction: grade.deduction,
        is_faulty: grade.is_faulty(),
      }
      none => copy items[position]
    }
  })
}

pub fn quote(items: Items, promotion: Promotion?, grades: [Grade]) -> Refund {
  Refund { before: standing(items, promotion), after: standing(settled(items, grades), promotion) }
}

// The items once each of these parcels of graded goods has been refunded, first to last.
pub spec fn settled_in_turn(items: Items, parcels: [List<Grade>]) -> Items {
  last = parcels.last() else return items
  settled(settled_in_turn(items, parcels[..parcels.size - 1]), last)
}

// The refunds for several parcels of graded goods, if they're paid first to last.
pub fn quote_in_turn(items: Items, promotion: Promotion?, parcels: [List<Grade>]) -> List<Refund> {
  claim result.size == parcels.size
  claim every i, grades in parcels {
    result[i] == quote(settled_in_turn(items, parcels[..i]), promotion, grades)
  }

  var so_far: Items = items, refunds = List<Refund>()
  for done, grades in parcels {
    invariant so_far == settled_in_turn(items, parcels[..done]) and refunds.size == done
    invariant every i in 0..done {
      refunds[i] == quote(settled_in_turn(items, parcels[..i]), promotion, parcels[i])
    }

    refunds.push(quote(so_far, promotion, grades))
    so_far = settled(so_far, grades)
  }

  refunds
}
