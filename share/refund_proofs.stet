// What follows from the arithmetic in refund.stet. None of this runs.
import ./grading { Grade }
import ./pricing { Money, Promotion, discount_on }
import ./refund { Item, Items, Refund, quote, settled, settled_in_turn, standing }

// However a return is split in two, the parts are refunded as much as the whole. That holds after
// any earlier returns, so it extends to any number of parts.
pub proof fn separately_is_together(
  items: Items,
  promotion: Promotion?,
  both: [Grade],
  split: Size,
) {
  require split <= both.size

  spec (later, earlier) = (both[..split], both[split..])
  claim quote(items, promotion, earlier).amount()
      + quote(settled(items, earlier), promotion, later).amount()
    == quote(items, promotion, both).amount()

  // Both ways leave the items the same, and a refund depends on nothing else.
  prove settled(settled(items, earlier), later) == settled(items, both)
}

// What several parcels of graded goods are refunded in all, if they're paid first to last.
pub spec fn total_in_turn(items: Items, promotion: Promotion?, parcels: [List<Grade>]) -> Money {
  last = parcels.last() else return 0
  earlier = parcels[..parcels.size - 1]
  total_in_turn(items, promotion, earlier)
    + quote(settled_in_turn(items, earlier), promotion, last).amount()
}

// Parcels that are paid in turn come to one refund for all of their grades, in whatever order.
pub proof fn in_turn_is_together(
  items: Items,
  promotion: Promotion?,
  parcels: [List<Grade>],
  together: [Grade],
) {
  require every grade: Grade {
    together.has(grade) == any parcel in parcels { parcel.has(grade) }
  }

  require every one in together {
    every other in together { one.position != other.position or one == other }
  }

  claim total_in_turn(items, promotion, parcels) == quote(items, promotion, together).amount()

  what_paying_in_turn_leaves(items, promotion, parcels)
  prove settled_in_turn(items, parcels) == settled(items, together)
}

// The induction for the proof above: how much the shop then keeps, and what becomes of each item.
proof fn what_paying_in_turn_leaves(items: Items, promotion: Promotion?, parcels: [List<Grade>]) {
  spec now = settled_in_turn(items, parcels)
  claim total_in_turn(items, promotion, parcels)
    == standing(items, promotion).money_kept() - standing(now, promotion).money_kept()
  claim now.size == items.size and every i, item in items {
    if any parcel in parcels { parcel.any(grade => grade.position == i) } {
      any parcel in parcels {
        parcel.any(
          grade => grade.position == i
            and now[i] == Item {
              ..item,
              is_refunded: true,
              deduction: grade.deduction,
              is_faulty: grade.condition is :faulty,
            }
        )
      }
    } else {
      now[i] == item
    }
  }

  if parcels.size > 0 {
    what_paying_in_turn_leaves(items, promotion, parcels[..parcels.size - 1])
  }
}

// A refund is never more than the price of the goods in it, plus any deduction or promotion that it
// gives back.
pub proof fn no_refund_exceeds_its_goods(refund: Refund, promotion: Promotion?) {
  require refund.before.paid == refund.after.paid and refund.goods() >= 0
  require every it in [refund.before, refund.after] {
    it.discount == min(it.goods, it.earned())
      and it.earned() == discount_on(it.goods + it.faulty, promotion)
  }

  claim refund.amount() <= refund.goods() + max(0, -refund.deductions()) + refund.discount_won()
}

pub proof fn a_second_refund_is_nothing(items: Items, promotion: Promotion?, grades: [Grade]) {
  claim quote(settled(items, grades), promotion, grades).amount() == 0
}

// Whether the customer is no worse off for an item as it is `now`. It may have come back since, but
// only as Faulty.
pub spec fn is_no_dearer(now: Item, was: Item) -> Bool {
  now.price == was.price
    and now.deduction <= was.deduction
    and (now.is_faulty or (now.is_refunded == was.is_refunded and not was.is_faulty))
}

// Finding faults and lowering deductions never cost the promotion, or let the shop keep more.
pub proof fn faults_cost_nothing(was: Items, now: Items, promotion: Promotion?) {
  require now.size == was.size and every i, item in was { is_no_dearer(now[i], item) }

  spec (before, after) = (standing(was, promotion), standing(now, promotion))
  claim after.earned() >= before.earned()
  claim after.paid == before.paid and after.money_kept() <= before.money_kept()

  counted_is_one_sum(was, promotion)
  counted_is_one_sum(now, promotion)
  prove after.counted() >= before.counted()
  prove after.goods <= before.goods and after.deductions <= before.deductions
}

proof fn counted_is_one_sum(items: Items, promotion: Promotion?) {
  claim standing(items, promotion).counted()
    == items.sum(item => if item.is_refunded and not item.is_faulty {
      Money.units(0)
    } else {
      item.price
    })
}
