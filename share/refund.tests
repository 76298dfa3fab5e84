const twenty_off = Promotion { discount: 20, threshold: 100 }

fn priced(prices: [Price]) -> Items { prices.map(price => Item { name: "Thing", price }) }

fn back(position: Int, deduction: Price = 0) -> Grade { Grade { position, deduction } }

fn broken(position: Int) -> Grade { Grade { position, condition: :faulty } }

test "a return that leaves enough for the promotion is refunded in full" {
  expect quote(priced([80, 30, 25]), twenty_off, [back(2)]).amount() == 25
}

test "a return that breaks the promotion loses the discount, and its deduction" {
  refund = quote(priced([80, 30, 25]), twenty_off, [back(0, 7.50)])
  expect (refund.goods(), refund.discount_lost(), refund.deductions()) == (80, 20, 7.50)
  expect refund.amount() == 52.50
}

test "returning everything gives back just what was paid" {
  expect quote(priced([80, 30]), twenty_off, [back(0), back(1)]).amount() == 90
}

test "the shop absorbs a loss that a first return can't cover, until more comes back" {
  items = priced([100, 5])
  first = quote(items, twenty_off, [back(1)])
  expect first.amount() == 0 and first.absorbed() == 15
  second = quote(settled(items, [back(1)]), twenty_off, [back(0)])
  expect second.amount() == 85 and second.absorbed() == -15
}

test "a later return can take back part of an earlier refund" {
  items = settled(priced([100, 25, 5]), [back(1)])
  expect quote(items, twenty_off, [back(2)]).amount() == -15
}

test "ruining everything costs no more than was paid" {
  expect quote(priced([80, 30]), twenty_off, [back(0, 80), back(1, 30)]).amount() == 0
}

test "a promotion that the kept goods were only partly using is only partly lost" {
  items = settled(priced([95, 5, 5]), [broken(0)])
  refund = quote(items, twenty_off, [back(1)])
  expect (refund.discount_lost(), refund.discount_unused(), refund.amount()) == (10, 0, -5)
}

test "a promotion is won back in full, less what the kept goods are too cheap to use" {
  refund = quote(settled(priced([95, 12]), [back(0)]), twenty_off, [broken(0)])
  expect (refund.discount_won(), refund.discount_unused(), refund.amount()) == (20, 8, 12)
}

// An item's price and deduction in cents, when it's found to be faulty, and the parcel that it
// comes back in, if any.
type Parcel = Int where 0 <= it < 4
type Fault = sound | at_once | on_appeal
data Purchase { cents: u16, deduction: u16, fault: Fault, parcel: Parcel? }

test "parcel by parcel, the refunds match a plain model of returning it all at once" (
  drawn: List<Purchase>,
  discount: u16,
  margin: u16,
) {
  purchases = drawn[..min(drawn.size, max_items)]
  (off, above) = (Int(discount) + 1, Int(discount) + 1 + Int(margin))
  promotion = Promotion { discount: Money.units(off), threshold: Money.units(above) }
  var items = priced(purchases.map(it => Price(Money.units(it.cents)))), refunded = 0

  // A parcel's first turn is its refund, and its second is the top-up after its appeal.
  var paid_for = Set<Int>()
  for parcel in [0, 1, 0, 2, 3, 3, 1, 2] {
    is_top_up = not paid_for.add(parcel)
    var grades = List<Grade>()
    for position, it in purchases {
      if it.parcel != parcel { continue }
      if it.fault is :at_once or (it.fault is :on_appeal and is_top_up) {
        grades.push(broken(position))
      } else {
        grades.push(back(position, Money.units(min(it.deduction, it.cents))))
      }
    }

    refunded += quote(items, promotion, grades).amount().units
    items = settled(items, grades)
  }

  expect refunded == model_refund(purchases, off, above)
}

fn model_refund(purchases: [Purchase], off: Int, above: Int) -> Int {
  var paid = 0, kept = 0, faulty = 0, deducted = 0
  for it in purchases {
    paid += it.cents
    if it.parcel is none {
      kept += it.cents
    } else if it.fault is :sound {
      deducted += min(it.deduction, it.cents)
    } else {
      faulty += it.cents
    }
  }

  if paid > above { paid -= off }
  if kept + faulty > above { kept = max(0, kept - off) }
  max(0, paid - kept - deducted)
}
