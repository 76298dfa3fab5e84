// The payments that are due on one order.
import ../share/grading { Grade }
import ../share/pricing { Money }
import ../share/refund
import ../share/returning { DuePayment, KeepWarning, total_due }
import ./records { Order, Return }
import ./state { Returns }

// The order's returns that an agent could pay now, oldest first.
pub fn payable(rows: Returns, order: Order) -> List<Int> {
  claim every number: Int { result.has(number) == is_payable(rows, order, number) }
  claim every j in 0..result.size {
    every i in 0..j { result[i] < result[j] }
  }

  var numbers = List<Int>()
  for done, item in order.items {
    invariant every number: Int {
      numbers.has(number) == any it in order.items[..done] { it.return_number == number }
    }

    invariant every j in 0..numbers.size {
      every i in 0..j { numbers[i] != numbers[j] }
    }

    if item.return_number is some(number) and not numbers.has(number) { numbers.push(number) }
  }

  numbers.sorted().filter(number => rows.get(number) is some(saved) and saved.awaits_payment())
}

pub spec fn is_payable(rows: Returns, order: Order, number: Int) -> Bool {
  (any item in order.items { item.return_number == number })
    and rows.row(number) is some(saved)
    and saved.awaits_payment()
}

// The grades that a return would be paid with. This is only for claims, so keep the code below from
// calling it. It can't be a `spec fn`, whose list might be too long for `refund.quote`.
pub fn parcel(rows: Returns, number: Int) -> List<Grade> { rows.get(number)?.grades() else [] }

pub spec fn parcels(rows: Returns, numbers: [Int]) -> [List<Grade>] {
  numbers.map(number => parcel(rows, number))
}

// Paying one return can change the next one's refund, so each is priced as if those before it had
// been paid. A payment that's due by itself isn't listed, and is left to its return's screen.
pub fn list(rows: Returns, order: Order) -> List<DuePayment> {
  claim result.map(it => it.return_number)
    == if payable(rows, order).size < 2 { [] } else { payable(rows, order) }
  claim every i, payment in result {
    rows.row(payment.return_number) is some(saved)
      and payment.refund == refund.quote(
        refund.settled_in_turn(order.items, parcels(rows, payable(rows, order))[..i]),
        order.sale.promotion,
        saved.grades(),
      )
  }

  numbers = payable(rows, order)
  if numbers.size < 2 { return [] }
  saved = numbers.map(number => row(rows, number))
  grades = saved.map(it => it.grades())
  prove grades == parcels(rows, numbers)
  refunds = refund.quote_in_turn(order.items, order.sale.promotion, grades)
  List.filled_by(numbers.size, i => DuePayment {
    return_number: numbers[i],
    refund: refunds[i],
    is_top_up: saved[i].payout is :top_up_due,
    is_under_appeal: saved[i].stage() is :appealed,
  })
}

// Tries canceling all of the list's unpaid returns, and then each alone. The first of the best is
// the one to warn of, if it leaves at least as much due. `due` is the order's list.
pub fn warning(rows: Returns, order: Order, due: [DuePayment]) -> KeepWarning? {
  claim if result is some(it) {
    is_total_without(order, graded_returns(rows, due), it.return_numbers, it.total)
      and it.total >= total_due(due)
      and not it.return_numbers.is_empty()
      and every number in it.return_numbers {
        due.any(payment => payment.return_number == number and not payment.is_top_up)
      }
  }

  unpaid = due.filter(it => not it.is_top_up).map(it => it.return_number)
  if unpaid.is_empty() { return none }
  graded = due.map(it => (it.return_number, row(rows, it.return_number).grades()))
  prove graded == graded_returns(rows, due)
  var best = copy unpaid, total = total_without(order, graded, unpaid)
  for number in unpaid {
    invariant is_total_without(order, graded, best, total)
    invariant not best.is_empty() and every it in best { unpaid.has(it) }

    alone = total_without(order, graded, [number])
    if alone > total { (best, total) = ([number], alone) }
  }

  if total < total_due(due) { return none }
  awaits_inspector = order.items.any(item => {
    item.return_number is some(number) and row(rows, number).stage() is :to_inspect | :appealed
  })

  KeepWarning { return_numbers: best, total, may_change: awaits_inspector }
}

// A listed return's number, and its grades.
pub type Graded = (Int, List<Grade>)

pub spec fn graded_returns(rows: Returns, due: [DuePayment]) -> [Graded] {
  due.map(it => (it.return_number, parcel(rows, it.return_number)))
}

pub spec fn grades_without(graded: [Graded], canceled: [Int]) -> [Grade] {
  graded.flat_map(it => if canceled.has(it.0) { [] } else { it.1 })
}

spec fn is_total_without(order: Order, graded: [Graded], canceled: [Int], total: Money) -> Bool {
  grades = grades_without(graded, canceled)
  grades.size <= Size.max_items() and order.quote(grades).amount() == total
}

// The other returns come to the same together as in turn, and that's far quicker to work out.
fn total_without(order: Order, graded: [Graded], canceled: [Int]) -> Money {
  claim is_total_without(order, graded, canceled, result)

  var others = List<Grade>()
  for done, (number, grades) in graded {
    invariant others == grades_without(graded[..done], canceled)

    if not canceled.has(number) { others.extend(grades) }
  }

  order.quote(others).amount()
}

fn row(rows: Returns, number: Int) -> Return {
  rows.get(number) else panic("an order names only returns that exist")
}
