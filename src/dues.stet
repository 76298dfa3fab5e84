// The payments that are due on one order.
import ../share/refund
import ../share/returning { DuePayment }
import ./records { Order, Return }
import ./state { Returns }

// The order's returns that an agent could pay now, oldest first.
pub fn payable(returns: Returns, order: Order) -> List<Int> {
  var numbers = List<Int>()
  for item in order.items {
    if item.return_number is some(number) and not numbers.has(number) { numbers.push(number) }
  }

  numbers.sorted().filter(number => row(returns, number).awaits_payment())
}

// Paying one return can change the next one's refund, so each is priced as if those before it had
// been paid. A payment that's due by itself isn't listed, and is left to its return's screen.
pub fn list(returns: Returns, order: Order) -> List<DuePayment> {
  numbers = payable(returns, order)
  if numbers.size < 2 { return [] }
  saved = numbers.map(number => row(returns, number))
  refunds = refund.quote_in_turn(order.items, order.sale.promotion, saved.map(it => it.grades()))
  List.filled_by(numbers.size, i => DuePayment {
    return_number: numbers[i],
    refund: refunds[i],
    is_top_up: saved[i].payout is :top_up_due,
    is_under_appeal: saved[i].stage() is :appealed,
  })
}

fn row(returns: Returns, number: Int) -> Return {
  returns.get(number) else panic("an order names only returns that exist")
}
