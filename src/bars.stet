// Once an appealed return is canceled, whoever gave the appealed grades is barred from that order.
// They can't grade its returns, or decide their appeals. A bar isn't saved, but follows from the
// canceled return, which never changes.
import ./state { Returns }

pub fn is_barred(returns: Returns, order_id: Text, user_id: Text) -> Bool {
  claim result == any number: Int {
    returns.row(number) is some(saved)
      and saved.order_id == order_id
      and saved.appeal is not none
      and saved.canceled is not none
      and saved.inspection?.by.user_id == user_id
  }

  returns.count_by(it => it.bar, (order_id, user_id)) > 0
}

// The numbers of the order's returns that were appealed and then canceled, oldest first.
pub fn canceled_appeals(returns: Returns, order_id: Text) -> List<Int> {
  returns.all_by(it => it.bar).under(order_id).keys().sorted()
}
