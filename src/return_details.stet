// All that a return's screen shows.
import server/backend { User }
import ../share/grading { Findings, Grade }
import ../share/pricing { Promotion }
import ../share/refund { Items, Refund }
import ../share/returning { Reason, ReturnedItem, Stage }
import ../share/sale { Customer }
import ./access
import ./access { Step }
import ./account { Signature, signature }
import ./bars
import ./dues
import ./records { Inspection, Order }
import ./state { State }

pub data ShownInspection { findings: Findings, by: Signature }
pub data ShownAppeal { grounds: Text, by: Signature }
pub data ShownPayment { refund: Refund, grades: List<Grade>, by: Signature }

pub data ReturnDetails {
  number: Int,
  stage: Stage,
  order_id: Text,
  order_number: Text,
  order_items: Items,
  promotion: Promotion?,
  customer: Customer?,  // none for an inspector
  items: List<ReturnedItem>,
  grades: List<Grade>,
  reason: Reason,
  note: Text,
  opened: Signature,
  inspection: ShownInspection?,
  appeal: ShownAppeal?,
  decision: ShownInspection?,
  canceled: Signature?,
  payments: List<ShownPayment>,
  due: Refund?,
  is_listed: Bool,  // whether `due` is one of several payments, which the order's screen lists

  // Whether this return is under appeal, or another of its order's isn't settled. Unlike in a
  // KeepWarning, one that's only waiting to be paid counts, since paying it can change `due`.
  may_change: Bool,

  steps: List<Step>,  // those that the user can take now
  bar_notice: Text?,
  canceled_appeals: List<Int>,  // the order's other returns that were appealed and then canceled
}

export query one(user: User, db: State, number: Int) -> ReturnDetails {
  saved = access.return_to_read(db, user, number)
  order = access.order_of(db, saved)
  payments = order.payments_for(number)
  ReturnDetails {
    number,
    stage: saved.stage(),
    order_id: saved.order_id,
    order_number: order.sale.number,
    order_items: order.items,
    promotion: order.sale.promotion,
    customer: access.customer(db, user, saved.order_id),
    items: saved.items,
    grades: saved.grades(),
    reason: saved.reason,
    note: saved.note,
    opened: signature(db, saved.opened),
    inspection: saved.inspection.map(it => shown(db, it)),
    appeal: saved.appeal.map(it => ShownAppeal { grounds: it.grounds, by: signature(db, it.by) }),
    decision: saved.decision.map(it => shown(db, it)),
    canceled: saved.canceled.map(it => signature(db, it)),
    payments: payments.map(it => ShownPayment {
      refund: it.refund,
      grades: it.grades,
      by: signature(db, it.by),
    }),
    due: order.due_for(saved),
    is_listed: saved.awaits_payment() and dues.payable(access.returns(db, user), order).size >= 2,
    may_change: saved.stage() is :appealed or has_other_unsettled(db, user, order, number),
    steps: access.steps(db, user, saved),
    bar_notice: access.bar_notice(db, user, saved),
    canceled_appeals: bars.canceled_appeals(access.returns(db, user), saved.order_id)
      .filter(other => other != number),
  }
}

fn has_other_unsettled(db: State, user: User, order: Order, number: Int) -> Bool {
  order.items.any(item => {
    item.return_number is some(other)
      and other != number
      and access.return_to_read(db, user, other).stage() != :settled
  })
}

fn shown(db: State, inspection: Inspection) -> ShownInspection {
  ShownInspection { findings: inspection.findings, by: signature(db, inspection.by) }
}
