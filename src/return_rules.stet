// The rules about returns, grades and appeals, which state.stet names. Each looks at the rows that
// a change has touched. `was` is a row before the change, and `now` is the row after it.
import server/saved_state { Tx }
import ../share/grading { Grade }
import ./bars
import ./books { fit_prices, is_improved }
import ./records { Inspection, Return, Stamp }
import ./roles
import ./roles { Duty }
import ./state { State }

// An item has room for one return's number, so two returns can't both pass this for the same item.
pub fn new_returns_hold_their_items(before: State, after: State) -> Bool {
  after.returns.all_changes(before.returns, (number, was, now) => {
    (none, some(opened)) = (was, now) else return true
    order = after.orders.get(opened.order_id) else return false
    opened.items.all(returned => {
      order.items.get(returned.position) is some(item)
        and item.return_number == number
        and item.price == returned.price
    })
  })
}

pub fn deductions_fit_prices(before: State, after: State) -> Bool {
  after.returns.all_changes(before.returns, (_, was, now) => {
    saved = now else return true
    inspection = saved.inspection else return true
    was?.inspection is not none or fit_prices(inspection.findings.grades, saved.items)
  })
}

// Canceling a return ends its appeal too, so a manager who graded it can do neither.
pub fn appeals_go_to_another(before: State, after: State) -> Bool {
  after.returns.all_new_values(
    before.returns,
    it => (it.inspection?.by.user_id, it.decision?.by.user_id),
    ((grader, decider)) => decider is none or grader != decider,
  )
    and after.returns.all_new_values(
      before.returns,
      it => it.appeal is not none
        and it.canceled is some(by)
        and it.inspection?.by.user_id == by.user_id,
      is_ended_by_grader => not is_ended_by_grader,
    )
}

pub fn bars_are_kept(before: State, after: State) -> Bool {
  after.returns.all_changes(before.returns, (_, was, now) => {
    saved = now else return true
    (was?.inspection is not none or not is_by_barred(before, saved, saved.inspection))
      and (was?.decision is not none or not is_by_barred(before, saved, saved.decision))
  })
}

fn is_by_barred(db: State, saved: Return, grading: Inspection?) -> Bool {
  grading is some(given) and bars.is_barred(db.returns, saved.order_id, given.by.user_id)
}

pub fn appeals_worsen_nothing(before: State, after: State) -> Bool {
  after.returns.all_changes(before.returns, (_, was, now) => {
    if was?.decision is not none { return true }
    saved = now else return true
    decision = saved.decision else return true
    appealed = saved.inspection else return false
    fit_prices(decision.findings.grades, saved.items)
      and keeps_faults_and_raises_nothing(decision.findings.grades, appealed.findings.grades)
  })
}

// This checks what `appeals.decide` saves, so it shares nothing with that code or its claims.
fn keeps_faults_and_raises_nothing(grades: [Grade], appealed: [Grade]) -> Bool {
  for i, grade in grades {
    earlier = appealed.get(i) else return false
    if grade.deduction > earlier.deduction { return false }
    if earlier.condition is :faulty and grade.condition != :faulty { return false }
  }

  true
}

pub fn won_appeals_are_topped_up(before: State, after: State) -> Bool {
  after.returns.all_changes(before.returns, (_, old_return, new_return) => {
    (some(was), some(now)) = (old_return, new_return) else return true
    (none, some(decision)) = (was.decision, now.decision) else return true
    appealed = now.inspection else return false
    was.payout != :paid
      or (now.payout is :top_up_due)
        == is_improved(appealed.findings.grades, decision.findings.grades)
  })
}

pub fn history_stays(before: State, after: State) -> Bool {
  after.returns.all_changes(before.returns, (_, old_return, new_return) => {
    was = old_return else return true
    now = new_return else return false
    (now.order_id, now.items, now.reason, now.note, now.opened)
        == (was.order_id, was.items, was.reason, was.note, was.opened)
      and (was.inspection is none or now.inspection == was.inspection)
      and (was.appeal is none or now.appeal == was.appeal)
      and (was.decision is none or now.decision == was.decision)
      and (was.canceled is none or now == was)
  })
}

pub fn steps_are_signed(before: State, after: State, tx: Tx) -> Bool {
  is_signed(before, after, tx, :serve, it => it.opened)
    and is_signed(before, after, tx, :inspect, it => it.inspection?.by)
    and is_signed(before, after, tx, :serve, it => it.appeal?.by)
    and is_signed(before, after, tx, :inspect, it => it.decision?.by)
    and is_signed(before, after, tx, :serve, it => it.canceled)
}

// Whether each return's stamp for one step, if this change has set it, is the caller's, and the
// caller has the duty for it.
fn is_signed(
  before: State,
  after: State,
  tx: Tx,
  duty: Duty,
  stamp_of: fn(Return) -> Stamp?,
) -> Bool {
  after.returns.all_new_values(before.returns, stamp_of, stamp => {
    signed = stamp else return true
    signed.user_id == tx.user_id and roles.with_rank(tx.role).may(duty)
  })
}
