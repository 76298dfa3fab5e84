// Everything that's due on an order, added up for the till.
import calls
import locale
import widgets/toasts
import ../../share/returning { DuePayment, KeepWarning, list_has_changed, reference, total_due }
import ../../src/payments
import ./badges { StageBadge }
import ./refund_cards { confirm_payment, payment_label }
import ./slip { TotalLine }
import ./words { dollars }

pub view DueList(order_id: Text, due: List<DuePayment>, warning: KeepWarning?) {
  live decision = calls.deciding_on(due)

  action record_all() {
    skip if running

    // The list may change behind the question, so this sends the one that it was about.
    seen = @decision.seen
    is_sure = await confirm_payment(total_due(seen.value))
    if not is_sure { return }
    await Server.payments.record_all(order_id, seen) catch refusal {
      // The page stops this by itself if it has heard of the change, but in other words.
      if refusal.code == "changed_elsewhere" { fail calls.invalid(list_has_changed) }
      fail refusal
    }

    toasts.show("They're all in the ledger.", kind: :success)
  }

  // The form outlasts its list. Otherwise the question would go too, and they wouldn't be told why.
  <form class="due-list" on.submit={record_all()}>
    if not due.is_empty() {
      <aside class="card stack">
        <h2>"{due.size} payments are due"</h2>
        <dl class="slip" id="all-due">
          for payment in due { <DueLine payment={payment}/> }
          <TotalLine amount={total_due(due)}/>
        </dl>
        <p class="muted">
          "Each amount counts those above it as paid, so a return's own page may show another figure. The total is the same whichever is paid first."
        </p>
        if warning is some(it) { <Warning warning={it}/> }
        <button class="primary unprinted">{payment_label(total_due(due))}</button>
      </aside>
    }
  </form>
}

view Warning(warning: KeepWarning) {
  live returns = locale.list(warning.return_numbers.map(number => reference(number)))

  <p class="alert warning unprinted">
    "If {@returns} were canceled, the total would be {dollars(warning.total)}. "
    if warning.may_change {
      "But an appeal or an ungraded return is waiting on this order, so canceling could still cost the customer money."
    } else {
      "The customer would do better to keep those goods. Ask them first, and cancel if they want them back."
    }
  </p>
}

view DueLine(payment: DuePayment) {
  <div>
    <dt>
      <span class="row">
        <a href="/returns/{payment.return_number}">{reference(payment.return_number)}</a>
        if payment.is_top_up { <span class="badge primary">"Top-up"</span> }
        if payment.refund.amount() < 0 { <span class="badge warning">"Repayment"</span> }
        if payment.is_under_appeal { <StageBadge stage={:appealed}/> }
      </span>
    </dt>
    <dd>{dollars(payment.refund.amount())}</dd>
  </div>
}
