// Everything that's due on an order, added up for the till.
import ../../share/returning { DuePayment, reference, total_due }
import ./badges { StageBadge }
import ./slip { TotalLine }
import ./words { dollars }

pub view DueList(due: List<DuePayment>) {
  if not due.is_empty() {
    <aside class="card stack due-list">
      <h2>"{due.size} payments are due"</h2>
      <dl class="slip" id="all-due">
        for payment in due { <DueLine payment={payment}/> }
        <TotalLine amount={total_due(due)}/>
      </dl>
      <p class="muted">
        "Each amount counts those above it as paid, so a return's own page may show another. The total is the same in any order."
      </p>
    </aside>
  }
}

view DueLine(payment: DuePayment) {
  <div>
    <dt>
      <span class="row">
        <a href="/returns/{payment.return_number}">{reference(payment.return_number)}</a>
        if payment.is_top_up { <span class="badge primary">"Top-up"</span> }
        if payment.refund.amount() < 0 { <span class="badge warning">"Repayment"</span> }
        if payment.is_under_appeal { <StageBadge stage={:appealed}/> }
      </span>
    </dt>
    <dd>{dollars(payment.refund.amount())}</dd>
  </div>
}
