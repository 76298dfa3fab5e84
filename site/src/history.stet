// What has happened to a return, oldest first.
import locale
import ../../share/grading { total_deduction }
import ../../share/pricing { Money }
import ../../src/account { Signature }
import ../../src/return_details { ReturnDetails }
import ./words { dollars }

data Entry { by: Signature, what: Text, remark: Text = "" }

fn entries(details: ReturnDetails) -> List<Entry> {
  var found: List<Entry> = [
    Entry { by: details.opened, what: "opened the return", remark: details.note },
  ]
  deducted = total_deduction(details.inspection?.findings.grades else [])
  if details.inspection is some(inspection) {
    found.push(Entry {
      by: inspection.by,
      what: graded(deducted),
      remark: inspection.findings.remark,
    })
  }

  if details.appeal is some(appeal) {
    found.push(Entry {
      by: appeal.by,
      what: "entered the customer's appeal",
      remark: appeal.grounds,
    })
  }

  if details.decision is some(decision) {
    what = decided(deducted, total_deduction(decision.findings.grades))
    found.push(Entry { by: decision.by, what, remark: decision.findings.remark })
  }

  for payment in details.payments {
    found.push(Entry { by: payment.by, what: paid(payment.refund.amount()) })
  }

  if details.canceled is some(by) { found.push(Entry { by, what: "canceled the return" }) }
  found.sorted_by(entry => entry.by.at)
}

fn graded(deducted: Money) -> Text {
  if deducted == 0 { return "graded the goods, with no deduction" }
  "graded the goods, and deducted {dollars(deducted)}"
}

fn decided(before: Money, after: Money) -> Text {
  if after == before { return "turned the appeal down" }
  "allowed the appeal, and lowered the deduction from {dollars(before)} to {dollars(after)}"
}

fn paid(amount: Money) -> Text {
  if amount < 0 { return "recorded a repayment of {dollars(-amount)}" }
  "recorded a refund of {dollars(amount)}"
}

pub view History(details: ReturnDetails) {
  <section class="stack">
    <h2>"History"</h2>
    <ol class="history">
      for i, entry in entries(details) key i {
        <li>
          <p><strong>{entry.by.name}</strong> " {entry.what}"</p>
          <small class="muted">{locale.date_time(entry.by.at)}</small>
          if not entry.remark.is_blank() { <blockquote>{entry.remark}</blockquote> }
        </li>
      }
    </ol>
  </section>
}
