// What has happened to a return, oldest first.
import locale
import ../../share/grading { Grade, finds_fault, total_deduction }
import ../../share/pricing { Money }
import ../../share/returning { ReturnedItem }
import ../../src/account { Signature }
import ../../src/return_details { ReturnDetails }
import ./words { dollars }

data Entry { by: Signature, what: Text, remark: Text = "", is_remark_printed: Bool = true }

fn entries(details: ReturnDetails) -> List<Entry> {
  var found: List<Entry> = [
    Entry {
      by: details.opened,
      what: "opened the return",
      remark: details.note,
      is_remark_printed: false,
    },
  ]
  first_grades = details.inspection?.findings.grades else []
  if details.inspection is some(inspection) {
    found.push(Entry {
      by: inspection.by,
      what: graded(total_deduction(first_grades)),
      remark: inspection.findings.remark,
    })
  }

  if details.appeal is some(appeal) {
    found.push(Entry {
      by: appeal.by,
      what: "entered the customer's appeal",
      remark: appeal.grounds,
    })
  }

  if details.decision is some(decision) {
    what = decided(details.items, first_grades, decision.findings.grades)
    found.push(Entry { by: decision.by, what, remark: decision.findings.remark })
  }

  for payment in details.payments {
    found.push(Entry { by: payment.by, what: paid(payment.refund.amount()) })
  }

  if details.canceled is some(by) { found.push(Entry { by, what: "canceled the return" }) }
  found.sorted_by(entry => entry.by.at)
}

fn graded(deducted: Money) -> Text {
  if deducted == 0 { return "graded the goods, with no deduction" }
  "graded the goods, and deducted {dollars(deducted)}"
}

fn decided(items: [ReturnedItem], appealed: [Grade], grades: [Grade]) -> Text {
  var faulty = List<Text>()
  for row, item in items {
    if finds_fault(appealed, grades, row) { faulty.push(item.name) }
  }

  (before, after) = (total_deduction(appealed), total_deduction(grades))
  found = "found {locale.list(faulty)} faulty"
  lowered = "lowered the deduction from {dollars(before)} to {dollars(after)}"
  match (not faulty.is_empty(), after < before) {
    (false, false) => "turned the appeal down"
    (false, true) => "allowed the appeal, and {lowered}"
    (true, false) => "allowed the appeal, and {found}"
    (true, true) => "allowed the appeal, {found}, and {lowered}"
  }
}

fn paid(amount: Money) -> Text {
  if amount < 0 { return "recorded a repayment of {dollars(-amount)}" }
  "recorded a refund of {dollars(amount)}"
}

pub view History(details: ReturnDetails) {
  <section class="stack">
    <h2>"History"</h2>
    <ol class="history">
      for i, entry in entries(details) key i {
        <li>
          <p><strong>{entry.by.name}</strong> " {entry.what}"</p>
          <small class="muted">{locale.date_time(entry.by.at)}</small>
          if not entry.remark.is_blank() {
            <blockquote class.unprinted={not entry.is_remark_printed}>{entry.remark}</blockquote>
          }
        </li>
      }
    </ol>
  </section>
}
