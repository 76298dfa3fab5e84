// A customer's appeal against their grades, and a second inspector's decision.
import calls
import server/backend { Tx }
import ../share/grading { Findings, Grade, allows_appeal, is_no_worse, total_deduction }
import ../share/returning { Grounds }
import ./access
import ./books
import ./inspections { are_acceptable, bad_grade, check_grades }
import ./records { Appeal, Inspection, Return }
import ./state { State }

export mutation enter(edit db: State, edit tx: Tx, number: Int, grounds: Grounds) {
  claim succeeds
    == ((old db).returns.row(number) is some(was) and access.caller_may(:appeal, old db, tx, was))
  claim if succeeds { db.returns.row(number)?.appeal?.grounds == grounds }
  claim if succeeds and books.are_valid(old db) { books.are_valid(db) }

  var saved = access.return_to(:appeal, db, tx, number)
  saved.appeal = Appeal { grounds, by: access.stamp(tx) }
  db.returns.put(number, saved)
}

export mutation decide(edit db: State, edit tx: Tx, number: Int, findings: Findings) {
  claim succeeds
    == ((old db).returns.row(number) is some(was)
      and access.caller_may(:decide, old db, tx, was)
      and is_fair_decision(findings, was))
  claim if succeeds { db.returns.row(number)?.decision?.findings == findings }
  claim if succeeds and books.are_valid(old db) { books.are_valid(db) }

  var saved = access.return_to(:decide, db, tx, number)
  check_grades(findings.grades, saved.items)
  check_none_worse(findings.grades, saved.grades())
  if findings.remark.is_blank() {
    fail calls.invalid("Tell the customer why you decided this.", field: "remark")
  }

  is_allowed = allows_appeal(saved.grades(), findings.grades)
  prove (total_deduction(findings.grades) < total_deduction(saved.grades()))
    == any i, grade in findings.grades { grade.deduction < saved.grades()[i].deduction }
  prove is_allowed == books.is_improved(saved.grades(), findings.grades)
  if is_allowed and saved.payout is :paid { saved.payout = :top_up_due }
  saved.decision = Inspection { findings, by: access.stamp(tx) }
  prove if books.are_valid(db) and db.orders.row(saved.order_id) is some(order) {
    books.agree(order, number, saved)
  }

  db.returns.put(number, saved)
}

spec fn is_fair_decision(findings: Findings, saved: Return) -> Bool {
  are_acceptable(findings.grades, saved.items)
    and not findings.remark.is_blank()
    and saved.inspection is some(appealed)
    and every i, grade in findings.grades {
      appealed.findings.grades.get(i) is some(earlier) and is_no_worse(grade, earlier)
    }
}

fn check_none_worse(grades: [Grade], appealed: [Grade]) {
  require grades.size == appealed.size
  claim succeeds == every i in 0..grades.size { is_no_worse(grades[i], appealed[i]) }

  for i, grade in grades {
    if grade.deduction > appealed[i].deduction {
      fail bad_grade(i, "deduction", "An appeal can't raise a deduction.")
    }

    if appealed[i].is_faulty() and not grade.is_faulty() {
      fail bad_grade(i, "condition", "An appeal can't take Faulty away.")
    }
  }
}
