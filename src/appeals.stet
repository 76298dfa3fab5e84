// A customer's appeal against their deductions, and a second inspector's decision.
import calls
import server/backend { Tx }
import ../share/grading { Findings, Grade, total_deduction }
import ../share/returning { Grounds }
import ./access
import ./books
import ./inspections { bad_grade, check_grades }
import ./records { Appeal, Inspection }
import ./state { State }

export mutation enter(edit db: State, edit tx: Tx, number: Int, grounds: Grounds) {
  claim if succeeds and books.are_valid(old db) { books.are_valid(db) }

  var saved = access.return_to(:appeal, db, tx, number)
  saved.appeal = Appeal { grounds, by: access.stamp(tx) }
  db.returns.put(number, saved)
}

export mutation decide(edit db: State, edit tx: Tx, number: Int, findings: Findings) {
  claim if succeeds and books.are_valid(old db) { books.are_valid(db) }

  var saved = access.return_to(:decide, db, tx, number)
  check_grades(findings.grades, saved.items)
  check_none_raised(findings.grades, saved.grades())
  if findings.remark.is_blank() {
    fail calls.invalid("Tell the customer why you decided this.", field: "remark")
  }

  is_lowered = total_deduction(findings.grades) < total_deduction(saved.grades())
  if is_lowered and saved.payout is :paid { saved.payout = :top_up_due }
  saved.decision = Inspection { findings, by: access.stamp(tx) }
  db.returns.put(number, saved)
}

fn check_none_raised(grades: [Grade], appealed: [Grade]) {
  require grades.size == appealed.size
  claim succeeds == every i in 0..grades.size { grades[i].deduction <= appealed[i].deduction }

  for i, grade in grades {
    if grade.deduction > appealed[i].deduction {
      fail bad_grade(i, "deduction", "An appeal can't raise a deduction.")
    }
  }
}
