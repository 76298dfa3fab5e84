// Grading returned goods.
import calls
import server/backend { Tx }
import ../share/grading { Findings, Grade }
import ../share/returning { ReturnedItem }
import ./access
import ./books
import ./records { Inspection, Return }
import ./state { State }

// A return's items never change, so this needs no check of what the inspector saw.
export mutation grade(edit db: State, edit tx: Tx, number: Int, findings: Findings) {
  claim succeeds
    == ((old db).returns.row(number) is some(was)
      and access.caller_may(:grade, old db, tx, was)
      and are_acceptable(findings.grades, was.items))
  claim if succeeds { db.returns.row(number)?.inspection?.findings == findings }
  claim if succeeds and books.are_valid(old db) { books.are_valid(db) }

  saved = access.return_to(:grade, db, tx, number)
  check_grades(findings.grades, saved.items)
  db.returns.put(number, Return {
    ..saved,
    inspection: Inspection { findings, by: access.stamp(tx) },
  })
}

// Each item has a grade, and a deduction needs wear or damage, a reason, and room in the price.
// A fault needs a note too.
pub spec fn are_acceptable(grades: [Grade], items: [ReturnedItem]) -> Bool {
  books.fit_prices(grades, items) and every given in grades {
    (given.deduction == 0 or given.condition is :worn | :damaged)
      and if given.deduction > 0 or given.condition is :faulty { not given.note.is_blank() }
  }
}

pub fn check_grades(grades: [Grade], items: [ReturnedItem]) {
  claim succeeds == are_acceptable(grades, items)

  if grades.size != items.size { fail calls.invalid("Give each returned item one grade.") }

  for i, given in grades {
    item = items[i]
    if given.position != item.position { fail calls.invalid("Give each returned item one grade.") }
    if given.deduction > item.price {
      fail bad_grade(i, "deduction", "That's more than the item's price.")
    }

    if given.deduction > 0 and not given.condition.allows_deduction {
      fail bad_grade(i, "deduction", "Only a worn or damaged item can have a deduction.")
    }

    if given.deduction > 0 and given.note.is_blank() {
      fail bad_grade(i, "note", "Tell the customer what the deduction is for.")
    }

    if given.is_faulty() and given.note.is_blank() {
      fail bad_grade(i, "note", "Say what's wrong with a faulty item.")
    }
  }
}

pub fn bad_grade(row: Int, field: Str, message: Str) -> calls.CallError {
  calls.invalid(message, field: "grades[{row}].{field}")
}
