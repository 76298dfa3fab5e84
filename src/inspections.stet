// Grading returned goods.
import calls
import server/backend { Tx }
import ../share/grading { Findings, Grade }
import ../share/returning { ReturnedItem }
import ./access
import ./books
import ./records { Inspection, Return }
import ./state { State }

// A return's items never change, so this needs no check of what the inspector saw.
export mutation grade(edit db: State, edit tx: Tx, number: Int, findings: Findings) {
  claim if succeeds and books.are_valid(old db) { books.are_valid(db) }

  saved = access.return_to(:grade, db, tx, number)
  check_grades(findings.grades, saved.items)
  db.returns.put(number, Return {
    ..saved,
    inspection: Inspection { findings, by: access.stamp(tx) },
  })
}

pub fn check_grades(grades: [Grade], items: [ReturnedItem]) {
  claim if succeeds {
    grades.size == items.size and every i in 0..grades.size {
      grades[i].position == items[i].position and grades[i].deduction <= items[i].price
    }
  }

  if grades.size != items.size { fail calls.invalid("Give each returned item one grade.") }

  for i, given in grades {
    item = items[i]
    if given.position != item.position { fail calls.invalid("Give each returned item one grade.") }
    if given.deduction > item.price {
      fail bad_grade(i, "deduction", "That's more than the item's price.")
    }

    if given.deduction > 0 and not given.condition.allows_deduction {
      fail bad_grade(i, "deduction", "Only a worn or damaged item can have a deduction.")
    }

    if given.deduction > 0 and given.note.is_blank() {
      fail bad_grade(i, "note", "Tell the customer what the deduction is for.")
    }
  }
}

pub fn bad_grade(row: Int, field: Str, message: Str) -> calls.CallError {
  calls.invalid(message, field: "grades[{row}].{field}")
}
