// What an inspector says about returned goods.
import ./pricing { Money, Price }

pub type Note = Text where it.char_count() <= 500, "Keep this to 500 characters."

// A fault isn't the customer's doing, so nothing is deducted for it.
pub table Condition | label: Str | allows_deduction: Bool {
  as_new            | "As new"   | false
  faulty            | "Faulty"   | false
  worn              | "Worn"     | true
  damaged           | "Damaged"  | true
}

// `position` is the item's place among its order's items.
pub data Grade {
  key position: Int,
  condition: Condition = :as_new,
  deduction: Price = 0,
  note: Note = "",
}

pub fn Grade.is_faulty(self) -> Bool { @condition is :faulty }

// A grade for each of a return's items, in the same order, and a remark on the whole.
pub data Findings { grades: List<Grade>, remark: Note = "" }

pub fn total_deduction(grades: [Grade]) -> Money { grades.sum(grade => grade.deduction) }

// Whether a decision makes the return's item in this row Faulty.
pub fn finds_fault(appealed: [Grade], decided: [Grade], row: Int) -> Bool {
  decided.get(row)?.condition == :faulty and appealed.get(row)?.condition != :faulty
}

pub fn allows_appeal(appealed: [Grade], decided: [Grade]) -> Bool {
  total_deduction(decided) < total_deduction(appealed)
    or any row in 0..decided.size { finds_fault(appealed, decided, row) }
}

// What an appeal may do to an item's grade: it raises no deduction, and takes no Faulty away.
pub spec fn is_no_worse(grade: Grade, earlier: Grade) -> Bool {
  grade.deduction <= earlier.deduction
    and (grade.condition is :faulty or earlier.condition != :faulty)
}
