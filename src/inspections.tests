import calls { ExportCall, Seen }
import server/scenarios
import ../share/pricing { Price }
import ../share/returning { Stage }
import ./main { play }
import ./orders { entering, outfit }
import ./people { hired }
import ./returns { boots, open_return, scarf }

pub fn as_new(position: Int) -> Grade { Grade { position } }

pub fn damaged(position: Int, deduction: Price) -> Grade {
  Grade { position, condition: :damaged, deduction, note: "Scuffed" }
}

pub fn inspecting(number: Int, grades: [Grade]) -> ExportCall<()> {
  Server.inspections.grade(number, Findings { grades })
}

test "only an inspector grades a return, and only the first to do so" with scenarios {
  play(() => {
    (ann, ivy, jo) = (hired("ann", :agent), hired("ivy", :inspector), hired("jo", :inspector))
    number = open_return(ann, ann.send(entering(outfit())), [boots])
    call = inspecting(number, [as_new(boots)])
    expect ann.send(call) fails e and e.message == "That's for inspectors and managers."
    ivy.send(call)
    expect jo.send(call) fails e and e.message == "This return has already been graded."
    expect ann.send(Server.returns.cancel(number, Seen.of(Stage.to_inspect))) fails e
      and e.code == "changed_elsewhere"
  })
}

test "each item needs a grade, and a deduction needs damage, a reason and room in the price"
    with scenarios {
  play(() => {
    (ann, ivy) = (hired("ann", :agent), hired("ivy", :inspector))
    number = open_return(ann, ann.send(entering(outfit())), [boots])
    mistakes: List<(List<Grade>, Text)> = [
      ([], "one grade"),
      ([as_new(scarf)], "one grade"),
      ([as_new(boots), as_new(boots)], "one grade"),
      ([damaged(boots, 80.01)], "more than the item's price"),
      ([Grade { ..damaged(boots, 5), condition: :faulty }], "Only a worn or damaged item"),
      ([Grade { ..damaged(boots, 5), note: " " }], "what the deduction is for"),
    ]

    for (grades, message) in mistakes {
      expect ivy.send(inspecting(number, grades)) fails e and e.message.contains(message)
    }

    ivy.send(inspecting(number, [damaged(boots, 80)]))
  })
}
