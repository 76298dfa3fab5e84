import test_tabs { css }
import server/scenarios { TestClient, kill, start }
import ./main { play }
import ./return_details
import ./testing/samples { as_new, boots, damaged, more_socks, outfit, scarf, socks }
import ./testing/staff { ann_and_ivy, ann_ivy_and_jo, hired }
import ./testing/steps {
  appealing, canceling, deciding, entering, graded_return, inspecting, open_return, pay,
  renumbering,
}

test "canceling a return doesn't put its goods back before the inspector who was appealed against"
    with scenarios {
  play(() => {
    (ann, ivy, jo) = ann_ivy_and_jo()
    order = ann.send(entering(outfit()))
    first = graded_return(ann, ivy, order, [damaged(boots, 10)])
    ann.send(appealing(first))
    jo.send(deciding(first, [damaged(boots, 4)]))
    ann.send(canceling(ann, first))

    second = open_return(ann, order, [boots])
    expect ivy.send(inspecting(second, [damaged(boots, 40)])) fails e and e.kind is :forbidden
    jo.send(inspecting(second, [damaged(boots, 4)]))
    expect pay(ann, second) == 56
  })
}

fn appeal_and_cancel(agent: TestClient, number: Int) {
  agent.send(appealing(number))
  agent.send(canceling(agent, number))
}

const why_barred: Str = "You graded a return of this order that was appealed and then canceled, so another inspector has to take this one."

test "the next return links to the canceled one, and tells a barred inspector why"
    with scenarios, test_tabs {
  play(() => {
    (ann, ivy, jo) = ann_ivy_and_jo()
    order = ann.send(entering(outfit()))
    ann.send(appealing(graded_return(ann, ivy, order, [damaged(boots, 10)])))
    jo.send(deciding(1001, [damaged(boots, 4)]))
    ann.send(canceling(ann, 1001))
    _ = open_return(ann, order, [boots])

    barred = ivy.open_tab("/")
    expect barred.is_visible("Nothing is waiting for you.")
    expect barred.texts(css(".ticket .badge")) == ["For another inspector"]
    barred.visit("/returns/1002")
    expect barred.is_visible(why_barred) and not barred.is_visible("Item 1: Worn")

    bench = jo.open_tab("/returns/1002")
    expect bench.is_visible("Item 1: Worn") and not bench.is_visible(why_barred)
    for tab in [barred, bench, ann.open_tab("/returns/1002")] {
      expect tab.texts(css("#canceled-appeals p"))
        == ["This order's return R-1001 was appealed, and then canceled."]
      tab.click("R-1001")
      expect tab.texts(css(".history p"))
        .has("jo allowed the appeal, and lowered the deduction from $10.00 to $4.00")
      expect tab.count(css("#canceled-appeals")) == 0
    }
  })
}

test "an appeal that's canceled while it waits bars its grader from deciding the next"
    with scenarios, test_tabs {
  play(() => {
    (ann, ivy, jo) =
      (hired("ann", :agent), hired("ivy", each(:inspector, :manager)), hired("jo", :inspector))
    order = ann.send(entering(outfit()))
    appeal_and_cancel(ann, graded_return(ann, ivy, order, [damaged(boots, 10)]))
    second = graded_return(ann, jo, order, [damaged(boots, 15)])
    expect ann.send(Server.return_details.one(second)).due?.amount() == 45
    ann.send(appealing(second))

    tab = ivy.open_tab("/")
    expect tab.texts(css(".ticket .badge")) == ["For another inspector"]
    tab.visit("/returns/{second}")
    expect tab.is_visible(why_barred) and not tab.is_visible("Reasons for your decision")

    decision = deciding(second, [as_new(boots)])
    expect ivy.send(decision) fails e and e.message == why_barred
    expect jo.send(decision) fails e and e.message.starts_with("You graded this return")
    hired("kit", :manager).send(decision)
    expect pay(ann, second) == 60
  })
}

test "a lost appeal bars its grader from all of the order, even after a correction and a restart"
    with scenarios {
  play(() => {
    (ann, ivy, jo) = ann_ivy_and_jo()
    order = ann.send(entering(outfit()))
    first = graded_return(ann, ivy, order, [damaged(socks, 5)])
    ann.send(appealing(first))
    jo.send(deciding(first, [damaged(socks, 5)]))
    ann.send(canceling(ann, first))
    _ = ann.send(renumbering(ann, order, "B-2"))
    kill()
    start([])

    grading = inspecting(open_return(ann, order, [more_socks]), [as_new(more_socks)])
    expect ivy.send(grading) fails e and e.message == why_barred
    jo.send(grading)
    elsewhere = graded_return(ann, ivy, ann.send(entering(outfit("C-3"))), [damaged(socks, 5)])
    expect ivy.send(Server.return_details.one(elsewhere)).canceled_appeals == []
  })
}

test "canceling a return that was never appealed bars nobody" with scenarios {
  play(() => {
    (ann, ivy) = ann_and_ivy()
    order = ann.send(entering(outfit()))
    ann.send(canceling(ann, graded_return(ann, ivy, order, [damaged(boots, 10)])))
    second = graded_return(ann, ivy, order, [damaged(boots, 5)])
    expect ivy.send(Server.return_details.one(second)).canceled_appeals == []
    expect pay(ann, second) == 55
  })
}

test "a bar covers the returns that are already open, but grades that were given stand"
    with scenarios {
  play(() => {
    (ann, ivy, jo) =
      (hired("ann", :agent), hired("ivy", each(:inspector, :manager)), hired("jo", :inspector))
    order = ann.send(entering(outfit()))
    graded = graded_return(ann, ivy, order, [damaged(boots, 10)])
    waiting = open_return(ann, order, [socks])
    for grader in [copy jo, copy ivy] {
      appeal_and_cancel(ann, graded_return(ann, grader, order, [damaged(scarf, 5)]))
      expect grader.send(inspecting(waiting, [as_new(socks)])) fails e and e.message == why_barred
    }

    details = ivy.send(Server.return_details.one(graded))
    expect details.canceled_appeals == [1003, 1004] and details.bar_notice is none
    expect pay(ann, graded) == 50
  })
}
