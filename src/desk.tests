import test_tabs { css }
import server/scenarios { becomes_true }
import ./main { play }
import ./testing/samples { boots, damaged, outfit, scarf }
import ./testing/staff { ann_and_ivy, ann_ivy_and_jo, hired }
import ./testing/steps {
  appealing, entering, fill_the_desk, graded_return, open_return, top_up_and_repayment,
}

test "the desk shows each person what's waiting, and which of it is theirs"
    with scenarios, test_tabs {
  play(() => {
    (ann, ivy, jo) = ann_ivy_and_jo()
    tab = ann.open_tab("/")
    expect tab.is_visible("Nothing is waiting for you.")
    fill_the_desk(ann, ivy)
    expect becomes_true(
      15s,
      () => tab.texts(css(".ticket strong")) == ["Scarf + Socks × 2", "Scarf", "Boots"],
    )
    expect tab.texts(css(".ticket .number")) == ["worth $55.00", "worth $30.00", "$60.00 due"]
    expect tab.texts(css(".ticket .badge")) == ["Pay"]
      and tab.is_visible("1 return is waiting for you.")
    expect ivy.open_tab("/").texts(css(".ticket .badge")) == ["Grade", "You graded this"]
    expect jo.open_tab("/").is_visible("2 returns are waiting for you.")

    tab.type("Find an order", "zoë lund")
    tab.press_in("Find an order", "enter")
    expect tab.texts(css(".row-link")) == ["B-2"]
  })
}

test "a top-up and a repayment are both to pay, and an empty lane says so"
    with scenarios, test_tabs {
  play(() => {
    team = ann_ivy_and_jo()
    _ = top_up_and_repayment(team, 6, 4)
    tab = team.0.open_tab("/")
    expect tab.texts(css("#to_pay strong")) == ["Scarf", "Socks"]
    expect tab.texts(css("#to_pay .number")) == ["$2.00 due", "−$7.50 due"]
    expect tab.texts(css("#to_inspect p")) == ["No goods are waiting to be graded."]
    expect tab.texts(css("#appealed p")) == ["No appeals are waiting to be heard."]
  })
}

test "a long lane shows its oldest ten, and links to them all" with scenarios, test_tabs {
  play(() => {
    (ann, ivy) = ann_and_ivy()
    fill_the_desk(ann, ivy)
    for i in 0..11 {
      _ = open_return(ann, ann.send(entering(outfit("C-{i}"))), [boots])
    }

    tab = ivy.open_tab("/")
    expect tab.texts(css(".lane .count")) == ["12", "1", "1"]
    titles = tab.texts(css("#to_inspect strong"))
    expect titles.size == 10 and titles[0] == "Scarf + Socks × 2"
    tab.click("See all 12")
    expect tab.count(css(".row-link")) == 12
  })
}

test "the appeals that an inspector can hear come before those against them"
    with scenarios, test_tabs {
  play(() => {
    (ann, ivy, jo) = ann_ivy_and_jo()
    order = ann.send(entering(outfit()))
    ann.send(appealing(graded_return(ann, ivy, order, [damaged(boots, 5)])))
    ann.send(appealing(graded_return(ann, jo, order, [damaged(scarf, 5)])))
    expect ivy.open_tab("/").texts(css("#appealed strong")) == ["Scarf", "Boots"]
  })
}

test "the header's Desk link leads back to the desk" with scenarios, test_tabs {
  play(() => {
    tab = hired("ivy", :inspector).open_tab("/returns")
    expect tab.texts(css("header [aria-current]")) == ["Returns"]
    tab.click("Desk")
    expect tab.is_visible("Nothing is waiting for you.")
    expect tab.texts(css("header [aria-current]")) == ["Desk"]
  })
}
