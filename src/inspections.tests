import random
import test_tabs { BrowserTab, css }
import server/scenarios
import ../share/grading { Condition }
import ./main { play }
import ./return_details
import ./testing/samples { as_new, boots, damaged, faulty, outfit, scarf, socks }
import ./testing/screens { slip }
import ./testing/staff { ann_and_ivy, ann_ivy_and_jo, hired }
import ./testing/steps { appealing, canceling, entering, inspecting, open_return, stage }

test "only an inspector grades a return, and only the first to do so" with scenarios {
  play(() => {
    (ann, ivy, jo) = ann_ivy_and_jo()
    number = open_return(ann, ann.send(entering(outfit())), [boots])
    (call, from_old_screen) = (inspecting(number, [as_new(boots)]), canceling(ann, number))
    expect ann.send(call) fails e and e.message == "That's for inspectors and managers."
    ivy.send(call)
    expect jo.send(call) fails e and e.message == "This return has already been graded."
    expect ann.send(from_old_screen) fails e and e.code == "changed_elsewhere"
  })
}

test "each item needs a grade, and a deduction needs damage, a reason and room in the price"
    with scenarios {
  play(() => {
    (ann, ivy) = ann_and_ivy()
    number = open_return(ann, ann.send(entering(outfit())), [boots])
    mistakes: List<(List<Grade>, Text)> = [
      ([], "one grade"),
      ([as_new(scarf)], "one grade"),
      ([as_new(boots), as_new(boots)], "one grade"),
      ([damaged(boots, 80.01)], "more than the item's price"),
      ([Grade { ..damaged(boots, 5), condition: :faulty }], "Only a worn or damaged item"),
      ([Grade { ..damaged(boots, 5), note: " " }], "what the deduction is for"),
      ([Grade { ..faulty(boots), note: " " }], "what's wrong"),
    ]

    for (grades, message) in mistakes {
      expect ivy.send(inspecting(number, grades)) fails e and e.message.contains(message)
    }

    ivy.send(inspecting(number, [damaged(boots, 80)]))
  })
}

test "an inspector sees the refund follow their grades, and has their mistakes explained"
    with scenarios, test_tabs {
  play(() => {
    ann = hired("ann", :agent)
    address = "/returns/{open_return(ann, ann.send(entering(outfit())), [boots, socks])}"
    expect not ann.open_tab(address).is_visible("Save the grades")
    tab = hired("ivy", :inspector).open_tab(address)
    expect not tab.screen().contains("Maya")
    tab.click("Item 1: Damaged")
    tab.type("Deduction for item 1", "90")
    tab.click("Item 2: Worn")
    tab.click("Deduct 25% from item 2")
    tab.click("Save the grades")
    expect tab.texts(css(".card .field-error")) == ["That's more than the item's price."]
    tab.click("Item 1: Faulty")
    tab.click("Save the grades")
    expect tab.texts(css(".card .field-error")) == ["Say what's wrong with a faulty item."]
    tab.type("What's wrong with item 1", "Sole split")
    tab.click("Item 1: Faulty")  // A second press keeps the note.
    tab.click("Save the grades")
    expect tab.texts(css(".card .field-error")) == ["Tell the customer what the deduction is for."]

    tab.type("What's wrong with item 2", "Washed")
    lines: List<Text> = [
      "Boots $80.00",
      "Socks $12.50",
      "Worn: Socks −$3.12",
      "Refund $89.38",
    ]
    expect slip(tab, "#preview") == lines
    expect tab.texts(css(".legend span")) == ["Kept $42.50", "Faulty $80.00", "Returned $12.50"]
    tab.click("Save the grades")
    expect slip(tab, ".due") == lines and tab.count(css("main button.primary")) == 0
  })
}

test "Enter in a deduction or a note saves nothing, but Enter on the button does"
    with scenarios, test_tabs {
  play(() => {
    ann = hired("ann", :agent)
    number = open_return(ann, ann.send(entering(outfit())), [boots, scarf, socks])
    tab = hired("ivy", :inspector).open_tab("/returns/{number}")
    tab.click("Item 1: Damaged")
    tab.type("Deduction for item 1", "10")
    tab.press("enter")
    tab.type("What's wrong with item 1", "Scuffed")
    tab.press("enter")
    expect stage(ann, number) is :to_inspect
    expect tab.value("Deduction for item 1") == "10"
      and tab.value("What's wrong with item 1") == "Scuffed"

    tab.click("Item 2: Worn")
    tab.type("Deduction for item 2", "5")
    tab.type("What's wrong with item 2", "Washed")
    tab.press_in("Save the grades", "enter")
    expect slip(tab, ".due").last() == "Refund $87.50"

    ann.send(appealing(number))
    bench = hired("jo", :inspector).open_tab("/returns/{number}")
    bench.type("Reasons for your decision", "I looked again.")
    bench.type("Deduction for item 1", "4")
    bench.press("enter")
    expect stage(ann, number) is :appealed and bench.value("Deduction for item 1") == "4"
  })
}

// This finds the fields by tabbing, so it also covers those that are added later.
test "no Enter in any field of a grading or a decision saves or loses anything"
    with scenarios, test_tabs {
  set_time_limit(5m)
  play(() => {
    (ann, ivy) = ann_and_ivy()
    number = open_return(ann, ann.send(entering(outfit())), [boots, scarf])
    is_appeal = each(false, true)
    if is_appeal {
      ivy.send(inspecting(number, [damaged(boots, 10), as_new(scarf)]))
      ann.send(appealing(number))
    }

    // The form is ready to save, so nothing else can be what stops it.
    tab = hired("jo", :inspector).open_tab("/returns/{number}")
    tab.click("Item 1: {each(Condition.faulty, :worn, :damaged).label}")
    tab.type("What's wrong with item 1", "Sole split")
    tab.type(css("textarea"), "I looked.")
    (was, shown) = (stage(ann, number), tab.screen())
    tab.focus("Item 1: As new")
    var fields = 0
    while not tab.is_focused(css("textarea")) {
      tab.press("tab")
      if tab.count(css("input:focus")) == 0 { continue }
      fields += 1
      for key in ["enter", "shift+enter", "ctrl+enter"] {
        tab.press(key)
        expect stage(ann, number) == was and tab.screen() == shown
      }
    }

    expect fields == tab.count(css("main input")) and fields > 0
    tab.press("enter")
    expect tab.value(css("textarea")).has('\n') and stage(ann, number) == was
    tab.press_in("Item 2: Worn", "enter")
    expect tab.is_visible("Deduction for item 2") and stage(ann, number) == was
    tab.press_in(css("form button.primary"), each("enter", "space"))
    expect stage(ann, number) is :to_pay
  })
}

// The deduction and the note that the form shows for an item.
fn entered(tab: BrowserTab, row: Int) -> (Text, Text) {
  (tab.value("Deduction for item {row}"), tab.value("What's wrong with item {row}"))
}

test "a second look at an appeal keeps its deduction, unless the goods are saved As new"
    with scenarios, test_tabs {
  play(() => {
    ann = hired("ann", :agent)
    number = open_return(ann, ann.send(entering(outfit())), [boots])
    appealed = Grade { ..damaged(boots, 40), note: "Heel gone" }
    hired("ivy", :inspector).send(inspecting(number, [appealed]))
    ann.send(appealing(number))
    tab = hired("jo", :inspector).open_tab("/returns/{number}")
    tab.click("Item 1: Faulty")
    expect slip(tab, "#preview").last() == "Refund $80.00"
    if each(false, true) { tab.reload() }
    tab.click("Item 1: Damaged")
    expect entered(tab, 1) == ("40.00", "Heel gone")
    expect slip(tab, "#preview").last() == "Refund $20.00"
      and tab.is_visible("Turn the appeal down")

    tab.type("Deduction for item 1", "25")
    tab.click("Item 1: As new")
    tab.click("Item 1: Worn")
    expect entered(tab, 1) == ("25", "Heel gone")
      and slip(tab, "#preview").last() == "Refund $35.00"

    tab.click("Item 1: As new")
    tab.type("Reasons for your decision", "They look fine.")
    tab.click("Allow the appeal")
    expect ann.send(Server.return_details.one(number)).grades == [as_new(boots)]
    expect slip(tab, ".due").last() == "Refund $60.00"
  })
}

// What the test below expects of one item. `worn` is the deduction and the note that it last had as
// Worn or Damaged, and `fault` is its note while it's Faulty.
data Expected { condition: Condition, worn: (Text, Text)?, fault: Text = "" }

// Presses one of the item's conditions, or types in one of its fields.
fn touch(tab: BrowserTab, row: Int, edit item: Expected, edit rng: random.Rng) {
  is_worn = item.condition is :worn | :damaged
  (deduction, note) = copy (item.worn else ("0.00", item.fault))
  mark = rng.below(21)
  match rng.below(4) {
    0 if is_worn => {
      typed: Text = if mark < 4 { "2,,5" } else { "{mark}" }  // A mistake comes back too.
      tab.type("Deduction for item {row}", typed)
      item.worn = (typed, note)
    }
    1 if item.condition != :as_new => {
      tab.type("What's wrong with item {row}", "Mark {mark}")
      if is_worn { item.worn = (deduction, "Mark {mark}") } else { item.fault = "Mark {mark}" }
    }
    else => {
      condition = Condition.all[rng.below(Condition.all.size)]
      tab.click("Item {row}: {condition.label}")
      if condition is :worn | :damaged { item.worn = (deduction, note) }
      if condition != item.condition { item.fault = "" }
      item.condition = condition
    }
  }
}

test "whatever is pressed, a worn item has what it last had, and no other item is saved with that"
    with scenarios, test_tabs {
  set_time_limit(5m)
  play(() => {
    ann = hired("ann", :agent)
    number = open_return(ann, ann.send(entering(outfit())), [boots, scarf])
    var items: List<Expected> = List.filled(2, Expected { condition: :as_new, worn: none })
    is_appeal = each(false, true)
    if is_appeal {
      hired("ivy", :inspector).send(inspecting(number, [damaged(boots, 40), damaged(scarf, 20)]))
      ann.send(appealing(number))
      items = ["40.00", "20.00"].map(it => Expected { condition: :damaged, worn: (it, "Scuffed") })
    }

    tab = hired("jo", :inspector).open_tab("/returns/{number}")
    var rng = random.new(each(0..6))
    for _ in 0..40 {
      touched = rng.below(2)
      touch(tab, touched + 1, edit items[touched], edit rng)
      for i, item in items {
        if item.condition is :worn | :damaged { expect entered(tab, i + 1) == item.worn }
        if item.condition is :faulty {
          expect tab.value("What's wrong with item {i + 1}") == item.fault
        }
      }
    }

    for target in ["Item 1: As new", "Item 2: Faulty"] { tab.click(target) }
    tab.type("What's wrong with item 2", "Sole split")
    tab.type(css("textarea"), "I looked.")
    tab.click(css("form button.primary"))
    expect ann.send(Server.return_details.one(number)).grades == [as_new(boots), faulty(scarf)]
  })
}
