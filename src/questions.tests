import test_tabs { css }
import server/scenarios { becomes_true, wait }
import ./busy_home { busy_home }
import ./cast { Actor, ask, come_back, go_away, new_home, set_able, setting_order, today_at }
import ./main { play }
import ./reading { read }

with scenarios

// Each open question that this person sees, as its title and who has it.
fn seen_by(person: Actor) -> List<Text> {
  person.send(Server.questions.open())
    .map(it => "{it.wording.title}: {it.turn.holder?.name else "nobody"}")
}

test "staff see whom a question will go to, and it appears on that person's screen" with test_tabs {
  play(() => {
    home = new_home()
    set_able(home.priya, home.edith, :spending, false)
    (tom, desk) = (home.tom.open_tab("/"), home.priya.open_tab("/"))
    expect tom.is_visible("Nothing needs your answer just now.")
    desk.click("Ask a question")
    desk.type("Resident", "Edith, room 12")
    desk.click("Outings")
    expect desk.is_visible("This will go to Edith")
    desk.click("Spending")
    expect desk.is_visible("This will go to Tom")
    desk.type("Question", "A new coat?")
    desk.type("Cost in pounds (optional)", "1085.5")
    desk.click("Post question")
    expect becomes_true(5s, () => tom.is_visible("One question is waiting for your answer."))
    expect tom.has_text(css("#mine li"), "Edith · Spending · £1,085.50")
  })
}

test "a question follows authority, and a deputy sees it only once it has got to them" {
  play(() => {
    home = new_home()
    _ = ask(home.priya, home.edith, :outings, "Seaside?")
    expect seen_by(home.edith) == ["Seaside?: Edith"] and seen_by(home.sarah) == []

    go_away(home.priya, home.sarah)
    set_able(home.priya, home.edith, :outings, false)
    expect seen_by(home.tom) == ["Seaside?: Tom"]
    expect seen_by(home.sarah) == ["Seaside?: Tom"] and seen_by(home.june) == []

    come_back(home.sarah)
    expect seen_by(home.tom) == ["Seaside?: Sarah"]
    set_able(home.priya, home.edith, :outings, true)
    expect seen_by(home.priya) == ["Seaside?: Edith"]
  })
}

test "a question goes back by itself when an absence runs out" with test_tabs {
  play(() => {
    home = new_home()
    set_able(home.priya, home.edith, :outings, false)
    go_away(home.priya, home.sarah, until: today_at(9) + 5m)
    _ = ask(home.priya, home.edith, :outings, "Seaside?")
    sarah = home.sarah.open_tab("/")
    expect sarah.texts(css("#others .holder strong")) == ["With Tom"]
    expect becomes_true(6m, () => sarah.texts(css("#mine li a")) == ["Seaside?"])
  })
}

test "a question that nobody can answer waits, and moves on once there's a deputy" with test_tabs {
  play(() => {
    home = new_home(outings: [])
    set_able(home.priya, home.edith, :visitors, false)
    desk = home.priya.open_tab("/ask")
    desk.type("Resident", "Edith, room 12")
    desk.click("Visitors")
    expect desk.is_visible("This will have to wait")
    desk.type("Question", "Vicar?")
    desk.click("Post question")
    desk.click("Vicar?")
    expect desk.is_visible(
      "Nobody can answer it just now. It will move on by itself as soon as somebody can."
    )
    expect read(home.edith.open_tab("/"), "#others :is(h2, a)")
      == ["Being asked on your behalf", "Vicar?"]

    home.ann.send(setting_order(home.ann, home.edith, :visitors, [home.tom.id], "A letter"))
    expect becomes_true(
      5s,
      () => read(desk, ".trail :is(h2, p)")
        == ["Where it has been", "Nobody could answer", "Passed to Tom"],
    )
  })
}

test "the board counts who has each question, and lists the most urgent first" with test_tabs {
  play(() => {
    home = new_home()
    set_able(home.priya, home.edith, :spending, false)
    set_able(home.priya, home.edith, :visitors, false)
    _ = ask(home.priya, home.edith, :outings, "Park?")
    _ = ask(home.priya, home.edith, :spending, "Coat?", needed_by: today_at(15))
    _ = ask(home.priya, home.edith, :outings, "Church?")
    _ = ask(home.priya, home.edith, :visitors, "Vicar?")
    _ = ask(home.priya, home.edith, :outings, "Shops?", needed_by: today_at(9) + 3m)
    _ = ask(home.priya, home.edith, :spending, "Hair?")
    tab = home.priya.open_tab("/")
    expect tab.texts(css(".stats dd")) == ["3", "2", "1", "0"]
    expect tab.texts(css("#stuck li a")) == ["Vicar?"]
    expect tab.texts(css("#waiting li a")) == ["Shops?", "Coat?", "Park?", "Church?", "Hair?"]
    wait(4m)
    expect tab.texts(css(".stats dd")) == ["3", "2", "1", "1"]
  })
}

test "only staff post a question, and not one that's needed in the past" {
  play(() => {
    home = new_home()
    expect ask(home.priya, home.edith, :outings, "Park?", needed_by: today_at(8)) fails e
      and e.field == "needed_by"
    posting = Server.questions.post(home.edith.id, :spending, "A gift for Tom?", "", 500, none)
    expect home.tom.send(posting) fails e and e.kind is :forbidden
  })
}

test "staff see when a question is opened, and that starts again with each turn" with test_tabs {
  play(() => {
    home = new_home()
    id = ask(home.priya, home.edith, :outings, "Park?")
    desk = home.priya.open_tab("/")
    _ = home.priya.open_tab("/questions/{id}")
    expect desk.texts(css(".holder small")) == ["Not opened yet"]
    _ = home.edith.open_tab("/questions/{id}")
    expect becomes_true(5s, () => desk.has_text(css(".holder"), "Opened"))
    set_able(home.priya, home.edith, :outings, false)
    expect becomes_true(5s, () => desk.texts(css(".holder small")) == ["Not opened yet"])
  })
}

test "a question that staff withdraw can't be answered" with test_tabs {
  play(() => {
    home = new_home()
    id = ask(home.priya, home.edith, :outings, "Park?")
    opened = home.answering(id)
    expect home.edith.send(Server.questions.withdraw(id, "No")) fails e and e.kind is :forbidden
    desk = home.priya.open_tab("/questions/{id}")
    desk.click("Withdraw this question")
    desk.type("Reason", "It's raining")
    desk.click("Withdraw")
    expect desk.is_visible("Withdrawn by Priya") and seen_by(home.priya) == []
    expect home.edith.send(opened) fails e and e.message == "This question has been withdrawn."
  })
}

test "a question that has been answered can't be withdrawn" {
  play(() => {
    home = new_home()
    id = ask(home.priya, home.edith, :outings, "Park?")
    home.edith.send(home.answering(id))
    expect home.priya.send(Server.questions.withdraw(id, "Rain")) fails e
      and e.message == "This question has already been answered."
  })
}

test "staff can ring the deputy who has a question, pass them over, and see the answer"
    with test_tabs {
  play(() => {
    home = new_home()
    set_able(home.priya, home.edith, :outings, false)
    id = ask(home.priya, home.edith, :outings, "Park?")
    desk = home.priya.open_tab("/questions/{id}")
    expect desk.has_text(css(".phone"), "07700 900123")
    desk.click("Mark unreachable: Sarah")
    desk.click("Record")
    expect desk.is_visible("It's waiting for Tom to answer.")

    desk.click("Board")
    home.tom.send(home.answering(id))
    expect becomes_true(5s, () => desk.texts(css("#latest .badge")) == ["Yes"])
    expect desk.is_visible("No question is waiting for an answer.")
  })
}

test "a question's screen has what was asked, and each deputy's place" with test_tabs {
  play(() => {
    busy = busy_home()
    tab = busy.home.tom.open_tab("/questions/{busy.open_id}")
    expect read(tab, ".facts dd")
      == ["£18.50", "Mar 3, 2027, 5:00 PM", "Priya Nair, Mar 1, 2027, 9:00 AM"]
    expect tab.has_text(css(".asked"), "The minibus leaves at 10")
    expect tab.texts(css(".chain strong"))
      == ["Edith Hale", "Sarah Whitfield", "Tom Hale", "June Abbott"]
    expect tab.texts(css(".chain .marker")) == ["", "1", "2", "3"]
  })
}
