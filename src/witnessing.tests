// The screens on which a note is read, confirmed, rejected or canceled.
import test_tabs
import server/scenarios { becomes_true, wait }
import ./cast { ask, new_home }
import ./main { play }
import ./notes
import ./people
import ./reading { read }

with scenarios

test "the board lists the waiting notes, and first those that the reader is to witness"
    with test_tabs {
  play(() => {
    home = new_home()
    mabel = home.add_mabel()
    (priya, dog) = (home.priya, ask(home.priya, mabel, :visitors, "The dog?"))
    _ = priya.send(home.noting_order(mabel, :spending, [home.sarah.id, home.tom.id]))
    _ = priya.send(Server.notes.write_answer(dog, 1, :no, "Not the dog", home.ann.id))
    _ = priya.send(home.noting_answer(ask(home.priya, home.edith, :outings, "The park?"), :yes))
    desk = home.ann.open_tab("/")
    expect read(desk, "#notes a") == [
      "Mabel's answer to “The dog?”",
      "Mabel's deputies for spending",
      "Edith's answer to “The park?”",
    ]
    expect read(desk, "#notes small").map(text => Text(text.cut_text(" · written down by Priya").0))
      == ["Said no", "Chose Sarah, then Tom", "Said yes"]
    expect read(desk, "#stuck .holder > *") == ["With Mabel", "Waiting for Ann to confirm"]
    expect read(desk, "#waiting .holder > *") == ["With Edith", "Waiting for Omar to confirm"]

    home.ann.send(Server.people.set_disabled(home.edith.id, true))
    expect becomes_true(
      5s,
      () => read(desk, "#stuck .badge")
        == ["Waiting for Ann to confirm", "Waiting for Omar to confirm"],
    )
    desk.visit("/residents/{mabel.id}")
    expect read(desk, "#subject-spending .waiting-link")
      == ["Chose Sarah, then Tom, aloud. Waiting for Omar to confirm"]
    expect read(desk, ".waiting-link").size == 1
    expect read(desk, "#open .badge") == ["Waiting for Ann to confirm"]
  })
}

test "only the witness is offered Confirm and Reject, and only staff Cancel" with test_tabs {
  play(() => {
    home = new_home(visitors: [:tom])
    id = home.priya.send(
      home.noting_answer(ask(home.priya, home.edith, :visitors, "The dog?"), :no, "Not the dog")
    )
    cancel = "Cancel this note"
    expect read(home.omar.open_tab("/notes/{id}"), ".note button")
      == ["Confirm that I heard this", "Reject this note", cancel]
    expect read(home.priya.open_tab("/notes/{id}"), ".note button") == [cancel]
    expect read(home.tom.open_tab("/notes/{id}"), "h1") == ["That note is no longer waiting."]

    tab = home.edith.open_tab("/")
    expect read(tab, "#mine .holder > *") == ["Answer", "Waiting for Omar to confirm"]
    tab.click("Edith's answer to “The dog?”")
    expect read(tab, ".note .notice > *")
      == ["Said no", "Not the dog", "Written down by Priya on Mar 1, 2027, 9:00 AM"]
    expect read(tab, ".note button") == []
  })
}

test "a press that arrives late doesn't confirm the note that has taken its place" with test_tabs {
  play(() => {
    home = new_home()
    mabel = home.add_mabel()
    (priya, question_id) = (home.priya, ask(home.priya, mabel, :outings, "The park?"))
    first_id = priya.send(home.noting_answer(question_id, :yes))
    tab = home.omar.open_tab("/")
    tab.click("Mabel's answer to “The park?”")
    tab.set_network(:late_request(5s))
    tab.click("Confirm that I heard this")
    priya.open_tab("/notes/{first_id}").click("Cancel this note")
    second_id = priya.send(home.noting_answer(question_id, :no, "Too cold"))
    wait(1m)
    expect home.waiting() == [second_id] and read(tab, "h1") == ["That note is no longer waiting."]

    tab.set_network(:ok)
    tab.visit("/notes/{second_id}")
    tab.click("Reject this note")
    expect read(tab, "h1") == ["The park?"] and tab.is_visible("Ask in person")
    tab.visit("/residents/{mabel.id}")
    expect read(tab, ".history p")[..2] == [
      "Omar rejected a note that Priya wrote on Mar 1, 2027, 9:00 AM. It answered “The park?” with no: “Too cold”",
      "Sarah was added as a contact",
    ]
  })
}

test "a rejected note of an order says whom it named" with test_tabs {
  play(() => {
    home = new_home()
    mabel = home.add_mabel()
    id = home.priya.send(home.noting_order(mabel, :spending, [home.sarah.id, home.tom.id]))
    tab = home.omar.open_tab("/notes/{id}")
    tab.click("Reject this note")
    expect read(tab, ".history p")[0]
      == "Omar rejected a note that Priya wrote on Mar 1, 2027, 9:00 AM. It chose Sarah, then Tom for spending."
    expect home.deputies(mabel, :spending) == []
  })
}

test "a note that she wants nobody says so, whether it's rejected or confirmed" with test_tabs {
  play(() => {
    home = new_home(outings: [], visitors: [:tom])
    noting = home.noting_order(home.edith, :visitors, [])
    tab = home.omar.open_tab("/notes/{home.priya.send(noting)}")
    expect read(tab, ".note .notice h2") == ["Chose nobody"]
    tab.click("Reject this note")
    expect read(tab, ".history p")[0].ends_with("It chose nobody for visitors.")

    tab.visit("/notes/{home.priya.send(noting)}")
    tab.click("Confirm that I heard this")
    expect read(tab, ".history p")[0]
      .starts_with("There are no deputies for visitors. This order was chosen aloud by Edith.")
  })
}

test "a note leaves an open board when it's a day old, though nobody has done anything"
    with test_tabs {
  play(() => {
    home = new_home()
    mabel = home.add_mabel()
    _ = home.priya.send(home.noting_answer(ask(home.priya, mabel, :visitors, "The dog?"), :no))
    wait(24h - 1m)
    desk = home.omar.open_tab("/")
    expect read(desk, "#notes a").size == 1
    wait(2m)
    expect read(desk, "#notes a") == [] and read(desk, "#stuck .badge") == ["Ask in person"]
  })
}
