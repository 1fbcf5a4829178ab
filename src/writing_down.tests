// From writing down what a resident says, on the page, to the records that it leaves.
import test_tabs { BrowserTab, css }
import extra/data_table { Query }
import server/scenarios { checkpoint, kill, start, wait }
import ./answers
import ./cast { ask, chain_of, new_home, set_able, setting_order }
import ./decisions { Verdict }
import ./main { play }
import ./notes
import ./people
import ./questions
import ./reading { mails, read }

with scenarios, test_tabs

fn send_for_omar(tab: BrowserTab) {
  tab.type("Witness", "Omar")
  tab.click("Write it down")
}

fn fill_in_answer(tab: BrowserTab, choice: Str, words: Str) {
  tab.click("Write down Mabel's answer")
  tab.click(choice)
  tab.type("Their own words", words)
}

test "an answer is written down, and is hers once its witness confirms it" {
  play(() => {
    home = new_home()
    mabel = home.add_mabel()
    (priya, id) = (home.priya, ask(home.priya, mabel, :visitors, "The dog?"))
    desk = priya.open_tab("/questions/{id}")
    fill_in_answer(desk, "No", " ")
    send_for_omar(desk)
    expect home.waiting() == [] and desk.has_text(css("dialog"), "Write down their own words")
    desk.type("Their own words", "Not the dog")
    desk.click("Write it down")
    expect read(desk, ".badge") == ["Waiting for Omar to confirm"]
    expect not desk.is_visible("Write down Mabel's answer")
    expect priya.send(Server.questions.open()).size == 1
    expect priya.send(Server.decisions.list(Query {})).rows.is_empty()

    kill()
    start([])
    wait(10m)
    tab = home.omar.open_tab("/")
    tab.click("Mabel's answer to “The dog?”")
    tab.click("Confirm that I heard this")
    expect tab.is_visible("Mabel said no") and read(tab, ".outcome q") == ["Not the dog"]
    expect read(tab, ".why") == [
      "Mabel was presumed able to decide about visitors, so nobody else's answer could count.",
      "Mabel spoke this answer. It was written down by Priya on Mar 1, 2027, 9:00 AM, and witnessed by Omar on Mar 1, 2027, 9:10 AM.",
    ]
    expect priya.send(Server.decisions.list(Query {})).rows
        .map(it => (it.verdict, it.author, it.footing))
      == [(Verdict.no, Text("Mabel"), Text("the resident"))]
  })
}

test "a note whose writer was disabled is refused, and once it's canceled she's to be asked again" {
  play(() => {
    home = new_home()
    mabel = home.add_mabel()
    (question_id, earlier) = (ask(home.priya, mabel, :visitors, "The dog?"), home.entries(mabel))
    id = home.priya.send(home.noting_answer(question_id, :yes))
    home.ann.send(Server.people.set_disabled(home.priya.id, true))
    tab = home.omar.open_tab("/notes/{id}")
    tab.click("Confirm that I heard this")
    expect tab.screen().contains("Priya wrote this note, and can no longer sign in as staff")

    office = home.ann.open_tab("/notes/{id}")
    office.click("Cancel this note")
    expect read(office, ".badge") == ["Ask in person"] and home.entries(mabel) == earlier
  })
}

test "a screen that was opened before the question left her has to be opened again" {
  play(() => {
    home = new_home()
    mabel = home.add_mabel()
    desk = home.priya.open_tab("/questions/{ask(home.priya, mabel, :outings)}")
    fill_in_answer(desk, "Yes", "Lovely")
    set_able(home.ann, mabel, :outings, false)
    wait(5s)
    expect not desk.is_visible("Write down Mabel's answer")
    set_able(home.ann, mabel, :outings, true)
    wait(5s)
    send_for_omar(desk)
    desk.click("Write it down")
    expect home.waiting() == [] and desk.has_text(css("dialog"), "it has left Mabel and come back")

    desk.click("Cancel")
    expect not desk.is_visible("Write down Mabel's answer")
    desk.click("Open it again")
    fill_in_answer(desk, "Yes", "Lovely")
    send_for_omar(desk)
    expect home.waiting().size == 1
  })
}

test "an order is written down, and its history and later receipts say who vouched for it" {
  play(() => {
    home = new_home()
    mabel = home.add_mabel()
    (priya, sarah, earlier) = (home.priya, home.sarah, home.entries(mabel))
    desk = priya.open_tab("/residents/{mabel.id}")
    desk.click("Write down Mabel's choice for spending")
    desk.click("Add Sarah")
    desk.click("Add Tom")
    send_for_omar(desk)
    expect home.deputies(mabel, :spending) == [] and home.entries(mabel) == earlier
    expect not sarah.open_tab("/").screen().contains("Mabel")

    wait(10m)
    tab = home.omar.open_tab("/notes/{home.waiting()[0]}")
    tab.click("Confirm that I heard this")
    aloud = "This order was chosen aloud by Mabel. It was written down by Priya on Mar 1, 2027, 9:00 AM, and witnessed by Omar on Mar 1, 2027, 9:10 AM."
    expect read(tab, "#subject-spending .naming") == [aloud]
    expect read(tab, ".history p")[0] == "The deputies for spending are Sarah, then Tom. {aloud}"
    expect home.entries(mabel)[1..] == earlier

    set_able(priya, mabel, :spending, false)
    id = ask(home.priya, mabel, :spending, "A coat?")
    expect priya.send(home.noting_answer(id, :yes)) fails e and e.kind is :forbidden
    expect priya.send(home.noting_order(mabel, :spending, [])) fails e and e.kind is :forbidden
    desk.reload()
    expect not desk.is_visible("Write down Mabel's choice for spending")
    sarah.send(Server.answers.give(id, 1, :yes, ""))
    expect read(sarah.open_tab("/questions/{id}"), ".receipt .naming") == [aloud]
  })
}

test "from the board, staff write down that she keeps a manager's order" {
  play(() => {
    home = new_home()
    mabel = home.add_mabel()
    (ann, since) = (home.ann, checkpoint())
    set_able(ann, mabel, :visitors, false)
    ann.send(setting_order(ann, mabel, :visitors, [home.tom.id], "Court order 114"))
    set_able(ann, mabel, :visitors, true)
    desk = home.priya.open_tab("/")
    desk.click("Write down Mabel's choice for visitors")
    send_for_omar(desk)
    expect read(desk, "#to-check p") == [
      "The deputy for visitors is Tom.",
      "This was entered by Ann on Mar 1, 2027, 9:00 AM, from “Court order 114”.",
      "Chose Tom, aloud. Waiting for Omar to confirm",
    ]

    home.omar.send(Server.notes.confirm(home.waiting()[0]))
    expect mails(since).is_empty() and read(desk, "#to-check p") == []
    named = chain_of(ann, mabel, :visitors).named
    expect named?.recorded.by.name == "Mabel" and named?.grounds is none
    expect home.priya.send(home.noting_order(mabel, :visitors, [home.tom.id])) fails e
      and e.message == "That's already Mabel's own choice."
  })
}

test "no number of presses writes a note over an order that has changed since it was opened" {
  play(() => {
    home = new_home(visitors: [:tom])
    desk = home.priya.open_tab("/residents/{home.edith.id}")
    desk.click("Write down Edith's choice for visitors")
    desk.click("Add Sarah")
    home.edith.send(setting_order(home.ann, home.edith, :visitors, []))
    wait(5s)
    send_for_omar(desk)
    desk.click("Write it down")
    expect home.waiting() == []
      and desk.has_text(css("dialog"), "This order has changed since you opened it")
  })
}
