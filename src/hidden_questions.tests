// What a deputy stops seeing when a question goes back to the resident, or she moves out.
import test_tabs { css }
import extra/data_table { Query }
import server/scenarios { becomes_true }
import ./answers
import ./cast { Actor, ask, go_away, new_home, set_able }
import ./decisions
import ./main { play }
import ./questions
import ./residents

with scenarios

const ended = "Your authority ended after you opened this question, so your answer wasn't saved."

// The titles in this person's list of open questions, and then in their decisions.
fn listed_for(person: Actor) -> List<Text> {
  person.send(Server.questions.open()).map(it => Text(it.wording.title))
    + person.send(Server.decisions.list(Query {})).rows.map(it => it.title)
}

// Whether this question's link tells them just what a link to no question would.
fn is_hidden(person: Actor, id: Str) -> Bool {
  reply = person.post_call(Server.questions.one(id))
  reply.status() == 404 and reply.body == person.post_call(Server.questions.one("none")).body
}

test "a deputy who once had a question never sees what the resident answers" with test_tabs {
  play(() => {
    home = new_home(visitors: [:tom, :sarah])
    set_able(home.priya, home.edith, :visitors, false)
    id = ask(home.priya, home.edith, :visitors, "May Mal call?")
    (tom, late) = (home.tom.open_tab("/questions/{id}"), home.answering(id))
    expect tom.is_visible("Send answer")

    set_able(home.priya, home.edith, :visitors, true)
    expect listed_for(home.tom) == [] and is_hidden(home.tom, id)
    nowhere = home.tom.open_tab("/questions/none").screen()
    expect becomes_true(5s, () => tom.screen().replace(id, "none") == nowhere)
    expect home.tom.send(late) fails e and e.message == ended

    home.edith.send(Server.answers.give(id, 2, :no, "She frightens me"))
    set_able(home.priya, home.edith, :visitors, false)
    expect is_hidden(home.tom, id)
    expect home.tom.send(late) fails e and e.message == ended
    for search in ["", "Mal", "Edith"] {
      expect home.tom.send(Server.decisions.list(Query { search })).total == 0
    }

    for person in [copy home.edith, copy home.priya] {
      tab = person.open_tab("/questions/{id}")
      expect tab.is_visible("Edith said no")
        and tab.texts(css(".outcome q")) == ["She frightens me"]
      expect tab.has_text(css(".receipt"), "Edith was recorded as able to decide about visitors")
    }
  })
}

test "a question that leaves her again is seen again, but not one that was withdrawn with her" {
  play(() => {
    home = new_home(visitors: [:tom, :sarah])
    set_able(home.priya, home.edith, :visitors, false)
    a = ask(home.priya, home.edith, :visitors, "A")
    b = ask(home.priya, home.edith, :visitors, "B")
    late = home.answering(a)
    set_able(home.priya, home.edith, :visitors, true)
    home.priya.send(Server.questions.withdraw(b, "She asked us to"))
    set_able(home.priya, home.edith, :visitors, false)
    expect listed_for(home.tom) == ["A"] and is_hidden(home.tom, b)
    expect listed_for(home.sarah) == []
    expect is_hidden(home.sarah, a) and is_hidden(home.sarah, b)

    expect home.tom.send(late) fails e and e.message.starts_with(ended)
    turn = home.tom.send(Server.questions.one(a)).turns.size
    home.tom.send(Server.answers.give(a, turn, :yes, ""))
  })
}

test "while she's moved out, her deputies see only the questions that they answered" {
  play(() => {
    home = new_home(visitors: [:tom, :sarah])
    set_able(home.priya, home.edith, :visitors, false)
    a = ask(home.priya, home.edith, :visitors, "A")
    home.tom.send(home.answering(a))
    go_away(home.tom, home.tom)
    b = ask(home.priya, home.edith, :visitors, "B")
    home.sarah.send(home.answering(b))
    expect listed_for(home.tom) == ["B", "A"] and listed_for(home.sarah) == ["B"]

    home.priya.send(Server.residents.set_moved_out(home.edith.id, true))
    expect listed_for(home.tom) == ["A"] and listed_for(home.sarah) == ["B"]
    expect is_hidden(home.tom, b) and not is_hidden(home.tom, a)
    expect listed_for(home.edith) == ["B", "A"]

    home.priya.send(Server.residents.set_moved_out(home.edith.id, false))
    expect listed_for(home.tom) == ["B", "A"] and listed_for(home.sarah) == ["B"]
  })
}

test "a deputy's screen doesn't reopen a question by itself when it comes back" with test_tabs {
  play(() => {
    home = new_home(visitors: [:tom, :sarah])
    set_able(home.priya, home.edith, :visitors, false)
    id = ask(home.priya, home.edith, :visitors, "Vicar?")
    tom = home.tom.open_tab("/")
    tom.click("Vicar?")
    set_able(home.priya, home.edith, :visitors, true)
    expect becomes_true(5s, () => not tom.is_visible("Vicar?"))
    set_able(home.priya, home.edith, :visitors, false)
    expect becomes_true(5s, () => tom.is_visible("Open it again"))
    expect home.priya.send(Server.questions.one(id)).summary.turn.opened is none

    // Choosing it from his list is opening it again.
    tom.click("Questions")
    tom.click("Vicar?")
    expect tom.is_visible("Send answer")
  })
}

test "an answer that's on its way as she recovers is refused, in plain words" with test_tabs {
  play(() => {
    home = new_home(visitors: [:tom, :sarah])
    set_able(home.priya, home.edith, :visitors, false)
    id = ask(home.priya, home.edith, :visitors, "Vicar?")
    tom = home.tom.open_tab("/questions/{id}")
    tom.click("Yes")
    tom.set_network(:late_request(1s))
    tom.click("Send answer")
    set_able(home.priya, home.edith, :visitors, true)
    expect becomes_true(10s, () => not tom.is_visible("Vicar?") and tom.screen().contains(ended))
    expect home.priya.send(Server.questions.one(id)).outcome is none
  })
}
