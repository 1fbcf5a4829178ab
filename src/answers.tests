import tasks
import test_tabs { BrowserTab, css }
import server/scenarios { anonymous, becomes_true, kill, start, wait }
import ./cast {
  Home, ask, come_back, go_away, new_contact, new_home, new_resident, new_resident_without_account,
  set_able, setting_order, signed_in, today_at,
}
import ./main { play }
import ./questions

with scenarios

const ended = "Your authority ended after you opened this question, so your answer wasn't saved."

// Edith can't decide about outings, and Sarah is away, so this question is with Tom.
fn with_tom(sarah_returns: Moment? = none) -> (Home, Text) {
  home = new_home()
  set_able(home.priya, home.edith, :outings, false)
  go_away(home.priya, home.sarah, until: sarah_returns)
  id = ask(home.priya, home.edith, :outings, "Seaside?")
  (home, id)
}

fn say(tab: BrowserTab, choice: Str) {
  tab.click(choice)
  tab.click("Send answer")
}

// ## Through the page

test "a resident answers for herself, and the receipt says why" with test_tabs {
  play(() => {
    home = new_home()
    _ = ask(home.priya, home.edith, :outings, "Seaside?")
    tab = home.edith.open_tab("/")
    tab.click("Seaside?")
    tab.click("Send answer")
    expect tab.count(css(".outcome")) == 0
    tab.type("Anything to add? (optional)", "Too windy")
    say(tab, "No")
    expect tab.is_visible("Edith said no") and tab.texts(css(".outcome q")) == ["Too windy"]
    expect tab.texts(css(".why"))
      == ["Edith was presumed able to decide about outings, so nobody else's answer could count."]
  })
}

test "a fallback's receipt names who was ahead, and stays as it was" with test_tabs {
  play(() => {
    (home, id) = with_tom()
    tab = home.tom.open_tab("/questions/{id}")
    say(tab, "Yes")
    come_back(home.sarah)
    set_able(home.priya, home.edith, :outings, true)
    home.edith.send(setting_order(home.priya, home.edith, :outings, [home.june.id]))
    tab.reload()
    expect tab.texts(css(".why")) == [
      "Edith was recorded as unable to decide about outings. Tom was the second deputy, and Sarah, who was ahead, was unreachable.",
    ]
    expect tab.texts(css(".receipt .chain strong")) == ["Edith", "Sarah", "Tom"]
    expect tab.texts(css(".receipt .chain p")) == ["Couldn't decide", "Unreachable", "Answered"]
    expect home.priya.open_tab("/questions/{id}").texts(css(".receipt .chain p"))
      == ["Couldn't decide", "Unreachable: On holiday", "Answered"]
  })
}

test "the form goes when authority ends, and doesn't come back until it's reopened" with test_tabs {
  play(() => {
    (home, id) = with_tom()
    tab = home.tom.open_tab("/questions/{id}")
    tab.click("No")
    tab.type("Anything to add? (optional)", "Take her coat")
    come_back(home.sarah)
    expect becomes_true(5s, () => tab.has_text(css(".notice"), "Your authority ended"))
    go_away(home.priya, home.sarah)
    expect becomes_true(5s, () => tab.is_visible("Open it again"))
    expect not tab.is_visible("Send answer")
    expect tab.texts(css(".trail p")) == ["Put to Tom", "Passed to Sarah", "Passed to Tom"]
    tab.click("Open it again")
    expect not tab.is_checked("No")
    expect tab.value("Anything to add? (optional)") == "Take her coat"
    say(tab, "Yes")
    expect tab.is_visible("Tom said yes")
  })
}

test "an answer that's on its way when authority ends is refused, in plain words" with test_tabs {
  play(() => {
    (home, id) = with_tom()
    tab = home.tom.open_tab("/questions/{id}")
    tab.set_network(:late_request(1s))
    say(tab, "Yes")
    come_back(home.sarah)
    expect becomes_true(10s, () => tab.has_text(css("body"), ended))
    expect home.answer_of(id) is none
  })
}

test "an answer is saved once, whatever the network does" with test_tabs {
  play(() => {
    (home, id) = with_tom()
    tab = home.tom.open_tab("/questions/{id}")
    tab.set_network(each(:lost_request(1), :lost_reply(1), :repeat(5s)))
    say(tab, "Yes")
    wait(45s)
    expect tab.is_visible("Tom said yes") and not tab.has_text(css("body"), "already been answered")
  })
}

type Interruption = reload | other_screen | restart | other_change | lost_turn | lost_turn_offline

test "a comment is sent as it was typed, whatever interrupts its author" with test_tabs {
  play(() => {
    (home, id) = with_tom()
    tab = home.tom.open_tab("/questions/{id}")
    tab.type("Anything to add? (optional)", "Take her coat")
    match each(Interruption.all) {
      :reload => tab.reload()
      :other_screen => {
        tab.click("Decisions")
        tab.back()
      }
      :restart => {
        kill()
        start([])
      }
      :other_change => go_away(home.priya, home.june)
      :lost_turn => {
        set_able(home.priya, home.edith, :outings, true)
        wait(5s)
        set_able(home.priya, home.edith, :outings, false)
      }
      :lost_turn_offline => {
        tab.set_network(:offline)
        go_away(home.priya, home.tom)
        come_back(home.tom)
        tab.set_network(:ok)
      }
    }

    wait(1m)
    if home.priya.send(Server.questions.one(id)).turns.size > 1 { tab.click("Open it again") }
    say(tab, "Yes")
    expect home.answer_of(id)?.comment == "Take her coat"
  })
}

// ## Without the page

test "nobody but the person whose turn it is can answer" {
  play(() => {
    (home, id) = with_tom()
    late = home.answering(id)
    for other in [copy home.edith, copy home.sarah, copy home.priya, home.ann] {
      expect other.send(late) fails e and e.message == "Only Tom can answer this question."
    }

    stranger = new_contact(home.priya, new_resident(home.priya, "Arthur"), "Mal")
    expect stranger.send(late) fails e and e.kind is :not_found
    expect home.june.send(late) fails e and e.kind is :not_found
    expect anonymous().send(late) fails e and e.kind is :signed_out
    expect home.answer_of(id) is none
  })
}

type Ending =
  | first_is_back
  | absence_runs_out
  | resident_recovers
  | goes_away
  | is_taken_off
  | is_outranked

test "an answer is refused however its author's authority ended" {
  play(() => {
    (home, id) = with_tom(sarah_returns: today_at(10))
    opened = home.answering(id)
    match each(Ending.all) {
      :first_is_back => come_back(home.sarah)
      :absence_runs_out => wait(1h)
      :resident_recovers => set_able(home.priya, home.edith, :outings, true)
      :goes_away => go_away(home.priya, home.tom)
      :is_taken_off =>
        home.ann.send(setting_order(home.ann, home.edith, :outings, [], "Court order"))
      :is_outranked => {
        home.ann.send(
          setting_order(home.ann, home.edith, :outings, [home.june.id, home.tom.id], "Court order")
        )
      }
    }

    expect home.tom.send(opened) fails e and e.message == ended
    expect home.answer_of(id) is none
  })
}

test "a resident's answer is refused if she was found unable to decide after opening it" {
  play(() => {
    home = new_home()
    opened = home.answering(ask(home.priya, home.edith, :outings, "Seaside?"))
    set_able(home.priya, home.edith, :outings, false)
    expect home.edith.send(opened) fails e and e.message == ended
  })
}

test "it's refused even if that authority has come back, until they open it again" {
  play(() => {
    (home, id) = with_tom()
    opened = home.answering(id)
    come_back(home.sarah)
    go_away(home.priya, home.sarah)
    kill()
    start([])
    expect home.tom.send(opened) fails e and e.message.starts_with(ended)
    home.tom.send(home.answering(id))
  })
}

test "a change that leaves their authority alone doesn't get in the way" {
  play(() => {
    (home, id) = with_tom()
    opened = home.answering(id)
    go_away(home.priya, home.june)
    set_able(home.priya, home.edith, :spending, false)
    home.tom.send(opened)
    expect home.tom.send(opened) fails e and e.message == "This question has already been answered."
  })
}

test "when two deputies answer as the first comes back, one answer stands, with a true receipt" {
  play(() => {
    // This has fewer people than a Home, so that the simulation has time to try more orders.
    manager = signed_in("admin")
    mabel = new_resident_without_account(manager, "Mabel")
    sarah = new_contact(manager, mabel, "Sarah")
    tom = new_contact(manager, mabel, "Tom")
    june = new_contact(manager, mabel, "June")
    set_able(manager, mabel, :outings, false)
    manager.send(setting_order(manager, mabel, :outings, [sarah.id, tom.id, june.id], "A letter"))
    go_away(manager, sarah)
    id = ask(manager, mabel, :outings)
    simulate(only: [], () => {
      saved = tasks.map_index(3, i => {
        if i == 0 {
          return tom.post_call(Server.answers.give(id, 1, :yes, "")).status() == 200
        }

        if i == 1 { come_back(sarah) }
        sarah.post_call(Server.answers.give(id, 2, :no, "")).status() == 200
      })

      some(:answered(answer)) = manager.send(Server.questions.one(id)).outcome
        else panic("Tom answers in time, or else Sarah does")
      expect saved.count(it => it) == 1 and saved[0] == (answer.choice is :yes)
      expect answer.receipt.deputies.map(it => it.person.name)
        == if saved[0] { ["Sarah", "Tom"] } else { ["Sarah"] }
    })
  })
}

test "when an answer meets a withdrawal and an assessment, what's saved is what each was told" {
  play(() => {
    manager = signed_in("admin")
    edith = new_resident(manager, "Edith")
    id = ask(manager, edith, :outings, "Park?")
    simulate(only: [], () => {
      saved = tasks.map_index(3, i => {
        if i == 0 {
          return edith.post_call(Server.answers.give(id, 1, :yes, "")).status() == 200
        }

        if i == 1 {
          return manager.post_call(Server.questions.withdraw(id, "Rain")).status() == 200
        }

        set_able(manager, edith, :outings, false)
        true
      })

      detail = manager.send(Server.questions.one(id))
      expect saved[0] != saved[1] and saved[1] == (detail.outcome is some(:withdrawn(_)))
      if detail.outcome is some(:answered(answer)) {
        expect answer.receipt.is_able and detail.turns.size == 1
      }
    })
  })
}

test "an answer and its receipt are saved once, even if the server crashes or its disk fails" {
  play(() => {
    (home, id) = with_tom()
    (opened, tom) = (home.answering(id), home.tom.client.with_header("idempotency-key", "k1"))
    _ = simulate(() => tom.post_call(opened))
    tom.send(opened)
    expect home.answer_of(id)?.receipt.speaker()?.name == "Tom"
    expect home.priya.send(Server.questions.open()).is_empty()
  })
}
