// The earlier answers on an open question's screen.
import test_tabs { BrowserTab, css }
import server/scenarios { becomes_true, wait }
import ./answers
import ./cast { Actor, ask, new_home, new_resident, set_able, setting_order, signed_in }
import ./main { play }
import ./notes
import ./question_rows { Title }
import ./questions

with scenarios

// Answers a minute from now.
fn say(person: Actor, choice: Choice, id: Str) {
  wait(1m)
  turn = person.send(Server.questions.one(id)).turns.size
  person.send(Server.answers.give(id, turn, choice, ""))
}

fn open(person: Actor, id: Str) -> BrowserTab { person.open_tab("/questions/{id}") }

fn titles(tab: BrowserTab) -> List<Text> { tab.texts(css("#earlier li a")) }

fn small_print(tab: BrowserTab) -> List<Text> { tab.texts(css("#earlier li small")) }

fn totals(tab: BrowserTab) -> List<Text> { tab.texts(css("#earlier .totals p")) }

const only_what_you_see = "This covers only the answers that you can see."

test "the latest three answers are listed, and each links to its own screen" with test_tabs {
  play(() => {
    home = new_home(spending: [:tom])
    say(home.edith, :yes, ask(home.priya, home.edith, :spending, "Slippers", 24))
    say(home.edith, :no, ask(home.priya, home.edith, :spending, "Radio", 80))
    say(home.edith, :yes, ask(home.priya, home.edith, :spending, "Haircut", 18.5))
    say(home.edith, :yes, ask(home.priya, home.edith, :spending, "Raffle"))
    cardigan = ask(home.priya, home.edith, :spending, "Cardigan", 32.25)
    for reader in [copy home.edith, copy home.priya] {
      tab = open(reader, cardigan)
      expect titles(tab) == ["Raffle", "Haircut", "Radio"]
      expect tab.texts(css("#earlier .badge")) == ["Yes", "Yes", "No"]
      expect small_print(tab) == [
        "by Edith, Mar 1, 2027",
        "£18.50 · by Edith, Mar 1, 2027",
        "£80.00 · by Edith, Mar 1, 2027",
      ]
      expect totals(tab) == ["Agreed in the last 30 days: £42.50", "With this one: £74.75"]
      expect not tab.is_visible("No earlier answers") and not tab.is_visible(only_what_you_see)

      tab.click("Radio")
      expect tab.is_visible("Edith said no") and tab.is_visible("Receipt")
      expect not tab.is_visible("Earlier answers")
    }
  })
}

test "only her answered questions on this subject count, in the order of their answers"
    with test_tabs {
  play(() => {
    home = new_home(spending: [:tom])
    arthur = new_resident(home.priya, "Arthur")
    soap = ask(home.priya, home.edith, :spending, "Soap", 0.10)
    stamps = ask(home.priya, home.edith, :spending, "Stamps", 0.20)
    say(home.edith, :yes, stamps)
    say(home.edith, :yes, soap)
    lamp = ask(home.priya, home.edith, :spending, "Lamp", 40)
    rug = ask(home.priya, home.edith, :spending, "Rug", 60)
    home.priya.send(Server.questions.withdraw(lamp, "Sold out"))
    say(home.edith, :yes, ask(home.priya, home.edith, :outings, "Seaside", 15))
    say(arthur, :yes, ask(home.priya, arthur, :spending, "Cap", 7))
    id = ask(home.priya, home.edith, :spending, "A treat?")
    for reader in [copy home.edith, copy home.priya] {
      tab = open(reader, id)
      expect titles(tab) == ["Soap", "Stamps"]
      expect totals(tab) == ["Agreed in the last 30 days: £0.30"]
    }

    expect home.priya.send(Server.questions.one(rug)).summary.turn.opened is none
    expect home.priya.open_tab("/").has_text(css(".questions li", showing: "Rug"), "Not opened yet")
    expect not open(home.priya, lamp).is_visible("Earlier answers")
  })
}

test "of two that were answered at the same moment, the one posted later comes first" {
  (by, now) = (authority.Person { id: "e", name: "Edith" }, Clock.now())
  given = [("2", now), ("4", now - 1ms), ("3", now), ("0", now + 1ms), ("1", now)].map(
    ((id, at)) => {
      some(EarlierAnswer { id, title: "", choice: :yes, given: Stamp { by, at }, cost: none })
    }
  )

  expect latest_of(given).map(it => it.id) == ["0", "3", "2"]
}

test "a yes is in the total for 720 hours from when it was given, and stays listed" with test_tabs {
  set_time_limit(2m)
  play(() => {
    home = new_home(spending: [:tom])
    slippers = ask(home.priya, home.edith, :spending, "Slippers", 24)
    wool = ask(home.priya, home.edith, :spending, "Wool", 6)
    wait(24h * 40)
    say(signed_in("Edith"), :yes, slippers)
    wait(719h)
    edith = signed_in("Edith")
    tab = open(edith, wool)
    expect totals(tab) == ["Agreed in the last 30 days: £24.00", "With this one: £30.00"]

    tab.click("Questions")
    wait(1h)
    tab.click("Wool")
    expect totals(tab) == ["Agreed in the last 30 days: £0.00", "With this one: £6.00"]
    expect titles(tab) == ["Slippers"] and small_print(tab) == ["£24.00 · by Edith, Apr 10, 2027"]
  })
}

test "it leaves the total at 720 hours exactly" {
  given = Stamp { by: authority.Person { id: "e", name: "Edith" }, at: Clock.now() }
  slippers = EarlierAnswer { id: "1", title: "Slippers", choice: :yes, given, cost: 24 }
  expect spending_of([slippers], none, given.at + 720h - 1ms).agreed == 2400
  expect spending_of([slippers], 0, given.at + 720h) == Spending { agreed: 0, with_this_one: 0 }
}

test "the largest costs add up to the penny, and the question can still be answered"
    with test_tabs {
  play(() => {
    (home, largest) = (new_home(spending: [:tom]), Cost.units(Int.max_value()))
    say(home.edith, :yes, ask(home.priya, home.edith, :spending, "The moon", largest))
    tab = open(home.edith, ask(home.priya, home.edith, :spending, "A stamp", 0.01))
    expect totals(tab) == [
      "Agreed in the last 30 days: £92,233,720,368,547,758.07",
      "With this one: £92233720368547758.08",
    ]

    say(home.edith, :yes, ask(home.priya, home.edith, :spending, "The sun", largest))
    expect becomes_true(5s, () => titles(tab) == ["The sun", "The moon"])
    expect totals(tab) == [
      "Agreed in the last 30 days: £184467440737095516.14",
      "With this one: £184467440737095516.15",
    ]

    wait(1s)
    tab.click("No")
    tab.click("Send answer")
    expect tab.is_visible("Edith said no")
  })
}

test "a deputy's screen follows new answers, and keeps what he has typed" with test_tabs {
  play(() => {
    home = new_home(spending: [:tom])
    set_able(home.priya, home.edith, :spending, false)
    first = open(home.tom, ask(home.priya, home.edith, :spending, "Slippers", 24))
    expect first.is_visible("No earlier answers") and first.is_visible(only_what_you_see)
    expect totals(first) == ["Agreed in the last 30 days: £0.00", "With this one: £24.00"]
    first.click("Yes")
    first.click("Send answer")
    expect first.is_visible("Tom said yes") and not first.is_visible("Earlier answers")

    cardigan = ask(home.priya, home.edith, :spending, "Cardigan", 32.25)
    soap = ask(home.priya, home.edith, :spending, "Soap", 0.10)
    tab = open(home.tom, cardigan)
    tab.type("Anything to add? (optional)", "The blue one, if")
    wait(1m)
    other = open(home.tom, soap)
    other.click("Yes")
    other.click("Send answer")
    expect becomes_true(5s, () => titles(tab) == ["Soap", "Slippers"])
    expect small_print(tab) == ["£0.10 · by Tom, Mar 1, 2027", "£24.00 · by Tom, Mar 1, 2027"]
    expect totals(tab) == ["Agreed in the last 30 days: £24.10", "With this one: £56.35"]
    expect tab.value("Anything to add? (optional)") == "The blue one, if"

    wait(1s)
    tab.click("Yes")
    tab.click("Send answer")
    expect tab.is_visible("Tom said yes") and tab.texts(css(".outcome q")) == ["The blue one, if"]
  })
}

test "a spoken answer is listed as the resident's, once it's confirmed" with test_tabs {
  play(() => {
    home = new_home(spending: [:tom])
    mabel = home.add_mabel()
    haircut = ask(home.priya, mabel, :spending, "Haircut", 18.5)
    note_id = home.priya.send(home.noting_answer(haircut, :yes))
    tab = open(home.priya, ask(home.priya, mabel, :spending, "Wool"))
    expect tab.is_visible("No earlier answers")
    expect totals(tab) == ["Agreed in the last 30 days: £0.00"]

    home.omar.send(Server.notes.confirm(note_id))
    expect becomes_true(5s, () => titles(tab) == ["Haircut"])
    expect small_print(tab) == ["£18.50 · by Mabel, Mar 1, 2027"]
    expect totals(tab) == ["Agreed in the last 30 days: £18.50"]
  })
}

test "a question about outings lists only outings, and has no total" with test_tabs {
  play(() => {
    home = new_home(spending: [:tom])
    say(home.edith, :yes, ask(home.priya, home.edith, :spending, "Slippers", 24))
    say(home.edith, :no, ask(home.priya, home.edith, :outings, "The park?"))
    tab = open(home.edith, ask(home.priya, home.edith, :outings, "The pier?", 5))
    expect titles(tab) == ["The park?"] and totals(tab) == []
  })
}

test "a deputy is shown only answers that he may see, and the others aren't in his three or his total"
    with test_tabs {
  play(() => {
    home = new_home(spending: [:tom])
    set_able(home.priya, home.edith, :spending, false)
    say(home.tom, :yes, ask(home.priya, home.edith, :spending, "Slippers", 24))

    // This reaches Tom, and then goes back to her.
    gin = ask(home.priya, home.edith, :spending, "Gin", 19)
    set_able(home.priya, home.edith, :spending, true)
    say(home.edith, :yes, gin)
    say(home.edith, :yes, ask(home.priya, home.edith, :spending, "Bingo", 5))
    say(home.edith, :no, ask(home.priya, home.edith, :spending, "Radio", 80))
    set_able(home.priya, home.edith, :spending, false)
    wool = ask(home.priya, home.edith, :spending, "Wool", 6)
    (toms, ediths) = (open(home.tom, wool), open(home.edith, wool))
    expect titles(toms) == ["Slippers"] and toms.is_visible(only_what_you_see)
    expect titles(ediths) == ["Radio", "Bingo", "Gin"]
    expect totals(toms) == ["Agreed in the last 30 days: £24.00", "With this one: £30.00"]
    expect totals(ediths) == ["Agreed in the last 30 days: £48.00", "With this one: £54.00"]

    // A new deputy isn't shown what never reached her, and the old one is shown nothing more.
    order = [home.sarah.id]
    home.ann.send(setting_order(home.ann, home.edith, :spending, order, "A letter"))
    sarahs = open(home.sarah, wool)
    expect sarahs.is_visible("No earlier answers")
    expect totals(sarahs) == ["Agreed in the last 30 days: £0.00", "With this one: £6.00"]
    expect home.tom.send(Server.earlier_answers.beside(wool)) fails e and e.kind is :not_found
  })
}

test "the answer form doesn't wait for a slow request for the earlier answers" with test_tabs {
  play(() => {
    home = new_home(spending: [:tom])
    say(home.edith, :yes, ask(home.priya, home.edith, :spending, "Slippers", 24))
    _ = ask(home.priya, home.edith, :spending, "Wool", 6)
    tab = home.edith.open_tab("/")
    tab.set_network(:late_request(20s), only: "POST /_calls/earlier_answers")
    began = Clock.now()
    tab.click("Wool")
    tab.click("Yes")
    tab.click("Send answer")
    expect tab.is_visible("Edith said yes") and Clock.now() - began < 20s

    wait(30s)
    expect tab.is_visible("Edith said yes") and not tab.is_visible("Earlier answers")
  })
}

test "an answer that's sent twice is counted once" with test_tabs {
  play(() => {
    home = new_home(spending: [:tom])
    desk = open(home.priya, ask(home.priya, home.edith, :spending, "Wool", 6))
    tab = open(home.edith, ask(home.priya, home.edith, :spending, "Slippers", 24))
    tab.click("Yes")
    tab.set_network(:lost_reply(1), only: "answers/give")
    tab.click("Send answer")
    wait(1m)
    expect titles(desk) == ["Slippers"]
    expect totals(desk) == ["Agreed in the last 30 days: £24.00", "With this one: £30.00"]
  })
}

test "they're beside the answer form on a wide screen, and below it on a phone" with test_tabs {
  set_time_limit(2m)
  play(() => {
    home = new_home(spending: [:tom])
    long_word = Title.of("W".repeat(160)) else panic("it fits")
    largest = Cost.units(Int.max_value())
    say(home.edith, :yes, ask(home.priya, home.edith, :spending, long_word, largest))
    tab = open(home.edith, ask(home.priya, home.edith, :spending, "Wool", 6))
    (form, card) = (css(".answer-form"), css("#earlier"))
    expect tab.bounding_box(card).x >= tab.bounding_box(form).x + tab.bounding_box(form).width
    tab.resize(390, 800)
    expect tab.bounding_box(card).y >= tab.bounding_box(form).y + tab.bounding_box(form).height
    expect not tab.overflows_horizontally(card)
  })
}
