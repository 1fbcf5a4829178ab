import server/scenarios { wait }
import ./answers
import ./cast { ask, new_home, set_able, signed_in }
import ./main { play }
import ./people
import ./questions
import ./rows { Happening }

with scenarios

const gone = "That note is no longer waiting."

test "a note's witness is another member of staff who can sign in" {
  play(() => {
    home = new_home()
    mabel = home.add_mabel()
    (priya, ann) = (home.priya, home.ann)
    id = ask(home.priya, mabel, :visitors)
    expect priya.send(Server.people.witnesses()).map(it => it.name)
      == ["Ann", "Omar", "The manager"]

    ann.send(Server.people.invite("Nia", "nia@example.com", :staff))
    ann.send(Server.people.set_disabled(home.omar.id, true))
    nia_id =
      ann.send(Server.people.list()).first_where(it => it.is_invited)?.id else panic("invited")
    expect priya.send(Server.people.witnesses()).map(it => it.name) == ["Ann", "The manager"]
    for witness_id in [home.priya.id, home.tom.id, nia_id, home.omar.id, mabel.id, ""] {
      expect priya.send(Server.notes.write_answer(id, 1, :no, "No", witness_id)) fails e
        and e.message == "The witness has to be another member of staff who can sign in."
    }

    _ = priya.send(Server.notes.write_answer(id, 1, :no, "No", home.ann.id))
  })
}

test "her own words are required, and limited like a comment" {
  expect OwnWords.of(each("", " \n")) is none
  expect OwnWords.of("é".repeat(1_000)) is not none and OwnWords.of("é".repeat(1_001)) is none
}

test "only staff write or cancel a note, and a question has one at a time" {
  play(() => {
    home = new_home(visitors: [:tom])
    (priya, earlier) = (home.priya, home.entries(home.edith))
    (dog, cat) = (ask(home.priya, home.edith, :visitors), ask(home.priya, home.edith, :visitors))
    id = priya.send(home.noting_answer(dog, :yes))
    for outsider in [copy home.tom, copy home.edith] {
      expect outsider.send(home.noting_answer(cat, :yes)) fails e and e.kind is :forbidden
      expect outsider.send(Server.notes.cancel(id)) fails e and e.kind is :forbidden
    }

    expect home.ann.send(home.noting_answer(dog, :no)) fails e
      and e.message == "Another note about this is already waiting for its witness."
    other_id = priya.send(home.noting_answer(cat, :yes))
    home.ann.send(Server.notes.cancel(id))
    expect home.waiting() == [other_id] and home.entries(home.edith) == earlier
    _ = priya.send(home.noting_answer(dog, :no))
  })
}

test "staff see every note, theirs to witness first, and a resident sees her own" {
  play(() => {
    home = new_home(visitors: [:tom])
    mabel = home.add_mabel()
    dog = ask(home.priya, mabel, :visitors)
    cat = ask(home.priya, home.edith, :visitors, "The cat?")
    for_omar = home.priya.send(home.noting_answer(dog, :no))
    for_ann = home.priya.send(Server.notes.write_answer(cat, 1, :yes, "Do", home.ann.id))
    for reader in [copy home.priya, copy home.omar] {
      expect reader.send(Server.notes.waiting()).map(it => it.id) == [copy for_omar, copy for_ann]
    }

    expect home.ann.send(Server.notes.waiting()).map(it => (it.id, it.is_mine))
      == [(for_ann, true), (for_omar, false)]
    expect home.edith.send(Server.notes.waiting()).map(it => it.saying)
      == [Saying.answer(cat, "The cat?", :yes, "Do")]
    expect home.tom.send(Server.notes.waiting()).is_empty()
  })
}

test "a note lapses when she's recorded unable about its subject, or after a day" {
  play(() => {
    home = new_home()
    mabel = home.add_mabel()
    priya = home.priya
    question_id = ask(home.priya, mabel, :outings)
    opened_before = home.noting_answer(question_id, :yes)
    lapsed_id = priya.send(opened_before)
    set_able(priya, mabel, :outings, false)
    expect priya.send(home.noting_answer(question_id, :yes)) fails e and e.kind is :forbidden
    set_able(priya, mabel, :outings, true)
    expect home.waiting() == []
    expect home.omar.send(Server.notes.confirm(lapsed_id)) fails e and e.message == gone
    expect priya.send(opened_before) fails e and e.message.contains("has left Mabel and come back")

    id = priya.send(home.noting_answer(question_id, :yes))
    set_able(priya, mabel, :spending, false)
    wait(23h)
    expect home.waiting() == [id]
    wait(2h)
    expect home.waiting() == []
    expect home.omar.send(Server.notes.confirm(id)) fails e and e.message == gone
    expect priya.send(Server.questions.one(question_id)).outcome is none
  })
}

test "a note lapses when its question closes" {
  play(() => {
    home = new_home()
    id = ask(home.priya, home.edith, :outings)
    noting = home.noting_answer(id, :yes)
    _ = home.priya.send(noting)
    if each(true, false) {
      home.edith.send(Server.answers.give(id, 1, :no, ""))
    } else {
      home.ann.send(Server.questions.withdraw(id, "Rain"))
    }

    expect home.waiting() == []
    expect home.priya.send(noting) fails e and e.message.starts_with("This question has")
  })
}

test "only its witness confirms or rejects a note" {
  play(() => {
    home = new_home(visitors: [:tom])
    question_id = ask(home.priya, home.edith, :visitors)
    id = home.priya.send(home.noting_answer(question_id, :no, "Not the dog"))
    for other in [copy home.priya, copy home.ann, copy home.edith, copy home.tom] {
      expect other.send(Server.notes.confirm(id)) fails e and e.kind is :forbidden
      expect other.send(Server.notes.reject(id)) fails e and e.kind is :forbidden
    }

    expect home.ann.send(Server.questions.one(question_id)).outcome is none
    home.omar.send(Server.notes.confirm(id))
    some(:answered(answer)) =
      home.ann.send(Server.questions.one(question_id)).outcome else panic("it's answered")
    expect (answer.given.by.id, answer.choice, answer.comment)
      == (home.edith.id, Choice.no, "Not the dog")
    expect answer.spoken?.written.by.id == home.priya.id
    expect answer.spoken?.witnessed
      == Stamp { by: Person { id: home.omar.id, name: "Omar" }, at: answer.given.at }
    expect home.waiting() == []
    expect home.omar.send(Server.notes.reject(id)) fails e and e.message == gone
  })
}

test "a note isn't confirmed while its writer or its witness can't sign in as staff" {
  play(() => {
    home = new_home()
    mabel = home.add_mabel()
    ann = home.ann
    id = home.priya.send(home.noting_answer(ask(home.priya, mabel, :visitors), :no))
    (leaver_id, is_demoted) = (each(home.priya.id, home.omar.id), each(true, false))
    ann.send(
      if is_demoted {
        Server.people.set_role(leaver_id, :member)
      } else {
        Server.people.set_disabled(leaver_id, true)
      }
    )

    expect home.omar.send(Server.notes.confirm(id)) fails e and e.kind is :forbidden | :signed_out
    expect home.waiting() == [id]
    ann.send(
      if is_demoted {
        Server.people.set_role(leaver_id, :admin)
      } else {
        Server.people.set_disabled(leaver_id, false)
      }
    )

    signed_in("Omar").send(Server.notes.confirm(id))
  })
}

test "the witness can't confirm a note that was replaced, and rejecting one goes in her history" {
  play(() => {
    home = new_home()
    mabel = home.add_mabel()
    (priya, omar, earlier) = (home.priya, home.omar, home.entries(mabel))
    question_id = ask(home.priya, mabel, :outings, "The park?")
    first_id = priya.send(home.noting_answer(question_id, :yes))
    priya.send(Server.notes.cancel(first_id))
    second_id = priya.send(home.noting_answer(question_id, :no, "Too cold"))
    expect omar.send(Server.notes.confirm(first_id)) fails e and e.message == gone
    [second] = omar.send(Server.notes.waiting()) else panic("one is waiting")

    omar.send(Server.notes.reject(second_id))
    expect home.waiting() == [] and priya.send(Server.questions.one(question_id)).outcome is none
    entries = home.entries(mabel)
    expect entries[1..] == earlier and entries[0].recorded.by.id == home.omar.id
    saying = Saying.answer(question_id, "The park?", :no, "Too cold")
    expect entries[0].what == Happening.note_rejected(:outings, saying, second.written)
  })
}
