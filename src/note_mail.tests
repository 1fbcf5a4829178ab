import extra/data_table { Query }
import server/scenarios
import ./answers
import ./cast { ask, new_home, not_signed_in, set_able }
import ./decisions
import ./main { play }
import ./notes
import ./people
import ./questions
import ./reading { from_now, mails }
import ./residents

with scenarios

const opening =
  "Staff have recorded something that you said. To read it, open this link and sign in."

test "she's mailed of the answer that's confirmed, and her deputy learns of neither" {
  play(() => {
    home = new_home(visitors: [:tom])
    (priya, omar, edith) = (home.priya, home.omar, home.edith)
    set_able(priya, home.edith, :visitors, false)
    a = ask(home.priya, home.edith, :visitors, "A")
    b = ask(home.priya, home.edith, :visitors, "B")
    expect home.tom.send(Server.questions.open()).size == 2
    set_able(priya, home.edith, :visitors, true)
    since = from_now()
    (note_a, note_b) =
      (priya.send(home.noting_answer(a, :yes)), priya.send(home.noting_answer(b, :yes)))
    expect edith.send(Server.notes.waiting()).size == 2
    for id in [copy note_a, copy note_b] {
      expect edith.send(Server.notes.confirm(id)) fails e and e.kind is :forbidden
    }

    edith.send(Server.answers.give(a, 2, :no, ""))
    expect omar.send(Server.notes.confirm(note_a)) fails e and e.kind is :not_found
    omar.send(Server.notes.confirm(note_b))
    expect mails(since).map(it => it.body) == ["{opening}\n\nhttps://app.example/questions/{b}\n"]
    expect mails(since, to: "Edith").size == 1

    set_able(priya, home.edith, :visitors, false)
    for id in [copy a, copy b] {
      expect home.tom.send(Server.questions.one(id)) fails e and e.kind is :not_found
    }

    expect home.tom.send(Server.decisions.list(Query {})).total == 0
  })
}

test "she's mailed of an order that's confirmed, and not of one that's rejected or canceled" {
  play(() => {
    home = new_home()
    (priya, omar, since) = (home.priya, home.omar, from_now())
    noting = home.noting_order(home.edith, :outings, [home.sarah.id])
    omar.send(Server.notes.reject(priya.send(noting)))
    omar.send(Server.notes.cancel(priya.send(noting)))
    omar.send(Server.notes.confirm(priya.send(noting)))
    expect mails(since).map(it => it.body)
      == ["{opening}\n\nhttps://app.example/residents/{home.edith.id}\n"]
  })
}

test "a resident who can't sign in isn't mailed" {
  play(() => {
    home = new_home()
    mabel = home.add_mabel()
    priya = home.priya
    invitee_id = priya.send(Server.residents.admit("Arthur", "arthur@example.com", "7"))
    priya.send(Server.people.set_disabled(home.edith.id, true))
    for resident in [copy mabel, copy home.edith, not_signed_in(invitee_id)] {
      id = priya.send(home.noting_answer(ask(home.priya, resident, :outings), :yes))
      since = from_now()
      home.omar.send(Server.notes.confirm(id))
      expect mails(since).is_empty()
    }
  })
}
