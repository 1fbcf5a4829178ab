// The exact words of the four mails. Who is sent each, and when, is tested with its feature.
import server/scenarios { Checkpoint, checkpoint, kill, set_peer, start, wait }
import ./cast { ask, email_of, go_away, new_home, set_able, setting_order }
import ./main { play }
import ./notes
import ./questions
import ./reading { from_now, mails }

with scenarios

fn expect_one(since: Checkpoint, to: Str, subject: Str, words: Str, path: Str) {
  [mail] = mails(since) else panic("just one is sent")
  expect mail.header("to") == email_of(to) and mail.header("subject") == subject
  expect mail.body == "{words}\n\nhttps://app.example{path}\n"
}

test "a resident is mailed of a question, and then of her answer to it that was written down" {
  play(() => {
    (home, before_asking) = (new_home(outings: []), from_now())
    id = ask(home.priya, home.edith, :outings)
    expect_one(
      before_asking,
      "Edith",
      "A question is waiting for your answer",
      "The home has a question for you. To read and answer it, open this link and sign in.",
      "/questions/{id}",
    )

    before_noting = from_now()
    home.omar.send(Server.notes.confirm(home.priya.send(home.noting_answer(id, :yes))))
    expect_one(
      before_noting,
      "Edith",
      "Something that you said has been recorded",
      "Staff have recorded something that you said. To read it, open this link and sign in.",
      "/questions/{id}",
    )
  })
}

test "a resident is mailed of deputies whom she didn't choose" {
  play(() => {
    (home, since) = (new_home(outings: []), from_now())
    set_able(home.priya, home.edith, :spending, false)
    home.ann.send(setting_order(home.ann, home.edith, :spending, [home.sarah.id], "A letter"))
    set_able(home.priya, home.edith, :spending, true)
    expect_one(
      since,
      "Edith",
      "Please check your deputies",
      "Please sign in and check your deputies.",
      "/",
    )
  })
}

test "a contact is mailed of an absence that staff recorded" {
  play(() => {
    (home, since) = (new_home(outings: []), from_now())
    go_away(home.priya, home.tom)
    expect_one(
      since,
      "Tom",
      "You've been recorded as unreachable",
      "The home has recorded that you can't be reached.\nPlease sign in and say when you're back.",
      "/",
    )
  })
}

test "each kind of mail waits in its queue while the relay is down, and outlasts a crash" {
  play(() => {
    home = new_home(outings: [])
    set_peer("smtp", :down)
    note_id = home.priya.send(home.noting_order(home.edith, :outings, [home.tom.id]))
    home.omar.send(Server.notes.confirm(note_id))
    set_able(home.priya, home.edith, :spending, false)
    home.ann.send(setting_order(home.ann, home.edith, :spending, [home.sarah.id], "A letter"))
    set_able(home.priya, home.edith, :spending, true)
    _ = ask(home.priya, home.edith, :outings)
    go_away(home.priya, home.tom)

    // This one has nothing left to say by the time that it can be sent.
    home.priya.send(Server.questions.withdraw(ask(home.priya, home.edith, :visitors), "Ill"))

    wait(1m)
    kill()
    set_peer("smtp", :ok)
    since = checkpoint()
    start([])
    wait(20m)
    expect mails(since).map(it => it.header("subject")).sorted() == [
      "A question is waiting for your answer",
      "Please check your deputies",
      "Something that you said has been recorded",
      "You've been recorded as unreachable",
    ]
  })
}
