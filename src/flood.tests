// Entries and turns are kept for ever, and each turn sends a mail. So however hard a resident or a
// deputy tries, there has to be a limit to what they can add in a day.
import calls { Seen }
import server/scenarios { checkpoint, wait }
import ./absences
import ./answers
import ./cast { Home, ask, go_away, new_home, set_able, setting_order }
import ./contacts { ContactDetails }
import ./history
import ./main { play }
import ./questions
import ./reading { mails }
import ./residents

// Each change that can be made again and again by someone who isn't staff.
type Habit = going_and_returning | changing_an_absence | popping_out | reordering | reopening

// Returns whether it was accepted.
fn repeat_once(home: Home, question_id: Str, habit: Habit, round: Int) -> Bool {
  (sarah, id) = (home.sarah, home.sarah.id)
  reply = match habit {
    :going_and_returning | :changing_an_absence =>
      sarah.post_call(Server.absences.start(id, absence_seen(home), "Remark {round}", none))
    :popping_out => sarah.post_call(Server.absences.start(id, Seen.of(none), "", Clock.now() + 1s))
    :reordering => {
      deputy = if round % 2 == 0 { home.tom } else { home.june }
      home.edith.post_call(setting_order(home.priya, home.edith, :visitors, [deputy.id]))
    }
    :reopening => sarah.post_call(Server.answers.mark_opened(question_id, 1))
  }

  wait(2s)
  if habit is :going_and_returning { sarah.send(Server.absences.end(id, absence_seen(home))) }
  reply.status() == 200
}

fn absence_seen(home: Home) -> Seen<Moment?> {
  Seen.of(home.sarah.send(Server.absences.mine())?.recorded.at)
}

fn count_entries(home: Home, before: Text? = none) -> Int {
  page = home.priya.send(Server.history.list(home.edith.id, before))
  page.events.size + if page.next is none { 0 } else { count_entries(home, page.next) }
}

test "whatever someone repeats, a day of it adds few entries, turns and mails" with scenarios {
  set_time_limit(2m)
  habit = each(Habit.all)
  play(() => {
    home = new_home()
    set_able(home.priya, home.edith, :outings, false)
    id = ask(home.priya, home.edith, :outings, "Seaside?")
    (entries, since) = (count_entries(home), checkpoint())
    for round in 0..70 {
      is_accepted = repeat_once(home, id, habit, round)
      expect is_accepted or round >= 25
    }

    // Each of 30 absences can begin and end.
    expect count_entries(home) - entries <= 60
    expect home.priya.send(Server.questions.one(id)).turns.size <= 61
    expect mails(since, to: "Tom").size <= 30

    // Nobody else is held up, and they can go on tomorrow.
    go_away(home.june, home.june)
    wait(24h)
    expect repeat_once(home, id, habit, 0) and repeat_once(home, id, habit, 1)
  })
}

test "a deputy for many residents can be away as often as a deputy for one" with scenarios {
  set_time_limit(2m)
  play(() => {
    home = new_home()
    details = ContactDetails { relationship: "Solicitor", phone: "" }
    for i in 0..40 {
      id = home.priya.send(Server.residents.admit("A client", "client{i}@example.com", "1"))
      _ = home.priya.send(Server.contacts.add(id, "Sarah", "sarah@example.com", details))
    }

    for round in 0..30 { expect repeat_once(home, "", :going_and_returning, round) }
  })
}
