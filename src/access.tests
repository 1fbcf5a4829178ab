import calls { Edit, Seen }
import server/access_test { Customer }
import server/scenarios { Reply, anonymous }
import server/two_worlds
import ../share/subject { Subject }
import ./capacity { Ability }
import ./cast {
  Actor, ask, come_back, go_away, invited, new_contact, new_home, new_resident, set_able,
  setting_order, signed_in, today_at,
}
import ./rows { UserName }
import ./main { play }
import ./note_rows { OwnWords }
import ./notes
import ./people
import ./question_rows { Choice, Title }
import ./questions
import ./answers
import ./earlier_answers
import ./absences

// This fails if a user can see or change what's another's, or use what's only for staff. It finds
// each export by itself. If the app is meant to share something, list that here.
test "each route keeps users apart" with scenarios {
  set_time_limit(5m)
  access_test.run(play, set_up_users, [
    :shared("/_calls/account/join"),
    :shared("/_calls/reset/*"),
  ])
}

// Each of the rest plays a scene twice, changing only a secret, and fails if any route then sends
// an outsider something different.
test "only staff can tell what a member's email address is" with scenarios {
  set_time_limit(5m)
  two_worlds.run(play, worlds => {
    (admin, bo) = (signed_in("admin"), invited("bo"))
    _ = worlds.secretly_either(
      owner: admin.client,
      outsiders: [bo.client, anonymous()],
      () => admin.post_call(Server.people.invite("Ann", "ann@example.com", :member)),
      () => admin.post_call(Server.people.invite("Ann", "amy@example.com", :member)),
    )

    expect bo.send(Server.notes.write_answer("1", 1, :yes, "Do", "1")) fails e
      and e.kind is :forbidden
  })
}

test "no deputy can tell that a resident has been asked something that she answers herself"
    with scenarios {
  set_time_limit(5m)
  two_worlds.run(play, worlds => {
    home = new_home()
    _ = worlds.secretly(
      owner: home.priya.client,
      outsiders: [home.sarah.client, anonymous()],
      () => {
        id = ask(home.priya, home.edith, :outings, "Dinner with Arthur?")
        home.edith.post_call(home.answering(id))
      },
    )

    try_writing_an_order(home.sarah, home.edith)
    go_away(home.sarah, home.sarah)
    come_back(home.sarah)
  })
}

test "a deputy who once had a question can't tell how the resident answered it" with scenarios {
  set_time_limit(5m)
  two_worlds.run(play, worlds => {
    home = new_home()
    set_able(home.priya, home.edith, :outings, false)
    id = ask(home.priya, home.edith, :outings, "Dinner with Arthur?")
    home.sarah.send(Server.answers.mark_opened(id, 1))
    set_able(home.priya, home.edith, :outings, true)
    _ = worlds.secretly_either(
      owner: home.edith.client,
      outsiders: [home.sarah.client],
      () => home.edith.post_call(Server.answers.give(id, 2, :yes, "")),
      () => home.edith.post_call(Server.answers.give(id, 2, :no, "He frightens me")),
    )

    set_able(home.priya, home.edith, :outings, false)
    go_away(home.sarah, home.sarah)
    come_back(home.sarah)
    home.sarah.send(home.answering(ask(home.priya, home.edith, :outings, "Seaside?")))
  })
}

test "nor can she tell what was written down, whether it waits, is rejected or is confirmed"
    with scenarios {
  set_time_limit(5m)
  two_worlds.run(play, worlds => {
    home = new_home()
    set_able(home.priya, home.edith, :outings, false)
    ids = ["Dinner?", "Dancing?", "Drinks?"].map(
      title => ask(home.priya, home.edith, :outings, Title.of(title) else panic("it's short"))
    )
    home.sarah.send(Server.answers.mark_opened(ids[0], 1))
    set_able(home.priya, home.edith, :outings, true)
    _ = worlds.secretly_either(
      owner: home.priya.client,
      outsiders: [home.sarah.client],
      () => write_down_three(home.priya, home.ann, ids, :yes, "Gladly"),
      () => write_down_three(home.priya, home.ann, ids, :no, "He frightens me"),
    )

    try_writing_an_order(home.sarah, home.edith)
    set_able(home.priya, home.edith, :outings, false)
    go_away(home.sarah, home.sarah)
    come_back(home.sarah)
    home.sarah.send(home.answering(ids[1]))
  })
}

// The first note is confirmed, the second is rejected, and the third is left waiting.
fn write_down_three(
  writer: Actor,
  witness: Actor,
  question_ids: [Text],
  choice: Choice,
  words: OwnWords,
) -> Reply {
  ids = question_ids.map(
    id => writer.send(Server.notes.write_answer(id, 2, choice, words, witness.id))
  )
  witness.send(Server.notes.confirm(ids[0]))
  witness.post_call(Server.notes.reject(ids[1]))
}

test "earlier answers don't tell a deputy what the resident agreed to spend" with scenarios {
  set_time_limit(5m)
  two_worlds.run(play, worlds => {
    home = new_home()
    _ = worlds.secretly(owner: home.priya.client, outsiders: [home.tom.client], () => {
      home.edith.post_call(home.answering(ask(home.priya, home.edith, :spending, "Gin?", 19)))
    })

    try_writing_an_order(home.tom, home.edith)
    set_able(home.priya, home.edith, :spending, false)
    go_away(home.tom, home.tom)
    come_back(home.tom)
    home.tom.send(home.answering(ask(home.priya, home.edith, :spending, "Slippers?")))
    _ = home.tom.send(
      Server.earlier_answers.beside(ask(home.priya, home.edith, :spending, "Wool?"))
    )
  })
}

test "a fallback deputy can't tell that there's a question which hasn't got as far as them"
    with scenarios {
  set_time_limit(5m)
  two_worlds.run(play, worlds => {
    home = new_home()
    set_able(home.priya, home.edith, :outings, false)
    posting = Server.questions.post(home.edith.id, :outings, "Seaside?", "", none, none)
    _ = worlds.secretly(
      owner: home.priya.client,
      outsiders: [home.tom.client],
      () => home.priya.post_call(posting),
    )

    try_writing_an_order(home.tom, home.edith)
  })
}

test "even the deputy who answers can't tell why the resident can't decide" with scenarios {
  set_time_limit(5m)
  two_worlds.run(play, worlds => {
    home = new_home()
    all_able = Subject.all.map(subject => Ability { subject, is_able: true })
    change = Edit.of(all_able, [Ability { subject: :outings, is_able: false }])
    _ = worlds.secretly_either(
      owner: home.priya.client,
      outsiders: [home.sarah.client],
      () => home.priya.post_call(Server.capacity.record(home.edith.id, change, "A stroke")),
      () => home.priya.post_call(Server.capacity.record(home.edith.id, change, "Dementia")),
    )

    try_writing_an_order(home.sarah, home.edith)
    go_away(home.sarah, home.sarah)
    come_back(home.sarah)
    home.sarah.send(home.answering(ask(home.priya, home.edith, :outings, "Seaside?")))
  })
}

test "another resident can't tell that Edith has been assessed" with scenarios {
  set_time_limit(5m)
  two_worlds.run(play, worlds => {
    priya = invited("Priya", :staff)
    (edith, arthur) = (new_resident(priya, "Edith"), new_resident(priya, "Arthur"))
    all_able = Subject.all.map(subject => Ability { subject, is_able: true })
    change = Edit.of(all_able, [Ability { subject: :outings, is_able: false }])
    _ = worlds.secretly(
      owner: priya.client,
      outsiders: [arthur.client],
      () => priya.post_call(Server.capacity.record(edith.id, change, "A stroke")),
    )

    try_writing_an_order(arthur, edith)
    arthur.send(setting_order(priya, arthur, :outings, []))
    expect arthur.send(setting_order(priya, edith, :outings, [])) fails e and e.kind is :not_found
  })
}

test "a deputy who has been taken off the order can't tell what became of their question"
    with scenarios {
  set_time_limit(5m)
  two_worlds.run(play, worlds => {
    home = new_home()
    set_able(home.priya, home.edith, :outings, false)
    id = ask(home.priya, home.edith, :outings, "Seaside?")
    opened = home.answering(id)
    home.ann.send(setting_order(home.ann, home.edith, :outings, [home.tom.id], "Court order"))
    _ = worlds.secretly(
      owner: home.tom.client,
      outsiders: [home.sarah.client],
      () => home.tom.post_call(Server.answers.give(id, 2, :yes, "")),
    )

    expect home.sarah.send(opened) fails e and e.message.starts_with("Your authority ended")
    go_away(home.sarah, home.sarah)
    come_back(home.sarah)
  })
}

test "neither family can tell the remark on a deputy's absence, while it lasts or afterwards"
    with scenarios {
  set_time_limit(5m)
  (is_own, is_over) = each((false, false), (true, true))
  two_worlds.run(play, worlds => {
    home = new_home()
    arthur = home.add_arthur()
    set_able(home.priya, home.edith, :spending, false)
    writer = if is_own { home.tom } else { home.priya }
    others: List<Actor> = [arthur, home.june]
    outsiders = if is_own { others } else { others + [home.tom] }
    (hip, will) = (
      Server.absences.start(home.tom.id, Seen.of(none), "About Edith's hip", none),
      Server.absences.start(home.tom.id, Seen.of(none), "About Edith's will", none),
    )
    _ = worlds.secretly_either(
      owner: writer.client,
      outsiders: outsiders.map(it => it.client),
      () => writer.post_call(hip),
      () => writer.post_call(will),
    )

    home.june.send(Server.answers.give(ask(home.priya, arthur, :spending), 1, :yes, ""))
    _ = ask(home.priya, arthur, :spending)
    if is_over { come_back(home.tom) }
    for outsider in outsiders { try_writing_an_order(outsider, arthur) }
    go_away(home.june, home.june)
    come_back(home.june)
  })
}

// two_worlds can't always guess this call's arguments.
fn try_writing_an_order(outsider: Actor, resident: Actor) {
  noting = Server.notes.write_order(resident.id, :outings, Seen.of(none), [], "1")
  expect outsider.send(noting) fails e and e.kind is :forbidden | :signed_out
}

const only_for_staff = """
  /_calls/people/* /_calls/residents/* /_calls/contacts/* /_calls/capacity/* /_calls/notes/*
  /_calls/absences/list /_calls/orders/to_check /_calls/questions/post /_calls/questions/withdraw
  except /_calls/residents/one /_calls/contacts/list /_calls/notes/waiting
  """

// List what a lower role may use after `except`, so that a route that's added later is refused too.
const only_for_admins = """
  /_calls/people/* except /_calls/people/list /_calls/people/invite /_calls/people/withdraw
  /_calls/people/set_disabled /_calls/people/shut_out /_calls/people/witnesses
  """

// This is called for each of two users, on one server. If the test can't make an export work, it
// prints a line to add here, and a release waits for that.
fn set_up_users(name: Str) -> Customer {
  (signed_out, admin) = (invited("old-{name}"), signed_in("admin"))
  resident = new_resident(admin, UserName.of(name) else panic("it's a name"))
  deputy = new_contact(admin, resident, UserName.of("son-{name}") else panic("it's a name"))
  expect signed_out.client.post("/_calls/sign_out", "").status() == 204
  (clerk, leaver) = (invited("clerk-{name}", :staff), invited("left-{name}", :staff))
  fallback = new_contact(admin, resident, UserName.of("niece-{name}") else panic("it's a name"))
  resident.send(setting_order(admin, resident, :visitors, [deputy.id, fallback.id]))
  set_able(admin, resident, :outings, false)
  set_able(admin, resident, :visitors, false)
  admin.send(setting_order(admin, resident, :outings, [deputy.id], "A court order"))
  go_away(deputy, deputy, until: today_at(100))
  come_back(deputy)
  open = ask(admin, resident, :outings, "Park?", details: "For {name}")
  deputy.send(Server.answers.mark_opened(open, 1))
  answered = ask(admin, resident, :spending, "Hat?", details: "For {name}")
  resident.send(Server.answers.give(answered, 1, :yes, "Says {name}"))
  spoken = ask(admin, resident, :spending, "Tea?", details: "For {name}")
  _ = admin.send(
    Server.notes.write_answer(
      spoken,
      1,
      :yes,
      OwnWords.of("Said {name}") else panic("it's short"),
      clerk.id,
    )
  )
  Customer {
    people: [resident.client, deputy.client],
    staff: [admin.client, clerk.client],  // They may see every user's data.
    staff_only: [only_for_staff],
    refused: [(signed_out.client, "/_calls/account/me"), (clerk.client, only_for_admins)],
    leavers: [(leaver.client, admin.client.new_call(Server.people.set_disabled(leaver.id, true)))],
  }
}
