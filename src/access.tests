import calls { Edit, Seen }
import server/access_test { Customer }
import server/scenarios { Reply, TestClient, anonymous }
import server/two_worlds
import ../share/subject { Subject }
import ./capacity { Ability }
import ./account { joined, signed_in }
import ./cast {
  Actor, answering, ask, come_back, family, go_away, new_contact, new_nurse, new_resident, set_able,
  setting_order, today_at,
}
import ./rows { UserName }
import ./main { play }
import ./note_rows { OwnWords }
import ./notes
import ./people { invited }
import ./question_rows { Choice, Title }
import ./questions
import ./answers
import ./earlier_answers
import ./two_families { marking, two_families }

// This fails if a user can see or change what's another's, or use what's only for staff. It finds
// each export by itself. If the app is meant to share something, list that here.
test "each route keeps users apart" with scenarios {
  set_time_limit(5m)
  access_test.run(play, set_up_users, [
    :shared("/_calls/account/join"),
    :shared("/_calls/reset/*"),
  ])
}

// Each of the rest plays a scene twice, changing only a secret, and fails if any route then sends
// an outsider something different.
test "only staff can tell what a member's email address is" with scenarios {
  set_time_limit(5m)
  two_worlds.run(play, worlds => {
    (admin, (bo, _)) = (signed_in("admin"), invited("bo"))
    _ = worlds.secretly_either(
      owner: admin,
      outsiders: [bo, anonymous()],
      () => admin.post_call(Server.people.invite("Ann", "ann@example.com", :member)),
      () => admin.post_call(Server.people.invite("Ann", "amy@example.com", :member)),
    )

    expect bo.send(Server.notes.write_answer("1", 1, :yes, "Do", "1")) fails e
      and e.kind is :forbidden
  })
}

test "no deputy can tell that a resident has been asked something that she answers herself"
    with scenarios {
  set_time_limit(5m)
  two_worlds.run(play, worlds => {
    home = family()
    _ = worlds.secretly(owner: home.nurse, outsiders: [home.sarah.client, anonymous()], () => {
      id = ask(home, :outings, "Dinner with Arthur?")
      home.edith.client.post_call(answering(home, id))
    })

    try_writing_an_order(home.sarah.client, home.edith)
    go_away(home.sarah.client, home.sarah)
    come_back(home.sarah)
  })
}

test "a deputy who once had a question can't tell how the resident answered it" with scenarios {
  set_time_limit(5m)
  two_worlds.run(play, worlds => {
    home = family()
    set_able(home.nurse, home.edith, :outings, false)
    id = ask(home, :outings, "Dinner with Arthur?")
    home.sarah.client.send(Server.answers.mark_opened(id, 1))
    set_able(home.nurse, home.edith, :outings, true)
    _ = worlds.secretly_either(
      owner: home.edith.client,
      outsiders: [home.sarah.client],
      () => home.edith.client.post_call(Server.answers.give(id, 2, :yes, "")),
      () => home.edith.client.post_call(Server.answers.give(id, 2, :no, "He frightens me")),
    )

    set_able(home.nurse, home.edith, :outings, false)
    go_away(home.sarah.client, home.sarah)
    come_back(home.sarah)
    home.sarah.client.send(answering(home, ask(home, :outings, "Seaside?")))
  })
}

test "nor can she tell what was written down, whether it waits, is rejected or is confirmed"
    with scenarios {
  set_time_limit(5m)
  two_worlds.run(play, worlds => {
    (home, manager) = (family(), signed_in("admin"))
    witness_id = manager.send(Server.account.me()).id
    set_able(home.nurse, home.edith, :outings, false)
    ids = ["Dinner?", "Dancing?", "Drinks?"].map(
      title => ask(home, :outings, Title.of(title) else panic("it's short"))
    )
    home.sarah.client.send(Server.answers.mark_opened(ids[0], 1))
    set_able(home.nurse, home.edith, :outings, true)
    _ = worlds.secretly_either(
      owner: home.nurse,
      outsiders: [home.sarah.client],
      () => write_down_three(home.nurse, manager, ids, :yes, "Gladly", witness_id),
      () => write_down_three(home.nurse, manager, ids, :no, "He frightens me", witness_id),
    )

    try_writing_an_order(home.sarah.client, home.edith)
    set_able(home.nurse, home.edith, :outings, false)
    go_away(home.sarah.client, home.sarah)
    come_back(home.sarah)
    home.sarah.client.send(answering(home, ids[1]))
  })
}

// The first note is confirmed, the second is rejected, and the third is left waiting.
fn write_down_three(
  writer: TestClient,
  witness: TestClient,
  question_ids: [Text],
  choice: Choice,
  words: OwnWords,
  witness_id: Str,
) -> Reply {
  ids = question_ids.map(
    id => writer.send(Server.notes.write_answer(id, 2, choice, words, witness_id))
  )
  witness.send(Server.notes.confirm(ids[0]))
  witness.post_call(Server.notes.reject(ids[1]))
}

test "earlier answers don't tell a deputy what the resident agreed to spend" with scenarios {
  set_time_limit(5m)
  two_worlds.run(play, worlds => {
    home = family()
    posting = Server.questions.post(home.edith.id, :spending, "Gin?", "", 19, none)
    _ = worlds.secretly(owner: home.nurse, outsiders: [home.tom.client], () => {
      home.edith.client.post_call(answering(home, home.nurse.send(posting)))
    })

    try_writing_an_order(home.tom.client, home.edith)
    set_able(home.nurse, home.edith, :spending, false)
    go_away(home.tom.client, home.tom)
    come_back(home.tom)
    home.tom.client.send(answering(home, ask(home, :spending, "Slippers?")))
    _ = home.tom.client.send(Server.earlier_answers.beside(ask(home, :spending, "Wool?")))
  })
}

test "a fallback deputy can't tell that there's a question which hasn't got as far as them"
    with scenarios {
  set_time_limit(5m)
  two_worlds.run(play, worlds => {
    home = family()
    set_able(home.nurse, home.edith, :outings, false)
    posting = Server.questions.post(home.edith.id, :outings, "Seaside?", "", none, none)
    _ = worlds.secretly(
      owner: home.nurse,
      outsiders: [home.tom.client],
      () => home.nurse.post_call(posting),
    )

    try_writing_an_order(home.tom.client, home.edith)
  })
}

test "even the deputy who answers can't tell why the resident can't decide" with scenarios {
  set_time_limit(5m)
  two_worlds.run(play, worlds => {
    home = family()
    all_able = Subject.all.map(subject => Ability { subject, is_able: true })
    change = Edit.of(all_able, [Ability { subject: :outings, is_able: false }])
    _ = worlds.secretly_either(
      owner: home.nurse,
      outsiders: [home.sarah.client],
      () => home.nurse.post_call(Server.capacity.record(home.edith.id, change, "A stroke")),
      () => home.nurse.post_call(Server.capacity.record(home.edith.id, change, "Dementia")),
    )

    try_writing_an_order(home.sarah.client, home.edith)
    go_away(home.sarah.client, home.sarah)
    come_back(home.sarah)
    home.sarah.client.send(answering(home, ask(home, :outings, "Seaside?")))
  })
}

test "another resident can't tell that Edith has been assessed" with scenarios {
  set_time_limit(5m)
  two_worlds.run(play, worlds => {
    nurse = new_nurse()
    (edith, arthur) = (new_resident(nurse, "Edith"), new_resident(nurse, "Arthur"))
    all_able = Subject.all.map(subject => Ability { subject, is_able: true })
    change = Edit.of(all_able, [Ability { subject: :outings, is_able: false }])
    _ = worlds.secretly(
      owner: nurse,
      outsiders: [arthur.client],
      () => nurse.post_call(Server.capacity.record(edith.id, change, "A stroke")),
    )

    try_writing_an_order(arthur.client, edith)
    arthur.client.send(setting_order(nurse, arthur, :outings, []))
    expect arthur.client.send(setting_order(nurse, edith, :outings, [])) fails e
      and e.kind is :not_found
  })
}

test "a deputy who has been taken off the order can't tell what became of their question"
    with scenarios {
  set_time_limit(5m)
  two_worlds.run(play, worlds => {
    (home, manager) = (family(), signed_in("admin"))
    set_able(home.nurse, home.edith, :outings, false)
    id = ask(home, :outings, "Seaside?")
    opened = answering(home, id)
    manager.send(setting_order(manager, home.edith, :outings, [home.tom.id], "Court order"))
    _ = worlds.secretly(
      owner: home.tom.client,
      outsiders: [home.sarah.client],
      () => home.tom.client.post_call(Server.answers.give(id, 2, :yes, "")),
    )

    expect home.sarah.client.send(opened) fails e and e.message.starts_with("Your authority ended")
    go_away(home.sarah.client, home.sarah)
    come_back(home.sarah)
  })
}

test "neither family can tell what was noted on a deputy's absence, while it lasts or afterwards"
    with scenarios {
  set_time_limit(5m)
  (is_own, is_over) = each((false, false), (true, true))
  two_worlds.run(play, worlds => {
    home = two_families()
    writer = if is_own { home.tom.client } else { home.priya.client }
    others: List<TestClient> = [home.arthur.client, home.june.client]
    outsiders = if is_own { others } else { others + [home.tom.client] }
    _ = worlds.secretly_either(
      owner: writer,
      outsiders: outsiders,
      () => writer.post_call(marking(home.tom, "About Edith's hip")),
      () => writer.post_call(marking(home.tom, "About Edith's will")),
    )

    home.june.client.send(Server.answers.give(home.ask(home.arthur, :spending), 1, :yes, ""))
    _ = home.ask(home.arthur, :spending)
    if is_over { come_back(home.tom) }
    for outsider in outsiders { try_writing_an_order(outsider, home.arthur) }
    go_away(home.june.client, home.june)
    come_back(home.june)
  })
}

// two_worlds can't always guess this call's arguments.
fn try_writing_an_order(outsider: TestClient, resident: Actor) {
  noting = Server.notes.write_order(resident.id, :outings, Seen.of(none), [], "1")
  expect outsider.send(noting) fails e and e.kind is :forbidden | :signed_out
}

const only_for_staff = """
  /_calls/people/* /_calls/residents/* /_calls/contacts/* /_calls/capacity/* /_calls/notes/*
  /_calls/absences/list /_calls/orders/to_check /_calls/questions/post /_calls/questions/withdraw
  except /_calls/residents/one /_calls/contacts/list /_calls/notes/waiting
  """

// List what a lower role may use after `except`, so that a route that's added later is refused too.
const only_for_admins = """
  /_calls/people/* except /_calls/people/list /_calls/people/invite /_calls/people/withdraw
  /_calls/people/set_disabled /_calls/people/shut_out /_calls/people/witnesses
  """

// This is called for each of two users, on one server. If the test can't make an export work, it
// prints a line to add here, and a release waits for that.
fn set_up_users(name: Str) -> Customer {
  (signed_out, admin) = (joined("old-{name}"), signed_in("admin"))
  resident = new_resident(admin, UserName.of(name) else panic("it's a name"))
  deputy = new_contact(admin, resident, UserName.of("son-{name}") else panic("it's a name"))
  expect signed_out.post("/_calls/sign_out", "").status() == 204
  ((clerk, clerk_id), (leaver, leaver_id)) =
    (invited("clerk-{name}", :staff), invited("left-{name}", :staff))
  fallback = new_contact(admin, resident, UserName.of("niece-{name}") else panic("it's a name"))
  resident.client.send(setting_order(admin, resident, :visitors, [deputy.id, fallback.id]))
  set_able(admin, resident, :outings, false)
  set_able(admin, resident, :visitors, false)
  admin.send(setting_order(admin, resident, :outings, [deputy.id], "A court order"))
  go_away(deputy.client, deputy, until: today_at(100))
  come_back(deputy)
  open = admin.send(Server.questions.post(resident.id, :outings, "Park?", "For {name}", none, none))
  deputy.client.send(Server.answers.mark_opened(open, 1))
  answered =
    admin.send(Server.questions.post(resident.id, :spending, "Hat?", "For {name}", none, none))
  resident.client.send(Server.answers.give(answered, 1, :yes, "Says {name}"))
  spoken =
    admin.send(Server.questions.post(resident.id, :spending, "Tea?", "For {name}", none, none))
  _ = admin.send(
    Server.notes.write_answer(
      spoken,
      1,
      :yes,
      OwnWords.of("Said {name}") else panic("it's short"),
      clerk_id,
    )
  )
  Customer {
    people: [resident.client, deputy.client],
    staff: [copy admin, copy clerk],  // They may see every user's data.
    staff_only: [only_for_staff],
    refused: [(signed_out, "/_calls/account/me"), (clerk, only_for_admins)],
    leavers: [(leaver, admin.new_call(Server.people.set_disabled(leaver_id, true)))],
  }
}
