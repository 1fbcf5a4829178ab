import server/access_test { Customer }
import server/scenarios { anonymous }
import server/two_worlds
import ./account { joined, signed_in }
import ./cast { come_back, go_away, new_contact, new_resident, setting_order }
import ./rows { UserName }
import ./main { play }
import ./people { invited }
import ./questions
import ./answers

// This fails if a user can see or change what's another's, or use what's only for staff. It finds
// each export by itself, so keep it when you replace the example. If the app is meant to share
// something, list that here.
test "each route keeps users apart" with scenarios {
  set_time_limit(5m)
  access_test.run(play, set_up_users, [
    :shared("/_calls/account/join"),
    :shared("/_calls/reset/*"),
  ])
}

// The test above lets a `:shared` route send anything. This one plays a scene twice, changing only
// a secret, and fails if any route then sends an outsider something different. Copy it for each
// thing that your app hides, such as a private title or a bid.
test "only staff can tell what a member's email address is" with scenarios {
  set_time_limit(5m)
  two_worlds.run(play, worlds => {
    (admin, (bo, _)) = (signed_in("admin"), invited("bo"))
    _ = worlds.secretly_either(
      owner: admin,
      outsiders: [bo, anonymous()],
      () => admin.post_call(Server.people.invite("Ann", "ann@example.com", :member)),
      () => admin.post_call(Server.people.invite("Ann", "amy@example.com", :member)),
    )
  })
}

const only_for_staff = """
  /_calls/people/* /_calls/residents/* /_calls/contacts/* /_calls/capacity/*
  /_calls/absences/list /_calls/questions/post /_calls/questions/withdraw
  except /_calls/residents/one /_calls/contacts/list
  """

// List what a lower role may use after `except`, so that a route that's added later is refused too.
const only_for_admins = """
  /_calls/people/* except /_calls/people/list /_calls/people/invite /_calls/people/withdraw
  /_calls/people/set_disabled
  """

// This is called for each of two users, on one server. If the test can't make an export work, it
// prints a line to add here, and a release waits for that.
fn set_up_users(name: Str) -> Customer {
  (signed_out, admin) = (joined("old-{name}"), signed_in("admin"))
  resident = new_resident(admin, UserName.of(name) else panic("it's a name"))
  deputy = new_contact(admin, resident, UserName.of("son-{name}") else panic("it's a name"))
  expect signed_out.post("/_calls/sign_out", "").status() == 204
  ((clerk, _), (leaver, leaver_id)) =
    (invited("clerk-{name}", :staff), invited("left-{name}", :staff))
  resident.client.send(setting_order(admin, resident, :outings, [deputy.id]))
  go_away(deputy.client, deputy)
  come_back(deputy)
  _ = admin.send(Server.questions.post(resident.id, :outings, "Park?", "For {name}", none, none))
  answered =
    admin.send(Server.questions.post(resident.id, :spending, "Hat?", "For {name}", none, none))
  resident.client.send(Server.answers.give(answered, 1, :yes, "Says {name}"))
  Customer {
    people: [resident.client, deputy.client],
    staff: [copy admin, copy clerk],  // They may see every user's data.
    staff_only: [only_for_staff],
    refused: [(signed_out, "/_calls/account/me"), (clerk, only_for_admins)],
    leavers: [(leaver, admin.new_call(Server.people.set_disabled(leaver_id, true)))],
  }
}
