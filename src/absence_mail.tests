import calls { Seen }
import tasks
import test_tabs { css }
import server/scenarios { checkpoint, kill, set_peer, start, wait }
import ./absences
import ./cast { come_back, go_away, new_contact, new_home, new_resident_without_account, signed_in }
import ./main { play }
import ./people
import ./reading { mails }

with scenarios

test "a contact is mailed each time that staff mark them unreachable, with only a link"
    with test_tabs {
  play(() => {
    home = new_home()
    _ = home.add_arthur()  // Being a contact of two residents doesn't bring Tom two mails.
    since = checkpoint()
    go_away(home.priya, home.tom, "No reply to three calls")
    expect mails(since).size == 1 and mails(since, to: "Tom").size == 1
    mail = copy mails(since)[0].text
    expect mail.contains("can't be reached") and mail.contains("sign in and say when you're back")
    expect mail.lines().any(line => line.trim() == "https://app.example/")
    for secret in ["Edith", "Arthur", "Priya", "Tom", "three calls", "spending", "outings"] {
      expect not mail.contains(secret)
    }

    tab = home.tom.open_tab("/")
    tab.click("I'm back")
    expect tab.has_text(css(".availability"), "You're available.") and mails(since).size == 1
    go_away(home.priya, home.tom, "No reply")
    expect mails(since, to: "Tom").size == 2

    home.priya.send(Server.people.set_disabled(home.june.id, true))
    expect mails(since).size == 2
  })
}

test "nobody is mailed about a contact's own absence, when it starts or when it ends" {
  play(() => {
    home = new_home()
    _ = home.add_arthur()
    since = checkpoint()
    go_away(home.tom, home.tom, "On holiday")
    come_back(home.tom)
    expect mails(since).is_empty()
  })
}

test "the mail outlasts a relay that's down and a crash, and isn't sent for a disabling" {
  play(() => {
    home = new_home()
    _ = home.add_arthur()
    set_peer("smtp", :down)
    go_away(home.priya, home.tom, "No reply")
    for is_disabled in [true, false] {
      home.priya.send(Server.people.set_disabled(home.june.id, is_disabled))
    }

    wait(1m)
    kill()
    set_peer("smtp", :ok)
    since = checkpoint()
    start([])
    wait(20m)
    expect mails(since).size == 1 and mails(since, to: "Tom").size == 1
  })
}

test "a record whose reply is lost, and is sent again, brings one mail" with test_tabs {
  play(() => {
    home = new_home()
    _ = home.add_arthur()
    since = checkpoint()
    desk = home.priya.open_tab("/residents/{home.edith.id}")
    desk.click("Mark unreachable: Tom")
    desk.set_network(:lost_reply(1), only: "absences/start")
    desk.click("Record")
    expect mails(since).size == 1 and desk.is_visible("Mark as back: Tom")
  })
}

test "when a contact and staff record an absence at once, he's mailed just if theirs is saved" {
  play(() => {
    manager = signed_in("admin")
    tom = new_contact(manager, new_resident_without_account(manager, "Mabel"), "Tom")
    since = checkpoint()
    simulate(only: [], () => {
      is_saved = tasks.map_index(3, i => {
        person = if i == 0 { copy tom } else { copy manager }
        person.post_call(Server.absences.start(tom.id, Seen.of(none), "Away", none)).status() == 200
      })

      expect is_saved.count(it => it) == 1
      expect mails(since).size == if is_saved[0] { 0 } else { 1 }
    })
  })
}
