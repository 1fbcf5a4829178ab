import test_tabs { css }
import server/scenarios { becomes_true, kill, wait }
import ./cast {
  come_back, go_away, invited, new_contact, new_home, new_resident, set_able, signed_in, today_at,
}
import ./contacts { ContactDetails }
import ./history
import ./main { play }
import ./people

with scenarios

test "authority goes down the order as deputies become unreachable, and back up" with test_tabs {
  play(() => {
    home = new_home()
    set_able(home.priya, home.edith, :outings, false)
    tab = home.priya.open_tab("/residents/{home.edith.id}")
    tab.click("Mark unreachable: Sarah")
    tab.type("Note", "No reply")
    tab.click("Record")
    expect tab.texts(css("#subject-outings .chain p"))
      == ["Can't decide at present", "Unreachable: No reply", "Answers now", "Standing by"]

    go_away(home.tom, home.tom)
    go_away(home.priya, home.june)
    expect home.speaker_for(:outings) == "nobody" and home.speaker_for(:spending) == "Edith"
    come_back(home.june)
    expect home.speaker_for(:outings) == "June"
    tab.click("Mark as back: Sarah")
    expect tab.texts(css("#subject-outings .speaking strong")) == ["Sarah"]
  })
}

test "an absence ends by itself at its time, even across a restart" {
  play(() => {
    home = new_home()
    set_able(home.priya, home.edith, :outings, false)
    go_away(home.priya, home.sarah, until: today_at(11))
    wait(110m)
    expect home.speaker_for(:outings) == "Tom"
    kill()
    scenarios.start([])
    wait(10m)
    expect home.speaker_for(:outings) == "Sarah"
    newest = copy home.priya.send(Server.history.list(home.edith.id, none)).events[0].event
    expect newest.what == :came_back("Sarah")
  })
}

test "an absence can't end in the past, or be changed from a screen that's behind" {
  play(() => {
    home = new_home()
    expect go_away(home.priya, home.sarah, until: today_at(8)) fails e
      and e.message == "That time has already passed."
    go_away(home.priya, home.sarah)
    expect go_away(home.priya, home.sarah) fails e and e.code == "changed_elsewhere"
  })
}

test "a deputy can't go away and come back without end, but staff can still record it"
    with test_tabs {
  play(() => {
    home = new_home()
    for _ in 0..30 {
      go_away(home.sarah, home.sarah)
      come_back(home.sarah)
    }

    tab = home.sarah.open_tab("/")
    tab.click("I'm away")
    tab.click("Record")
    expect home.sarah.send(Server.absences.mine()) is none
    expect tab.has_text(css("dialog"), "too many changes")
    go_away(home.priya, home.sarah)
    come_back(home.sarah)
  })
}

test "a fallback deputy can't take over by saying that the first is away" {
  play(() => {
    home = new_home()
    expect go_away(home.tom, home.sarah) fails e and e.kind is :not_found
    expect go_away(home.edith, home.sarah) fails e and e.kind is :not_found
  })
}

test "a deputy whose account is disabled is passed over, and can't be marked as back" {
  play(() => {
    home = new_home()
    set_able(home.priya, home.edith, :outings, false)
    home.ann.send(Server.people.set_disabled(home.sarah.id, true))
    expect home.speaker_for(:outings) == "Tom"
    expect home.priya.send(Server.absences.end(home.sarah.id, Seen.of(none))) fails e
      and e.message.contains("account is disabled")
  })
}

test "a disabled deputy stays away past their own return, until they're enabled and said to be back" {
  play(() => {
    home = new_home()
    set_able(home.priya, home.edith, :outings, false)
    go_away(home.sarah, home.sarah, until: today_at(10))
    home.priya.send(Server.people.set_disabled(home.sarah.id, true))
    wait(2h)
    expect home.speaker_for(:outings) == "Tom"
    home.priya.send(Server.people.set_disabled(home.sarah.id, false))
    expect home.speaker_for(:outings) == "Tom"
    come_back(signed_in("Sarah"))
    expect home.speaker_for(:outings) == "Sarah"
  })
}

test "only staff read that a contact was disabled, and enabling her doesn't bring her back"
    with test_tabs {
  play(() => {
    home = new_home(outings: [])
    home.priya.send(Server.people.set_disabled(home.june.id, true))
    (address, newest) = ("/residents/{home.edith.id}", css(".history li:first-child :is(p, q)"))
    (desk, tab) = (home.priya.open_tab(address), home.edith.open_tab(address))
    expect desk.texts(newest) == ["June is unreachable", "Their account was disabled"]
    expect tab.texts(newest) == ["June is unreachable"]
    desk.click("Mark as back: June")
    expect desk.screen().contains("June's account is disabled, so they can't be asked.")

    desk.click("People")
    desk.click("More for June")
    desk.click("Enable account")
    desk.click("Board")
    expect desk.texts(css("#away strong")) == ["June"]
    desk.click("Mark as back: June")
    expect becomes_true(5s, () => tab.texts(newest) == ["June can be reached again"])
  })
}

test "a deputy sees where they stand, and says when they're away and back" with test_tabs {
  play(() => {
    home = new_home()
    set_able(home.priya, home.edith, :outings, false)
    (tab, desk) = (home.sarah.open_tab("/"), home.priya.open_tab("/"))
    expect tab.texts(css("#standing li strong")) == ["Spending for Edith", "Outings for Edith"]
    expect tab.texts(css("#standing li small"))
      == ["You're the second deputy", "You're the first deputy"]
    expect tab.texts(css(".who-answers")) == ["Edith answers", "You answer"]

    tab.click("I'm away")
    tab.type("Until", "2027-03-09T08:00")
    tab.click("Record")
    expect tab.texts(css(".who-answers")) == ["Edith answers", "Tom answers"]
    expect becomes_true(5s, () => desk.has_text(css("#away"), "Unreachable until Mar 9, 2027"))
    tab.click("I'm back")
    expect becomes_true(5s, () => desk.is_visible("Every deputy can be reached."))
  })
}

test "an absence counts for each of a deputy's residents, and is listed while they're a contact" {
  play(() => {
    priya = invited("Priya", :staff)
    residents = [new_resident(priya, "Edith"), new_resident(priya, "Arthur")]
    tom = new_contact(priya, residents[0], "Tom")
    details = ContactDetails { relationship: "Son", phone: "" }
    _ = priya.send(Server.contacts.add(residents[1].id, "Tom", "tom@example.com", details))
    go_away(priya, tom)
    for resident in residents {
      expect priya.send(Server.history.list(resident.id, none)).events[0].event.what
        == :went_away("Tom", none)
      expect priya.send(Server.absences.list()).map(away => away.person.name) == ["Tom"]
      priya.send(Server.contacts.remove(resident.id, tom.id))
    }

    expect priya.send(Server.absences.list()).is_empty()
  })
}
