import tasks
import test_tabs { css }
import server/scenarios
import ./busy_home { busy_home }
import ./cast { ask, invited, new_home, new_resident, signed_in }
import ./main { play }
import ./orders
import ./questions

with scenarios

test "staff add a resident, who is then listed in order of name" with test_tabs {
  play(() => {
    priya = invited("Priya", :staff)
    _ = new_resident(priya, "Edith")
    tab = priya.open_tab("/residents")
    tab.click("Add a resident")
    tab.type("Name", "Arthur")
    tab.type("Email", "arthur@example.com")
    tab.type("Room", "7")
    tab.click("Add and invite")
    tab.visit("/residents")
    expect tab.texts(css("tbody strong")) == ["Arthur", "Edith"]
    expect tab.texts(css("tbody .room")) == ["7", "12"]
  })
}

test "an address that's someone else's, or a resident's already, is refused" {
  play(() => {
    priya = invited("Priya", :staff)
    _ = (new_resident(priya, "Edith"), invited("Bo"))
    for (name, email, refusal) in [
      ("Edith", "EDITH@example.com", "Edith is already a resident."),
      ("Edith", "bo@example.com", "That address belongs to Bo."),
      ("Priya", "priya@example.com", "That address belongs to a member of staff."),
    ] {
      expect priya.send(Server.residents.admit(name, email, "1")) fails e and e.message == refusal
    }
  })
}

test "a resident can't be made staff, or be deleted" {
  play(() => {
    manager = signed_in("admin")
    id = manager.send(Server.residents.admit("Edith", "edith@example.com", "12"))
    expect manager.send(Server.people.set_role(id, :staff)) fails e and e.kind is :forbidden
    expect manager.send(Server.people.withdraw(id)) fails e and e.kind is :forbidden
    inviting = Server.people.invite("Edith", "edith@example.com", :staff)
    expect manager.send(inviting) fails e and e.kind is :forbidden
  })
}

test "the table says who would answer for each resident on each subject" with test_tabs {
  play(() => {
    tab = busy_home().home.priya.open_tab("/residents")
    expect tab.texts(css(".speaker > span")) == [
      "Nobody", "Own decision", "Own decision",        // Arthur
      "Tom Hale", "Tom Hale", "Own decision",          // Edith
      "Own decision", "Own decision", "Own decision",  // Mabel
    ]
    expect tab.texts(css(".speaker small")).filter(it => it != "no deputy named")
      == ["first deputy", "second deputy"]
  })
}

test "a resident changes room, and moves out once their questions are closed" with test_tabs {
  play(() => {
    home = new_home()
    id = ask(home.priya, home.edith, :outings, "Park?")
    tab = home.priya.open_tab("/residents/{home.edith.id}")
    tab.click("More for Edith")
    tab.click("Change room")
    tab.type("Room", "4a")
    tab.click("Save")
    expect tab.is_visible("Room 4a") and tab.texts(css("#open li a")) == ["Park?"]
    expect home.priya.send(Server.residents.set_moved_out(home.edith.id, true)) fails e
      and e.message == "Edith still has open questions. Withdraw those first."

    home.edith.send(home.answering(id))
    tab.click("More for Edith")
    tab.click("Move out")
    tab.click("Yes, moved out")
    expect ask(home.priya, home.edith, :outings, "Park?") fails e
      and e.message == "Edith has moved out."
    expect home.tom.send(Server.orders.mine()).is_empty()
    expect home.answer_of(id) is not none

    tab.visit("/residents")
    expect tab.texts(css("tbody strong")) == []
    tab.click("Moved out")
    expect tab.texts(css("tbody strong")) == ["Edith"]
    expect home.priya.send(Server.residents.admit("Edith", "edith@example.com", "5"))
      == home.edith.id
    expect home.tom.send(Server.orders.mine()).size == 2
  })
}

test "when a question is posted as its resident moves out, just one of the two is saved" {
  play(() => {
    manager = signed_in("admin")
    id = manager.send(Server.residents.admit("Edith", "edith@example.com", "12"))
    simulate(only: [], () => {
      statuses = tasks.map_index(2, i => {
        if i == 0 {
          return manager.post_call(Server.residents.set_moved_out(id, true)).status()
        }

        manager.post_call(Server.questions.post(id, :outings, "Park?", "", none, none)).status()
      })

      has_left = manager.send(Server.residents.one(id)).has_moved_out
      expect statuses == if has_left { [200, 400] } else { [400, 200] }
      expect manager.send(Server.questions.open()).is_empty() == has_left
    })
  })
}
