// Questions that are with someone who can't sign in.
import test_tabs { BrowserTab, css }
import server/scenarios { anonymous, becomes_true, checkpoint }
import ./account { email_of, mailed_code, signed_in }
import ./answers
import ./cast {
  Actor, ask, new_contact, new_nurse, new_resident, set_able, setting_order, visiting_family,
}
import ./contacts { ContactDetails }
import ./history
import ./main { play }
import ./people
import ./questions
import ./reset
import ./residents
import ./speakers { ward }

with scenarios

// Who has each question in this part of the board, and what it says of them.
fn holders(desk: BrowserTab, section: Literal) -> List<Text> {
  desk.texts(css("#{section} .holder > *"))
}

test "staff are told that a question's deputy hasn't accepted, until she does" with test_tabs {
  play(() => {
    (nurse, since) = (new_nurse(), checkpoint())
    edith = new_resident(nurse, "Edith")
    tom = new_contact(nurse, edith, "Tom")
    details = ContactDetails { relationship: "Friend", phone: "" }
    june_id = nurse.send(Server.contacts.add(edith.id, "June", "june@example.com", details))
    code = mailed_code("June", since)
    edith.client.send(setting_order(nurse, edith, :visitors, [june_id, tom.id]))
    set_able(nurse, edith, :visitors, false)
    id = nurse.send(Server.questions.post(edith.id, :visitors, "Vicar?", "", none, none))

    (desk, screen) = (nurse.open_tab("/"), nurse.open_tab("/questions/{id}"))
    expect holders(desk, "stuck") == ["With June", "Hasn't accepted their invitation"]
    expect holders(desk, "waiting") == [] and desk.texts(css(".stats dd")) == ["0", "1", "0", "0"]
    expect screen.is_visible("Hasn't accepted their invitation")

    expect tom.client.send(Server.questions.open()).is_empty()
    expect tom.client.send(Server.answers.give(id, 1, :yes, "")) fails e and e.kind is :not_found
    expect holders(edith.client.open_tab("/"), "others") == ["With June", "Not opened yet"]
    for client in [copy edith.client, copy tom.client] {
      expect client.send(Server.people.shut_out()) fails e and e.kind is :forbidden
    }

    for path in ["/", "/questions/{id}", "/residents/{edith.id}"] {
      expect not edith.client.open_tab(path).screen().contains("invitation")
    }

    anonymous().send(Server.reset.set_password(code, "a-password"))
    expect becomes_true(5s, () => holders(desk, "waiting") == ["With June", "Not opened yet"])
    expect not desk.is_visible("Needs your attention")
    expect becomes_true(5s, () => not screen.is_visible("Hasn't accepted their invitation"))
    signed_in("June").send(Server.answers.give(id, 1, :yes, ""))
  })
}

test "a question stays with a resident whose account is disabled, and says so" with test_tabs {
  play(() => {
    home = visiting_family()
    id = ask(home, :visitors, "Vicar?")
    (desk, screen) = (home.nurse.open_tab("/"), home.nurse.open_tab("/questions/{id}"))
    home.nurse.send(Server.people.set_disabled(home.edith.id, true))
    expect becomes_true(5s, () => holders(desk, "stuck") == ["With Edith", "Account disabled"])
    expect desk.texts(css(".stats dd")) == ["1", "0", "0", "0"]
    expect becomes_true(5s, () => screen.is_visible("Account disabled"))

    home.nurse.send(Server.questions.withdraw(id, "She has left"))
    expect becomes_true(5s, () => not screen.is_visible("Account disabled"))
  })
}

test "a resident's screen gives staff the same flags as the board" with test_tabs {
  play(() => {
    home = ward()
    arthur = new_resident(home.priya.client, "Arthur")
    mabels_id = home.ask(home.mabel, :spending)
    _ = (home.ask(arthur, :spending), home.ask(home.edith, :spending))
    home.priya.client.send(Server.people.set_disabled(arthur.id, true))
    desk = home.priya.client.open_tab("/residents/{home.edith.id}")
    expect holders(desk, "open") == ["With Edith", "Not opened yet"]

    desk.visit("/residents/{arthur.id}")
    expect holders(desk, "open") == ["With Arthur", "Account disabled"]
    home.priya.client.send(Server.people.set_disabled(arthur.id, false))
    expect becomes_true(5s, () => holders(desk, "open") == ["With Arthur", "Not opened yet"])

    desk.visit("/residents/{home.mabel.id}")
    expect holders(desk, "open") == ["With Mabel", "Ask in person"]
    _ = home.priya.client.send(home.noting_answer(mabels_id, :yes))
    expect becomes_true(
      5s,
      () => holders(desk, "open") == ["With Mabel", "Waiting for Omar to confirm"],
    )
  })
}

test "a resident whose account is disabled isn't moved back in until it's enabled" {
  play(() => {
    nurse = new_nurse()
    id = new_resident(nurse, "Edith").id
    nurse.send(Server.people.set_disabled(id, true))
    nurse.send(Server.residents.set_moved_out(id, true))
    earlier = nurse.send(Server.history.list(id, none))
    refusal = "That account has been disabled."
    expect nurse.send(Server.residents.set_moved_out(id, false)) fails e and e.message == refusal
    expect nurse.send(Server.residents.admit("Edith", "edith@example.com", "1")) fails e
      and e.message == refusal
    expect nurse.send(Server.history.list(id, none)) == earlier

    nurse.send(Server.people.set_disabled(id, false))
    nurse.send(Server.residents.set_moved_out(id, false))
    expect not nurse.send(Server.residents.one(id)).has_moved_out
  })
}

test "whoever has a question, it needs attention just when they can't sign in" with test_tabs {
  set_time_limit(2m)
  (name, has_accepted) = (each("Edith", "June"), each(true, false))
  (was_disabled, is_disabled) = each((false, false), (true, true), (true, false))
  play(() => {
    (manager, since) = (signed_in("admin"), checkpoint())
    edith_id = manager.send(Server.residents.admit("Edith", "edith@example.com", "12"))
    details = ContactDetails { relationship: "Friend", phone: "" }
    june_id = manager.send(Server.contacts.add(edith_id, "June", "june@example.com", details))
    if name == "June" {
      edith = Actor { id: edith_id, client: manager }
      set_able(manager, edith, :visitors, false)
      manager.send(setting_order(manager, edith, :visitors, [june_id], "A letter"))
    }

    code = mailed_code(name, since)
    _ = manager.send(Server.questions.post(edith_id, :visitors, "Vicar?", "", none, none))
    id = if name == "June" { june_id } else { edith_id }
    if has_accepted {
      anonymous().send(Server.reset.set_password(code, "a-password"))
    }

    if was_disabled { manager.send(Server.people.set_disabled(id, true)) }
    if was_disabled and not is_disabled { manager.send(Server.people.set_disabled(id, false)) }

    signing_in = Server.account.sign_in(email_of(name), "a-password")
    expected: List<Text> = if name == "June" and was_disabled {
      ["Nobody can answer"]  // Disabling a deputy records them as unreachable.
    } else if anonymous().post_call(signing_in).status() == 200 {
      []
    } else {
      [
        "With {name}",
        if is_disabled { "Account disabled" } else { "Hasn't accepted their invitation" },
      ]
    }

    desk = manager.open_tab("/")
    expect holders(desk, "stuck") == expected
    expect holders(desk, "waiting").is_empty() != expected.is_empty()
  })
}
