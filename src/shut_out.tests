// Questions that are with someone who can't sign in.
import test_tabs { BrowserTab, css }
import server/scenarios { anonymous, becomes_true, checkpoint }
import ./account
import ./answers
import ./cast {
  ask, email_of, invited, new_contact, new_home, new_resident, not_signed_in, set_able,
  setting_order, signed_in,
}
import ./contacts { ContactDetails }
import ./history
import ./main { play }
import ./people
import ./questions
import ./reading { mailed_code }
import ./reset
import ./residents

with scenarios

// Who has each question in this part of the board, and what it says of them.
fn holders(desk: BrowserTab, section: Literal) -> List<Text> {
  desk.texts(css("#{section} .holder > *"))
}

test "staff are told that a question's deputy hasn't accepted, until she does" with test_tabs {
  play(() => {
    (priya, since) = (invited("Priya", :staff), checkpoint())
    edith = new_resident(priya, "Edith")
    tom = new_contact(priya, edith, "Tom")
    details = ContactDetails { relationship: "Friend", phone: "" }
    june_id = priya.send(Server.contacts.add(edith.id, "June", "june@example.com", details))
    code = mailed_code("June", since)
    edith.send(setting_order(priya, edith, :visitors, [june_id, tom.id]))
    set_able(priya, edith, :visitors, false)
    id = ask(priya, edith, :visitors, "Vicar?")

    (desk, screen) = (priya.open_tab("/"), priya.open_tab("/questions/{id}"))
    expect holders(desk, "stuck") == ["With June", "Hasn't accepted their invitation"]
    expect holders(desk, "waiting") == [] and desk.texts(css(".stats dd")) == ["0", "1", "0", "0"]
    expect screen.is_visible("Hasn't accepted their invitation")

    expect tom.send(Server.questions.open()).is_empty()
    expect tom.send(Server.answers.give(id, 1, :yes, "")) fails e and e.kind is :not_found
    expect holders(edith.open_tab("/"), "others") == ["With June", "Not opened yet"]
    for person in [copy edith, copy tom] {
      expect person.send(Server.people.shut_out()) fails e and e.kind is :forbidden
    }

    for path in ["/", "/questions/{id}", "/residents/{edith.id}"] {
      expect not edith.open_tab(path).screen().contains("invitation")
    }

    anonymous().send(Server.reset.set_password(code, "a-password"))
    expect becomes_true(5s, () => holders(desk, "waiting") == ["With June", "Not opened yet"])
    expect not desk.is_visible("Needs your attention")
    expect becomes_true(5s, () => not screen.is_visible("Hasn't accepted their invitation"))
    signed_in("June").send(Server.answers.give(id, 1, :yes, ""))
  })
}

test "a question stays with a resident whose account is disabled, and says so" with test_tabs {
  play(() => {
    home = new_home(visitors: [:tom, :sarah])
    id = ask(home.priya, home.edith, :visitors, "Vicar?")
    (desk, screen) = (home.priya.open_tab("/"), home.priya.open_tab("/questions/{id}"))
    home.priya.send(Server.people.set_disabled(home.edith.id, true))
    expect becomes_true(5s, () => holders(desk, "stuck") == ["With Edith", "Account disabled"])
    expect desk.texts(css(".stats dd")) == ["1", "0", "0", "0"]
    expect becomes_true(5s, () => screen.is_visible("Account disabled"))

    home.priya.send(Server.questions.withdraw(id, "She has left"))
    expect becomes_true(5s, () => not screen.is_visible("Account disabled"))
  })
}

test "a resident's screen gives staff the same flags as the board" with test_tabs {
  play(() => {
    home = new_home()
    mabel = home.add_mabel()
    arthur = new_resident(home.priya, "Arthur")
    mabels_id = ask(home.priya, mabel, :spending)
    _ = (ask(home.priya, arthur, :spending), ask(home.priya, home.edith, :spending))
    home.priya.send(Server.people.set_disabled(arthur.id, true))
    desk = home.priya.open_tab("/residents/{home.edith.id}")
    expect holders(desk, "open") == ["With Edith", "Not opened yet"]

    desk.visit("/residents/{arthur.id}")
    expect holders(desk, "open") == ["With Arthur", "Account disabled"]
    home.priya.send(Server.people.set_disabled(arthur.id, false))
    expect becomes_true(5s, () => holders(desk, "open") == ["With Arthur", "Not opened yet"])

    desk.visit("/residents/{mabel.id}")
    expect holders(desk, "open") == ["With Mabel", "Ask in person"]
    _ = home.priya.send(home.noting_answer(mabels_id, :yes))
    expect becomes_true(
      5s,
      () => holders(desk, "open") == ["With Mabel", "Waiting for Omar to confirm"],
    )
  })
}

test "a resident whose account is disabled isn't moved back in until it's enabled" {
  play(() => {
    priya = invited("Priya", :staff)
    id = new_resident(priya, "Edith").id
    priya.send(Server.people.set_disabled(id, true))
    priya.send(Server.residents.set_moved_out(id, true))
    earlier = priya.send(Server.history.list(id, none))
    refusal = "That account has been disabled."
    expect priya.send(Server.residents.set_moved_out(id, false)) fails e and e.message == refusal
    expect priya.send(Server.residents.admit("Edith", "edith@example.com", "1")) fails e
      and e.message == refusal
    expect priya.send(Server.history.list(id, none)) == earlier

    priya.send(Server.people.set_disabled(id, false))
    priya.send(Server.residents.set_moved_out(id, false))
    expect not priya.send(Server.residents.one(id)).has_moved_out
  })
}

test "whoever has a question, it needs attention just when they can't sign in" with test_tabs {
  set_time_limit(2m)
  (name, has_accepted) = (each("Edith", "June"), each(true, false))
  (was_disabled, is_disabled) = each((false, false), (true, true), (true, false))
  play(() => {
    (manager, since) = (signed_in("admin"), checkpoint())
    edith_id = manager.send(Server.residents.admit("Edith", "edith@example.com", "12"))
    details = ContactDetails { relationship: "Friend", phone: "" }
    june_id = manager.send(Server.contacts.add(edith_id, "June", "june@example.com", details))
    if name == "June" {
      edith = not_signed_in(edith_id)
      set_able(manager, edith, :visitors, false)
      manager.send(setting_order(manager, edith, :visitors, [june_id], "A letter"))
    }

    code = mailed_code(name, since)
    _ = ask(manager, not_signed_in(edith_id), :visitors, "Vicar?")
    id = if name == "June" { june_id } else { edith_id }
    if has_accepted {
      anonymous().send(Server.reset.set_password(code, "a-password"))
    }

    if was_disabled { manager.send(Server.people.set_disabled(id, true)) }
    if was_disabled and not is_disabled { manager.send(Server.people.set_disabled(id, false)) }

    signing_in = Server.account.sign_in(email_of(name), "a-password")
    expected: List<Text> = if name == "June" and was_disabled {
      ["Nobody can answer"]  // Disabling a deputy records them as unreachable.
    } else if anonymous().post_call(signing_in).status() == 200 {
      []
    } else {
      [
        "With {name}",
        if is_disabled { "Account disabled" } else { "Hasn't accepted their invitation" },
      ]
    }

    desk = manager.open_tab("/")
    expect holders(desk, "stuck") == expected
    expect holders(desk, "waiting").is_empty() != expected.is_empty()
  })
}
