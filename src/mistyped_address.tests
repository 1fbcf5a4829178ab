// Follows README.md's steps for an invitation that went to the wrong person.
import server/scenarios { anonymous, checkpoint }
import ./account { mailed_code, signed_in }
import ./cast { Actor, ask, family, new_contact, new_resident, set_able, setting_order }
import ./contacts { ContactDetails }
import ./main { play }
import ./people
import ./questions
import ./reset
import ./residents

with scenarios

test "a contact with a mistyped address is shut out, and added afresh" {
  play(() => {
    (home, since) = (family(), checkpoint())
    details = ContactDetails { relationship: "Niece", phone: "" }
    wrong_id =
      home.nurse.send(Server.contacts.add(home.edith.id, "Grace", "grcae@example.com", details))
    home.edith.client.send(setting_order(home.nurse, home.edith, :visitors, [wrong_id]))
    accepting = Server.reset.set_password(mailed_code("grcae", since), "a-password")
    if each(true, false) { anonymous().send(accepting) }

    home.nurse.send(Server.people.set_disabled(wrong_id, true))
    expect anonymous().send(accepting) fails _
    expect anonymous().send(Server.account.sign_in("grcae@example.com", "a-password")) fails _

    grace = new_contact(home.nurse, home.edith, "Grace")
    home.edith.client.send(setting_order(home.nurse, home.edith, :visitors, [grace.id]))
    home.nurse.send(Server.contacts.remove(home.edith.id, wrong_id))
    set_able(home.nurse, home.edith, :visitors, false)
    _ = ask(home, :visitors, "Vicar?")
    expect grace.client.send(Server.questions.open()).map(it => it.is_mine) == [true]
  })
}

test "a resident with a mistyped address is shut out, moved out, and added afresh" {
  play(() => {
    manager = signed_in("admin")
    wrong_id = manager.send(Server.residents.admit("Edith", "edtih@example.com", "12"))
    tom = new_contact(manager, Actor { id: wrong_id, client: manager }, "Tom")
    id = manager.send(Server.questions.post(wrong_id, :outings, "Park?", "", none, none))

    manager.send(Server.people.set_disabled(wrong_id, true))
    manager.send(Server.questions.withdraw(id, "Wrong address"))
    manager.send(Server.residents.set_moved_out(wrong_id, true))
    edith = new_resident(manager, "Edith")
    details = ContactDetails { relationship: "Son", phone: "" }
    expect manager.send(Server.contacts.add(edith.id, "Tom", "tom@example.com", details)) == tom.id
  })
}
