// Follows README.md's steps for an invitation that went to the wrong person.
import server/scenarios { anonymous, checkpoint }
import ./account
import ./cast {
  ask, new_contact, new_home, new_resident, not_signed_in, set_able, setting_order, signed_in,
}
import ./contacts { ContactDetails }
import ./main { play }
import ./people
import ./questions
import ./reading { mailed_code }
import ./reset
import ./residents

with scenarios

test "a contact with a mistyped address is shut out, and added afresh" {
  play(() => {
    (home, since) = (new_home(), checkpoint())
    details = ContactDetails { relationship: "Niece", phone: "" }
    wrong_id =
      home.priya.send(Server.contacts.add(home.edith.id, "Grace", "grcae@example.com", details))
    home.edith.send(setting_order(home.priya, home.edith, :visitors, [wrong_id]))
    accepting = Server.reset.set_password(mailed_code("grcae", since), "a-password")
    if each(true, false) { anonymous().send(accepting) }

    home.priya.send(Server.people.set_disabled(wrong_id, true))
    expect anonymous().send(accepting) fails _
    expect anonymous().send(Server.account.sign_in("grcae@example.com", "a-password")) fails _

    grace = new_contact(home.priya, home.edith, "Grace")
    home.edith.send(setting_order(home.priya, home.edith, :visitors, [grace.id]))
    home.priya.send(Server.contacts.remove(home.edith.id, wrong_id))
    set_able(home.priya, home.edith, :visitors, false)
    _ = ask(home.priya, home.edith, :visitors, "Vicar?")
    expect grace.send(Server.questions.open()).map(it => it.is_mine) == [true]
  })
}

test "a resident with a mistyped address is shut out, moved out, and added afresh" {
  play(() => {
    manager = signed_in("admin")
    wrong_id = manager.send(Server.residents.admit("Edith", "edtih@example.com", "12"))
    tom = new_contact(manager, not_signed_in(wrong_id), "Tom")
    id = ask(manager, not_signed_in(wrong_id), :outings, "Park?")

    manager.send(Server.people.set_disabled(wrong_id, true))
    manager.send(Server.questions.withdraw(id, "Wrong address"))
    manager.send(Server.residents.set_moved_out(wrong_id, true))
    edith = new_resident(manager, "Edith")
    details = ContactDetails { relationship: "Son", phone: "" }
    expect manager.send(Server.contacts.add(edith.id, "Tom", "tom@example.com", details)) == tom.id
  })
}
