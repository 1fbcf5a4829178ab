import test_tabs { css }
import server/scenarios { anonymous, checkpoint }
import ./account
import ./cast { email_of, invited, new_home, signed_in }
import ./contacts { ContactDetails }
import ./main { play }
import ./people
import ./reading { mailed_code }
import ./reset
import ./residents

test "an admin invites someone as staff, demotes them, and disables them"
    with scenarios, test_tabs {
  play(() => {
    (office, since) = (signed_in("admin").open_tab("/"), checkpoint())
    office.click("People")
    office.click("Invite staff")
    office.type("Their name", "ann")
    office.type("Their email", "ann@example.com")
    office.type("Their role", "Staff")
    office.click("Invite")
    anonymous().send(Server.reset.set_password(mailed_code("ann", since), "a-password"))

    ann = signed_in("ann")
    expect ann.send(Server.people.list()).size == 2
    office.click("More for ann")
    office.click("Make an ordinary member")
    expect ann.send(Server.people.list()) fails e and e.kind is :forbidden
    office.click("More for ann")
    office.click("Disable account")
    expect ann.send(Server.people.list()) fails e and e.kind is :signed_out
  })
}

test "staff can't give a role, or change their equals or an admin" with scenarios {
  play(() => {
    (ann, _) = (invited("ann", :staff), invited("bo", :staff))
    inviting = Server.people.invite("cy", "cy@example.com", :staff)
    expect ann.send(inviting) fails e and e.kind is :forbidden
    for person in ann.send(Server.people.list()) {
      expect ann.send(Server.people.set_disabled(person.id, true)) fails e and e.kind is :forbidden
    }
  })
}

test "an admin can disable another, even the first, but not themselves" with scenarios {
  play(() => {
    (ann, first) = (invited("ann", :admin), signed_in("admin"))
    ann.send(Server.people.set_disabled(first.id, true))
    expect first.send(Server.people.list()) fails e and e.kind is :signed_out
    expect ann.send(Server.people.set_disabled(ann.id, true)) fails e and e.kind is :forbidden
  })
}

test "the table says who everyone is, and staff can send an invitation again"
    with scenarios, test_tabs {
  play(() => {
    home = new_home()
    _ = home.priya.send(Server.residents.admit("Arthur", "arthur@example.com", "7"))
    tab = home.priya.open_tab("/people")
    contact = "Contact of Edith"
    expect tab.texts(css("tbody strong"))
      == ["Ann", "Arthur", "Edith", "June", "Omar", "Priya", "Sarah", "The manager", "Tom"]
    expect tab.texts(css("tbody .part"))
      == ["Manager", "Resident", "Resident", contact, "Staff", "Staff", contact, "Manager", contact]

    since = checkpoint()
    tab.click("More for Arthur")
    tab.click("Send the invitation again")
    anonymous().send(Server.reset.set_password(mailed_code("Arthur", since), "a-password"))
    expect signed_in("Arthur").send(Server.account.me()).is_resident
  })
}

test "inviting a resident or a contact again can't give them another name" with scenarios {
  play(() => {
    priya = invited("Priya", :staff)
    id = priya.send(Server.residents.admit("Arthur", "arthur@example.com", "7"))
    details = ContactDetails { relationship: "Niece", phone: "" }
    _ = priya.send(Server.contacts.add(id, "Grace", "grace@example.com", details))
    name = each("Arthur", "Grace")
    expect priya.send(Server.people.invite("Mal", email_of(name), :member)) fails e
      and e.message == "That address belongs to {name}."
    expect priya.send(Server.residents.one(id)).name == "Arthur"
    expect priya.send(Server.contacts.list(id)).map(it => it.name) == ["Grace"]
  })
}
