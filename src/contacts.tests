import test_tabs { css }
import server/scenarios
import ./cast { invited, new_contact, new_resident, signed_in }
import ./main { play }
import ./residents

with scenarios

const son = ContactDetails { relationship: "Son", phone: "" }

test "staff add, edit and remove a contact, and the history says so" with test_tabs {
  play(() => {
    priya = invited("Priya", :staff)
    tab = priya.open_tab("/residents/{new_resident(priya, "Edith").id}")
    tab.click("Add a contact")
    tab.type("Name", "Tom")
    tab.type("Relationship", "Son")
    tab.type("Email", "tom@example.com")
    tab.click("Add contact")
    tab.click("More for Tom")
    tab.click("Edit details")
    tab.type("Phone", "07700 900456")
    tab.click("Save")
    expect tab.texts(css(".contacts li small")) == ["Son · 07700 900456"]

    tab.click("More for Tom")
    tab.click("Remove contact")
    tab.click("Remove")
    expect tab.count(css(".contacts li")) == 0
    expect tab.texts(css(".history li p"))
      == ["Tom was removed as a contact", "Tom was added as a contact", "Moved in"]
  })
}

test "one account can be a contact of two residents, but only once for each" {
  play(() => {
    priya = invited("Priya", :staff)
    (edith, arthur) = (new_resident(priya, "Edith"), new_resident(priya, "Arthur"))
    tom = new_contact(priya, edith, "Tom")
    adding = Server.contacts.add(arthur.id, "tom", "tom@example.com", son)
    expect priya.send(adding) == tom.id
    expect priya.send(adding) fails e and e.message == "tom is already a contact."
  })
}

test "a contact is never a resident or a member of staff" {
  play(() => {
    priya = invited("Priya", :staff)
    (edith, _) = (new_resident(priya, "Edith"), new_resident(priya, "Arthur"))
    tom = new_contact(priya, edith, "Tom")
    expect signed_in("admin").send(Server.people.set_role(tom.id, :staff)) fails e
      and e.kind is :forbidden
    expect priya.send(Server.contacts.add(edith.id, "Arthur", "arthur@example.com", son)) fails e
      and e.message == "A resident can't be a contact."
    expect priya.send(Server.contacts.add(edith.id, "Priya", "priya@example.com", son)) fails e
      and e.message == "That address belongs to a member of staff."
    expect priya.send(Server.residents.admit("Tom", "tom@example.com", "3")) fails e
      and e.message.contains("is a resident's contact")
  })
}

test "a contact can't see the resident's other contacts or history" {
  play(() => {
    priya = invited("Priya", :staff)
    edith = new_resident(priya, "Edith")
    tom = new_contact(priya, edith, "Tom")
    expect edith.send(Server.contacts.list(edith.id)).size == 1
    expect tom.send(Server.contacts.list(edith.id)) fails e and e.kind is :not_found
    expect tom.send(Server.history.list(edith.id, none)) fails e and e.kind is :not_found
  })
}
