// Residents who were added with no address.
import test_tabs { BrowserTab, css }
import server/scenarios { checkpoint, wait }
import ./cast {
  ask, invited, new_contact, new_resident, new_resident_without_account, not_signed_in, set_able,
  setting_order, signed_in,
}
import ./contacts { ContactDetails }
import ./main { play }
import ./people
import ./questions
import ./reading { mails, read }
import ./residents

with scenarios

test "staff add a resident with no address, and are told to ask her in person" with test_tabs {
  play(() => {
    priya = invited("Priya", :staff)
    (desk, since) = (priya.open_tab("/residents"), checkpoint())
    desk.click("Add a resident")
    desk.type("Name", "Mabel")
    desk.type("Room", "21")
    desk.click("Add with no account")
    expect desk.texts(css("h1")) == ["Mabel"]

    mabel_id = priya.send(Server.residents.list())[0].id
    _ = ask(priya, not_signed_in(mabel_id), :visitors, "The dog?")
    desk.click("Board")
    expect desk.texts(css("#stuck .holder > *")) == ["With Mabel", "Ask in person"]
    expect desk.texts(css(".stats dd")) == ["1", "0", "0", "0"]
    desk.click("The dog?")
    expect desk.is_visible("Ask in person")
    expect mails(since).is_empty()
  })
}

test "she has no account, and nothing gives her one" {
  play(() => {
    manager = signed_in("admin")
    id = manager.send(Server.residents.admit("Mabel", each("", " "), "21"))
    expect manager.send(Server.people.list()).map(it => it.name) == ["The manager"]
    expect manager.send(Server.people.set_role(id, :member)) fails _
    expect manager.send(Server.people.set_disabled(id, false)) fails _
    expect manager.send(Server.people.withdraw(id)) fails _
    for email in ["", "mabel@example.com"] {
      expect manager.send(Server.residents.admit("Mabel", email, "21")) != id
    }

    expect manager.send(Server.residents.one(id)).name == "Mabel"
  })
}

test "her contacts need an address, and answer for her as for anyone" with test_tabs {
  play(() => {
    manager = signed_in("admin")
    mabel = new_resident_without_account(manager, "Mabel")
    details = ContactDetails { relationship: "Friend", phone: "" }
    expect manager.send(Server.contacts.add(mabel.id, "Tom", each("", " "), details)) fails e
      and e.kind is :invalid

    tom = new_contact(manager, mabel, "Tom")
    set_able(manager, mabel, :visitors, false)
    manager.send(setting_order(manager, mabel, :visitors, [tom.id], "A letter"))
    _ = ask(manager, mabel, :visitors, "The dog?")
    expect manager.open_tab("/").texts(css("#waiting .holder > *"))
      == ["With Tom", "Not opened yet"]
    expect tom.send(Server.questions.open()).map(it => it.is_mine) == [true]
  })
}

type Standing = has_no_account | has_not_accepted | is_disabled | can_sign_in

fn orders_to_check(desk: BrowserTab) -> List<Text> {
  wait(5s)
  read(desk, "#to-check :is(h3, p)")
}

test "the board lists an order to check just while its resident lives here and can't sign in"
    with test_tabs {
  standing = each(Standing.all)
  play(() => {
    manager = signed_in("admin")
    mabel = match standing {
      :has_no_account => new_resident_without_account(manager, "Mabel")
      :has_not_accepted =>
        not_signed_in(manager.send(Server.residents.admit("Mabel", "mabel@example.com", "21")))
      :is_disabled | :can_sign_in => new_resident(manager, "Mabel")
    }

    if standing is :is_disabled { manager.send(Server.people.set_disabled(mabel.id, true)) }
    (tom, desk) = (new_contact(manager, mabel, "Tom"), manager.open_tab("/"))
    set_able(manager, mabel, :visitors, false)
    manager.send(setting_order(manager, mabel, :visitors, [tom.id], "Court order 114"))
    expect orders_to_check(desk) == []

    set_able(manager, mabel, :visitors, true)
    listed: List<Text> = [
      "Check with Mabel",
      "The deputy for visitors is Tom.",
      "This was entered by The manager on Mar 1, 2027, 9:00 AM, from “Court order 114”.",
    ]

    expect orders_to_check(desk) == if standing is :can_sign_in { [] } else { listed }
    manager.send(Server.residents.set_moved_out(mabel.id, true))
    expect orders_to_check(desk) == []
  })
}
