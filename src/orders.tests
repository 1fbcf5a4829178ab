import test_tabs { css }
import server/scenarios { wait }
import ./cast { ask, chain_of, new_contact, new_home, new_resident, set_able, setting_order }
import ./contacts
import ./main { play }

with scenarios

test "a resident chooses her deputies, and puts them in order" with test_tabs {
  play(() => {
    home = new_home()
    tab = home.edith.open_tab("/")
    tab.click("My deputies")
    tab.click("Choose deputies for visitors")
    for name in ["Sarah", "Tom", "June"] { tab.click("Add {name}") }
    tab.click("Remove Sarah")
    tab.press_in(css(".order li:last-child button:first-of-type"), "space")
    tab.press("arrowup")
    tab.press("space")
    tab.click("Save order")
    expect tab.texts(css("#subject-visitors .chain strong")) == ["Edith", "June", "Tom"]
    expect tab.has_text(css("#subject-visitors"), "This order was chosen by Edith")
    expect tab.is_visible("The deputies for visitors are June, then Tom")
  })
}

test "while she can decide, nobody else chooses her deputies" {
  play(() => {
    home = new_home()
    takeover = setting_order(home.priya, home.edith, :outings, [home.tom.id], grounds: "A letter")
    for staff in [copy home.priya, home.ann] {
      expect staff.send(takeover) fails e and e.message == "Only Edith can choose these deputies."
    }

    expect home.tom.send(takeover) fails e and e.kind is :not_found
  })
}

test "while she can't, only the manager may, and has to say on what grounds" with test_tabs {
  play(() => {
    home = new_home()
    set_able(home.priya, home.edith, :visitors, false)
    change = setting_order(home.ann, home.edith, :visitors, [home.tom.id])
    expect home.edith.send(change) fails e and e.kind is :forbidden
    expect home.priya.send(change) fails e and e.kind is :forbidden
    expect home.ann.send(change) fails e and e.field == "grounds"

    tab = home.ann.open_tab("/residents/{home.edith.id}")
    expect not tab.is_visible("Choose deputies for outings")
    tab.click("Choose deputies for visitors")
    tab.click("Add Tom")
    tab.type("Document that this comes from", "Court order 114")
    tab.click("Save order")
    expect tab.has_text(
      css("#subject-visitors"),
      "entered by Ann on Mar 1, 2027, from “Court order 114”",
    )
    expect home.speaker_for(:visitors) == "Tom"
  })
}

test "staff who aren't the manager, and a manager with no document, are each told why not" {
  play(() => {
    home = new_home(outings: [])
    set_able(home.priya, home.edith, :spending, false)
    with_document = setting_order(home.priya, home.edith, :spending, [home.sarah.id], "A letter")
    expect home.priya.send(with_document) fails e
      and e.message
        == "Only the manager can change these deputies while Edith can't decide about spending."
    expect home.ann.send(setting_order(home.ann, home.edith, :spending, [home.sarah.id])) fails e
      and e.message == "Say which document this order comes from."
    expect home.deputies(home.edith, :spending) == ["Tom", "Sarah"]
  })
}

test "a new document for the same deputies is the one on later receipts" {
  play(() => {
    home = new_home()
    set_able(home.priya, home.edith, :visitors, false)
    home.ann.send(
      setting_order(home.ann, home.edith, :visitors, [home.tom.id], "Power of attorney")
    )
    home.ann.send(setting_order(home.ann, home.edith, :visitors, [home.tom.id], "Court order 114"))
    id = ask(home.priya, home.edith, :visitors, "Vicar?")
    home.tom.send(home.answering(id))
    expect home.answer_of(id)?.receipt.named?.grounds == "Court order 114"
  })
}

test "a document doesn't replace one that its author hasn't seen" {
  play(() => {
    home = new_home()
    set_able(home.priya, home.edith, :visitors, false)
    home.ann.send(setting_order(home.ann, home.edith, :visitors, [home.tom.id], "A letter"))
    late = setting_order(home.ann, home.edith, :visitors, [home.tom.id], "Power of attorney")
    home.ann.send(setting_order(home.ann, home.edith, :visitors, [home.tom.id], "Court order 114"))
    expect home.ann.send(late) fails e and e.code == "changed_elsewhere"
  })
}

test "an order that she chose stays hers, and a manager who saves it again is told so" {
  play(() => {
    home = new_home()
    chosen = chain_of(home.ann, home.edith, :spending).named
    same = setting_order(home.ann, home.edith, :spending, [home.tom.id, home.sarah.id], "A letter")
    home.edith.send(same)
    set_able(home.priya, home.edith, :spending, false)
    expect home.ann.send(same) fails e
      and e.message == "Edith chose this order, so it needs no document."
    expect chain_of(home.ann, home.edith, :spending).named == chosen
  })
}

test "an order can't name a stranger, or replace one that its author hasn't seen" {
  play(() => {
    home = new_home()
    stranger = new_contact(home.priya, new_resident(home.priya, "Arthur"), "Mal")
    edith = home.edith
    expect edith.send(setting_order(edith, home.edith, :outings, [stranger.id])) fails e
      and e.kind is :invalid

    late = setting_order(edith, home.edith, :outings, [home.june.id])
    edith.send(setting_order(edith, home.edith, :outings, [home.tom.id]))
    expect edith.send(late) fails e and e.code == "changed_elsewhere"
  })
}

test "a manager is shown an order that was saved while theirs was open" with test_tabs {
  play(() => {
    home = new_home()
    set_able(home.priya, home.edith, :outings, false)
    tab = home.ann.open_tab("/residents/{home.edith.id}")
    tab.click("Choose deputies for outings")
    tab.click("Remove June")
    tab.type("Document that this comes from", "June's letter")
    expect tab.count(css("dialog .notice")) == 0
    without_sarah: List<Text> = [home.tom.id, home.june.id]
    home.ann.send(setting_order(home.ann, home.edith, :outings, without_sarah, "Court order"))
    wait(5s)
    tab.click("Save order")
    expect home.speaker_for(:outings) == "Tom"
    expect tab.has_text(css("dialog"), "Tom, then June")
    expect tab.texts(css(".order strong")) == ["Sarah", "Tom"]
  })
}

test "a contact can't be removed while they're a deputy" {
  play(() => {
    home = new_home()
    expect home.priya.send(Server.contacts.remove(home.edith.id, home.june.id)) fails e
      and e.message == "June is a deputy for outings, and has to be taken off that order first."
  })
}

test "nor can one who is a deputy only for visitors" {
  play(() => {
    home = new_home(outings: [], visitors: [:june])
    expect home.priya.send(Server.contacts.remove(home.edith.id, home.june.id)) fails e
      and e.message == "June is a deputy for visitors, and has to be taken off that order first."
    expect home.priya.send(Server.contacts.list(home.edith.id)).map(it => it.name)
      == ["June", "Sarah", "Tom"]
  })
}

test "a resident's first screen says who answers for her, and who would" with test_tabs {
  play(() => {
    home = new_home()
    set_able(home.priya, home.edith, :spending, false)
    tab = home.edith.open_tab("/")
    expect tab.texts(css(".who-answers")) == ["Tom answers", "You answer", "You answer"]
    expect tab.texts(css("#standing li small")) == [
      "Your deputies: Tom, then Sarah",
      "Your deputies: Sarah, then Tom, then June",
      "You have no deputy for this",
    ]
  })
}
