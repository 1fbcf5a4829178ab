import test_tabs { css }
import server/scenarios
import ./cast { invited, new_contact, new_resident, set_able }
import ./main { play }

with scenarios

test "staff record that a resident can't decide about one subject, and then that they can"
    with test_tabs {
  play(() => {
    priya = invited("Priya", :staff)
    tab = priya.open_tab("/residents/{new_resident(priya, "Edith").id}")
    expect tab.texts(css(".speaking strong")) == ["Edith", "Edith", "Edith"]

    tab.click("Record ability to decide")
    tab.click("Can decide about outings")
    tab.type("Reason", "Confused by an infection")
    tab.click("Record")
    expect tab.texts(css("#subject-outings .chain strong")) == ["Edith", "Nobody can answer"]
    expect tab.has_text(css("#subject-outings"), "Recorded by Priya")
    expect tab.count(css(".speaking")) == 2

    tab.click("Record ability to decide")
    tab.click("Can decide about outings")
    tab.click("Can decide about spending")
    tab.type("Reason", "Reviewed")
    tab.click("Record")
    expect tab.texts(css(".history li p")) == [
      "Can't decide about spending. Can decide about outings again.",
      "Can't decide about outings.",
      "Moved in",
    ]
    expect tab.texts(css(".history q")) == ["Reviewed", "Confused by an infection"]
  })
}

test "a record isn't saved over one that its author hasn't seen, or if it changes nothing" {
  play(() => {
    priya = invited("Priya", :staff)
    edith = new_resident(priya, "Edith")
    all_able = Subject.all.map(subject => Ability { subject, is_able: true })
    unchanged = Server.capacity.record(edith.id, Edit.of(all_able, all_able), "Fine")
    expect priya.send(unchanged) fails e and e.message == "That's what is already recorded."
    set_able(priya, edith, :spending, false)
    expect priya.send(unchanged) fails e and e.code == "changed_elsewhere"
  })
}

test "neither the resident nor a contact can make that record" {
  play(() => {
    priya = invited("Priya", :staff)
    edith = new_resident(priya, "Edith")
    all_able = Subject.all.map(subject => Ability { subject, is_able: true })
    change = Edit.of(all_able, [Ability { subject: :spending, is_able: false }])
    for person in [new_contact(priya, edith, "Tom"), copy edith] {
      expect person.send(Server.capacity.record(edith.id, change, "Why")) fails e
        and e.kind is :forbidden
    }
  })
}
