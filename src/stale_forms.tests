// A dialog covers the screen behind it, and a second press saves. So each one that replaces a
// record has to show for itself what somebody else has saved since it was opened.
import calls { Edit }
import test_tabs { BrowserTab, css }
import server/scenarios { wait }
import ./cast { Home, go_away, new_home, set_able, setting_order }
import ./contacts { ContactDetails }
import ./main { play }
import ./residents

// `news` is what shows the other person's change.
table Form | submit: Str  | news: Str {
  order    | "Save order" | "Court order 114"
  absence  | "Record"     | "In hospital"
  ability  | "Record"     | "This changed while you were editing"
  room     | "Save"       | "Annex"
  contact  | "Save"       | "Stepson"
}

fn fill_in(tab: BrowserTab, form: Form) {
  match form {
    :order => {
      tab.click("Choose deputies for outings")
      tab.click("Remove June")
      tab.type("Document that this comes from", "June's letter")
    }
    :absence => {
      tab.click("Mark unreachable: Tom")
      tab.type("Note", "No reply")
    }
    :ability => {
      tab.click("Record ability to decide")
      tab.click("Can decide about spending")
      tab.type("Reason", "Reviewed")
    }
    :room => {
      tab.click("More for Edith")
      tab.click("Change room")
      tab.type("Room", "4a")
    }
    :contact => {
      tab.click("More for Tom")
      tab.click("Edit details")
      tab.type("Relationship", "Nephew")
    }
  }
}

fn change_elsewhere(home: Home, form: Form) {
  match form {
    :order =>
      home.ann.send(setting_order(home.ann, home.edith, :outings, [home.tom.id], "Court order 114"))
    :absence => go_away(home.ann, home.tom, "In hospital")
    :ability => set_able(home.ann, home.edith, :visitors, false)
    :room => _ = home.ann.send(Server.residents.change_room(home.edith.id, Edit.of("12", "Annex")))
    :contact => {
      son = ContactDetails { relationship: "Son", phone: "07700 900123" }
      change = Edit.of(son, ContactDetails { ..son, relationship: "Stepson" })
      _ = home.ann.send(Server.contacts.update(home.edith.id, home.tom.id, change))
    }
  }
}

test "every dialog shows what it would replace, before it can replace it"
    with scenarios, test_tabs {
  set_time_limit(2m)
  form = each(Form.all)
  play(() => {
    home = new_home()
    set_able(home.ann, home.edith, :outings, false)
    tab = home.ann.open_tab("/residents/{home.edith.id}")
    fill_in(tab, form)
    expect not tab.has_text(css("dialog"), form.news)
    change_elsewhere(home, form)
    wait(5s)
    tab.click(form.submit)
    expect tab.has_text(css("dialog"), form.news)
  })
}
