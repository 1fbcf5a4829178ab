// The place that's shown beside a deputy is the place that's saved.
import test_tabs { BrowserTab, css }
import server/scenarios { becomes_true, wait }
import ./cast { Home, chain_of, email_of, new_contact, new_home }
import ./contacts { ContactDetails }
import ./main { play }
import ./notes

with scenarios, test_tabs

// Who puts Edith's deputies for outings in order.
type Chooser = edith | omar

fn open_dialog(home: Home, chooser: Chooser) -> BrowserTab {
  actor = if chooser is :edith { home.edith } else { home.omar }
  tab = actor.open_tab("/residents/{home.edith.id}")
  tab.click(match chooser {
    :edith => "Choose deputies for outings"
    :omar => "Write down Edith's choice for outings"
  })

  tab
}

// Returns the names in the order that was saved.
fn save(home: Home, tab: BrowserTab, chooser: Chooser) -> List<Text> {
  if chooser is :edith {
    tab.click("Save order")
  } else {
    tab.type("Witness", "Priya")
    tab.click("Write it down")
    witness = home.priya
    witness.send(Server.notes.confirm(witness.send(Server.notes.waiting())[0].id))
  }

  chain_of(home.priya, home.edith, :outings).deputies.map(deputy => deputy.person.name)
}

fn names(tab: BrowserTab) -> List<Text> { tab.texts(css(".order strong")) }
fn places(tab: BrowserTab) -> List<Text> { tab.texts(css(".order .place")) }

// `from` and `to` count from 1.
fn move(tab: BrowserTab, from: Int, to: Int) {
  tab.press_in(css(".order li:nth-child({from}) button:first-of-type"), "space")
  for _ in 0..(from - to).abs() {
    tab.press(if to < from { "arrowup" } else { "arrowdown" })
  }

  tab.press("space")
}

test "the places close up when a contact is removed while the dialog is open" {
  set_time_limit(2m)
  chooser = each(Chooser.all)
  play(() => {
    home = new_home()
    zed = new_contact(home.priya, home.edith, "Zed")
    tab = open_dialog(home, chooser)
    tab.click("Add Zed")
    move(tab, 4, 1)
    expect names(tab) == ["Zed", "Sarah", "Tom", "June"] and places(tab) == ["1", "2", "3", "4"]
    home.priya.send(Server.contacts.remove(home.edith.id, zed.id))
    expect becomes_true(5s, () => names(tab) == ["Sarah", "Tom", "June"])
    expect places(tab) == ["1", "2", "3"]
    move(tab, 3, 1)
    expect names(tab) == ["June", "Sarah", "Tom"] and places(tab) == ["1", "2", "3"]
    expect save(home, tab, chooser) == ["June", "Sarah", "Tom"]
  })
}

// Zed and Yan are in no saved order, so staff can remove them. A number picks one of the rows.
type Spare = zed | yan
type Step = add_or_drop(u8) | move(u8, u8) | remove_or_add_contact(Spare)

const everyone: List<Text> = ["Sarah", "Tom", "June", "Zed", "Yan"]

fn take_step(home: Home, tab: BrowserTab, step: Step) {
  var shown = names(tab)
  match step {
    :add_or_drop(pick) => {
      name = everyone[pick % 5]
      button = if shown.has(name) { "Remove {name}" } else { "Add {name}" }
      if tab.is_visible(button) { tab.click(button) }
    }
    :move(row, gap) => {
      if shown.is_empty() { return }
      (from, to) = (Int(row) % shown.size, Int(gap) % shown.size)
      move(tab, from + 1, to + 1)
      moved = shown.remove(from)
      shown.insert(to, moved)
      expect names(tab) == shown
    }
    :remove_or_add_contact(spare) => {
      (priya, name) = (home.priya, if spare is :zed { "Zed" } else { "Yan" })
      trusted = priya.send(Server.contacts.list(home.edith.id))
      if trusted.first_where(it => it.name == name) is some(contact) {
        priya.send(Server.contacts.remove(home.edith.id, contact.id))
      } else {
        details = ContactDetails { relationship: "Friend", phone: "" }
        _ = priya.send(Server.contacts.add(home.edith.id, name, email_of(name), details))
      }

      wait(5s)
    }
  }
}

test "whatever happens in the dialog, the places run from 1 in the order that's saved" (
  chooser: Chooser,
  steps: [Step; 6],
) {
  set_time_limit(5m)
  play(() => {
    home = new_home()
    for name in ["Zed", "Yan"] { _ = new_contact(home.priya, home.edith, name) }
    tab = open_dialog(home, chooser)
    tab.click("Remove Tom")
    for name in ["Zed", "Tom", "Yan"] { tab.click("Add {name}") }
    for step in steps {
      take_step(home, tab, step)
      expect places(tab) == List.filled_by(names(tab).size, i => "{i + 1}")
    }

    // Staff can't write down the order that she already has.
    shown = names(tab)
    if shown != ["Sarah", "Tom", "June"] { expect save(home, tab, chooser) == shown }
  })
}
