// The place that's shown beside a deputy is the place that's saved.
import test_tabs { BrowserTab, css }
import server/scenarios { becomes_true }
import ./cast { chain_of, new_contact }
import ./contacts
import ./main { play }
import ./notes
import ./two_families { TwoFamilies, two_families }

with scenarios, test_tabs

// Who puts Edith's deputies for outings in order.
type Chooser = edith | omar

fn open_dialog(home: TwoFamilies, chooser: Chooser) -> BrowserTab {
  actor = if chooser is :edith { home.edith } else { home.omar }
  tab = actor.client.open_tab("/residents/{home.edith.id}")
  tab.click(match chooser {
    :edith => "Choose deputies for outings"
    :omar => "Write down Edith's choice for outings"
  })

  tab
}

// Returns the names in the order that was saved.
fn save(home: TwoFamilies, tab: BrowserTab, chooser: Chooser) -> List<Text> {
  if chooser is :edith {
    tab.click("Save order")
  } else {
    tab.type("Witness", "Priya")
    tab.click("Write it down")
    witness = home.priya.client
    witness.send(Server.notes.confirm(witness.send(Server.notes.waiting())[0].id))
  }

  chain_of(home.priya.client, home.edith, :outings).deputies.map(deputy => deputy.person.name)
}

fn names(tab: BrowserTab) -> List<Text> { tab.texts(css(".order strong")) }
fn places(tab: BrowserTab) -> List<Text> { tab.texts(css(".order .place")) }

// `from` and `to` count from 1.
fn move(tab: BrowserTab, from: Int, to: Int) {
  tab.press_in(css(".order li:nth-child({from}) button:first-of-type"), "space")
  for _ in 0..(from - to).abs() {
    tab.press(if to < from { "arrowup" } else { "arrowdown" })
  }

  tab.press("space")
}

test "the places close up when a contact is removed while the dialog is open" {
  set_time_limit(2m)
  chooser = each(Chooser.all)
  play(() => {
    home = two_families()
    zed = new_contact(home.priya.client, home.edith, "Zed")
    tab = open_dialog(home, chooser)
    tab.click("Add Zed")
    move(tab, 4, 1)
    expect names(tab) == ["Zed", "Sarah", "Tom", "June"] and places(tab) == ["1", "2", "3", "4"]
    home.priya.client.send(Server.contacts.remove(home.edith.id, zed.id))
    expect becomes_true(5s, () => names(tab) == ["Sarah", "Tom", "June"])
    expect places(tab) == ["1", "2", "3"]
    move(tab, 3, 1)
    expect names(tab) == ["June", "Sarah", "Tom"] and places(tab) == ["1", "2", "3"]
    expect save(home, tab, chooser) == ["June", "Sarah", "Tom"]
  })
}
