// The remark on an absence is only for staff and whoever wrote it.
import test_tabs { css }
import server/scenarios { kill, start }
import ./answers
import ./cast { Actor, Home, ask, come_back, go_away, new_home, set_able }
import ./main { play }

with scenarios, test_tabs

const hip = "No reply about Edith's hip operation"

// Whether these words reach the reader's browser, on any screen that could have an absence.
fn is_sent(residents: [Actor], reader: Actor, question_id: Str, words: Str) -> Bool {
  tab = reader.open_tab("/")
  for resident in residents { tab.visit("/residents/{resident.id}") }
  tab.visit("/questions/{question_id}")
  tab.visit("/decisions")
  tab.received_text().contains(words)
}

fn expect_only_staff_read_it(home: Home, arthur: Actor, id: Str) {
  for outsider in [arthur, home.edith, home.june, home.sarah, home.tom] {
    expect not is_sent([home.edith, arthur], outsider, id, "hip operation")
  }

  desk = home.omar.open_tab("/questions/{id}")
  expect desk.has_text(css(".receipt"), "Unreachable: {hip}")
  for resident in [home.edith, arthur] {
    desk.visit("/residents/{resident.id}")
    expect desk.has_text(css(".history"), hip)
  }

  tab = arthur.open_tab("/questions/{id}")
  expect tab.texts(css(".receipt .chain p")) == ["Couldn't decide", "Unreachable", "Answered"]
  expect tab.has_text(css(".receipt li", showing: "Tom"), "Recorded by Priya, Mar 1, 2027, 9:")
  tab.visit("/residents/{arthur.id}")
  entry = css(".history li", showing: "Tom is unreachable")
  expect tab.has_text(entry, "Mar 1, 2027, 9:") and tab.has_text(entry, "Priya")
}

test "what staff write about Tom's absence reaches neither family, then or later" {
  set_time_limit(2m)
  play(() => {
    home = new_home()
    arthur = home.add_arthur()
    set_able(home.priya, home.edith, :spending, false)
    go_away(home.priya, home.tom, hip)
    id = ask(home.priya, arthur, :spending)
    expect not is_sent([home.edith, arthur], home.june, id, "hip operation")
    home.june.send(Server.answers.give(id, 1, :yes, ""))
    expect home.omar.open_tab("/").has_text(css("#away"), hip)
    expect_only_staff_read_it(home, arthur, id)

    come_back(home.tom)
    kill()
    start([])
    expect_only_staff_read_it(home, arthur, id)
  })
}

test "what Tom writes about his own is for him and staff" {
  set_time_limit(2m)
  play(() => {
    home = new_home()
    arthur = home.add_arthur()
    set_able(home.priya, home.edith, :spending, false)
    go_away(home.tom, home.tom, "On holiday")
    id = ask(home.priya, home.edith, :spending)
    home.sarah.send(Server.answers.give(id, 1, :yes, ""))
    for reader in [home.tom, home.priya] {
      tab = reader.open_tab("/questions/{id}")
      expect tab.has_text(css(".receipt"), "Unreachable: On holiday")
    }

    for outsider in [home.edith, home.sarah] {
      expect outsider.open_tab("/questions/{id}").has_text(css(".receipt"), "Unreachable")
      expect not is_sent([home.edith, arthur], outsider, id, "On holiday")
    }
  })
}

test "the form says who can read the remark" {
  play(() => {
    home = new_home()
    desk = home.priya.open_tab("/residents/{home.edith.id}")
    desk.click("Mark unreachable: Tom")
    expect desk.is_visible("Only staff can read this.")
    tab = home.tom.open_tab("/")
    tab.click("I'm away")
    expect tab.is_visible("Only you and staff can read this.")
  })
}
