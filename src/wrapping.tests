// Words wrap within their card, and no screen scrolls sideways.
import calls { Edit, Seen }
import test_tabs { BrowserTab, css }
import server/scenarios
import ../share/subject { Subject }
import ./answers
import ./cast {
  Actor, ask, chain_of, go_away, invited, new_contact, new_home, new_resident,
  new_resident_without_account, set_able, setting_order, today_at,
}
import ./contacts { ContactDetails }
import ./main { play }
import ./note_rows { OwnWords }
import ./notes
import ./question_rows { Comment, Cost, Details, Title }
import ./questions
import ./rows { DeputyIds, Phone, Reason, Relationship, Remark, Room, UserName }

with scenarios, test_tabs

const link =
  "https://files.example.com/residents/edith_hale/legal/lasting_power_of_attorney_2025.pdf"

// `card` has these words, and at each width it holds all that's in it and fits in the window.
fn expect_inside(tab: BrowserTab, card: Str, words: Str, widths: [Int]) {
  for width in widths {
    tab.resize(width, 800)
    expect tab.has_text(css(card), words) and not tab.overflows_horizontally(css(card))
    box = tab.bounding_box(css(card))
    expect box.x >= 0.0 and box.x + box.width <= F64(width)
    expect not tab.overflows_horizontally(css("html"))
  }
}

test "a long link in a manager's document stays inside each card that cites it" {
  set_time_limit(2m)
  play(() => {
    home = new_home()
    set_able(home.priya, home.edith, :spending, false)
    (ann, edith, widths) = (home.ann, home.edith, [320, 390, 1200])
    document = "Power of attorney, scanned at {link}"
    ann.send(setting_order(ann, edith, :spending, [home.tom.id], Reason.of(document)))
    hers = edith.open_tab("/residents/{edith.id}")
    expect_inside(hers, "#subject-spending", link, widths)

    id = ask(home.priya, edith, :spending)
    his = home.tom.open_tab("/questions/{id}")
    expect_inside(his, "aside .card:has(.chain)", link, widths)
    home.tom.send(Server.answers.give(id, 1, :yes, ""))
    his.reload()
    expect_inside(his, ".receipt", link, widths)

    set_able(ann, edith, :spending, true)
    hers.visit("/")
    expect_inside(hers, ".order-notice", link, widths)
  })
}

test "the end of an absence can be read among a resident's contacts on a small phone" {
  set_time_limit(2m)
  play(() => {
    home = new_home()
    go_away(home.tom, home.tom, until: today_at(21 * 24 + 18))
    for reader in [home.edith, home.priya] {
      tab = reader.open_tab("/residents/{home.edith.id}")
      for part in [".contacts li:has(.status)", ".contacts li > div:has(.status)"] {
        expect_inside(tab, part, "Unreachable until Mar 22, 2027, 6:00", [320, 360])
      }
    }
  })
}

test "a long link in a question doesn't push the other columns out of the list of decisions" {
  set_time_limit(2m)
  play(() => {
    home = new_home()
    set_able(home.priya, home.edith, :spending, false)
    id = ask(home.priya, home.edith, :spending, Title("May we buy {link}?"))
    home.tom.send(Server.answers.give(id, 1, :yes, ""))
    tab = home.edith.open_tab("/decisions")
    for width in [320, 800, 1200] {
      tab.resize(width, 800)
      expect tab.bounding_boxes(css("td")).all(cell => cell.x + cell.width <= F64(width))
    }
  })
}

// Every text in this home is as long as it may be, and has nowhere to break.
data WordyHome { manager: Actor, resident: Actor, deputy: Actor, screens: List<Text> }

fn wide(size: Size) -> Text { "W".repeat(size) }
fn wide_name(first: Str) -> UserName { UserName("{first} {wide(99 - first.size)}") }

fn wordy_home() -> WordyHome {
  (manager, witness) = (invited(wide_name("Ann"), :admin), invited(wide_name("Omar"), :staff))
  (ann, reason) = (manager, Reason(wide(500)))
  edith = new_resident(ann, wide_name("Edith"), Room(wide(20)))
  mabel = new_resident_without_account(ann, wide_name("Mabel"))
  relationship = Relationship(wide(40))
  tom = new_contact(ann, edith, wide_name("Tom"), relationship)
  sarah = new_contact(ann, edith, wide_name("Sarah"), relationship)
  details = ContactDetails { relationship, phone: Phone(wide(30)) }
  _ = ann.send(
    Server.contacts.update(
      edith.id,
      sarah.id,
      Edit.of(ContactDetails { ..details, phone: "07700 900123" }, details),
    )
  )
  for resident in [edith, mabel] {
    for subject in Subject.all {
      set_able(ann, resident, subject, false)
      ids: List<Text> = if resident.id == edith.id { [tom.id, sarah.id] } else { [] }
      ann.send(setting_order(ann, resident, subject, ids, reason))
      if subject is not :spending { set_able(ann, resident, subject, true) }
    }
  }

  go_away(ann, tom, Remark(wide(200)), today_at(500))
  (answered, withdrawn, open, noted) = (
    ask_at_length(ann, edith, :spending),
    ask_at_length(ann, edith, :spending),
    ask_at_length(ann, edith, :spending),
    ask_at_length(ann, edith, :outings),
  )
  _ = ask_at_length(ann, mabel, :outings)
  sarah.send(Server.answers.give(answered, 1, :yes, Comment(wide(1_000))))
  ann.send(Server.questions.withdraw(withdrawn, reason))
  said = ann.send(Server.notes.write_answer(noted, 1, :no, OwnWords(wide(1_000)), witness.id))
  seen = Seen.of(chain_of(ann, edith, :visitors).named)
  chose =
    ann.send(Server.notes.write_order(edith.id, :visitors, seen, DeputyIds([sarah.id]), witness.id))
  screens: List<Text> = [
    "/",
    "/decisions",
    "/account",
    "/residents",
    "/people",
    "/residents/{edith.id}",
    "/ask?resident={edith.id}",
  ]
    + [answered, withdrawn, open, noted].map(id => "/questions/{id}")
    + [said, chose].map(id => "/notes/{id}")
  WordyHome { manager, resident: edith, deputy: sarah, screens }
}

fn ask_at_length(staff: Actor, resident: Actor, subject: Subject) -> Text {
  (title, details, cost) = (Title(wide(160)), Details(wide(2_000)), Cost.units(Int.max_value()))
  ask(staff, resident, subject, title, cost, today_at(500), details)
}

// A data table scrolls within its own box, so its cells aren't among these.
const boxes: List<Text> = [
  "html",
  ".card",
  ".notice",
  "dialog",
  "hgroup",
  ".list > li",
  ".list > li > div",
  ".order > li",
  "main :is(h1, h2, p, small, strong, button, .status, .badge):not(table *)",
]

// Lists each kind of box that has something wider than itself, at any width.
fn spills(tab: BrowserTab) -> List<Text> {
  var found = List<Text>()
  for width in [320, 390, 800, 1200] {
    tab.resize(width, 800)
    for box in boxes {
      if tab.is_visible(css(box)) and tab.overflows_horizontally(css(box)) {
        found.push("{box} at {width} px")
      }
    }
  }

  found
}

test "the longest words wrap on every screen, whoever reads it" {
  set_time_limit(5m)
  play(() => {
    home = wordy_home()
    for reader in [home.manager, home.resident, home.deputy] {
      tab = reader.open_tab("/")
      for screen in home.screens {
        tab.visit(screen)
        expect spills(tab).map(spill => "{screen}: {spill}") == []
      }
    }
  })
}

test "so they do in every dialog that has a name or a title" {
  set_time_limit(5m)
  play(() => {
    home = wordy_home()
    (edith, tom, sarah) = (wide_name("Edith"), wide_name("Tom"), wide_name("Sarah"))
    tab = home.manager.open_tab("/")
    ways_in: List<List<Text>> = [
      ["Choose deputies for spending", "Remove {tom}"],
      ["Write down {edith}'s choice for outings"],
      ["Record ability to decide"],
      ["Mark unreachable: {sarah}"],
      ["More for {tom}", "Edit details"],
      ["More for {tom}", "Remove contact"],
      ["More for {edith}", "Change room"],
      ["More for {edith}", "Move out"],
    ]

    for presses in ways_in {
      tab.visit("/residents/{home.resident.id}")
      for target in presses { tab.click(target) }
      expect tab.is_visible(css("dialog")) and spills(tab) == []
    }

    tab.visit("/questions/{ask_at_length(home.manager, home.resident, :outings)}")
    expect spills(tab) == []
    tab.click("Write down {edith}'s answer")
    expect spills(tab) == []

    // This screen has names only once a subject is chosen.
    tab.visit("/ask?resident={home.resident.id}")
    tab.click("Spending")
    expect spills(tab) == []
  })
}
