// A resident who can decide again is told of each order that a manager entered for her.
import calls { Edit }
import test_tabs { BrowserTab, css }
import server/scenarios { checkpoint, kill, start, wait }
import ../share/subject { Subject }
import ./capacity { Ability }
import ./cast { Home, ask, chain_of, new_home, set_able, setting_order, signed_in }
import ./main { play }
import ./people
import ./reading { from_now, mails, read }
import ./rows { Reason }

with scenarios

fn enter_order(home: Home, subject: Subject, ids: List<Text>, grounds: Reason = "A letter") {
  home.ann.send(setting_order(home.ann, home.edith, subject, ids, grounds))
}

// Changes her ability about every subject, in one record.
fn set_all_able(home: Home, is_able: Bool) {
  saved = Subject.all.map(subject => Ability { subject, is_able: not is_able })
  change = Edit.of(saved, Subject.all.map(subject => Ability { subject, is_able }))
  _ = home.priya.send(Server.capacity.record(home.edith.id, change, "Reviewed"))
}

fn notices(tab: BrowserTab) -> List<Text> { tab.texts(css(".order-notice h2")) }

fn naming_on_receipt(home: Home, id: Str) -> List<Text> {
  home.priya.open_tab("/questions/{id}").texts(css(".receipt .naming"))
}

test "she's told who replaced her deputies, and keeping them makes them her own" with test_tabs {
  play(() => {
    (home, since) = (new_home(visitors: [:tom, :sarah]), checkpoint())
    set_able(home.priya, home.edith, :visitors, false)
    enter_order(home, :visitors, [home.sarah.id], "Court order 114")
    a = ask(home.priya, home.edith, :visitors, "A")
    home.sarah.send(home.answering(a))
    tab = home.edith.open_tab("/")
    expect notices(tab) == [] and mails(since, to: "Edith").is_empty()

    set_able(home.priya, home.edith, :visitors, true)
    expect mails(since, to: "Edith").map(it => it.body)
      == ["Please sign in and check your deputies.\n\nhttps://app.example/\n"]
    expect notices(tab) == ["Please check your deputies for visitors"]
    kill()
    start([])
    tab.reload()
    expect read(tab, ".order-notice p") == [
      "Your deputy is Sarah.",
      "This was entered by Ann on Mar 1, 2027, 9:00 AM, from “Court order 114”.",
    ]

    earlier = home.entries(home.edith)
    tab.click("Keep this choice for visitors")
    expect notices(tab) == [] and home.entries(home.edith).find(earlier[0]) == 1

    set_able(home.priya, home.edith, :visitors, false)
    b = ask(home.priya, home.edith, :visitors, "B")
    home.sarah.send(home.answering(b))
    expect naming_on_receipt(home, b) == ["This order was chosen by Edith on Mar 1, 2027."]
    expect naming_on_receipt(home, a)
      == ["This order was entered by Ann on Mar 1, 2027, from “Court order 114”."]
    expect mails(since, to: "Edith").size == 1
  })
}

test "one record sends one mail, and each subject's notice stays until she acts" with test_tabs {
  play(() => {
    (home, since) = (new_home(visitors: [:tom, :sarah]), checkpoint())
    set_all_able(home, false)
    enter_order(home, :visitors, [])
    enter_order(home, :spending, [home.tom.id])
    set_all_able(home, true)
    expect mails(since, to: "Edith").size == 1

    tab = home.edith.open_tab("/")
    expect notices(tab)
      == ["Please check your deputies for spending", "Please check your deputies for visitors"]
    expect tab.texts(css(".order-notice strong")) == ["Your deputy is Tom.", "You have no deputy."]
    expect notices(home.tom.open_tab("/")) == []

    tab.click("Choose deputies for spending")
    tab.click("Remove Tom")
    tab.click("Add Sarah")
    tab.click("Save order")
    expect notices(tab) == ["Please check your deputies for visitors"]
    expect chain_of(home.priya, home.edith, :spending).deputies.map(it => it.person.name)
      == ["Sarah"]

    tab.click("Keep this choice for visitors")
    expect notices(tab) == []
  })
}

test "her own order brings no notice or mail, and saving it again adds nothing" with test_tabs {
  play(() => {
    (home, since) = (new_home(visitors: [:tom, :sarah]), checkpoint())
    set_able(home.priya, home.edith, :visitors, false)
    set_able(home.priya, home.edith, :visitors, true)
    expect notices(home.edith.open_tab("/")) == [] and mails(since, to: "Edith").is_empty()

    earlier = home.entries(home.edith)
    home.edith.send(setting_order(home.priya, home.edith, :visitors, [home.tom.id, home.sarah.id]))
    expect home.entries(home.edith) == earlier
  })
}

// Edith can decide about visitors again, and a manager has given her Sarah alone.
fn with_notice() -> Home {
  home = new_home(visitors: [:tom, :sarah])
  set_able(home.priya, home.edith, :visitors, false)
  enter_order(home, :visitors, [home.sarah.id])
  set_able(home.priya, home.edith, :visitors, true)
  home
}

test "saving the same deputies in the dialog makes them her own too" with test_tabs {
  play(() => {
    home = with_notice()
    tab = home.edith.open_tab("/residents/{home.edith.id}")
    tab.click("Choose deputies for visitors")
    tab.click("Save order")
    expect tab.has_text(css("#subject-visitors"), "This order was chosen by Edith")
    tab.click("Questions")
    expect notices(tab) == []
  })
}

test "she doesn't keep an order that she hasn't seen" with test_tabs {
  play(() => {
    home = with_notice()
    tab = home.edith.open_tab("/")
    tab.set_network(:late_request(5s))
    tab.click("Keep this choice for visitors")
    set_able(home.priya, home.edith, :visitors, false)
    enter_order(home, :visitors, [home.june.id, home.tom.id])
    set_able(home.priya, home.edith, :visitors, true)
    wait(1m)
    expect tab.texts(css(".order-notice strong")) == ["Your deputies are June, then Tom."]
  })
}

test "keeping an order counts among her 30 changes in a day" {
  play(() => {
    home = with_notice()
    edith = home.edith
    keeping = setting_order(edith, home.edith, :visitors, [home.sarah.id])
    keeps_first = each(true, false)
    wait(24h)
    if keeps_first { edith.send(keeping) }
    for round in 0..if keeps_first { 29 } else { 30 } {
      deputy = if round % 2 == 0 { home.tom } else { home.june }
      edith.send(setting_order(edith, home.edith, :outings, [deputy.id]))
    }

    last = if keeps_first { setting_order(edith, home.edith, :outings, []) } else { keeping }
    expect edith.send(last) fails e and e.message.starts_with("You've made too many changes")
  })
}

test "a record that gives back only other subjects, or takes one away, sends no mail" {
  play(() => {
    (home, since) = (with_notice(), from_now())
    set_able(home.priya, home.edith, :outings, false)
    set_able(home.priya, home.edith, :outings, true)
    set_able(home.priya, home.edith, :visitors, false)
    expect mails(since, to: "Edith").is_empty()
  })
}

test "a disabled account isn't mailed, and has its notice once it's enabled" with test_tabs {
  play(() => {
    (home, since) = (new_home(visitors: [:tom, :sarah]), checkpoint())
    set_able(home.priya, home.edith, :visitors, false)
    enter_order(home, :visitors, [home.sarah.id])
    home.priya.send(Server.people.set_disabled(home.edith.id, true))
    set_able(home.priya, home.edith, :visitors, true)
    expect mails(since, to: "Edith").is_empty()
    home.priya.send(Server.people.set_disabled(home.edith.id, false))
    expect notices(signed_in("Edith").open_tab("/")).size == 1
  })
}
