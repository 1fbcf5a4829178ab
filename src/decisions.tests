import test_tabs { css }
import server/scenarios { becomes_true, wait }
import ./answers
import ./cast { Actor, Home, ask, go_away, new_home, set_able, setting_order }
import ./main { play }
import ./questions

with scenarios

// Tom decides on the seaside while Sarah is away, after Edith has refused the coat that was asked
// about later. The vicar's visit is withdrawn, and the park is still open.
fn with_decisions() -> Home {
  home = new_home()
  set_able(home.priya, home.edith, :outings, false)
  go_away(home.priya, home.sarah)
  (seaside, coat) = (
    ask(home.priya, home.edith, :outings, "Seaside?"),
    ask(home.priya, home.edith, :spending, "Coat?"),
  )
  home.edith.send(Server.answers.give(coat, 1, :no, ""))
  wait(1m)
  home.tom.send(home.answering(seaside))
  wait(1m)
  home.priya.send(
    Server.questions.withdraw(ask(home.priya, home.edith, :visitors, "Vicar?"), "He's ill")
  )
  _ = ask(home.priya, home.edith, :outings, "Park?")
  home
}

fn titles(person: Actor, query: Query = Query {}) -> List<Text> {
  person.send(Server.decisions.list(query)).rows.map(decision => decision.title)
}

test "the table has each decision, latest first, with who made it and as what" with test_tabs {
  play(() => {
    tab = with_decisions().priya.open_tab("/decisions")
    expect tab.texts(css("tbody strong")) == ["Vicar?", "Seaside?", "Coat?"]
    expect tab.texts(css("tbody .badge")) == ["Withdrawn", "Yes", "No"]
    expect tab.texts(css("tbody small")) == ["as staff", "as second deputy", "as the resident"]
    tab.click("Seaside?")
    expect becomes_true(5s, () => tab.is_visible("Tom said yes"))
  })
}

test "decisions can be searched, filtered and turned round" {
  play(() => {
    priya = with_decisions().priya
    expect titles(priya, Query { search: "edith TOM" }) == ["Seaside?"]
    expect titles(priya, Query {}.with_filter_value("subject", "spending")) == ["Coat?"]
    expect titles(priya, Query {}.with_filter_value("verdict", "withdrawn")) == ["Vicar?"]
    expect titles(priya, Query { sort: "closed", page_size: 2 }) == ["Coat?", "Seaside?"]
  })
}

test "a deputy sees what got as far as them, and keeps only their own answers once removed" {
  play(() => {
    home = with_decisions()
    expect titles(home.edith).size == 3 and titles(home.june) == []
    expect titles(home.sarah) == ["Seaside?"] and titles(home.tom) == ["Seaside?"]
    home.ann.send(setting_order(home.ann, home.edith, :outings, [home.june.id], "Court order"))
    expect titles(home.sarah) == [] and titles(home.tom) == ["Seaside?"]
    expect home.tom.send(Server.questions.open()).is_empty()
  })
}

// Several years of a large home's decisions. Every tenth is a refusal about Zoë's spending.
fn many_decisions() -> List<Decision?> {
  List.filled_by(10_000, i => {
    is_tenth = i % 10 == 0
    some(Decision {
      id: "{i}",
      title: "May she go to the concert?",
      resident: if is_tenth { "Zoë" } else { "Edith" },
      subject: if is_tenth { :spending } else { :outings },
      verdict: if is_tenth { :no } else { :yes },
      author: "Tom",
      footing: "first deputy",
      closed: Moment.epoch() + 1h * i,
    })
  })
}

test "a search of many words doesn't keep the server busy" {
  set_time_limit(30s)
  expect page_of(many_decisions(), Query { search: "e ".repeat(200_000) }).total == 10_000
}

// The time limit is part of this. Work that's done for each row and each repeat would take minutes.
test "repeating any part of a query finds the same decisions, in good time" {
  set_time_limit(30s)
  (search, filter, sort, total) = each(
    ("ZOE tom ", "", "", 1_000),
    ("zoë nobody ", "", "", 0),
    ("", "subject:outings,", "", 9_000),
    ("", "verdict:no,verdict:withdrawn,", "", 1_000),
    ("", "subject:other,", "", 0),
    ("", "", "closed,", 10_000),
  )

  (decisions, times) = (many_decisions(), 30_000)
  once = page_of(decisions, Query { search, filter, sort })
  long = Query {
    search: search.repeat(times),
    filter: filter.repeat(times),
    sort: sort.repeat(times),
  }

  repeated = page_of(decisions, long)
  expect once.total == total and repeated.total == total and repeated.rows == once.rows
}
