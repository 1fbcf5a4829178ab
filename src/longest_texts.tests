// A text is saved at its longest, and refused at one character more.
import test_tabs { BrowserTab }
import server/scenarios
import ./cast { ask, new_home }
import ./main { play }
import ./reading { read }

with scenarios, test_tabs

// Returns the text that was accepted. Its characters take two bytes each.
fn try_limit(tab: BrowserTab, field: Str, submit: Str, limit: Size, refusal: Str) -> Text {
  tab.type(field, "é".repeat(limit + 1))
  tab.click(submit)
  expect tab.is_visible(refusal)
  tab.type(field, "é".repeat(limit))
  tab.click(submit)
  "é".repeat(limit)
}

test "the remark on an absence has up to 200 characters" {
  play(() => {
    home = new_home(outings: [])
    desk = home.priya.open_tab("/residents/{home.edith.id}")
    desk.click("Mark unreachable: Tom")
    remark = try_limit(desk, "Note", "Record", 200, "Keep the note to 200 characters.")
    expect read(desk, ".history q") == [remark]
  })
}

test "the reason for a record of ability has up to 500" {
  play(() => {
    home = new_home(outings: [])
    desk = home.priya.open_tab("/residents/{home.edith.id}")
    desk.click("Record ability to decide")
    desk.click("Can decide about outings")
    reason = try_limit(desk, "Reason", "Record", 500, "Give a reason of up to 500 characters.")
    expect read(desk, ".history q") == [reason]
  })
}

test "an answer's comment has up to 1,000" {
  play(() => {
    home = new_home(outings: [])
    id = ask(home.priya, home.edith, :outings)
    tab = home.edith.open_tab("/questions/{id}")
    tab.click("Yes")
    field = "Anything to add? (optional)"
    comment = try_limit(tab, field, "Send answer", 1_000, "Keep this to 1,000 characters.")
    expect home.answer_of(id)?.comment == comment
  })
}
