import test_tabs { css }
import server/scenarios
import ./cast { invited, new_resident, set_able }
import ./main { play }

test "a long history is read a page at a time, and has only its own resident's events"
    with scenarios, test_tabs {
  play(() => {
    priya = invited("Priya", :staff)
    (edith, _) = (new_resident(priya, "Edith"), new_resident(priya, "Arthur"))
    for i in 0..13 { set_able(priya, edith, :outings, i % 2 == 1) }
    tab = edith.open_tab("/residents/{edith.id}")
    expect tab.count(css(".history li")) == 12
    tab.click("Earlier")
    expect tab.texts(css(".history li p")) == ["Can't decide about outings.", "Moved in"]
    tab.click("Newest")
    expect tab.count(css(".history li")) == 12
  })
}
