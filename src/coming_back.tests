// Whoever is recorded as unreachable can see that on their first screen, and say that they're back.
import test_tabs { css }
import server/scenarios { becomes_true, checkpoint }
import ./cast { ask, go_away, new_contact, new_home, set_able }
import ./main { play }
import ./questions
import ./reading { mails }
import ./residents

with scenarios, test_tabs

const no_orders = "You aren't a deputy for anyone who lives here."

test "a deputy whose only resident has moved out says that she's back, and is asked again" {
  play(() => {
    home = new_home()
    priya = home.priya
    _ = home.add_arthur()
    go_away(home.sarah, home.sarah)
    priya.send(Server.residents.set_moved_out(home.edith.id, true))
    tab = home.sarah.open_tab("/")
    expect tab.is_visible(no_orders) and tab.has_text(css(".availability"), "Unreachable")
    tab.click("I'm back")
    expect not tab.screen().contains("Unreachable") and not tab.received_text().contains("Edith")

    priya.send(Server.residents.set_moved_out(home.edith.id, false))
    set_able(priya, home.edith, :outings, false)
    id = ask(home.priya, home.edith, :outings)
    expect priya.send(Server.questions.one(id)).turns.map(turn => turn.holder?.name) == ["Sarah"]
  })
}

test "a contact whom no order names is told, and says that he's back" {
  play(() => {
    home = new_home()
    (zed, since) = (new_contact(home.priya, home.edith, "Zed"), checkpoint())
    go_away(home.priya, zed)
    expect mails(since, to: "Zed").size == 1
    (tab, desk) = (zed.open_tab("/"), home.priya.open_tab("/"))
    expect desk.texts(css("#away strong")) == ["Zed"]
    expect tab.is_visible(no_orders) and tab.has_text(css(".availability"), "Unreachable")
    tab.click("I'm back")
    expect becomes_true(5s, () => desk.is_visible("Every deputy can be reached."))
  })
}
