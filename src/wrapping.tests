// Words wrap within their card, and no screen scrolls sideways.
import test_tabs { BrowserTab, css }
import server/scenarios
import ./answers
import ./cast { go_away, set_able, setting_order, today_at }
import ./main { play }
import ./two_families { two_families }
import ./rows { Reason }

with scenarios, test_tabs

const link =
  "https://files.example.com/residents/edith_hale/legal/lasting_power_of_attorney_2025.pdf"

// `card` has these words, and at each width it holds all that's in it and fits in the window.
fn expect_inside(tab: BrowserTab, card: Str, words: Str, widths: [Int]) {
  for width in widths {
    tab.resize(width, 800)
    expect tab.has_text(css(card), words) and not tab.overflows_horizontally(css(card))
    box = tab.bounding_box(css(card))
    expect box.x >= 0.0 and box.x + box.width <= F64(width)
    expect not tab.overflows_horizontally(css("html"))
  }
}

test "a long link in a manager's document stays inside each card that cites it" {
  set_time_limit(2m)
  play(() => {
    (home, widths) = (two_families(), [320, 390, 1200])
    (ann, edith) = (home.ann.client, home.edith)
    document = "Power of attorney, scanned at {link}"
    ann.send(setting_order(ann, edith, :spending, [home.tom.id], Reason.of(document)))
    hers = edith.client.open_tab("/residents/{edith.id}")
    expect_inside(hers, "#subject-spending", link, widths)

    id = home.ask(edith, :spending)
    his = home.tom.client.open_tab("/questions/{id}")
    expect_inside(his, "aside .card:has(.chain)", link, widths)
    home.tom.client.send(Server.answers.give(id, 1, :yes, ""))
    his.reload()
    expect_inside(his, ".receipt", link, widths)

    set_able(ann, edith, :spending, true)
    hers.visit("/")
    expect_inside(hers, ".order-notice", link, widths)
  })
}

test "the end of an absence can be read among a resident's contacts on a small phone" {
  set_time_limit(2m)
  play(() => {
    home = two_families()
    go_away(home.tom.client, home.tom, until: today_at(21 * 24 + 18))
    for reader in [home.edith, home.priya] {
      tab = reader.client.open_tab("/residents/{home.edith.id}")
      for part in [".contacts li:has(.status)", ".contacts li > div:has(.status)"] {
        expect_inside(tab, part, "Unreachable until Mar 22, 2027, 6:00", [320, 360])
      }
    }
  })
}
