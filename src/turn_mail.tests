import server/scenarios { checkpoint, wait }
import ./cast { ask, go_away, new_home, set_able }
import ./main { play }
import ./reading { mails }

with scenarios

test "each person whom a question comes to is mailed once, with a link and nothing private" {
  play(() => {
    home = new_home()
    set_able(home.priya, home.edith, :outings, false)
    since = checkpoint()
    id = ask(home.priya, home.edith, :outings, "Seaside?")
    wait(1m)
    go_away(home.priya, home.june)
    expect mails(since, to: "Tom").is_empty()
    go_away(home.priya, home.sarah)
    sent = ["Edith", "Sarah", "Tom", "June"].map(name => mails(since, to: name))
    expect sent.map(theirs => theirs.count(it => it.body.contains("a question"))) == [0, 1, 1, 0]

    // Sarah and June are also told that they've been marked unreachable.
    expect sent.map(theirs => theirs.size) == [0, 2, 1, 1]

    body = copy mails(since, to: "Tom")[0].body
    expect body.contains("https://app.example/questions/{id}")
    expect not body.contains("Seaside") and not body.contains("Edith")
  })
}
