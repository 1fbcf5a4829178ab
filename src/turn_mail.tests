import server/scenarios { Checkpoint, checkpoint, wait }
import ./cast { ask, family, go_away, set_able }
import ./main { play }

with scenarios

fn mails_to(name: Str, since: Checkpoint) -> List<Text> {
  since.outgoing_calls("MAIL {name}@example.com").map(call => call.body)
}

test "each person whom a question comes to is mailed once, with a link and nothing private" {
  play(() => {
    home = family()
    set_able(home.nurse, home.edith, :outings, false)
    since = checkpoint()
    id = ask(home, :outings, "Seaside?")
    wait(1m)
    go_away(home.nurse, home.june)
    expect mails_to("tom", since).is_empty()
    go_away(home.nurse, home.sarah)
    wait(1m)
    mails = ["edith", "sarah", "tom", "june"].map(name => mails_to(name, since))
    expect mails.map(theirs => theirs.count(body => body.contains("a question"))) == [0, 1, 1, 0]

    // Sarah and June are also told that they've been marked unreachable.
    expect mails.map(theirs => theirs.size) == [0, 2, 1, 1]

    body = copy mails_to("tom", since)[0]
    expect body.contains("https://app.example/questions/{id}")
    expect not body.contains("Seaside") and not body.contains("Edith")
  })
}
