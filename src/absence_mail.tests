import test_tabs { css }
import server/scenarios { Checkpoint, checkpoint, wait }
import ./absences
import ./cast { come_back }
import ./main { play }
import ./people
import ./two_families { marking, two_families }

with scenarios

fn mails(since: Checkpoint, prefix: Str = "MAIL") -> List<Text> {
  wait(1m)
  since.outgoing_calls(prefix).map(call => call.text)
}

test "a contact is mailed each time that staff mark them unreachable, with only a link"
    with test_tabs {
  play(() => {
    (home, since) = (two_families(), checkpoint())
    home.priya.client.send(marking(home.tom, "No reply to three calls"))
    expect mails(since).size == 1 and mails(since, "MAIL tom@example.com").size == 1
    mail = copy mails(since)[0]
    expect mail.contains("can't be reached") and mail.contains("sign in and say when you're back")
    expect mail.lines().any(line => line.trim() == "https://app.example/")
    for secret in ["Edith", "Arthur", "Priya", "Tom", "three calls", "spending", "outings"] {
      expect not mail.contains(secret)
    }

    tab = home.tom.client.open_tab("/")
    tab.click("I'm back")
    expect tab.has_text(css(".availability"), "You're available.") and mails(since).size == 1
    home.priya.client.send(marking(home.tom, "No reply"))
    expect mails(since, "MAIL tom@example.com").size == 2

    home.priya.client.send(Server.people.set_disabled(home.june.id, true))
    expect mails(since).size == 2
  })
}

test "nobody is mailed about a contact's own absence, when it starts or when it ends" {
  play(() => {
    (home, since) = (two_families(), checkpoint())
    home.tom.client.send(marking(home.tom, "On holiday"))
    come_back(home.tom)
    expect mails(since).is_empty()
  })
}
