// How the scenes read a screen and the mail.
import test_tabs { BrowserTab, css }
import server/scenarios { Checkpoint, OutgoingCall, becomes_true, checkpoint, last_as_reply, wait }
import ./cast { email_of }

// The texts that match, with plain spaces in their times.
pub fn read(tab: BrowserTab, selector: Literal) -> List<Text> {
  tab.texts(css(selector)).map(text => text.replace("\u{202f}", " "))
}

// The mail that has gone to the person with this name, or else to anyone. Mail is sent in the
// background, so this first waits for a minute.
pub fn mails(since: Checkpoint, to: Text? = none) -> List<OutgoingCall> {
  wait(1m)
  since.outgoing_calls(if to is some(name) { "MAIL {email_of(name)}" } else { "MAIL" })
}

// A checkpoint that comes after any mail that's still on its way.
pub fn from_now() -> Checkpoint {
  wait(1m)
  checkpoint()
}

// Returns the code from the link in the newest mail to them, as soon as there is one.
pub fn mailed_code(name: Str, since: Checkpoint) -> Text {
  to_them: Text = "MAIL {email_of(name)}"
  expect becomes_true(20s, () => not since.outgoing_calls(to_them).is_empty())
  link = copy last_as_reply(since.outgoing_calls(to_them)).body.lines()[0]
  Text(link.cut('#').1 else panic("the mail begins with its link"))
}
