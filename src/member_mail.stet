// Sends the mails that tell people of a question, an order, a note or an absence. Mail isn't
// private, so each has only fixed words and a link.
import smtp
import server/jobs
import server/mail
import ./mail_settings { Mailer }
import ./state { database }

pub data Letter { member_id: Text, subject: Text, words: Text, link: Href }

// Sends a queue's mails until the server stops. `write` is given a job's value and the site's
// address, and returns none if there's no longer anything to say. If sending fails, it's called
// again later.
pub fn send_queued<Q: jobs.Queue>(queue: Q, write: concurrent fn(Q.Value, Href) -> Letter?) {
  // account_mail.stet logs what's wrong with the settings.
  (mailer, site_url) = (mail_settings.mailer(), mail_settings.site_url()) catch _ { return }
  queue.run_calls(database, :one_peer, job => {
    if write(job.value, site_url) is some(letter) { send(mailer, letter) }
  })
}

// A disabled account is sent nothing, since its address may be the wrong person's.
fn send(mailer: Mailer, letter: Letter) {
  member = database.members().get(letter.member_id) else return
  if member.disabled { return }
  address = smtp.Address.parse_international(member.name) else return
  message = smtp.Mail {
    sender: smtp.Mailbox { name: "", address: mailer.sender },
    to: [smtp.Mailbox { name: "", address }],
    subject: letter.subject,
    text: "{letter.words}\n\n{letter.link}\n",
  }

  with mail.Transport = mailer.relay { jobs.require_sent(mail.try_send("", message)) }
}
