// Sends a queued mail to someone who has an account.
import smtp
import server/jobs
import server/mail
import ./mail_settings { Mailer }
import ./state { database }

// A disabled account is sent nothing, since its address may be the wrong person's.
pub fn send(mailer: Mailer, member_id: Str, subject: Str, text: Str) {
  member = database.members().get(member_id) else return
  if member.disabled { return }
  address = smtp.Address.parse_international(member.name) else return
  message = smtp.Mail {
    sender: smtp.Mailbox { name: "", address: mailer.sender },
    to: [smtp.Mailbox { name: "", address }],
    subject,
    text,
  }

  with mail.Transport = mailer.relay { jobs.require_sent(mail.try_send("", message)) }
}
