// The email that tells a contact that staff have recorded them as unreachable. Mail isn't private,
// so it has only a link.
import server/jobs
import server/saved_state { Tx }
import ./mail_settings
import ./member_mail
import ./state { database }

data AbsenceMails {}  // Each job holds a contact's id.

AbsenceMails is jobs.Queue { name = "absence_mails" }

pub fn queue(edit tx: Tx, contact_id: Str) { AbsenceMails {}.add(edit tx, contact_id, contact_id) }

// Sends the queued mails until the server stops. account_mail.stet logs what's wrong with the
// settings.
pub fn send_queued() {
  (mailer, site_url) = (mail_settings.mailer(), mail_settings.site_url()) catch _ { return }
  link: Href = "{site_url}/"
  news = "The home has recorded that you can't be reached."
  text = "{news}\nPlease sign in and say when you're back.\n\n{link}\n"
  AbsenceMails {}.run_calls(database, :one_peer, job => {
    member_mail.send(mailer, job.value, "You've been recorded as unreachable", text)
  })
}
