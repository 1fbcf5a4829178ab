// The email that asks a resident to check deputies whom they didn't choose. Mail isn't private, so
// it has only a link.
import server/jobs
import server/saved_state { Tx }
import ./mail_settings
import ./member_mail
import ./state { database }

data OrderMails {}  // Each job holds a resident's id.

OrderMails is jobs.Queue { name = "order_mails" }

pub fn queue(edit tx: Tx, resident_id: Str) { OrderMails {}.add(edit tx, resident_id, resident_id) }

// Sends the queued mails until the server stops. account_mail.stet logs what's wrong with the
// settings.
pub fn send_queued() {
  (mailer, site_url) = (mail_settings.mailer(), mail_settings.site_url()) catch _ { return }
  link: Href = "{site_url}/"
  text = "Please sign in and check your deputies.\n\n{link}\n"
  OrderMails {}.run_calls(database, :one_peer, job => {
    member_mail.send(mailer, job.value, "Please check your deputies", text)
  })
}
