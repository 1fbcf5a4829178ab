// The email that asks a resident to check deputies whom they didn't choose.
import server/jobs
import server/saved_state { Tx }
import ./member_mail { Letter }

data OrderMails {}  // Each job holds a resident's id.

OrderMails is jobs.Queue { name = "order_mails" }

pub fn queue(edit tx: Tx, resident_id: Str) { OrderMails {}.add(edit tx, resident_id, resident_id) }

pub fn send_queued() { member_mail.send_queued(OrderMails {}, write) }

fn write(resident_id: Text, site_url: Href) -> Letter? {
  Letter {
    member_id: resident_id,
    subject: "Please check your deputies",
    words: "Please sign in and check your deputies.",
    link: "{site_url}/",
  }
}
