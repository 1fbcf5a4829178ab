// The email that tells a contact that staff have recorded them as unreachable.
import server/jobs
import server/saved_state { Tx }
import ./member_mail { Letter }

data AbsenceMails {}  // Each job holds a contact's id.

AbsenceMails is jobs.Queue { name = "absence_mails" }

pub fn queue(edit tx: Tx, contact_id: Str) { AbsenceMails {}.add(edit tx, contact_id, contact_id) }

pub fn send_queued() { member_mail.send_queued(AbsenceMails {}, write) }

fn write(contact_id: Text, site_url: Href) -> Letter? {
  Letter {
    member_id: contact_id,
    subject: "You've been recorded as unreachable",
    words: """
      The home has recorded that you can't be reached.
      Please sign in and say when you're back.
      """,
    link: "{site_url}/",
  }
}
