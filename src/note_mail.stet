// The email that tells a resident that something they said now counts as theirs. Mail isn't
// private, so it has only a link.
import json { Json }
import server/jobs
import server/saved_state { Tx }
import ./mail_settings
import ./member_mail
import ./note_rows { SpokenNote }
import ./state { database }

data ConfirmedNote { resident_id: Text, question_id: Text? }  // An order's has no question.

ConfirmedNote is Json { is_saved = true }

data NoteMails {}

NoteMails is jobs.Queue {
  name = "note_mails"
  Value = ConfirmedNote
}

pub fn queue(edit tx: Tx, note: SpokenNote) {
  question_id: Text? = if note.speech is :answer(id, _, _) { id } else { none }
  NoteMails {}.add(edit tx, note.resident_id, ConfirmedNote {
    resident_id: note.resident_id,
    question_id,
  })
}

// Sends the queued mails until the server stops. account_mail.stet logs what's wrong with the
// settings.
pub fn send_queued() {
  (mailer, site_url) = (mail_settings.mailer(), mail_settings.site_url()) catch _ { return }
  NoteMails {}.run_calls(database, :one_peer, job => send(mailer, site_url, job.value))
}

fn send(mailer: mail_settings.Mailer, site_url: Href, note: ConfirmedNote) {
  link: Href = match note.question_id {
    some(id) => "{site_url}/questions/{id}"
    none => "{site_url}/residents/{note.resident_id}"
  }

  member_mail.send(
    mailer,
    note.resident_id,
    "Something that you said has been recorded",
    "Staff have recorded something that you said. To read it, open this link and sign in.\n\n{link}\n",
  )
}
