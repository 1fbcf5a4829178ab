// The email that tells a resident that something they said now counts as theirs.
import json { Json }
import server/jobs
import server/saved_state { Tx }
import ./member_mail { Letter }
import ./note_rows { SpokenNote }

data ConfirmedNote { resident_id: Text, question_id: Text? }  // An order's has no question.

ConfirmedNote is Json { is_saved = true }

data NoteMails {}

NoteMails is jobs.Queue {
  name = "note_mails"
  Value = ConfirmedNote
}

pub fn queue(edit tx: Tx, note: SpokenNote) {
  question_id: Text? = if note.speech is :answer(id, _, _) { id } else { none }
  NoteMails {}.add(edit tx, note.resident_id, ConfirmedNote {
    resident_id: note.resident_id,
    question_id,
  })
}

pub fn send_queued() { member_mail.send_queued(NoteMails {}, write) }

fn write(note: ConfirmedNote, site_url: Href) -> Letter? {
  Letter {
    member_id: note.resident_id,
    subject: "Something that you said has been recorded",
    words: "Staff have recorded something that you said. To read it, open this link and sign in.",
    link: match note.question_id {
      some(id) => "{site_url}/questions/{id}"
      none => "{site_url}/residents/{note.resident_id}"
    },
  }
}
