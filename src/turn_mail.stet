// The email that tells someone a question has come to them. Mail isn't private, so it has only a
// link.
import json { Json }
import server/jobs
import server/saved_state { Tx }
import ./mail_settings
import ./member_mail
import ./state { database, State }

data NewTurn { question_id: Text, number: Int }

NewTurn is Json { is_saved = true }

data TurnMails {}

TurnMails is jobs.Queue {
  name = "turn_mails"
  Value = NewTurn
}

// Queues a mail for each turn that this change has begun.
pub fn queue(before: State, after: State, edit tx: Tx) {
  for (id, question) in after.open_questions() {
    is_new_turn = before.questions.get(id)?.turns.size != question.turns.size
    if is_new_turn and question.turns.last()?.holder is some(holder) {
      TurnMails {}.add(edit tx, holder.id, NewTurn { question_id: id, number: question.turns.size })
    }
  }
}

// Sends the queued mails until the server stops. account_mail.stet logs what's wrong with the
// settings.
pub fn send_queued() {
  (mailer, site_url) = (mail_settings.mailer(), mail_settings.site_url()) catch _ { return }
  TurnMails {}.run_calls(database, :one_peer, job => send(mailer, site_url, job.value))
}

// If this fails, it's called again later, by when the question may have moved on.
fn send(mailer: mail_settings.Mailer, site_url: Href, turn: NewTurn) {
  question = database.state().questions.get(turn.question_id) else return
  if question.status is not :open or question.turns.size != turn.number { return }
  holder = question.turns.last()?.holder else return
  link: Href = "{site_url}/questions/{turn.question_id}"
  member_mail.send(
    mailer,
    holder.id,
    "A question is waiting for your answer",
    "The home has a question for you. To read and answer it, open this link and sign in.\n\n{link}\n",
  )
}
