// The email that tells someone a question has come to them.
import json { Json }
import server/jobs
import server/saved_state { Tx }
import ./member_mail { Letter }
import ./state { database, State }

data NewTurn { question_id: Text, number: Int }

NewTurn is Json { is_saved = true }

data TurnMails {}

TurnMails is jobs.Queue {
  name = "turn_mails"
  Value = NewTurn
}

// Queues a mail for each turn that this change has begun.
pub fn queue(before: State, after: State, edit tx: Tx) {
  for (id, question) in after.open_questions() {
    is_new_turn = before.questions.get(id)?.turns.size != question.turns.size
    if is_new_turn and question.turns.last()?.holder is some(holder) {
      TurnMails {}.add(edit tx, holder.id, NewTurn { question_id: id, number: question.turns.size })
    }
  }
}

pub fn send_queued() { member_mail.send_queued(TurnMails {}, write) }

// The question may have moved on since this was queued.
fn write(turn: NewTurn, site_url: Href) -> Letter? {
  question = try database.state().questions.get(turn.question_id)
  if question.status is not :open or question.turns.size != turn.number { return none }
  Letter {
    member_id: (try question.turns.last()?.holder).id,
    subject: "A question is waiting for your answer",
    words: "The home has a question for you. To read and answer it, open this link and sign in.",
    link: "{site_url}/questions/{turn.question_id}",
  }
}
