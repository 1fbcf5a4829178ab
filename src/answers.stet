// Answering a question.
import server/backend { Tx }
import server/private_rows { Private }
import ./access
import ./question_rows { Answer, Choice, Comment, Outcome, Question }
import ./state { State }

// Lets staff see that the question has got through to the person whose turn it is.
export mutation mark_opened(edit db: State, edit tx: Tx, question_id: Text, opened_turn: Int) {
  var question = access.question_to_answer(db, tx, question_id, opened_turn)
  edit turn = question.turns[opened_turn - 1]
  if turn.opened is not none { return }
  turn.opened = tx.now
  db.questions.put(question_id, question)
}

// `opened_turn` is the turn that the question was in when the person opened it.
export mutation give(
  edit db: State,
  edit tx: Tx,
  question_id: Text,
  opened_turn: Int,
  choice: Choice,
  comment: Comment,
) {
  claim succeeds == access.may_answer(old db, old tx, question_id, opened_turn)

  // What's saved is what they sent, for the question and the turn that they sent it for.
  claim if succeeds {
    (old db).questions.row(question_id) is some(row)
      and db.outcomes.row(question_id) == Private(row.resident_id, Outcome.answered(Answer {
        choice,
        comment,
        opened_turn,
        given: (old db).stamp(old tx),
        receipt: (old db).chain(row.resident_id, row.subject, (old tx).now).receipt(),
      }))
  }

  claim db.outcomes.differs_only_at((old db).outcomes, question_id)

  question = access.question_to_answer(db, tx, question_id, opened_turn)
  receipt = db.chain(question.resident_id, question.subject, tx.now).receipt()
  answer = Answer { choice, comment, opened_turn, given: db.stamp(tx), receipt }
  close(edit db, question_id, question, answer)
}

pub fn close(edit db: State, question_id: Str, question: Question, answer: Answer) {
  db.outcomes.insert(question_id, Private(question.resident_id, Outcome.answered(answer)))
  db.questions.put(question_id, Question { ..question, status: :answered })
}
