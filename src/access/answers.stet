// Who may answer a question, or withdraw it.
part of access

// Returns the question if the caller may answer it now, and has had it ever since they opened it.
pub fn question_to_answer(db: State, tx: Tx, id: Str, opened_turn: Int) -> Question {
  claim succeeds == may_answer(db, tx, id, opened_turn)

  saved = db.questions.get(id) else fail calls.not_found(no_such_question)
  speaker = db.chain(saved.resident_id, saved.subject, tx.now).speaker()
  is_in_turn = saved.turns.size == opened_turn and saved.is_with(tx.user_id)
  if saved.status is not :open or not is_in_turn or speaker?.id != tx.user_id {
    fail why_not(db, tx, saved, speaker)
  }

  // No resident or contact can be made staff, but NOTES.md's rule 8 shouldn't rest on that alone.
  if tx.role >= Role.staff.rank() { fail calls.forbidden("Staff can't answer a question.") }
  saved
}

pub fn open_question(db: State, _staff: Staff, id: Str) -> Question {
  saved = db.questions.get(id) else fail calls.not_found(no_such_question)
  match saved.status {
    :open => saved
    :answered => fail calls.invalid(already_answered)
    :withdrawn => fail calls.invalid(already_withdrawn)
  }
}
