// The same rules again, for the claims. Nothing runs these. Several look like the code that they
// check, as `is_entitled` looks like `may_see`. Keep them apart, or one slip would change both.
part of access

// ## Residents and orders

// Who may see a resident's records.
pub spec fn owns_or_is_staff(user: User, resident_id: Str) -> Bool {
  user.id == resident_id or user.role >= Role.staff.rank()
}

pub spec fn is_named(db: State, person_id: Str, resident_id: Str, subject: Subject) -> Bool {
  db.orders.row((resident_id, subject.name)) is some(order) and order.deputy_ids.has(person_id)
}

// ## Remarks on absences

// Who may read the remark on an absence that was recorded with this stamp. Nobody can tell which of
// a deputy's residents it's about.
pub spec fn wrote_or_is_staff(user: User, recorded: Stamp) -> Bool {
  user.id == recorded.by.id or user.role >= Role.staff.rank()
}

// Whether this has no remark that the user may not read.
pub spec fn keeps_remark(user: User, sent: Absence?) -> Bool {
  if sent is some(absence) and absence.note != "" { wrote_or_is_staff(user, absence.recorded) }
}

pub spec fn keeps_remarks(user: User, sent: Chain) -> Bool {
  every deputy in sent.deputies { keeps_remark(user, deputy.absence) }
}

// ## Questions and answers

// Who may see a question, by rule 15 in NOTES.md. `State.rules` sees to it that `reached_ids` and
// the turns are true.
pub spec fn is_entitled(db: State, user: User, question_id: Str) -> Bool {
  question = db.questions.row(question_id) else return false
  has_reached_them = is_named(db, user.id, question.resident_id, question.subject)
    and question.reached_ids.has(user.id)
  last_holder_id = question.turns.last()?.holder?.id
  is_for_deputies = last_holder_id != question.resident_id
    and db.residents.row(question.resident_id)?.has_moved_out != true
  gave_the_answer = question.status is :answered and last_holder_id == user.id
  owns_or_is_staff(user, question.resident_id)
    or (has_reached_them and is_for_deputies)
    or gave_the_answer
}

pub spec fn is_outcome_for(db: State, user: User, id: Str, owner: Str, sent: Outcome) -> Bool {
  db.outcomes.row(id) is some(stored)
    and stored.read(private_rows.read_as(owner)) is some(saved)
    and sent == outcome_for(user, saved)
}

// The rules would all hold if every answer were refused, so this says exactly when one isn't.
pub spec fn may_answer(db: State, tx: Tx, id: Str, opened_turn: Int) -> Bool {
  db.questions.row(id) is some(row)
    and row.status is :open
    and row.turns.size == opened_turn
    and row.is_with(tx.user_id)
    and tx.role < Role.staff.rank()
    and db.chain(row.resident_id, row.subject, tx.now).speaker()?.id == tx.user_id
}

// ## Notes of what a resident said

// The rules would all hold if no note were ever confirmed, so this says exactly when one is.
pub spec fn may_confirm(db: State, tx: Tx, id: Str) -> Bool {
  db.notes.row(id) is some(note)
    and db.is_current(note, tx.now)
    and note.witness.id == tx.user_id
    and tx.members.get(note.written.by.id) is some(writer)
    and writer.role >= Role.staff.rank()
    and not writer.disabled
    and not writer.invited
}
