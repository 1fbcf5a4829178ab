// Who may see a question, its words and its outcome.
part of access

fn may_see(db: State, user_id: Str, role: Int, question: Question) -> Bool {
  if role >= Role.staff.rank() or user_id == question.resident_id { return true }
  if question.status is :answered and question.is_with(user_id) { return true }

  // A closed question stays with whoever had it last, so this hides one that closed with them too.
  if question.is_with(question.resident_id) { return false }
  if db.residents.get(question.resident_id)?.has_moved_out == true { return false }
  is_deputy = db.deputy_ids(question.resident_id, question.subject).has(user_id)
  is_deputy and question.reached_ids.has(user_id)
}

// Some of a resident's questions may be hidden from anyone else.
pub fn sees_every_question(user: User, resident_id: Str) -> Bool {
  is_staff(user) or user.id == resident_id
}

pub fn question(db: State, user: User, id: Str) -> Question {
  claim succeeds == is_entitled(db, user, id)
  claim if succeeds { db.questions.row(id) == result }

  if db.questions.get(id) is some(saved) and may_see(db, user.id, user.role, saved) { return saved }
  fail calls.not_found(no_such_question)
}

// The private parts of a question.
pub data Contents { wording: Wording, outcome: Outcome? }

// Returns none if the user may not see this question.
pub fn contents(db: State, user: User, id: Str) -> Contents? {
  spec resident_id = db.questions.row(id)?.resident_id
  claim (result is not none)
    == (is_entitled(db, user, id) and db.wordings.row(id)?.owner == resident_id)

  // What a resident answers for themselves goes only to them and staff, whatever else is saved. By
  // `State.rules`, an answered question's last turn is that of whoever answered it, for good.
  claim if result is not none
      and db.questions.row(id) is some(row)
      and row.is_with(row.resident_id) {
    owns_or_is_staff(user, row.resident_id)
  }

  // They're this question's words and outcome as they were saved, apart from absences' remarks.
  claim if result is some(found) and resident_id is some(owner) {
    db.wordings.row(id) == Private(owner, found.wording) and match found.outcome {
      some(outcome) => is_outcome_for(db, user, id, owner, outcome)
      none => db.outcomes.row(id)?.owner != owner
    }
  }

  saved = try db.questions.get(id)
  if not may_see(db, user.id, user.role, saved) { return none }
  reader = private_rows.read_as(saved.resident_id)
  wording = try (try db.wordings.get(id)).read(reader)
  outcome = db.outcomes.get(id) else return Contents { wording, outcome: none }
  Contents { wording, outcome: outcome.read(reader).map(it => outcome_for(user, it)) }
}
