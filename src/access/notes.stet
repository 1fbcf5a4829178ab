// Who may write, read, witness and cancel a note of what a resident said.
part of access

// ## Writing

pub fn permit_note(db: State, staff: Staff, resident_id: Str, subject: Subject) {
  name = db.name_of(resident_id)
  if resident_for_staff(db, staff, resident_id).has_moved_out {
    fail calls.invalid("{name} has moved out.")
  }

  if not db.is_able(resident_id, subject) {
    fail calls.forbidden(
      "{name} is recorded as unable to decide about {subject.name}, so this can't be written down."
    )
  }
}

// Returns the question if its resident may answer it now, and has had it ever since the caller
// opened it.
pub fn question_to_note(db: State, staff: Staff, id: Str, opened_turn: Int) -> Question {
  saved = open_question(db, staff, id)
  permit_note(db, staff, saved.resident_id, saved.subject)
  if saved.turns.size != opened_turn or not saved.is_with(saved.resident_id) {
    name = db.name_of(saved.resident_id)
    fail calls.invalid(
      "Since you opened this question, it has left {name} and come back. Please open it again."
    )
  }

  saved
}

// The witness for a note that the caller is writing.
pub fn witness(db: State, tx: Tx, id: Str) -> Person {
  if id == tx.user_id or not may_vouch(tx.members.get(id)) {
    fail calls.invalid(
      "The witness has to be another member of staff who can sign in.",
      field: "witness_id",
    )
  }

  db.person(id)
}

pub fn can_sign_in(account: Member?) -> Bool {
  account is some(member) and not member.disabled and not member.invited
}

// Whether this account's word for what a resident said can count.
pub fn may_vouch(account: Member?) -> Bool {
  can_sign_in(account) and (account?.role else 0) >= Role.staff.rank()
}

// ## Reading

// Returns none unless the user is staff or the note's resident.
pub fn saying(db: State, user: User, note: SpokenNote) -> Saying? {
  claim if result is not none { owns_or_is_staff(user, note.resident_id) }

  if not is_staff(user) and user.id != note.resident_id { return none }
  match note.speech {
    :answer(question_id, _, stored) => {
      answer = try spoken_answer(user, stored)
      title = (try contents(db, user, question_id)).wording.title
      :answer(question_id, title, answer.choice, answer.words)
    }
    :order(deputy_ids) => :order(db.names_of(deputy_ids))
  }
}

pub fn spoken_answer(user: User, stored: Private<SpokenAnswer>) -> SpokenAnswer? {
  claim (result is not none) == owns_or_is_staff(user, stored.owner)
  claim if result is some(answer) { stored == Private(stored.owner, answer) }

  stored.read(private_rows.read_as(if is_staff(user) { stored.owner } else { user.id }))
}

// ## Canceling, rejecting and confirming

pub fn waiting_note(db: State, _staff: Staff, id: Str, now: Moment) -> SpokenNote {
  if db.notes.get(id) is some(note) and db.is_current(note, now) { return note }
  fail calls.not_found("That note is no longer waiting.")
}

// A note's id is never used again, so this is the very note that the caller was shown.
pub fn note_to_witness(db: State, staff: Staff, tx: Tx, id: Str) -> SpokenNote {
  note = waiting_note(db, staff, id, tx.now)
  if note.witness.id != tx.user_id {
    fail calls.forbidden("Only {note.witness.name} can confirm or reject this note.")
  }

  note
}

pub fn note_to_confirm(db: State, staff: Staff, tx: Tx, id: Str) -> SpokenNote {
  claim succeeds == may_confirm(db, tx, id)
  claim if succeeds { db.notes.row(id) == result }

  note = note_to_witness(db, staff, tx, id)
  if not may_vouch(tx.members.get(note.written.by.id)) {
    fail calls.forbidden(
      "{note.written.by.name} wrote this note, and can no longer sign in as staff, so it can't be confirmed."
    )
  }

  note
}
