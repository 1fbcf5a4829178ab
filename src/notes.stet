// Notes of what a resident said aloud. A note has no effect until its witness confirms it.
import calls { Seen }
import server/backend { Now, Staff, Tx, User }
import server/private_rows { Private }
import ../share/authority { Naming, Person, Stamp, Vouching }
import ../share/subject { Subject }
import ./access
import ./answers
import ./history
import ./note_mail
import ./note_rows { OwnWords, Saying, Speech, SpokenAnswer, SpokenNote }
import ./orders
import ./question_rows { Answer, Choice }
import ./rows { DeputyIds, Order }
import ./state { State }

pub data ListedNote {
  key id: Text,
  resident: Person,
  subject: Subject,
  saying: Saying,
  written: Stamp,
  witness: Person,
  is_mine: Bool,  // Whether the reader is its witness.
}

// The waiting notes that the user may see. Those that they're to witness come first, and then the
// oldest.
export query waiting(user: User, db: State, now: Now) -> List<ListedNote> {
  claim succeeds and every note in result { access.owns_or_is_staff(user, note.resident.id) }

  listed = db.waiting_notes(now).filter_map(((id, note)) => listing_of(db, user, id, note))
  listed.sorted_by(note => not note.is_mine)
}

// Returns none if the user may not see this note.
fn listing_of(db: State, user: User, id: Str, note: SpokenNote) -> ListedNote? {
  ListedNote {
    id,
    saying: try access.saying(db, user, note),
    resident: db.person(note.resident_id),
    subject: note.subject,
    written: note.written,
    witness: note.witness,
    is_mine: note.witness.id == user.id,
  }
}

// Returns the note's id. `opened_turn` is the turn that the question was in when the writer opened
// it.
export mutation write_answer(
  staff: Staff,
  edit db: State,
  edit tx: Tx,
  question_id: Text,
  opened_turn: Int,
  choice: Choice,
  words: OwnWords,
  witness_id: Text,
) -> Text {
  question = access.question_to_note(db, staff, question_id, opened_turn)
  answer = Private(question.resident_id, SpokenAnswer { choice, words })
  speech = Speech.answer(question_id, opened_turn, answer)
  write(edit db, edit tx, question.resident_id, question.subject, speech, witness_id)
}

// Returns the note's id. `seen` says who had set the order when the writer opened it, and when.
export mutation write_order(
  staff: Staff,
  edit db: State,
  edit tx: Tx,
  resident_id: Text,
  subject: Subject,
  seen: Seen<Naming?>,
  deputy_ids: DeputyIds,
  witness_id: Text,
) -> Text {
  access.permit_note(db, staff, resident_id, subject)
  named = db.orders.get((resident_id, subject.name))?.named
  seen.check_unchanged(named, "This order has changed since you opened it. Please open it again.")
  orders.check_are_contacts(db, resident_id, deputy_ids)
  if deputy_ids == db.deputy_ids(resident_id, subject) and named?.grounds is none {
    fail calls.invalid("That's already {db.name_of(resident_id)}'s own choice.")
  }

  write(edit db, edit tx, resident_id, subject, :order(deputy_ids), witness_id)
}

fn write(
  edit db: State,
  edit tx: Tx,
  resident_id: Str,
  subject: Subject,
  speech: Speech,
  witness_id: Str,
) -> Text {
  witness = access.witness(db, tx, witness_id)
  note = SpokenNote { resident_id, subject, speech, written: db.stamp(tx), witness }
  if db.waiting_notes(tx.now).any(((_, other)) => are_rivals(note, other)) {
    fail calls.invalid("Another note about this is already waiting for its witness.")
  }

  id = tx.new_id()
  db.notes.insert(id, note)
  id
}

// Whether these are about the same question, or the same order.
fn are_rivals(note: SpokenNote, other: SpokenNote) -> Bool {
  match (note.speech, other.speech) {
    (:answer(question_id, _, _), :answer(other_id, _, _)) => question_id == other_id
    (:order(_), :order(_)) =>
      note.resident_id == other.resident_id and note.subject == other.subject
    else => false
  }
}

// Makes what the note says the resident's own, from this moment.
export mutation confirm(staff: Staff, edit db: State, edit tx: Tx, id: Text) {
  note = access.note_to_confirm(db, staff, tx, id)
  own = Stamp { by: db.person(note.resident_id), at: tx.now }
  spoken = Vouching { written: note.written, witnessed: db.stamp(tx) }
  db.notes.remove(id)
  match note.speech {
    :answer(question_id, opened_turn, stored) => {
      said = access.spoken_answer(User.of_staff(staff), stored) else panic("staff may read it")
      answers.close(edit db, question_id, access.open_question(db, staff, question_id), Answer {
        choice: said.choice,
        comment: said.words,
        opened_turn,
        given: own,
        receipt: db.chain(note.resident_id, note.subject, tx.now).receipt(),
        spoken,
      })
    }
    :order(deputy_ids) => {
      named = Naming { recorded: own, grounds: none, spoken }
      db.orders.put((note.resident_id, note.subject.name), Order { deputy_ids, named })
      names = db.names_of(deputy_ids)
      history.record(edit db, edit tx, note.resident_id, :order_spoken(note.subject, names, named))
    }
  }

  if access.can_sign_in(tx.members.get(note.resident_id)) { note_mail.queue(edit tx, note) }
}

// For a witness who didn't hear what the note says.
export mutation reject(staff: Staff, edit db: State, edit tx: Tx, id: Text) {
  note = access.note_to_witness(db, staff, tx, id)
  saying = access.saying(db, User.of_staff(staff), note) else panic("staff may read it")
  db.notes.remove(id)
  history.record(
    edit db,
    edit tx,
    note.resident_id,
    :note_rejected(note.subject, saying, note.written),
  )
}

export mutation cancel(staff: Staff, edit db: State, edit tx: Tx, id: Text) {
  _ = access.waiting_note(db, staff, id, tx.now)
  db.notes.remove(id)
}

// A job calls this when a note is a day old. Lapsing doesn't wait for the job, since
// `State.is_current` looks at the time, but this is what brings the screens up to date.
pub fn expire(edit db: State, edit tx: Tx, id: Str) {
  if db.notes.get(id) is some(note) and note.expiry() <= tx.now { db.notes.remove(id) }
}
