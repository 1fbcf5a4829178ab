// Notes of what a resident said aloud. A note has no effect until its witness confirms it.
import calls { Seen }
import server/backend { Now, Staff, Tx, User }
import server/private_rows { Private }
import ../share/authority { Naming, Person, Stamp, Vouching }
import ../share/subject { Subject }
import ./access
import ./answers
import ./history
import ./note_mail
import ./note_rows { OwnWords, Saying, Speech, SpokenAnswer, SpokenNote }
import ./orders
import ./question_rows { Answer, Choice }
import ./rows { DeputyIds, Order }
import ./state { State }

pub data ListedNote {
  key id: Text,
  resident: Person,
  subject: Subject,
  saying: Saying,
  written: Stamp,
  witness: Person,
  is_mine: Bool,  // Whether the reader is its witness.
}

// The waiting notes that the user may see. Those that they're to witness come first, and then the
// oldest.
export query waiting(user: User, db: State, now: Now) -> List<ListedNote> {
  claim succeeds and every note in result { access.owns_or_is_staff(user, note.resident.id) }

  mine_first(db.waiting_notes(now).map(((id, note)) => listing_of(db, user, id, note)))
}

// This isn't given the tables, so privacy.stet's proof knows that it can't look at a hidden row.
fn mine_first(listings: [ListedNote?]) -> List<ListedNote> {
  listings.filter_map(note => note).sorted_by(note => not note.is_mine)
}

// Returns none if the user may not see this note.
pub fn listing_of(db: State, user: User, id: Str, note: SpokenNote) -> ListedNote? {
  ListedNote {
    id,
    saying: try access.saying(db, user, note),
    resident: db.person(note.resident_id),
    subject: note.subject,
    written: note.written,
    witness: note.witness,
    is_mine: note.witness.id == user.id,
  }
}

// Returns the note's id. `opened_turn` is the turn that the question was in when the writer opened
// it.
export mutation write_answer(
  staff: Staff,
  edit db: State,
  edit tx: Tx,
  question_id: Text,
  opened_turn: Int,
  choice: Choice,
  words: OwnWords,
  witness_id: Text,
) -> Text {
  claim has_no_effect(old db, db)
  claim if succeeds {
    db.notes.row(result) is some(note)
      and note.speech
        == Speech.answer(question_id, opened_turn, Private(note.resident_id, SpokenAnswer {
          choice,
          words,
        }))
      and note.witness.id == witness_id
      and db.is_current(note, (old tx).now)
  }

  question = access.question_to_note(db, staff, question_id, opened_turn)
  answer = Private(question.resident_id, SpokenAnswer { choice, words })
  speech = Speech.answer(question_id, opened_turn, answer)
  write(edit db, edit tx, question.resident_id, question.subject, speech, witness_id)
}

// Returns the note's id. `seen` says who had set the order when the writer opened it, and when.
export mutation write_order(
  staff: Staff,
  edit db: State,
  edit tx: Tx,
  resident_id: Text,
  subject: Subject,
  seen: Seen<Naming?>,
  deputy_ids: DeputyIds,
  witness_id: Text,
) -> Text {
  claim has_no_effect(old db, db)
  claim if succeeds {
    db.notes.row(result) is some(note)
      and (note.resident_id, note.subject) == (resident_id, subject)
      and note.speech == Speech.order(deputy_ids)
      and note.witness.id == witness_id
      and db.is_current(note, (old tx).now)
  }

  access.permit_note(db, staff, resident_id, subject)
  named = db.orders.get((resident_id, subject.name))?.named
  seen.check_unchanged(named, "This order has changed since you opened it. Please open it again.")
  orders.check_are_contacts(db, resident_id, deputy_ids)
  if deputy_ids == db.deputy_ids(resident_id, subject) and named?.grounds is none {
    fail calls.invalid("That's already {db.name_of(resident_id)}'s own choice.")
  }

  write(edit db, edit tx, resident_id, subject, :order(deputy_ids), witness_id)
}

// Nothing has changed but the notes.
spec fn has_no_effect(before: State, after: State) -> Bool {
  identical(after, State { ..before, notes: after.notes })
}

fn write(
  edit db: State,
  edit tx: Tx,
  resident_id: Str,
  subject: Subject,
  speech: Speech,
  witness_id: Str,
) -> Text {
  witness = access.witness(db, tx, witness_id)
  note = SpokenNote { resident_id, subject, speech, written: db.stamp(tx), witness }
  if db.waiting_notes(tx.now).any(((_, other)) => are_rivals(note, other)) {
    fail calls.invalid("Another note about this is already waiting for its witness.")
  }

  id = tx.new_id()
  db.notes.insert(id, note)
  id
}

// Whether these are about the same question, or the same order.
fn are_rivals(note: SpokenNote, other: SpokenNote) -> Bool {
  match (note.speech, other.speech) {
    (:answer(question_id, _, _), :answer(other_id, _, _)) => question_id == other_id
    (:order(_), :order(_)) =>
      note.resident_id == other.resident_id and note.subject == other.subject
    else => false
  }
}

// Makes what the note says the resident's own, from this moment.
export mutation confirm(staff: Staff, edit db: State, edit tx: Tx, id: Text) {
  claim succeeds == access.may_confirm(old db, old tx, id)

  // What comes to count is what this very note says, and nothing else does.
  claim if succeeds {
    (old db).notes.row(id) is some(row) and match row.speech {
      :answer(question_id, _, stored) => db.outcomes.row(question_id) is some(saved)
        and saved.read(private_rows.read_as(row.resident_id)) is some(:answered(answer))
        and stored.read(private_rows.read_as(stored.owner)) is some(said)
        and (answer.choice, answer.comment) == (said.choice, said.words)
        and answer.spoken?.written == row.written
        and db.outcomes.differs_only_at((old db).outcomes, question_id)
        and identical(db.orders, (old db).orders)
      :order(deputy_ids) => db.orders.row((row.resident_id, row.subject.name)) is some(order)
        and order.deputy_ids == deputy_ids
        and order.named.spoken?.written == row.written
        and db.orders.differs_only_at((old db).orders, (row.resident_id, row.subject.name))
        and identical(db.outcomes, (old db).outcomes)
    }
  }

  // One mail is queued for the resident just if they can sign in.
  claim if succeeds and (old db).notes.row(id) is some(row) {
    account = (old tx).members.get(row.resident_id)
    is_mailed = account?.disabled == false and account?.invited == false
    note_mail.queue.calls.size == if is_mailed { 1 } else { 0 }
  }

  note = access.note_to_confirm(db, staff, tx, id)
  prove db.notes.entries().has((id, note))
  own = Stamp { by: db.person(note.resident_id), at: tx.now }
  spoken = Vouching { written: note.written, witnessed: db.stamp(tx) }
  if access.can_sign_in(tx.members.get(note.resident_id)) { note_mail.queue(edit tx, note) }
  db.notes.remove(id)
  match note.speech {
    :answer(question_id, opened_turn, stored) => {
      said = access.spoken_answer(User.of_staff(staff), stored) else panic("staff may read it")
      answers.close(edit db, question_id, access.open_question(db, staff, question_id), Answer {
        choice: said.choice,
        comment: said.words,
        opened_turn,
        given: own,
        receipt: db.chain(note.resident_id, note.subject, tx.now).receipt(),
        spoken,
      })
    }
    :order(deputy_ids) => {
      named = Naming { recorded: own, grounds: none, spoken }
      db.orders.put((note.resident_id, note.subject.name), Order { deputy_ids, named })
      names = db.names_of(deputy_ids)
      history.record(edit db, edit tx, note.resident_id, :order_spoken(note.subject, names, named))
    }
  }
}

// For a witness who didn't hear what the note says.
export mutation reject(staff: Staff, edit db: State, edit tx: Tx, id: Text) {
  claim identical(db, State { ..old db, notes: db.notes, history: db.history })
  claim if succeeds {
    (old db).notes.row(id)?.witness.id == (old tx).user_id and db.notes.row(id) is none
  }

  note = access.note_to_witness(db, staff, tx, id)
  saying = access.saying(db, User.of_staff(staff), note) else panic("staff may read it")
  db.notes.remove(id)
  history.record(
    edit db,
    edit tx,
    note.resident_id,
    :note_rejected(note.subject, saying, note.written),
  )
}

export mutation cancel(staff: Staff, edit db: State, edit tx: Tx, id: Text) {
  claim has_no_effect(old db, db) and if succeeds { db.notes.row(id) is none }

  _ = access.waiting_note(db, staff, id, tx.now)
  db.notes.remove(id)
}

// A job calls this when a note is a day old. Lapsing doesn't wait for the job, since
// `State.is_current` looks at the time, but this is what brings the screens up to date.
pub fn expire(edit db: State, edit tx: Tx, id: Str) {
  if db.notes.get(id) is some(note) and note.expiry() <= tx.now { db.notes.remove(id) }
}
