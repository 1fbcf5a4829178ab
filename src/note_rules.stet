// What the rules about notes of what a resident said test, in the same way as those in rules.stet.
part of state

fn notes_are_first_hand(before: State, after: State, tx: Tx) -> Bool {
  after.notes.all_changes(before.notes, (_, was, new) => match (was, new) {
    (none, some(note)) => is_by_staff(tx) and is_own(note.written, tx)
    (some(note), none) => is_by_staff(tx) or not may_wait(before, after, note, tx.now)
    else => was == new
  })
}

fn notes_have_not_lapsed(before: State, after: State, now: Moment) -> Bool {
  after.notes.all().to_list().all(((_, note)) => may_wait(before, after, note, now))
}

// This doesn't call `State.is_current`, so that a mistake there can't get past it.
fn may_wait(before: State, after: State, note: SpokenNote, now: Moment) -> Bool {
  if now >= note.written.at + 24h or not after.is_able(note.resident_id, note.subject) {
    return false
  }

  if after.residents.get(note.resident_id)?.has_moved_out != false { return false }
  match note.speech {
    :answer(question_id, opened_turn, _) => {
      question = after.questions.get(question_id) else return false
      (question.resident_id, question.subject) == (note.resident_id, note.subject)
        and question.status is :open
        and question.is_with(note.resident_id)
        and question.turns.size == opened_turn
    }
    :order(deputy_ids) => {
      key = (note.resident_id, note.subject.name)
      after.orders.get(key) == before.orders.get(key)
        and deputy_ids.all(id => after.contacts.has((note.resident_id, id)))
    }
  }
}

fn spoken_answers_are_vouched_for(before: State, after: State, tx: Tx) -> Bool {
  after.outcomes.all_changes(before.outcomes, (id, _, new) => {
    stored = new else return true
    some(:answered(answer)) = stored.read(private_rows.read_as(stored.owner)) else return true
    spoken = answer.spoken else return true
    before.notes.all().to_list().any(((_, note)) => {
      note.resident_id == stored.owner
        and says_answer(note, id, answer)
        and is_confirmation(before, note, spoken, tx)
    })
  })
}

fn says_answer(note: SpokenNote, question_id: Str, answer: Answer) -> Bool {
  :answer(noted_id, opened_turn, stored) = note.speech else return false
  said = stored.read(private_rows.read_as(stored.owner)) else return false
  noted_id == question_id
    and note.subject == answer.receipt.subject
    and opened_turn == answer.opened_turn
    and said.choice == answer.choice
    and said.words == answer.comment
}

fn spoken_orders_are_vouched_for(before: State, after: State, tx: Tx) -> Bool {
  after.orders.all_changes(before.orders, ((resident_id, subject_name), _, new) => {
    order = new else return true
    spoken = order.named.spoken else return true
    before.notes.all().to_list().any(((_, note)) => {
      note.resident_id == resident_id
        and note.subject.name == subject_name
        and note.speech is :order(deputy_ids)
        and deputy_ids == order.deputy_ids
        and is_confirmation(before, note, spoken, tx)
    })
  })
}

// Whether this change is the witness's, in time, and its record names both members of staff. A note
// is gone after any change that leaves its resident unable, so they were able all along.
fn is_confirmation(before: State, note: SpokenNote, spoken: Vouching, tx: Tx) -> Bool {
  is_by_staff(tx)
    and tx.user_id == note.witness.id
    and tx.user_id != note.written.by.id
    and spoken == Vouching { written: note.written, witnessed: before.stamp(tx) }
    and tx.now < note.written.at + 24h
    and before.is_able(note.resident_id, note.subject)
}
