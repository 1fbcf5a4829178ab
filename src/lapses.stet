// Removes each note as it lapses, so that nothing can bring it back. This is added to every change,
// so no mutation can forget it.
part of state

// Whether this note could be confirmed, going by the time and the resident's records.
pub fn State.is_current(self, note: SpokenNote, now: Moment) -> Bool {
  now < note.expiry()
    and @residents.get(note.resident_id)?.has_moved_out == false
    and @is_able(note.resident_id, note.subject)
    and match note.speech {
      :answer(question_id, opened_turn, _) => @questions.get(question_id) is some(question)
        and question.status is :open
        and question.resident_id == note.resident_id
        and question.subject == note.subject
        and question.turns.size == opened_turn
        and question.is_with(note.resident_id)
      :order(deputy_ids) => deputy_ids.all(id => @contacts.has((note.resident_id, id)))
    }
}

// The notes that are waiting for their witnesses, with their ids, and the oldest first.
pub fn State.waiting_notes(self, now: Moment) -> List<(Text, SpokenNote)> {
  @notes.all().to_list().filter(((_, note)) => @is_current(note, now))
}

fn State.remove_lapsed_notes(edit self, before: State, now: Moment) {
  for (id, note) in @notes.all().to_list() {
    key = (note.resident_id, note.subject.name)
    is_overtaken = note.speech is :order(_) and @orders.get(key) != before.orders.get(key)
    if is_overtaken or not @is_current(note, now) { @notes.remove(id) }
  }
}
