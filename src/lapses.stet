// Removes each note as it lapses, so that nothing can bring it back. This is added to every change,
// so no mutation can forget it.
part of state

// Whether this note could be confirmed, going by the time and the resident's records.
pub fn State.is_current(self, note: SpokenNote, now: Moment) -> Bool {
  now < note.expiry()
    and @residents.get(note.resident_id)?.has_moved_out == false
    and @is_able(note.resident_id, note.subject)
    and match note.speech {
      :answer(question_id, opened_turn, _) => @questions.get(question_id) is some(question)
        and question.status is :open
        and question.resident_id == note.resident_id
        and question.subject == note.subject
        and question.turns.size == opened_turn
        and question.is_with(note.resident_id)
      :order(deputy_ids) => deputy_ids.all(id => @contacts.has((note.resident_id, id)))
    }
}

// The notes that are waiting for their witnesses, with their ids, and the oldest first.
pub fn State.waiting_notes(self, now: Moment) -> List<(Text, SpokenNote)> {
  @notes.all().to_list().filter(((_, note)) => @is_current(note, now))
}

fn State.remove_lapsed_notes(edit self, before: State, now: Moment) {
  claim notes_have_not_lapsed(before, self, now)
  claim every id: Text {
    match (old self).notes.row(id) {
      some(note) if may_wait(before, self, note, now) => identical(@notes.row(id), some(note))
      else => @notes.row(id) is none
    }
  }

  lapsed_ids = @lapsed_note_ids(before, now)
  for done, lapsed_id in lapsed_ids {
    invariant every id: Text {
      if lapsed_ids[..done].has(id) {
        @notes.row(id) is none
      } else {
        identical(@notes.row(id), (old self).notes.row(id))
      }
    }

    @notes.remove(lapsed_id)
  }
}

fn State.lapsed_note_ids(self, before: State, now: Moment) -> List<Text> {
  claim every id: Text {
    result.has(id) == (@notes.row(id) is some(note) and not may_wait(before, self, note, now))
  }

  lapsed = @notes.all().to_list().filter(((_, note)) => @has_lapsed(before, note, now))
  lapsed.map(((id, _)) => id)
}

fn State.has_lapsed(self, before: State, note: SpokenNote, now: Moment) -> Bool {
  claim result != may_wait(before, self, note, now)

  key = (note.resident_id, note.subject.name)
  is_overtaken = note.speech is :order(_) and @orders.get(key) != before.orders.get(key)
  is_overtaken or not @is_current(note, now)
}
