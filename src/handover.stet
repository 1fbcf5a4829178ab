// Keeps each open question with the person who may answer it. This is added to every change, so no
// mutation can forget it.
part of state

// Every open question, with its id.
pub fn State.open_questions(self) -> List<(Text, Question)> {
  @questions.all_by(it => it.open_for).to_list()
}

fn State.hand_over_questions(edit self, before: State, now: Moment) {
  claim only_moved_on(old self, self)
  claim questions_are_with_speakers(self, now)

  ids = @questions.all_by(it => it.open_for).keys()
  for done, id in ids {
    invariant only_moved_on(old self, self)
    invariant every i in 0..done { is_in_place(self, ids[i], now) }

    saved = @questions.get(id) else continue
    if saved.status != :open { continue }
    var question = copy saved

    // An absence may have run out since the last change. That ends a turn, even if this change
    // gives the question straight back.
    question.follow(before.chain(saved.resident_id, saved.subject, now), now)
    question.follow(@chain(saved.resident_id, saved.subject, now), now)
    if question != saved { @questions.put(id, question) }
  }
}

// No question is added, removed or closed, and a closed one is left alone.
spec fn only_moved_on(before: State, after: State) -> Bool {
  every id: Text {
    match (before.questions.row(id), after.questions.row(id)) {
      (some(was), some(new)) if was.status is :open => new.status is :open and new.continues(was)
      (was, new) => identical(was, new)
    }
  }
}

// If this question is open, it is with whoever may answer it.
spec fn is_in_place(db: State, id: Str, now: Moment) -> Bool {
  if db.questions.row(id) is some(question) and question.status is :open {
    is_with_speaker(db, question, now)
  }
}
