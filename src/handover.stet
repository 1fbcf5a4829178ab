// Keeps each open question with the person who may answer it. This is added to every change, so no
// mutation can forget it.
part of state

// Every open question, with its id.
pub fn State.open_questions(self) -> List<(Text, Question)> {
  @questions.all_by(it => it.open_for).to_list()
}

fn State.hand_over_questions(edit self, before: State, now: Moment) {
  claim only_moved_on(old self, self)

  for id in @questions.all_by(it => it.open_for).keys() {
    invariant only_moved_on(old self, self)

    saved = @questions.get(id) else continue
    if saved.status != :open { continue }
    var question = copy saved

    // An absence may have run out since the last change. That ends a turn, even if this change
    // gives the question straight back.
    question.follow(before.chain(saved.resident_id, saved.subject, now), now)
    question.follow(@chain(saved.resident_id, saved.subject, now), now)
    if question != saved { @questions.put(id, question) }
  }
}

// No question is added, removed or closed, and a closed one is left alone.
spec fn only_moved_on(before: State, after: State) -> Bool {
  every id: Text {
    match (before.questions.row(id), after.questions.row(id)) {
      (some(was), some(new)) if was.status is :open => new.status is :open and new.continues(was)
      (was, new) => identical(was, new)
    }
  }
}
