// Keeps each open question with the person who may answer it. This is added to every change, so no
// mutation can forget it.
part of state

// Every open question, with its id.
pub fn State.open_questions(self) -> List<(Text, Question)> {
  @questions.all_by(it => it.open_for).to_list()
}

fn State.hand_over_questions(edit self, before: State, now: Moment) {
  for id in @questions.all_by(it => it.open_for).keys() {
    saved = @questions.get(id) else continue
    if saved.status != :open { continue }
    var question = copy saved

    // An absence may have run out since the last change. That ends a turn, even if this change
    // gives the question straight back.
    question.follow(before.chain(saved.resident_id, saved.subject, now), now)
    question.follow(@chain(saved.resident_id, saved.subject, now), now)
    if question != saved { @questions.put(id, question) }
  }
}
