// Keeps each open question with the person who may answer it. This is added to every change, so no
// mutation can forget it.
part of state

// Every open question, with its id.
pub fn State.open_questions(self) -> List<(Text, Question)> {
  // The rules and the code both call this, so only these claims would notice a mistake in it.
  claim every id: Text {
    if @questions.row(id) is some(row) and row.status is :open { result.has((id, row)) }
  }

  claim every listed in result {
    @questions.row(listed.0) == listed.1 and listed.1.status is :open
  }

  @questions.all_by(it => it.open_for).to_list()
}

fn State.hand_over_questions(edit self, before: State, now: Moment) {
  claim only_moved_on(before, old self, self, now)
  claim questions_are_with_speakers(self, now)
  claim questions_have_reached_all(self, now)
  claim every id: Text { ends_with_authority(before, old self, self, id, now) }

  ids = @questions.all_by(it => it.open_for).keys()
  for done, id in ids {
    invariant only_moved_on(before, old self, self, now)
    invariant every i in 0..done { is_in_place(self, ids[i], now) }
    invariant every i in 0..done { ends_with_authority(before, old self, self, ids[i], now) }

    saved = @questions.get(id) else continue
    if saved.status != :open { continue }
    var question = copy saved

    // An absence may have run out since the last change. That ends a turn, even if this change
    // gives the question straight back.
    before.pass_on(edit question, now)
    @pass_on(edit question, now)
    if question != saved { @questions.put(id, question) }
  }

  prove every id: Text { is_in_place(self, id, now) }
}

// Has the question follow its chain. The claims say what that comes to in the tables' own terms.
fn State.pass_on(self, edit question: Question, now: Moment) {
  spec was = old question
  claim identical(question, Question {
    ..was,
    turns: question.turns,
    reached_ids: question.reached_ids,
  })

  claim is_with_speaker(self, question, now)
  claim if is_with_speaker(self, was, now) {
    question.turns == was.turns
  } else {
    question.turns.last() is some(turn)
      and question.turns == was.turns + [Turn { holder: turn.holder, since: now }]
  }

  claim every id: Text {
    question.reached_ids.has(id) == (was.reached_ids.has(id) or gets_to(self, was, id, now))
  }

  question.follow(@chain(question.resident_id, question.subject, now), now)
}

// In these, `before` is the State before the change, `edited` is what the mutation or job made of
// it, and `after` has the questions handed over too.

// No question is added, removed or closed, and a closed one is left alone.
spec fn only_moved_on(before: State, edited: State, after: State, now: Moment) -> Bool {
  every id: Text {
    match (edited.questions.row(id), after.questions.row(id)) {
      (some(was), some(new)) if was.status is :open => has_moved_on(before, edited, was, new, now)
      (was, new) => identical(was, new)
    }
  }
}

// The question has only gained turns, because its holder may not answer it, and deputies whom it
// gets to.
spec fn has_moved_on(
  before: State,
  edited: State,
  was: Question,
  new: Question,
  now: Moment,
) -> Bool {
  kept = was.turns.size
  has_lasted = is_with_speaker(before, was, now) and is_with_speaker(edited, was, now)
  identical(new, Question { ..was, turns: new.turns, reached_ids: new.reached_ids })
    and new.turns.size >= kept
    and (every i in 0..kept { new.turns[i] == was.turns[i] })
    and (every i in kept..new.turns.size { is_due(new.turns[i], was, before, edited, now) })
    and (if has_lasted { new.turns.size == kept })
    and (every id in was.reached_ids { new.reached_ids.has(id) })
    and every id in new.reached_ids {
      was.reached_ids.has(id) or gets_to(before, was, id, now) or gets_to(edited, was, id, now)
    }
}

// The turn goes on just if its holder may answer, both before the change and after it.
spec fn ends_with_authority(
  before: State,
  edited: State,
  after: State,
  id: Str,
  now: Moment,
) -> Bool {
  if edited.questions.row(id) is some(was) and was.status is :open {
    has_lasted = is_with_speaker(before, was, now) and is_with_speaker(after, was, now)
    after.questions.row(id) is some(new) and has_lasted == (new.turns.size == was.turns.size)
  }
}

// If this question is open, it is with whoever may answer it, and has reached all ahead of them.
spec fn is_in_place(db: State, id: Str, now: Moment) -> Bool {
  if db.questions.row(id) is some(question) and question.status is :open {
    is_with_speaker(db, question, now) and has_reached_all(db, question, now)
  }
}
