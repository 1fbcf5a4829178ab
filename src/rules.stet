// What the rules in `State.rules` test, apart from those in history_rules.stet and note_rules.stet.
// Each is given the State before and after a change, and returns whether that change is allowed.
part of state

fn is_by_staff(tx: Tx) -> Bool { tx.role >= Role.staff.rank() }

// Whether this names whoever is making the change, and its time.
fn is_own(stamp: Stamp, tx: Tx) -> Bool { stamp.by.id == tx.user_id and stamp.at == tx.now }

fn only_staff_name_others(before: State, after: State, tx: Tx) -> Bool {
  after.names.all_changes(before.names, (id, _, _) => id == tx.user_id or is_by_staff(tx))
}

// A resident chooses deputies by name, and a receipt says who answered by name.
fn names_are_kept(before: State, after: State) -> Bool {
  after.names.all_changes(before.names, (id, was, new) => {
    was is none or was == new or not before.has_part(id)
  })
}

fn only_staff_add_residents(before: State, after: State, tx: Tx) -> Bool {
  after.residents.all_changes(before.residents, (_, _, new) => is_by_staff(tx) and new is not none)
}

// Their questions would go to someone who can't sign in.
fn newcomers_are_enabled(before: State, after: State, tx: Tx) -> Bool {
  after.residents.all_changes(before.residents, (id, was, new) => {
    is_moving_in = new?.has_moved_out == false and was?.has_moved_out != false
    not is_moving_in or tx.members.get(id)?.disabled != true
  })
}

fn only_staff_change_contacts(before: State, after: State, tx: Tx) -> Bool {
  after.contacts.all_changes(before.contacts, (_, _, _) => is_by_staff(tx))
}

fn only_staff_assess(before: State, after: State, tx: Tx) -> Bool {
  after.capacities.all_changes(before.capacities, (_, _, new) => {
    is_by_staff(tx) and new is some(capacity) and is_own(capacity.recorded, tx)
  })
}

// Only the manager may stand in for a resident, and only where they can't decide.
// `spoken_orders_are_vouched_for` sees to it that a spoken order is the resident's.
fn residents_choose_deputies(before: State, after: State, tx: Tx) -> Bool {
  after.orders.all_changes(before.orders, (key, _, new) => {
    named = new?.named else return false
    chooser_id = if named.spoken is none { tx.user_id } else { key.0 }
    is_allowed = if before.capacities.get(key)?.is_able == false {
      tx.role >= Role.admin.rank() and named.grounds is not none and named.spoken is none
    } else {
      chooser_id == key.0 and named.grounds is none
    }

    is_allowed and named.recorded.by.id == chooser_id and named.recorded.at == tx.now
  })
}

fn deputies_are_contacts(before: State, after: State) -> Bool {
  names_only_contacts = after.orders.all_changes(before.orders, ((resident_id, _), _, new) => {
    order = new else return true
    order.deputy_ids.all(id => after.contacts.has((resident_id, id)))
  })

  removes_no_deputy = after.contacts.all_changes(before.contacts, ((resident_id, id), _, new) => {
    new is not none or after.subjects_of_deputy(resident_id, id).is_empty()
  })

  names_only_contacts and removes_no_deputy
}

fn residents_are_not_contacts(before: State, after: State) -> Bool {
  trusts_no_resident = after.contacts.all_changes(before.contacts, ((_, id), was, _) => {
    was is not none or not after.residents.has(id)
  })

  admits_no_contact = after.residents.all_changes(before.residents, (id, was, _) => {
    was is not none or after.residents_who_know(id).is_empty()
  })

  trusts_no_resident and admits_no_contact
}

fn open_questions_are_for_residents(before: State, after: State) -> Bool {
  asks_only_residents = after.questions.all_changes(before.questions, (_, was, new) => {
    question = new else return true
    is_newly_open = question.status is :open and was?.status != :open
    not is_newly_open or after.residents.get(question.resident_id)?.has_moved_out == false
  })

  leaves_none_behind = after.residents.all_changes(before.residents, (id, was, new) => {
    is_moving_out = new?.has_moved_out == true and was?.has_moved_out != true
    not is_moving_out or after.open_questions().all(((_, question)) => question.resident_id != id)
  })

  asks_only_residents and leaves_none_behind
}

// Staff record who may answer, so nobody who might answer is one of them.
fn staff_have_no_part(before: State, after: State, tx: Tx) -> Bool {
  promotes_only_outsiders(after, tx) and gives_staff_no_part(before, after, tx)
}

fn promotes_only_outsiders(after: State, tx: Tx) -> Bool {
  tx.members.new_roles().all(given => {
    is_contact = after.contacts.count_by(it => it.person, given.id) > 0
    given.role < Role.staff.rank() or not (is_contact or after.residents.has(given.id))
  })
}

fn gives_staff_no_part(before: State, after: State, tx: Tx) -> Bool {
  admits_none = after.residents.all_changes(before.residents, (id, was, _) => {
    was is not none or not works_here(tx, id)
  })

  trusts_none = after.contacts.all_changes(before.contacts, ((_, id), was, _) => {
    was is not none or not works_here(tx, id)
  })

  admits_none and trusts_none
}

fn works_here(tx: Tx, id: Str) -> Bool {
  tx.members.get(id) is some(member) and member.role >= Role.staff.rank()
}

// An absence that has run out has no effect, so anyone may clear it away.
fn absences_are_first_hand(before: State, after: State, tx: Tx) -> Bool {
  after.absences.all_changes(before.absences, (id, _, new) => {
    is_allowed = is_by_staff(tx) or id == tx.user_id
    match new {
      some(absence) => is_allowed and is_own(absence.recorded, tx)
      none => is_allowed or before.absence(id, tx.now) is none
    }
  })
}

fn questions_are_fixed(before: State, after: State, tx: Tx) -> Bool {
  only_moves_on = after.questions.all_changes(before.questions, (_, was, new) => {
    question = new else return false
    earlier = was else return is_by_staff(tx) and is_own(question.asked, tx)
    question.continues(earlier)
  })

  only_moves_on and after.wordings.all_old_rows(before.wordings, _ => false)
}

// A question's private rows are opened in its resident's name, so nobody could read one that was
// filed under anyone else.
fn questions_are_filed(before: State, after: State) -> Bool {
  has_words = after.questions.all_changes(before.questions, (id, was, new) => {
    was is not none or after.wordings.get(id)?.owner == new?.resident_id
  })

  words_come_with_it = after.wordings.all_changes(before.wordings, (id, was, _) => {
    was is not none or (after.questions.has(id) and not before.questions.has(id))
  })

  outcomes_are_filed = after.outcomes.all_changes(before.outcomes, (id, _, new) => {
    new is none or new?.owner == after.questions.get(id)?.resident_id
  })

  has_words and words_come_with_it and outcomes_are_filed
}

fn questions_are_with_speakers(after: State, now: Moment) -> Bool {
  after.open_questions().all(((_, question)) => is_with_speaker(after, question, now))
}

fn is_with_speaker(db: State, question: Question, now: Moment) -> Bool {
  question.is_with(speaker_id(db, question, now))
}

fn speaker_id(db: State, question: Question, now: Moment) -> Text? {
  if db.is_able(question.resident_id, question.subject) { return question.resident_id }
  ids = db.deputy_ids(question.resident_id, question.subject)
  ids.first_where(id => db.absence(id, now) is none)
}

// If a turn outlasted its holder's authority, a stale answer would count. If it ended sooner, a
// fair one would be refused.
fn turns_end_with_authority(before: State, after: State, now: Moment) -> Bool {
  after.open_questions().all(((id, question)) => {
    was = before.questions.get(id) else return true
    has_lasted = is_with_speaker(before, was, now) and is_with_speaker(after, was, now)
    has_lasted == (question.turns.size == was.turns.size)
  })
}

// The turns are shown as "Where it has been", and the last says who may go on seeing an answer.
fn turns_are_true(before: State, after: State, tx: Tx) -> Bool {
  after.questions.all_changes(before.questions, (_, was, new) => {
    question = new else return true
    kept = was?.turns.size else 0
    if question.status is not :open { return was?.turns == question.turns }
    if question.turns.size < kept { return false }
    is_opened_first_hand = kept == 0
      or question.turns[kept - 1].opened == was?.turns.last()?.opened
      or (question.turns[kept - 1].opened == tx.now and was?.is_with(tx.user_id) == true)
    is_opened_first_hand
      and question.turns[kept..].all(turn => is_due(turn, question, before, after, tx.now))
  })
}

// Whether this turn begins now, with someone who may answer just before this change or just after.
fn is_due(turn: Turn, question: Question, before: State, after: State, now: Moment) -> Bool {
  turn.since == now
    and turn.opened is none
    and (turn.holder?.id == speaker_id(before, question, now)
      or turn.holder?.id == speaker_id(after, question, now))
}

// A deputy may see a question once it has reached them, so this is what keeps it from the others.
fn questions_reach_in_order(before: State, after: State, now: Moment) -> Bool {
  none_too_soon = after.questions.all_changes(before.questions, (_, was, new) => {
    question = new else return true
    if question.status is not :open { return was?.reached_ids == question.reached_ids }
    earlier = was?.reached_ids else []
    earlier.all(id => question.reached_ids.has(id)) and question.reached_ids.all(id => {
      earlier.has(id) or gets_to(before, question, id, now) or gets_to(after, question, id, now)
    })
  })

  none_too_soon and questions_have_reached_all(after, now)
}

fn questions_have_reached_all(after: State, now: Moment) -> Bool {
  after.open_questions().all(((_, question)) => has_reached_all(after, question, now))
}

fn has_reached_all(db: State, question: Question, now: Moment) -> Bool {
  db.deputy_ids(question.resident_id, question.subject)
    .all(id => question.reached_ids.has(id) or not gets_to(db, question, id, now))
}

// Whether the resident can't decide, this is one of their deputies, and everyone ahead is away.
fn gets_to(db: State, question: Question, deputy_id: Str, now: Moment) -> Bool {
  if db.is_able(question.resident_id, question.subject) { return false }
  ids = db.deputy_ids(question.resident_id, question.subject)
  ids.first_where(id => id == deputy_id or db.absence(id, now) is none) == deputy_id
}

// Tests each answer that this change saves, together with its question as it was before.
inline fn all_new_answers(before: State, after: State, rule: fn(Question, Answer) -> Bool) -> Bool {
  after.outcomes.all_changes(before.outcomes, (id, _, new) => {
    stored = new else return true
    some(:answered(answer)) = stored.read(private_rows.read_as(stored.owner)) else return true
    before.questions.get(id) is some(question) and rule(question, answer)
  })
}

// Whose answer this is. `spoken_answers_are_vouched_for` sees to it that a spoken one is the
// resident's.
fn author_id(question: Question, answer: Answer, tx: Tx) -> Text {
  if answer.spoken is none { tx.user_id } else { question.resident_id }
}

// This and the next read the tables themselves, so that a mistake in `Chain` can't get past them.
fn able_residents_answer(before: State, after: State, tx: Tx) -> Bool {
  all_new_answers(before, after, (question, answer) => {
    author_id(question, answer, tx) == question.resident_id
      or not before.is_able(question.resident_id, question.subject)
  })
}

fn deputies_answer_in_order(before: State, after: State, tx: Tx) -> Bool {
  all_new_answers(before, after, (question, _) => {
    if before.is_able(question.resident_id, question.subject) { return true }
    ids = before.deputy_ids(question.resident_id, question.subject)
    ids.first_where(id => before.absence(id, tx.now) is none) == tx.user_id
  })
}

fn staff_never_answer(before: State, after: State, tx: Tx) -> Bool {
  all_new_answers(before, after, (question, answer) => {
    not is_by_staff(tx)
      or (answer.spoken is not none and answer.given.by.id == question.resident_id)
  })
}

// A turn ends whenever its holder's authority does, and its number is never used again.
fn answers_are_in_turn(before: State, after: State, tx: Tx) -> Bool {
  all_new_answers(before, after, (question, answer) => {
    question.status is :open
      and question.is_with(author_id(question, answer, tx))
      and answer.opened_turn == question.turns.size
  })
}

fn receipts_are_true(before: State, after: State, tx: Tx) -> Bool {
  all_new_answers(before, after, (question, answer) => {
    answer.given == Stamp { by: before.person(author_id(question, answer, tx)), at: tx.now }
      and answer.receipt.resident.id == question.resident_id
      and answer.receipt.subject == question.subject
      and answer.receipt == before.chain(question.resident_id, question.subject, tx.now).receipt()
      and answer.receipt.speaker()?.id == author_id(question, answer, tx)
  })
}

fn closings_are_recorded(before: State, after: State, tx: Tx) -> Bool {
  outcomes_close = after.outcomes.all_changes(before.outcomes, (id, _, new) => {
    new is none
      or (before.questions.get(id)?.status == :open and after.questions.get(id)?.status != :open)
  })

  closings_have_outcomes = after.questions.all_changes(before.questions, (id, _, new) => {
    if new?.status is none | some(:open) { return true }
    stored = after.outcomes.get(id) else return false
    match stored.read(private_rows.read_as(stored.owner)) {
      some(:answered(_)) => new?.status == :answered
      some(:withdrawn(withdrawal)) =>
        new?.status == :withdrawn and is_by_staff(tx) and is_own(withdrawal.recorded, tx)
      none => false
    }
  })

  outcomes_close and closings_have_outcomes
}

fn outcomes_are_final(before: State, after: State) -> Bool {
  after.outcomes.all_old_rows(before.outcomes, _ => false)
    and after.questions.all_old_rows(before.questions, question => question.status is :open)
}

// Whoever an open question is with is entitled to see it, so it's on their screen.
pub proof fn holder_is_entitled(db: State, user: User, id: Str, question: Question, now: Moment) {
  require db.questions.row(id) == question
  require is_with_speaker(db, question, now) and has_reached_all(db, question, now)
  require db.residents.row(question.resident_id)?.has_moved_out != true  // as it's open
  claim if question.is_with(user.id) { access.is_entitled(db, user, id) }
}
