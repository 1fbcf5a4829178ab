// Who may see and do what. Queries and mutations get their rows from these functions, and don't
// test the caller themselves. An export that takes `Staff` has already refused everyone else.
import calls
import server/backend { Staff, Tx, User }
import server/members { Member }
import server/private_rows { Private }
import ../share/authority { Absence, Chain, Deputy, Person, Stamp }
import ../share/subject { Subject }
import ./note_rows { Saying, SpokenAnswer, SpokenNote }
import ./question_rows { Answer, Outcome, Question, Wording }
import ./roles { Role }
import ./rows { Contact, Event, Resident }
import ./state { State }

pub fn is_staff(user: User) -> Bool { user.role >= Role.staff.rank() }

// ## Residents

// Who may see a resident's records. Like `is_entitled`, it's only for claims.
pub spec fn owns_or_is_staff(user: User, resident_id: Str) -> Bool {
  user.id == resident_id or user.role >= Role.staff.rank()
}

// Every resident, with their id.
pub fn residents(db: State, _staff: Staff) -> List<(Text, Resident)> {
  db.residents.all().to_list()
}

// Staff and the resident may see the resident's records. Anyone else is told that there are none.
pub fn resident(db: State, user: User, id: Str) -> Resident {
  claim succeeds == (owns_or_is_staff(user, id) and db.residents.row(id) is not none)

  if not is_staff(user) and user.id != id { fail calls.not_found() }
  db.residents.get(id) else fail calls.not_found()
}

// A resident about whom staff may record something.
pub fn resident_for_staff(db: State, _staff: Staff, id: Str) -> Resident {
  db.residents.get(id) else fail calls.not_found()
}

pub fn event(user: User, stored: Private<Event>) -> Event? {
  claim (result is not none) == owns_or_is_staff(user, stored.owner)

  saved = try stored.read(private_rows.read_as(if is_staff(user) { stored.owner } else { user.id }))
  if saved.what is not :went_away(_, _) { return saved }
  Event { ..saved, note: remark_for(user, saved.note, saved.recorded) }
}

// ## Contacts

// A resident's contacts, with their ids.
pub fn contacts(db: State, user: User, resident_id: Str) -> List<(Text, Contact)> {
  claim if succeeds { owns_or_is_staff(user, resident_id) }

  _ = resident(db, user, resident_id)
  db.contacts.all().under(resident_id).map(row => (row.key().1, row.value()))
}

// A contact for staff to change.
pub fn contact(db: State, staff: Staff, resident_id: Str, id: Str) -> Contact {
  _ = resident_for_staff(db, staff, resident_id)
  db.contacts.get((resident_id, id)) else fail calls.not_found("That contact has been removed.")
}

// ## Orders of deputies

pub spec fn is_named(db: State, person_id: Str, resident_id: Str, subject: Subject) -> Bool {
  db.orders.row((resident_id, subject.name)) is some(order) and order.deputy_ids.has(person_id)
}

// A resident sees who answers for them on every subject, and a deputy on those that name them.
pub fn own_chains(db: State, user: User, now: Moment) -> List<Chain> {
  claim every chain in result {
    chain.resident.id == user.id or is_named(db, user.id, chain.resident.id, chain.subject)
  }

  claim every chain in result { keeps_remarks(user, chain) }

  if db.residents.has(user.id) {
    return Subject.all.map(subject => chain_for(user, db.chain(user.id, subject, now)))
  }

  still_here =
    db.residents_who_know(user.id).filter(id => db.residents.get(id)?.has_moved_out == false)
  still_here.flat_map(resident_id => {
    db.subjects_of_deputy(resident_id, user.id)
      .map(subject => chain_for(user, db.chain(resident_id, subject, now)))
  })
}

pub type OrderRight = as_the_resident | for_the_resident

// On what footing someone may change an order, if they may. The page offers only what this allows.
pub fn order_right(
  db: State,
  user_id: Str,
  role: Int,
  resident_id: Str,
  subject: Subject,
) -> OrderRight? {
  if db.is_able(resident_id, subject) {
    if user_id == resident_id { :as_the_resident } else { none }
  } else {
    if role >= Role.admin.rank() { :for_the_resident } else { none }
  }
}

pub fn permit_order(db: State, tx: Tx, resident_id: Str, subject: Subject) -> OrderRight {
  may_see = tx.role >= Role.staff.rank() or tx.user_id == resident_id
  if not may_see or not db.residents.has(resident_id) { fail calls.not_found() }
  if order_right(db, tx.user_id, tx.role, resident_id, subject) is some(right) { return right }

  name = db.name_of(resident_id)
  if db.is_able(resident_id, subject) {
    fail calls.forbidden("Only {name} can choose these deputies.")
  }

  fail calls.forbidden(
    "Only the manager can change these deputies while {name} can't decide about {subject.name}."
  )
}

// ## Absences

// Who may read the remark on an absence that was recorded with this stamp. Nobody can tell which of
// a deputy's residents it's about. This is only for claims.
pub spec fn wrote_or_is_staff(user: User, recorded: Stamp) -> Bool {
  user.id == recorded.by.id or user.role >= Role.staff.rank()
}

// Whether this has no remark that the user may not read.
pub spec fn keeps_remark(user: User, sent: Absence?) -> Bool {
  if sent is some(absence) and absence.note != "" { wrote_or_is_staff(user, absence.recorded) }
}

pub spec fn keeps_remarks(user: User, sent: Chain) -> Bool {
  every deputy in sent.deputies { keeps_remark(user, deputy.absence) }
}

// These four give what the user is sent of something that may have a remark. To anyone who may not
// read the remark, it's as if it had been left blank.

fn remark_for(user: User, remark: Str, recorded: Stamp) -> Text {
  if is_staff(user) or user.id == recorded.by.id { remark } else { "" }
}

pub fn absence_for(user: User, saved: Absence?) -> Absence? {
  claim match saved {
    some(absence) if not wrote_or_is_staff(user, absence.recorded) => result
      == Absence { ..absence, note: "" }
    else => result == saved
  }

  saved.map(absence => Absence {
    ..absence,
    note: remark_for(user, absence.note, absence.recorded),
  })
}

pub fn chain_for(user: User, chain: Chain) -> Chain {
  claim keeps_remarks(user, result)

  // Nothing else differs, so what they're sent leads to the same person.
  claim result == Chain { ..chain, deputies: result.deputies }
    and result.speaker() == chain.speaker()
  claim result.deputies.size == chain.deputies.size and every i, deputy in chain.deputies {
    result.deputies[i] == Deputy { ..deputy, absence: absence_for(user, deputy.absence) }
  }

  deputies = chain.deputies.map(it => Deputy { ..it, absence: absence_for(user, it.absence) })
  Chain { ..chain, deputies }
}

pub fn outcome_for(user: User, outcome: Outcome) -> Outcome {
  claim match (outcome, result) {
    (:answered(saved), :answered(sent)) => sent
      == Answer { ..saved, receipt: chain_for(user, saved.receipt) }
    else => result == outcome
  }

  :answered(answer) = outcome else return outcome
  :answered(Answer { ..answer, receipt: chain_for(user, answer.receipt) })
}

// The deputies who are away, with their ids.
pub fn absences(db: State, _staff: Staff, now: Moment) -> List<(Text, Absence)> {
  db.absences.all().to_list().filter(((id, absence)) => {
    absence.is_in_force(now) and not db.residents_who_know(id).is_empty()
  })
}

pub fn permit_absence(db: State, tx: Tx, person_id: Str) {
  may_record = tx.role >= Role.staff.rank() or tx.user_id == person_id
  if not may_record or db.residents_who_know(person_id).is_empty() { fail calls.not_found() }
}

// An absence outlasts being a contact, and counts again if they're added back. So people can always
// end their own.
pub fn permit_return(db: State, tx: Tx, person_id: Str) {
  if tx.user_id == person_id and db.absences.has(person_id) { return }
  permit_absence(db, tx, person_id)
}

// ## Questions

// Who may see a question, by the table in NOTES.md. The claims say this, and not `may_see`, so that
// they'd notice a slip in that. `State.rules` sees to it that `reached_ids` and the turns are true.
pub spec fn is_entitled(db: State, user: User, question_id: Str) -> Bool {
  question = db.questions.row(question_id) else return false
  has_reached_them = is_named(db, user.id, question.resident_id, question.subject)
    and question.reached_ids.has(user.id)
  last_holder_id = question.turns.last()?.holder?.id
  is_for_deputies = last_holder_id != question.resident_id
    and db.residents.row(question.resident_id)?.has_moved_out != true
  gave_the_answer = question.status is :answered and last_holder_id == user.id
  owns_or_is_staff(user, question.resident_id)
    or (has_reached_them and is_for_deputies)
    or gave_the_answer
}

// Some of a resident's questions may be hidden from anyone else.
pub fn sees_every_question(user: User, resident_id: Str) -> Bool {
  is_staff(user) or user.id == resident_id
}

fn may_see(db: State, user_id: Str, role: Int, question: Question) -> Bool {
  if role >= Role.staff.rank() or user_id == question.resident_id { return true }
  if question.status is :answered and question.is_with(user_id) { return true }

  // A closed question stays with whoever had it last, so this hides one that closed with them too.
  if question.is_with(question.resident_id) { return false }
  if db.residents.get(question.resident_id)?.has_moved_out == true { return false }
  is_deputy = db.deputy_ids(question.resident_id, question.subject).has(user_id)
  is_deputy and question.reached_ids.has(user_id)
}

// Someone who has lost the right to see a question is told the same as a stranger.
const no_such_question = "That question doesn't exist, or isn't one that you can see."

pub fn question(db: State, user: User, id: Str) -> Question {
  claim succeeds == is_entitled(db, user, id)
  claim if succeeds { db.questions.row(id) == result }

  if db.questions.get(id) is some(saved) and may_see(db, user.id, user.role, saved) { return saved }
  fail calls.not_found(no_such_question)
}

// The private parts of a question.
pub data Contents { wording: Wording, outcome: Outcome? }

// Returns none if the user may not see this question.
pub fn contents(db: State, user: User, id: Str) -> Contents? {
  spec resident_id = db.questions.row(id)?.resident_id
  claim (result is not none)
    == (is_entitled(db, user, id) and db.wordings.row(id)?.owner == resident_id)

  // What a resident answers for themselves goes only to them and staff, whatever else is saved. By
  // `State.rules`, an answered question's last turn is that of whoever answered it, for good.
  claim if result is not none
      and db.questions.row(id) is some(row)
      and row.is_with(row.resident_id) {
    owns_or_is_staff(user, row.resident_id)
  }

  // They're this question's words and outcome as they were saved, apart from absences' remarks.
  claim if result is some(found) and resident_id is some(owner) {
    db.wordings.row(id) == Private(owner, found.wording) and match found.outcome {
      some(outcome) => is_outcome_for(db, user, id, owner, outcome)
      none => db.outcomes.row(id)?.owner != owner
    }
  }

  saved = try db.questions.get(id)
  if not may_see(db, user.id, user.role, saved) { return none }
  reader = private_rows.read_as(saved.resident_id)
  wording = try (try db.wordings.get(id)).read(reader)
  outcome = db.outcomes.get(id) else return Contents { wording, outcome: none }
  Contents { wording, outcome: outcome.read(reader).map(it => outcome_for(user, it)) }
}

pub spec fn is_outcome_for(db: State, user: User, id: Str, owner: Str, sent: Outcome) -> Bool {
  db.outcomes.row(id) is some(stored)
    and stored.read(private_rows.read_as(owner)) is some(saved)
    and sent == outcome_for(user, saved)
}

const already_answered = "This question has already been answered."
const already_withdrawn = "This question has been withdrawn."

pub fn open_question(db: State, _staff: Staff, id: Str) -> Question {
  saved = db.questions.get(id) else fail calls.not_found(no_such_question)
  match saved.status {
    :open => saved
    :answered => fail calls.invalid(already_answered)
    :withdrawn => fail calls.invalid(already_withdrawn)
  }
}

// The rules would all hold if every answer were refused, so this says exactly when one isn't.
pub spec fn may_answer(db: State, tx: Tx, id: Str, opened_turn: Int) -> Bool {
  db.questions.row(id) is some(row)
    and row.status is :open
    and row.turns.size == opened_turn
    and row.is_with(tx.user_id)
    and tx.role < Role.staff.rank()
    and db.chain(row.resident_id, row.subject, tx.now).speaker()?.id == tx.user_id
}

// Returns the question if the caller may answer it now, and has had it ever since they opened it.
pub fn question_to_answer(db: State, tx: Tx, id: Str, opened_turn: Int) -> Question {
  claim succeeds == may_answer(db, tx, id, opened_turn)

  saved = db.questions.get(id) else fail calls.not_found(no_such_question)
  speaker = db.chain(saved.resident_id, saved.subject, tx.now).speaker()
  is_in_turn = saved.turns.size == opened_turn and saved.is_with(tx.user_id)
  if saved.status is not :open or not is_in_turn or speaker?.id != tx.user_id {
    fail why_not(db, tx, saved, speaker)
  }

  // No resident or contact can be made staff, but rule 8 shouldn't rest on that alone.
  if tx.role >= Role.staff.rank() { fail calls.forbidden("Staff can't answer a question.") }
  saved
}

const authority_ended =
  "Your authority ended after you opened this question, so your answer wasn't saved."

// Someone who once had the question, and can no longer see it, learns nothing of what became of it.
fn why_not(db: State, tx: Tx, saved: Question, speaker: Person?) -> calls.CallError {
  once_had_it = saved.turns.any(turn => turn.holder?.id == tx.user_id)
  if not may_see(db, tx.user_id, tx.role, saved) {
    return if once_had_it {
      calls.forbidden(authority_ended)
    } else {
      calls.not_found(no_such_question)
    }
  }

  match saved.status {
    :answered => calls.invalid(already_answered)
    :withdrawn => calls.invalid(already_withdrawn)
    :open if speaker?.id == tx.user_id =>
      calls.invalid("{authority_ended} It has come back, so please open it again.")
    :open if once_had_it => calls.forbidden(authority_ended)
    :open if speaker is some(person) =>
      calls.forbidden("Only {person.name} can answer this question.")
    :open => calls.forbidden("Nobody can answer this question just now.")
  }
}

// ## Notes of what a resident said

pub fn can_sign_in(account: Member?) -> Bool {
  account is some(member) and not member.disabled and not member.invited
}

// Whether this account's word for what a resident said can count.
pub fn may_vouch(account: Member?) -> Bool {
  can_sign_in(account) and (account?.role else 0) >= Role.staff.rank()
}

pub fn permit_note(db: State, staff: Staff, resident_id: Str, subject: Subject) {
  name = db.name_of(resident_id)
  if resident_for_staff(db, staff, resident_id).has_moved_out {
    fail calls.invalid("{name} has moved out.")
  }

  if not db.is_able(resident_id, subject) {
    fail calls.forbidden(
      "{name} is recorded as unable to decide about {subject.name}, so this can't be written down."
    )
  }
}

// Returns the question if its resident may answer it now, and has had it ever since the caller
// opened it.
pub fn question_to_note(db: State, staff: Staff, id: Str, opened_turn: Int) -> Question {
  saved = open_question(db, staff, id)
  permit_note(db, staff, saved.resident_id, saved.subject)
  if saved.turns.size != opened_turn or not saved.is_with(saved.resident_id) {
    name = db.name_of(saved.resident_id)
    fail calls.invalid(
      "Since you opened this question, it has left {name} and come back. Please open it again."
    )
  }

  saved
}

// The witness for a note that the caller is writing.
pub fn witness(db: State, tx: Tx, id: Str) -> Person {
  if id == tx.user_id or not may_vouch(tx.members.get(id)) {
    fail calls.invalid(
      "The witness has to be another member of staff who can sign in.",
      field: "witness_id",
    )
  }

  db.person(id)
}

// Returns none unless the user is staff or the note's resident.
pub fn saying(db: State, user: User, note: SpokenNote) -> Saying? {
  claim if result is not none { owns_or_is_staff(user, note.resident_id) }

  if not is_staff(user) and user.id != note.resident_id { return none }
  match note.speech {
    :answer(question_id, _, stored) => {
      answer = try spoken_answer(user, stored)
      title = (try contents(db, user, question_id)).wording.title
      :answer(question_id, title, answer.choice, answer.words)
    }
    :order(deputy_ids) => :order(db.names_of(deputy_ids))
  }
}

pub fn spoken_answer(user: User, stored: Private<SpokenAnswer>) -> SpokenAnswer? {
  claim (result is not none) == owns_or_is_staff(user, stored.owner)
  claim if result is some(answer) { stored == Private(stored.owner, answer) }

  stored.read(private_rows.read_as(if is_staff(user) { stored.owner } else { user.id }))
}

pub fn waiting_note(db: State, _staff: Staff, id: Str, now: Moment) -> SpokenNote {
  if db.notes.get(id) is some(note) and db.is_current(note, now) { return note }
  fail calls.not_found("That note is no longer waiting.")
}

// A note's id is never used again, so this is the very note that the caller was shown.
pub fn note_to_witness(db: State, staff: Staff, tx: Tx, id: Str) -> SpokenNote {
  note = waiting_note(db, staff, id, tx.now)
  if note.witness.id != tx.user_id {
    fail calls.forbidden("Only {note.witness.name} can confirm or reject this note.")
  }

  note
}

// The rules would all hold if no note were ever confirmed, so this says exactly when one is.
pub spec fn may_confirm(db: State, tx: Tx, id: Str) -> Bool {
  db.notes.row(id) is some(note)
    and db.is_current(note, tx.now)
    and note.witness.id == tx.user_id
    and tx.members.get(note.written.by.id) is some(writer)
    and writer.role >= Role.staff.rank()
    and not writer.disabled
    and not writer.invited
}

pub fn note_to_confirm(db: State, staff: Staff, tx: Tx, id: Str) -> SpokenNote {
  claim succeeds == may_confirm(db, tx, id)
  claim if succeeds { db.notes.row(id) == result }

  note = note_to_witness(db, staff, tx, id)
  if not may_vouch(tx.members.get(note.written.by.id)) {
    fail calls.forbidden(
      "{note.written.by.name} wrote this note, and can no longer sign in as staff, so it can't be confirmed."
    )
  }

  note
}
