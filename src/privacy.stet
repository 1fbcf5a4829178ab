// Proves that what's private makes no difference to anyone who may not see it. Each proof makes a
// call, changes a secret, makes the call again, and compares the replies or the refusals. The
// remark on an absence has a plain claim instead, on `reply_to`. Nothing runs this code.
import extra/data_table { Query, ServerPage }
import server/backend { Now, Tx, User }
import server/private_rows { Private }
import ../share/authority { Absence, Chain }
import ../share/subject { Subject }
import ./absences
import ./access
import ./account
import ./contacts
import ./decisions
import ./earlier_answers
import ./history
import ./note_rows { SpokenNote }
import ./notes
import ./orders
import ./question_rows { Outcome, Wording }
import ./questions
import ./residents
import ./rows { Event }
import ./state { State }

// Every query that isn't only for staff, with its arguments. Add a case for each new one.
pub type Call =
  | me
  | own_absence
  | own_orders
  | changeable_orders(resident_id: Text)
  | resident(id: Text)
  | contacts(resident_id: Text)
  | history(resident_id: Text, before: Text?)
  | open_questions
  | question(id: Text)
  | earlier_answers(id: Text)
  | decisions(Query)
  | notes

type Reply =
  | me(account.Me)
  | own_absence(Absence?)
  | own_orders(List<Chain>)
  | changeable_orders(List<Subject>)
  | resident(residents.Profile)
  | contacts(List<contacts.ListedContact>)
  | history(history.HistoryPage)
  | open_questions(List<questions.Summary>)
  | question(questions.Detail)
  | earlier_answers(earlier_answers.Precedents?)
  | decisions(ServerPage<decisions.Decision>)
  | notes(List<notes.ListedNote>)

type Attempt<T, E> = replied(T) | refused(E)

fn attempt<T, E>(call: fn() -> T fails E) -> Attempt<T, E> {
  :replied(call() catch refusal { return :refused(refusal) })
}

fn reply_to(db: State, user: User, now: Now, call: Call) -> Reply {
  // Nobody but staff and its writer is ever sent the remark on an absence.
  claim if succeeds { reply_keeps_remarks(user, result) }

  match call {
    :me => :me(account.me(user, db))
    :own_absence => :own_absence(absences.mine(user, db, now))
    :own_orders => :own_orders(orders.mine(user, db, now))
    :changeable_orders(id) => :changeable_orders(orders.changeable(user, db, id))
    :resident(id) => :resident(residents.one(user, db, now, id))
    :contacts(id) => :contacts(contacts.list(user, db, now, id))
    :history(id, before) => :history(history.list(user, db, id, before))
    :open_questions => :open_questions(questions.open(user, db))
    :question(id) => :question(questions.one(user, db, now, id))
    :earlier_answers(id) => :earlier_answers(earlier_answers.beside(user, db, now, id))
    :decisions(query) => :decisions(decisions.list(user, db, query))
    :notes => :notes(notes.waiting(user, db, now))
  }
}

// Each kind of reply is listed, so that a new one won't compile until it's said where its absences
// are.
spec fn reply_keeps_remarks(user: User, reply: Reply) -> Bool {
  match reply {
    :own_absence(absence) => access.keeps_remark(user, absence)
    :own_orders(chains) => every chain in chains { access.keeps_remarks(user, chain) }
    :resident(profile) => every chain in profile.chains { access.keeps_remarks(user, chain) }
    :contacts(listed) => every contact in listed { access.keeps_remark(user, contact.absence) }
    :history(page) => every listed in page.events {
      if listed.event.what is :went_away(_, _) and listed.event.note != "" {
        access.wrote_or_is_staff(user, listed.event.recorded)
      }
    }
    :question(detail) => (if detail.chain is some(chain) { access.keeps_remarks(user, chain) })
      and if detail.outcome is some(:answered(answer)) {
        access.keeps_remarks(user, answer.receipt)
      }
    :me(_)
      | :changeable_orders(_)
      | :open_questions(_)
      | :earlier_answers(_)
      | :decisions(_)
      | :notes(_) => true
  }
}

// Other words and another outcome for a question.
pub data Rewrite { id: Text, wording: Private<Wording>, outcome: Private<Outcome> }

// The words and the outcome of a question make no difference to someone who may not see it. The
// lists of questions, earlier answers, decisions and notes each have a proof of their own, since
// one for all the calls is too long.
pub fn hides_contents(
  edit db: State,
  user: User,
  now: Now,
  call: Call,
  rewrite: Rewrite,
) -> ProofOnly<Bool> fails nothing {
  proved require not access.is_entitled(db, user, rewrite.id)
  claim result

  if call is :open_questions | :earlier_answers(_) | :decisions(_) | :notes {
    return proof_only(true)
  }

  before = attempt(() => reply_to(db, user, now, call))
  db.wordings.put(rewrite.id, rewrite.wording)
  db.outcomes.put(rewrite.id, rewrite.outcome)
  after = attempt(() => reply_to(db, user, now, call))
  proof_only(identical(before, after))
}

pub fn open_questions_hide_contents(edit db: State, user: User, rewrite: Rewrite) -> ProofOnly<Bool>
    fails nothing {
  proved require not access.is_entitled(db, user, rewrite.id)
  claim result

  before = attempt(() => questions.open(user, db))
  db.wordings.put(rewrite.id, rewrite.wording)
  db.outcomes.put(rewrite.id, rewrite.outcome)

  // Each open question is summed up just as it was.
  prove identical(
    db.open_questions().map(((id, question)) => questions.summary_of(db, user, id, question)),
    (old db).open_questions()
      .map(((id, question)) => questions.summary_of(old db, user, id, question)),
  )
  after = attempt(() => questions.open(user, db))
  proof_only(identical(before, after))
}

// This covers the totals, as well as the answers that are listed.
pub fn earlier_answers_hide_contents(
  edit db: State,
  user: User,
  now: Now,
  id: Text,
  rewrite: Rewrite,
) -> ProofOnly<Bool> fails nothing {
  proved require not access.is_entitled(db, user, rewrite.id)
  claim result

  before = attempt(() => earlier_answers.beside(user, db, now, id))
  db.wordings.put(rewrite.id, rewrite.wording)
  db.outcomes.put(rewrite.id, rewrite.outcome)

  // Each answer is read just as it was.
  prove if db.questions.row(id) is some(asked) {
    identical(
      earlier_answers.answered_like(db, asked).map(it => earlier_answers.answer_to(db, user, it)),
      earlier_answers.answered_like(old db, asked)
        .map(it => earlier_answers.answer_to(old db, user, it)),
    )
  }

  after = attempt(() => earlier_answers.beside(user, db, now, id))
  proof_only(identical(before, after))
}

// This covers each search, filter, order and count.
pub fn decisions_hide_contents(
  edit db: State,
  user: User,
  query: Query,
  rewrite: Rewrite,
) -> ProofOnly<Bool> fails nothing {
  proved require not access.is_entitled(db, user, rewrite.id)
  claim result

  before = attempt(() => decisions.list(user, db, query))
  db.wordings.put(rewrite.id, rewrite.wording)
  db.outcomes.put(rewrite.id, rewrite.outcome)
  after = attempt(() => decisions.list(user, db, query))
  proof_only(identical(before, after))
}

pub fn notes_hide_contents(
  edit db: State,
  user: User,
  now: Now,
  rewrite: Rewrite,
) -> ProofOnly<Bool> fails nothing {
  proved require not access.is_entitled(db, user, rewrite.id)
  claim result

  before = attempt(() => notes.waiting(user, db, now))
  db.wordings.put(rewrite.id, rewrite.wording)
  db.outcomes.put(rewrite.id, rewrite.outcome)

  // Each note is listed just as it was.
  prove identical(db.waiting_notes(now), (old db).waiting_notes(now))
  prove identical(
    db.waiting_notes(now).map(((id, note)) => notes.listing_of(db, user, id, note)),
    (old db).waiting_notes(now).map(((id, note)) => notes.listing_of(old db, user, id, note)),
  )
  after = attempt(() => notes.waiting(user, db, now))
  proof_only(identical(before, after))
}

// Someone who asks for a question that they may not see is told just what they would be if there
// were no such question.
pub fn hides_existence(edit db: State, user: User, now: Now, id: Text) -> ProofOnly<Bool>
    fails nothing {
  proved require not access.is_entitled(db, user, id)
  claim result

  before = (
    attempt(() => questions.one(user, db, now, id)),
    attempt(() => earlier_answers.beside(user, db, now, id)),
  )
  db.questions.remove(id)
  after = (
    attempt(() => questions.one(user, db, now, id)),
    attempt(() => earlier_answers.beside(user, db, now, id)),
  )
  proof_only(identical(before, after))
}

// So is someone who tries to answer it, unless it was once theirs.
pub fn refusal_hides_existence(
  edit db: State,
  user: User,
  tx: Tx,
  id: Text,
  opened_turn: Int,
) -> ProofOnly<Bool> fails nothing {
  proved require user.id == tx.user_id and user.role == tx.role
  proved require not access.is_entitled(db, user, id)
  claim result

  question = db.questions.get(id) else return proof_only(true)
  if question.turns.any(turn => turn.holder?.id == user.id) { return proof_only(true) }
  before = attempt(() => access.question_to_answer(db, tx, id, opened_turn))
  db.questions.remove(id)
  after = attempt(() => access.question_to_answer(db, tx, id, opened_turn))
  proof_only(identical(before, after))
}

// An entry in a history, which may say why a resident can't decide, makes no difference to anyone
// but them and staff.
pub fn hides_history(
  edit db: State,
  user: User,
  now: Now,
  call: Call,
  key: (Text, Text),
  event: Private<Event>,
) -> ProofOnly<Bool> fails nothing {
  proved require not access.owns_or_is_staff(user, key.0)
  claim result

  if call is :history(_, _) { return proof_only(true) }  // That has the next proof.
  before = attempt(() => reply_to(db, user, now, call))
  db.history.put(key, event)
  after = attempt(() => reply_to(db, user, now, call))
  proof_only(identical(before, after))
}

// A proof can't tell that a page of the user's own history has the same rows, so access.tests tries
// that.
pub fn history_is_refused_alike(
  edit db: State,
  user: User,
  asked_id: Text,
  cursor: Text?,
  key: (Text, Text),
  event: Private<Event>,
) -> ProofOnly<Bool> fails nothing {
  proved require not access.owns_or_is_staff(user, asked_id)
  claim result

  before = attempt(() => history.list(user, db, asked_id, cursor))
  db.history.put(key, event)
  after = attempt(() => history.list(user, db, asked_id, cursor))
  proof_only(identical(before, after))
}

// A note of what a resident said makes no difference to anyone but them and staff. The list of
// notes has its own claim, that it has none of anyone else's.
pub fn hides_notes(
  edit db: State,
  user: User,
  now: Now,
  call: Call,
  id: Text,
  note: SpokenNote,
) -> ProofOnly<Bool> fails nothing {
  proved require not access.owns_or_is_staff(user, note.resident_id)
  claim result

  if call is :notes { return proof_only(true) }
  before = attempt(() => reply_to(db, user, now, call))
  db.notes.put(id, note)
  after = attempt(() => reply_to(db, user, now, call))
  proof_only(identical(before, after))
}
