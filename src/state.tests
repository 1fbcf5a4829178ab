// These tests break each rule in `State.rules` on purpose. The mutations never do, so nothing else
// would notice if a rule were weakened or removed.
import ../share/authority { Naming }
import ./note_rows { Speech, SpokenAnswer }
import ./question_rows { Title, Withdrawal }
import ./rows { DeputyIds }

// Edith's deputies for spending and outings are Sarah and then Tom. She can't decide about
// spending.
fn sample_state() -> State {
  var sample = State {}
  sample.residents.insert("edith", Resident { room: "12" })
  for id in ["sarah", "tom"] {
    sample.contacts.insert(("edith", id), Contact { relationship: "Child", phone: "" })
  }

  for subject in ["spending", "outings"] {
    sample.orders.insert(("edith", subject), order("edith"))
  }

  sample.capacities.insert(("edith", "spending"), unable("nurse"))
  sample
}

table role_of(user_id: Str) -> Role {
  "manager" => :admin
  "nurse"   => :staff
  "carer"   => :staff
  else      => :member
}

// Returns the name of the rule that stops `user_id` from making this edit, if any does. The edit is
// put in Edith's history, so that it isn't refused just for lack of that.
fn broken_rule(before: State, user_id: Str, make_edit: fn(edit State)) -> Text? {
  broken_without_history(before, user_id, db => {
    make_edit(edit db)
    for i, what in happenings(db) {
      db.history.put(("edith", "new {i}"), event("", what, user_id))
    }
  })
}

fn broken_without_history(before: State, user_id: Str, make_edit: fn(edit State)) -> Text? {
  var after = copy before
  var tx = saved_state.fake_tx(user_id, Moment.epoch(), role_of(user_id).rank())
  make_edit(edit after)
  saved_state.run_rules(before, after, edit tx)
  tx.broken_rule.map(broken => "{broken.text()}")
}

// Enough entries to cover any edit that these tests make. Nobody in them has a name.
fn happenings(after: State) -> List<Happening> {
  var all: List<Happening> = [
    :moved_out,
    :contact_added(""),
    :contact_removed(""),
    :assessed(Subject.all, Subject.all),
    :went_away("", none),
    :came_back(""),
  ]

  for subject in Subject.all {
    names = after.deputy_ids("edith", subject).map(_ => Text(""))
    all.push(:order_set(subject, names))
    order = after.orders.get(("edith", subject.name)) else continue
    all.push(:order_spoken(subject, names, order.named))
  }

  all
}

fn is_allowed(user_id: Str, make_edit: fn(edit State)) -> Bool {
  broken_rule(sample_state(), user_id, make_edit) is none
}

test "only staff can set someone else's name" {
  expect is_allowed(each("ann", "nurse"), db => db.names.put("ann", "Ann"))
  expect not is_allowed("bo", db => db.names.put("ann", "Ann"))
}

test "a resident or a contact keeps their name" {
  id = each("edith", "tom", "ann")
  var before = sample_state()
  before.names.put(id, "As it was")
  rule = if id == "ann" { none } else { some("a resident or a contact keeps their name") }
  expect broken_rule(before, id, db => db.names.put(id, "Mal")) == rule
  expect broken_rule(before, "manager", db => db.names.put(id, "Mal")) == rule
  expect broken_rule(before, "manager", db => db.names.remove(id)) == rule
}

test "only staff add residents, and nobody removes one" {
  user_id = each("nurse", "ann")
  broken = broken_rule(sample_state(), user_id, db => {
    db.residents.put("ann", Resident { room: "1" })
    db.history.put(("ann", "1"), event("", :moved_in, user_id, owner: "ann"))
  })

  expect broken == if user_id == "nurse" { none } else { some("only staff add residents") }
  expect not is_allowed("manager", db => db.residents.remove("edith"))
}

test "only staff change contacts" {
  contact = Contact { relationship: "Son", phone: "" }
  expect is_allowed("nurse", db => db.contacts.put(("edith", "mal"), contact))
  expect not is_allowed(each("edith", "mal"), db => db.contacts.put(("edith", "mal"), contact))
}

test "no resident or contact is staff" {
  var tx = saved_state.fake_tx("manager", Moment.epoch(), Role.admin.rank())
  id = members.add_account(edit tx, "ann@example.com", members.no_password(), database).id
  var with_part = sample_state()
  if each(true, false) {
    with_part.residents.put(id, Resident { room: "1" })
  } else {
    with_part.contacts.put(("edith", id), Contact { relationship: "Niece", phone: "" })
  }

  expect staff_have_no_part(sample_state(), with_part, tx)
  members.set_role(edit tx, id, Role.staff.rank(), members.allowed_by_app(), database)
  expect staff_have_no_part(sample_state(), sample_state(), tx)
  expect not gives_staff_no_part(sample_state(), with_part, tx)
  saved_state.run_rules(with_part, with_part, edit tx)
  expect tx.broken_rule.map(broken => "{broken.text()}") == "no resident or contact is staff"
}

test "nobody moves in with a disabled account" {
  var tx = saved_state.fake_tx("manager", Moment.epoch(), Role.admin.rank())
  id = members.add_account(edit tx, "ann@example.com", members.no_password(), database).id
  var before = sample_state()
  if each(true, false) {
    before.residents.put(id, Resident { room: "1", has_moved_out: true })
  }

  var after = copy before
  after.residents.put(id, Resident { room: "1" })
  expect newcomers_are_enabled(before, after, tx)
  members.disable(edit tx, id, members.allowed_by_app(), database)
  saved_state.run_rules(before, after, edit tx)
  expect tx.broken_rule.map(broken => "{broken.text()}")
    == "nobody moves in with a disabled account"
}

test "only staff record who can decide, and in their own name" {
  key = ("edith", "outings")
  expect is_allowed("nurse", db => db.capacities.put(key, unable("nurse")))
  expect not is_allowed("manager", db => db.capacities.put(key, unable("nurse")))
  expect not is_allowed("tom", db => db.capacities.put(key, unable("tom")))
}

fn unable(user_id: Str) -> Capacity { Capacity { is_able: false, recorded: stamp(user_id) } }

fn order(by_id: Str, grounds: Text? = none, deputy_ids: DeputyIds = ["sarah", "tom"]) -> Order {
  Order { deputy_ids, named: Naming { recorded: stamp(by_id), grounds } }
}

test "only the resident chooses her deputies while she can decide" {
  key = ("edith", "visitors")
  expect is_allowed("edith", db => db.orders.put(key, order("edith")))
  expect not is_allowed(each("tom", "nurse"), db => db.orders.put(key, order("edith")))
  expect not is_allowed("manager", db => db.orders.put(key, order("manager", "A letter")))
}

test "otherwise only the manager does, on written grounds and in their own name" {
  key = ("edith", "spending")
  expect is_allowed("manager", db => db.orders.put(key, order("manager", "A letter")))
  expect not is_allowed("manager", db => db.orders.put(key, order("manager")))
  expect not is_allowed("manager", db => db.orders.put(key, order("edith", "A letter")))
  expect not is_allowed("nurse", db => db.orders.put(key, order("nurse", "A letter")))
  expect not is_allowed("edith", db => db.orders.put(key, order("edith", deputy_ids: ["tom"])))
}

test "every deputy is a contact" {
  stranger = order("edith", deputy_ids: ["mal"])
  expect not is_allowed("edith", db => db.orders.put(("edith", "visitors"), stranger))
  expect not is_allowed("nurse", db => db.contacts.remove(("edith", "tom")))
}

test "no resident is a contact" {
  broken = broken_rule(sample_state(), "nurse", db => {
    if each(true, false) {
      db.contacts.put(("edith", "edith"), Contact { relationship: "Friend", phone: "" })
    } else {
      db.residents.put("tom", Resident { room: "1" })
      db.history.put(("tom", "1"), event("", owner: "tom"))
    }
  })

  expect broken == "no resident is a contact"
}

fn away(by_id: Str, until: Moment? = none) -> Absence {
  Absence { note: "", until, recorded: stamp(by_id) }
}

test "only staff or the deputy record an absence, and in their own name" {
  author = each("nurse", "sarah")
  expect is_allowed(author, db => db.absences.put("sarah", away(author)))
  expect not is_allowed("tom", db => db.absences.put("sarah", away("tom")))
  expect not is_allowed("nurse", db => db.absences.put("sarah", away("sarah")))
}

test "anyone else can only clear an absence that has run out" {
  var before = sample_state()
  before.absences.put("sarah", away("nurse", Moment.epoch() + 1ms))
  before.absences.put("tom", away("nurse", Moment.epoch()))
  expect broken_rule(before, "", db => db.absences.remove("sarah")) is not none
  expect broken_rule(before, "", db => db.absences.remove("tom")) is none
}

// A question about Edith that's with `holder_id`.
fn question(subject: Subject, holder_id: Str, asked_by: Str = "nurse") -> Question {
  turn = Turn { holder: Person { id: holder_id, name: "" }, since: Moment.epoch() }
  Question { resident_id: "edith", subject, asked: stamp(asked_by), turns: [turn] }
}

fn wording(title: Title, owner: Str = "edith") -> Private<Wording> {
  Private(owner, Wording { title, details: "", cost: none, needed_by: none })
}

// Sarah has a question about a coat, and Edith has one about the park.
fn with_questions() -> State {
  var sample = sample_state()
  sample.questions.insert("coat", question(:spending, "sarah"))
  sample.questions.insert("park", question(:outings, "edith"))
  sample.wordings.insert("coat", wording("A coat?"))
  sample.hand_over_questions(sample_state(), Moment.epoch())
  sample
}

fn post(edit db: State, posted: Question) {
  db.questions.put("1", posted)
  db.wordings.put("1", wording("The park?"))
}

test "staff post questions, and nobody rewrites one" {
  expect is_allowed("nurse", db => post(edit db, question(:outings, "edith")))
  expect not is_allowed("tom", db => post(edit db, question(:outings, "edith", "tom")))

  (before, rule) = (with_questions(), "staff post questions, and nobody rewrites one")
  expect broken_rule(before, "nurse", db => db.wordings.put("coat", wording("A car?"))) == rule
  expect broken_rule(before, "nurse", db => db.questions.put("park", question(:visitors, "edith")))
    == rule
  expect broken_rule(before, "nurse", db => db.questions.remove("park")) == rule
}

// `run_rules` hands the questions over before it tests this rule, so the test calls the rule
// itself.
test "an open question is with whoever may answer it" {
  (before, tx) = (with_questions(), saved_state.fake_tx("nurse", Moment.epoch()))
  var after = copy before
  expect questions_are_with_speakers(after, tx.now)
  after.absences.put("sarah", away("nurse"))
  expect not questions_are_with_speakers(after, tx.now)
  after.hand_over_questions(before, tx.now)
  expect questions_are_with_speakers(after, tx.now) and holders(after) == ["sarah", "tom"]
}

fn holders(db: State) -> List<Text> {
  (db.questions.get("coat") else panic("it was added")).turns.map(turn => turn.holder?.id else "")
}

test "a turn ends if an absence ran out unnoticed, even though the same change renews it" {
  var before = sample_state()
  before.absences.put("sarah", away("nurse", Moment.epoch()))
  before.questions.put("coat", question(:spending, "tom"))
  var after = copy before
  after.absences.put("sarah", away("nurse"))
  after.hand_over_questions(before, Moment.epoch())
  expect holders(after) == ["tom", "sarah", "tom"]
}

// Sarah opened the question about the coat, and then went away, so it's with Tom.
fn with_tom() -> State {
  var sample = with_questions()
  _ = sample.questions.update("coat", coat => { coat.turns[0].opened = Moment.epoch() })
  before = copy sample
  sample.absences.put("sarah", away("nurse"))
  sample.hand_over_questions(before, Moment.epoch())
  sample
}

// Returns the rule that stops `user_id` from making this edit to that question, if any does.
fn broken_by_editing(user_id: Str, make_edit: fn(edit Question)) -> Text? {
  broken_rule(with_tom(), user_id, db => { _ = db.questions.update("coat", make_edit) })
}

test "a turn isn't rewritten" {
  (place, later) = (each(0, 1), Moment.epoch() + 1h)
  rule = "staff post questions, and nobody rewrites one"
  expect broken_by_editing("manager", coat => { coat.turns[place].holder = none }) == rule
  expect broken_by_editing("manager", coat => { coat.turns[place].since = later }) == rule
  expect broken_by_editing("sarah", coat => { coat.turns[0].opened = each(none, later) }) == rule
}

test "only its holder opens a turn, and at the time" {
  (now, rule) = (Moment.epoch(), "a question's turns are true")
  expect broken_by_editing("tom", coat => { coat.turns[1].opened = now }) is none
  expect broken_by_editing("tom", coat => { coat.turns[1].opened = now + 1h }) == rule
  expect broken_by_editing("nurse", coat => { coat.turns[1].opened = now }) == rule
}

test "a question isn't posted with turns that it never had" {
  var backdated = question(:outings, "edith")
  backdated.turns[0].since -= 1h
  forged = each(backdated, question(:outings, "tom"))
  expect broken_rule(sample_state(), "nurse", db => post(edit db, forged))
    == "a question's turns are true"
}

test "a question doesn't change hands as it's answered" {
  before = with_questions()
  broken = broken_rule(before, "sarah", db => {
    db.outcomes.put("coat", Private("edith", Outcome.answered(answer(before, "sarah", :spending))))
    _ = db.questions.update("coat", coat => {
      coat.status = :answered
      coat.turns.append(question(:spending, "tom").turns)
    })
  })

  expect broken == "a question's turns are true"
}

test "a turn ends just when its holder's authority does" {
  expect broken_by_editing("nurse", coat => coat.turns.append(question(:spending, "tom").turns))
    == "a turn ends just when its holder's authority does"

  var lapsed = with_tom()
  lapsed.absences.put("sarah", away("nurse", Moment.epoch()))
  expect not turns_end_with_authority(lapsed, with_tom(), Moment.epoch())
}

const reaches_in_order = "a question reaches a deputy just when all ahead are away"

test "a question doesn't reach a stranger, a fallback too soon, or anyone while she can decide" {
  (id, reader) = each(("coat", "mal"), ("coat", "tom"), ("park", "sarah"))
  broken = broken_rule(with_questions(), "manager", db => {
    _ = db.questions.update(id, saved => saved.reached_ids.push(reader))
  })

  expect broken == reaches_in_order
}

test "a question doesn't forget whom it has reached, or leave out the deputy who has it" {
  var before = with_tom()
  before.absences.remove("sarah")
  before.hand_over_questions(with_tom(), Moment.epoch())
  forgetting = broken_rule(before, "nurse", db => {
    _ = db.questions.update("coat", coat => { coat.reached_ids = ["sarah"] })
  })

  expect forgetting == reaches_in_order

  before.questions.put("coat", question(:spending, "sarah"))
  expect not questions_reach_in_order(before, before, Moment.epoch())
}

test "a question doesn't reach anyone as it's closed" {
  broken = broken_rule(with_questions(), "nurse", db => {
    withdrawal = Withdrawal { reason: "Sold out", recorded: stamp("nurse") }
    db.outcomes.put("coat", Private("edith", Outcome.withdrawn(withdrawal)))
    _ = db.questions.update("coat", coat => {
      coat.status = :withdrawn
      coat.reached_ids.push("tom")
    })
  })

  expect broken == reaches_in_order
}

// Returns the rule that stops `user_id` from saving this answer, if any does.
fn refusal(before: State, user_id: Str, id: Str, answer: Answer) -> Text? {
  broken_rule(before, user_id, db => {
    db.outcomes.put(id, Private("edith", Outcome.answered(answer)))
    _ = db.questions.update(id, saved => { saved.status = :answered })
  })
}

fn answer(db: State, user_id: Str, subject: Subject) -> Answer {
  receipt = db.chain("edith", subject, Moment.epoch()).receipt()
  Answer { choice: :yes, comment: "", opened_turn: 1, given: stamp(user_id), receipt }
}

test "only a resident who can decide may answer" {
  (db, other) = (with_questions(), each("sarah", "nurse", "manager"))
  expect refusal(db, "edith", "park", answer(db, "edith", :outings)) is none
  expect refusal(db, other, "park", answer(db, other, :outings))
    == "only a resident who can decide may answer"
}

test "a deputy answers only if all ahead are away" {
  (db, other) = (with_questions(), each("tom", "edith", "manager"))
  expect refusal(db, "sarah", "coat", answer(db, "sarah", :spending)) is none
  expect refusal(db, other, "coat", answer(db, other, :spending))
    == "a deputy answers only if all ahead are away"
}

test "staff never answer, even if an order has come to name them" {
  var db = sample_state()
  db.contacts.put(("edith", "nurse"), Contact { relationship: "Niece", phone: "" })
  db.orders.put(("edith", "spending"), order("edith", deputy_ids: ["nurse"]))
  db.questions.put("coat", Question { ..question(:spending, "nurse"), reached_ids: ["nurse"] })
  expect refusal(db, "nurse", "coat", answer(db, "nurse", :spending)) == "staff never answer"

  tx = saved_state.fake_tx("nurse", Moment.epoch(), Role.staff.rank())
  expect access.question_to_answer(db, tx, "coat", 1) fails e
    and e.message == "Staff can't answer a question."
}

test "a resident who has moved out has no open question" {
  (gone, rule) = (
    Resident { room: "12", has_moved_out: true },
    "a resident who has moved out has no open question",
  )
  expect is_allowed("nurse", db => db.residents.put("edith", gone))
  expect broken_rule(with_questions(), "nurse", db => db.residents.put("edith", gone)) == rule

  var before = sample_state()
  if each(true, false) {
    before.residents.put("edith", gone)
  } else {
    before.residents.remove("edith")
  }

  expect broken_rule(before, "nurse", db => post(edit db, question(:outings, "edith"))) == rule
}

test "an answer is given in the turn it was opened in" {
  db = with_questions()
  stale = Answer { ..answer(db, "sarah", :spending), opened_turn: each(0, 2) }
  expect refusal(db, "sarah", "coat", stale) == "an answer is given in the turn it was opened in"
}

type Forgery = assessment | author | hour | resident | subject | relationship | naming

test "an answer has a true receipt" {
  db = with_questions()
  var forged = answer(db, "sarah", :spending)
  match each(Forgery.all) {
    :assessment => forged.receipt.assessed = none
    :author => forged.given.by.id = "tom"
    :hour => forged.given.at += 1h
    :resident => forged.receipt.resident.id = "arthur"
    :subject => forged.receipt.subject = :outings
    :relationship => forged.receipt.deputies[0].relationship = "Solicitor"
    :naming => forged.receipt.named = none
  }

  expect refusal(db, "sarah", "coat", forged) == "an answer has a true receipt"
}

test "a question closes by an answer, or by staff" {
  user_id = each("nurse", "edith")
  withdrawal = Outcome.withdrawn(Withdrawal { reason: "Rain", recorded: stamp(user_id) })
  closed = Question { ..question(:outings, "edith"), status: :withdrawn }
  broken = broken_rule(with_questions(), user_id, db => {
    db.questions.put("park", closed)
    db.outcomes.put("park", Private("edith", withdrawal))
  })

  expect (broken is none) == (user_id == "nurse")
  expect broken_rule(with_questions(), user_id, db => db.questions.put("park", closed)) is not none
  left_open = broken_rule(
    with_questions(),
    user_id,
    db => db.outcomes.put("park", Private("edith", withdrawal)),
  )
  expect left_open is not none
}

// Returns the rule that stops the nurse from withdrawing the question about the park, if any does.
fn broken_by_withdrawing(recorded: Stamp, owner: Str = "edith") -> Text? {
  broken_rule(with_questions(), "nurse", db => {
    db.outcomes.put("park", Private(owner, Outcome.withdrawn(Withdrawal {
      reason: "Rain",
      recorded,
    })))

    _ = db.questions.update("park", park => { park.status = :withdrawn })
  })
}

test "a withdrawal is in the name of whoever made it" {
  expect broken_by_withdrawing(stamp("nurse")) is none
  expect broken_by_withdrawing(stamp("manager")) == "a question closes by an answer, or by staff"
}

test "an outcome isn't saved for a question that doesn't exist" {
  withdrawal = Outcome.withdrawn(Withdrawal { reason: "Rain", recorded: stamp("nurse") })
  expect broken_rule(
    sample_state(),
    "nurse",
    db => db.outcomes.put("1", Private("edith", withdrawal)),
  ) == "a question closes by an answer, or by staff"
}

test "no record is backdated" {
  recorded = Stamp { ..stamp("manager"), at: Moment.epoch() - 1h }
  key = ("edith", "spending")
  expect not is_allowed("manager", db => db.capacities.put(key, Capacity {
    is_able: true,
    recorded,
  }))

  named = Naming { recorded, grounds: "A letter" }
  expect not is_allowed("manager", db => db.orders.put(key, Order { deputy_ids: ["tom"], named }))
  expect not is_allowed("manager", db => db.absences.put("tom", Absence { ..away(""), recorded }))
  backdated = Question { ..question(:outings, "edith"), asked: recorded }
  expect not is_allowed("manager", db => post(edit db, backdated))
  expect broken_by_withdrawing(Stamp { ..stamp("nurse"), at: recorded.at }) is not none
}

test "a question's words and outcome are filed under its resident" {
  (before, rule) = (sample_state(), "a question's words and outcome are filed under its resident")
  expect broken_rule(before, "nurse", db => db.questions.put("1", question(:outings, "edith")))
    == rule
  expect broken_rule(before, "tom", db => db.wordings.put("1", wording("A car?"))) == rule
  misfiled = broken_rule(before, "nurse", db => {
    db.questions.put("1", question(:outings, "edith"))
    db.wordings.put("1", wording("The park?", owner: "tom"))
  })

  expect misfiled == rule
  expect broken_by_withdrawing(stamp("nurse"), owner: "tom") == rule
}

test "an outcome is final" {
  var db = with_questions()
  first = answer(db, "edith", :outings)
  db.outcomes.put("park", Private("edith", Outcome.answered(first)))
  expect refusal(db, "edith", "park", Answer { ..first, choice: :no }) == "an outcome is final"
  expect broken_rule(db, "manager", it => it.outcomes.remove("park")) == "an outcome is final"

  db.questions.put("park", Question { ..question(:outings, "edith"), status: :answered })
  reopened = question(:outings, "edith")
  expect broken_rule(db, "manager", it => it.questions.put("park", reopened))
    == "an outcome is final"
}

// The nurse's note that Edith said yes to the park, for the carer to confirm.
fn note_of_answer(writer_id: Str = "nurse") -> SpokenNote {
  speech = Speech.answer("park", 1, Private("edith", SpokenAnswer { choice: :yes, words: "Do" }))
  witness = Person { id: "carer", name: "" }
  SpokenNote { resident_id: "edith", subject: :outings, speech, written: stamp(writer_id), witness }
}

fn with_note(note: SpokenNote) -> State {
  var sample = with_questions()
  sample.notes.put("1", note)
  sample
}

test "staff write notes, and nobody rewrites one" {
  (before, rule) = (with_note(note_of_answer()), "staff write notes, and nobody rewrites one")
  expect broken_rule(before, "nurse", db => db.notes.put("2", note_of_answer())) is none
  expect broken_rule(before, "manager", db => db.notes.put("2", note_of_answer())) == rule
  expect broken_rule(before, "tom", db => db.notes.put("2", note_of_answer("tom"))) == rule
  expect broken_rule(before, "manager", db => db.notes.put("1", note_of_answer("manager"))) == rule
  expect broken_rule(before, "manager", db => db.notes.remove("1")) is none
  expect broken_rule(before, "tom", db => db.notes.remove("1")) == rule
}

// `run_rules` removes such notes before it tests this rule, so the test calls the rule itself.
test "a note that has lapsed is gone" {
  var db = with_note(note_of_answer()), now = Moment.epoch() + 24h - 1ms
  expect notes_have_not_lapsed(db, db, now)
  match each(0..4) {
    0 => now += 1ms
    1 => db.capacities.put(("edith", "outings"), unable("nurse"))
    2 => db.residents.put("edith", Resident { room: "12", has_moved_out: true })
    else => _ = db.questions.update("park", park => { park.status = :withdrawn })
  }

  expect not notes_have_not_lapsed(db, db, now)
  db.remove_lapsed_notes(copy db, now)
  expect db.notes.size() == 0
}

const vouched = Vouching { written: stamp("nurse"), witnessed: stamp("carer") }

// What the carer saves by confirming `note_of_answer`.
fn spoken_answer(db: State) -> Answer {
  Answer { ..answer(db, "edith", :outings), comment: "Do", spoken: vouched }
}

const needs_vouching = "two members of staff vouch for a spoken answer"

test "a spoken answer needs a note, and that note's witness" {
  db = with_note(note_of_answer())
  expect refusal(db, "carer", "park", spoken_answer(db)) is none
  expect refusal(with_questions(), "carer", "park", spoken_answer(db)) == needs_vouching

  other = each("nurse", "manager", "edith", "tom")
  forged = Answer { ..spoken_answer(db), spoken: Vouching { ..vouched, witnessed: stamp(other) } }
  expect refusal(db, other, "park", forged) == needs_vouching
}

test "a note counts for nothing if its witness isn't staff, or it's a day old" {
  var note = note_of_answer(), witness_id = "carer"
  if each(true, false) { witness_id = "tom" } else { note.written.at -= 24h }
  db = with_note(SpokenNote { ..note, witness: stamp(witness_id).by })
  spoken = Vouching { written: note.written, witnessed: stamp(witness_id) }
  expect refusal(db, witness_id, "park", Answer { ..spoken_answer(db), spoken }) == needs_vouching
}

test "a spoken answer is the resident's, says what its note did, and names both who vouched" {
  db = with_note(note_of_answer())
  true_answer = spoken_answer(db)
  forged = each(
    Answer { ..true_answer, choice: :no },
    Answer { ..true_answer, comment: "Don't" },
    Answer { ..true_answer, spoken: Vouching { ..vouched, written: stamp("manager") } },
    Answer { ..true_answer, spoken: Vouching { ..vouched, witnessed: stamp("manager") } },
  )

  expect refusal(db, "carer", "park", forged) == needs_vouching
  expect refusal(db, "carer", "park", Answer { ..true_answer, given: stamp("carer") })
    == "staff never answer"
}

test "staff can't vouch for an answer while she can't decide" {
  speech = Speech.answer("coat", 1, Private("edith", SpokenAnswer { choice: :yes, words: "Do" }))
  db = with_note(SpokenNote { ..note_of_answer(), subject: :spending, speech })
  forged = Answer {
    ..answer(db, each("edith", "sarah"), :spending),
    comment: "Do",
    spoken: vouched,
  }

  expect refusal(db, "carer", "coat", forged) == "a deputy answers only if all ahead are away"
}

// The nurse's note that Edith chose Tom alone, for the carer to confirm.
fn note_of_order(subject: Subject = :visitors) -> SpokenNote {
  SpokenNote { ..note_of_answer(), subject, speech: :order(["tom"]) }
}

fn spoken_order(
  spoken: Vouching = vouched,
  by_id: Str = "edith",
  ids: DeputyIds = ["tom"],
) -> Order {
  Order { deputy_ids: ids, named: Naming { recorded: stamp(by_id), grounds: none, spoken } }
}

test "a note of an order is gone once that order changes, or a contact that it names is removed" {
  before = with_note(note_of_order())
  var after = copy before
  after.orders.put(("edith", "outings"), order("edith", deputy_ids: []))
  expect notes_have_not_lapsed(before, after, Moment.epoch())
  if each(true, false) {
    after.orders.put(("edith", "visitors"), order("edith"))
  } else {
    after.contacts.remove(("edith", "tom"))
  }

  expect not notes_have_not_lapsed(before, after, Moment.epoch())
  after.remove_lapsed_notes(before, Moment.epoch())
  expect after.notes.size() == 0
}

test "a spoken order needs a note that says so, and that note's witness" {
  before = with_note(note_of_order())
  key = ("edith", "visitors")
  expect broken_rule(before, "carer", db => db.orders.put(key, spoken_order())) is none

  rule = "two members of staff vouch for a spoken order"
  expect broken_rule(with_questions(), "carer", db => db.orders.put(key, spoken_order())) == rule
  expect broken_rule(before, "carer", db => db.orders.put(("edith", "outings"), spoken_order()))
    == rule
  expect broken_rule(before, "carer", db => db.orders.put(key, spoken_order(ids: ["sarah"])))
    == rule
  other = each("nurse", "manager", "edith")
  forged = spoken_order(Vouching { ..vouched, witnessed: stamp(other) })
  expect broken_rule(before, other, db => db.orders.put(key, forged)) == rule
}

test "a spoken order is in the resident's name, and only while she can decide" {
  (subject, by_id) = each((Subject.visitors, "carer"), (Subject.spending, "edith"))
  broken = broken_rule(with_note(note_of_order(subject)), "carer", db => {
    db.orders.put(("edith", subject.name), spoken_order(by_id: by_id))
  })

  expect broken == "residents choose their own deputies"
}

test "a spoken order's entry names both who vouched for it" {
  unsigned = Naming { ..spoken_order().named, spoken: none }
  what =
    each(Happening.order_set(:visitors, [""]), Happening.order_spoken(:visitors, [""], unsigned))
  broken = broken_without_history(with_note(note_of_order()), "carer", db => {
    db.orders.put(("edith", "visitors"), spoken_order())
    db.history.put(("edith", "1"), event("", what, "carer"))
  })

  expect broken == "a spoken order goes in the history"
}

test "a history is never changed" {
  var before = sample_state()
  before.history.insert(("edith", "1"), event("as it was"))
  expect broken_rule(before, "nurse", db => db.history.put(("edith", "2"), event("new"))) is none
  rule = "a history is never changed"
  expect broken_rule(before, "nurse", db => db.history.put(("edith", "1"), event("new"))) == rule
  expect broken_rule(before, "manager", db => db.history.remove(("edith", "1"))) == rule
}

test "an entry is its resident's, in its author's name" {
  forged = each(event("", owner: "tom"), event("", by_id: "manager"))
  expect broken_rule(sample_state(), "nurse", db => db.history.put(("edith", "1"), forged))
    == "an entry is its resident's, in its author's name"
}

// The manager's edit has to be allowed with the right entry in Edith's history, and to break `rule`
// with no entry, with the wrong one, or with the right one in someone else's history.
fn expect_entry_is_needed(
  rule: Str,
  right: Happening,
  wrong: Happening,
  make_edit: fn(edit State),
) {
  var before = sample_state()
  before.names.put("tom", "Tom")
  before.contacts.put(("edith", "june"), Contact { relationship: "Friend", phone: "" })
  before.absences.put("june", away("nurse"))
  expect broken_without_history(before, "manager", make_edit) == rule
  for (owner, what) in [("edith", right), ("edith", wrong), ("arthur", right)] {
    broken = broken_without_history(before, "manager", db => {
      make_edit(edit db)
      db.history.put((owner, "1"), event("", what, "manager", owner))
    })

    expect if owner == "edith" and what == right { broken is none } else { broken == rule }
  }
}

test "moving in or out goes in the history" {
  expect_entry_is_needed("moving in or out goes in the history", :moved_out, :moved_in, db => {
    db.residents.put("edith", Resident { room: "12", has_moved_out: true })
  })
}

test "a change of contacts goes in the history" {
  (rule, added, removed) = (
    "a change of contacts goes in the history",
    Happening.contact_added(""),
    Happening.contact_removed(""),
  )
  expect_entry_is_needed(rule, removed, added, db => db.contacts.remove(("edith", "june")))
  expect_entry_is_needed(rule, added, removed, db => {
    db.contacts.put(("edith", "mal"), Contact { relationship: "Son", phone: "" })
  })
}

test "a change of ability goes in the history" {
  wrong = each(Happening.assessed([], [:outings]), Happening.assessed([:visitors], []))
  expect_entry_is_needed(
    "a change of ability goes in the history",
    :assessed([:outings], []),
    wrong,
    db => { db.capacities.put(("edith", "outings"), unable("manager")) },
  )
}

test "a change of order goes in the history" {
  wrong = each(Happening.order_set(:outings, ["Tom"]), Happening.order_set(:spending, []))
  expect_entry_is_needed(
    "a change of order goes in the history",
    :order_set(:spending, ["Tom"]),
    wrong,
    db => {
      db.orders.put(("edith", "spending"), order("manager", "A letter", ["tom"]))
    },
  )
}

test "a change of absence goes in the history" {
  rule = "a change of absence goes in the history"
  expect_entry_is_needed(rule, :came_back(""), :came_back("Tom"), db => db.absences.remove("june"))
  expect_entry_is_needed(rule, :went_away("Tom", none), :went_away("Tom", Moment.epoch()), db => {
    db.absences.put("tom", away("manager"))
  })
}

fn stamp(user_id: Str) -> Stamp {
  Stamp { by: Person { id: user_id, name: "" }, at: Moment.epoch() }
}

fn event(
  caption: Str,
  what: Happening = :moved_in,
  by_id: Str = "nurse",
  owner: Str = "edith",
) -> Private<Event> {
  Private(owner, Event { what, note: caption, recorded: stamp(by_id) })
}
