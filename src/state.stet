// What the server saves. Rows are held in memory, and each change is synced to a log on disk before
// the reply is sent. `State.rules` lists the rules that every change has to follow, and
// rules.stet, history_rules.stet and note_rules.stet say what each tests.
part chains
part handover
part history_rules
part lapses
part note_rules
part rules

import server/backend { User }
import server/members
import server/private_rows { Private }
import server/saved_state { Tx }
import server/store
import ../share/authority { Absence, Chain, Deputy, Person, Stamp, Vouching }
import ../share/subject { Subject }
import ./access
import ./note_rows { NoteIndexes, SpokenNote }
import ./question_rows { Answer, Outcome, Question, QuestionIndexes, Turn, Wording }
import ./roles { Role }
import ./rows {
  AbsenceIndexes, Capacity, Contact, ContactIndexes, Event, Happening, Order, Resident, UserName,
}
import ./turn_mail

pub type State {
  // By the person's id. Show these to others, and not email addresses.
  pub names: store.Table<Text, UserName> = store.Table(),
  pub residents: store.Table<Text, Resident> = store.Table(),  // by the resident's id

  // By the resident's id and then the contact's.
  pub contacts: store.Table<(Text, Text), Contact, store.InMemory, ContactIndexes> = store.Table(),

  // By the resident's id and then the subject's name.
  pub capacities: store.Table<(Text, Text), Capacity> = store.Table(),
  pub orders: store.Table<(Text, Text), Order> = store.Table(),

  // By the deputy's id.
  pub absences: store.Table<Text, Absence, store.InMemory, AbsenceIndexes> = store.Table(),

  // By the question's id.
  pub questions: store.Table<Text, Question, store.InMemory, QuestionIndexes> = store.Table(),
  pub wordings: store.Table<Text, Private<Wording>> = store.Table(),
  pub outcomes: store.Table<Text, Private<Outcome>> = store.Table(),

  // By the resident's id and then the event's. It's private, since it may speak of their health.
  pub history: store.Table<(Text, Text), Private<Event>> = store.Table(),

  // By the note's id. A note of what a resident said is only here while it waits for its witness.
  pub notes: store.Table<Text, SpokenNote, store.InMemory, NoteIndexes> = store.Table(),
}

pub State is store.Tables

pub const database = saved_state.Database<State>.new()

// Users sign in with an email address that they've shown is theirs. Their session is in a cookie.
pub const store_options: saved_state.Options = saved_state.Options {
  members: members.Options {
    token_transport: :cookie,
    names: :confirmed_emails,
    top_role: Role.admin.rank(),  // so that a manager who leaves can be removed by another
  },
}

pub State is saved_state.Stored {
  keeps_members = true
  keeps_jobs = true
  staff_role = Role.staff.rank()  // The lowest rank for an export that takes `Staff`.

  fn add_to_change(before: State, edit after: State, edit tx: Tx) {
    after.hand_over_questions(before, tx.now)
    after.remove_lapsed_notes(before, tx.now)
    turn_mail.queue(before, after, edit tx)
  }

  // This runs after every change, whichever mutation or job made it. If a rule is broken, nothing
  // is saved. A rule with a `proved require` is also proved: no mutation or job can break it.
  fn rules(before: State, after: State, edit tx: Tx) {
    // A new table won't compile until it's listed here, as a reminder to give it a rule.
    State {
      names: _,
      residents: _,
      contacts: _,
      capacities: _,
      orders: _,
      absences: _,
      questions: _,
      wordings: _,
      outcomes: _,
      history: _,
      notes: _,
    } = after

    kept_names =
      tx.keeps_rule("only staff set someone else's name", only_staff_name_others(before, after, tx))
    proved require kept_names

    kept_identities =
      tx.keeps_rule("a resident or a contact keeps their name", names_are_kept(before, after))
    proved require kept_identities

    // A proof can't see what role the library has saved for an account, so this is only checked.
    tx.guard_rule("no resident or contact is staff", staff_have_no_part(before, after, tx))

    // Nor can it see whether an account is disabled.
    tx.guard_rule(
      "nobody moves in with a disabled account",
      newcomers_are_enabled(before, after, tx),
    )

    kept_residents =
      tx.keeps_rule("only staff add residents", only_staff_add_residents(before, after, tx))
    proved require kept_residents

    kept_contacts =
      tx.keeps_rule("only staff change contacts", only_staff_change_contacts(before, after, tx))
    proved require kept_contacts

    kept_capacities =
      tx.keeps_rule("only staff record who can decide", only_staff_assess(before, after, tx))
    proved require kept_capacities

    kept_orders = tx.keeps_rule(
      "residents choose their own deputies",
      residents_choose_deputies(before, after, tx),
    )
    proved require kept_orders

    kept_absences = tx.keeps_rule(
      "only staff or the deputy record an absence",
      absences_are_first_hand(before, after, tx),
    )
    proved require kept_absences

    kept_questions = tx.keeps_rule(
      "staff post questions, and nobody rewrites one",
      questions_are_fixed(before, after, tx),
    )
    proved require kept_questions

    kept_holders = tx.keeps_rule(
      "an open question is with whoever may answer it",
      questions_are_with_speakers(after, tx.now),
    )
    proved require kept_holders

    kept_endings = tx.keeps_rule(
      "a turn ends just when its holder's authority does",
      turns_end_with_authority(before, after, tx.now),
    )
    proved require kept_endings

    kept_trail = tx.keeps_rule("a question's turns are true", turns_are_true(before, after, tx))
    proved require kept_trail

    kept_reach = tx.keeps_rule(
      "a question reaches a deputy just when all ahead are away",
      questions_reach_in_order(before, after, tx.now),
    )
    proved require kept_reach

    kept_own_answers = tx.keeps_rule(
      "only a resident who can decide may answer",
      able_residents_answer(before, after, tx),
    )
    proved require kept_own_answers

    kept_fallback = tx.keeps_rule(
      "a deputy answers only if all ahead are away",
      deputies_answer_in_order(before, after, tx),
    )
    proved require kept_fallback

    kept_staff_out = tx.keeps_rule("staff never answer", staff_never_answer(before, after, tx))
    proved require kept_staff_out

    kept_turns = tx.keeps_rule(
      "an answer is given in the turn it was opened in",
      answers_are_in_turn(before, after, tx),
    )
    proved require kept_turns

    kept_receipts =
      tx.keeps_rule("an answer has a true receipt", receipts_are_true(before, after, tx))
    proved require kept_receipts

    kept_closings = tx.keeps_rule(
      "a question closes by an answer, or by staff",
      closings_are_recorded(before, after, tx),
    )
    proved require kept_closings

    kept_filing = tx.keeps_rule(
      "a question's words and outcome are filed under its resident",
      questions_are_filed(before, after),
    )
    proved require kept_filing

    kept_outcomes = tx.keeps_rule("an outcome is final", outcomes_are_final(before, after))
    proved require kept_outcomes

    kept_notes = tx.keeps_rule(
      "staff write notes, and nobody rewrites one",
      notes_are_first_hand(before, after, tx),
    )
    proved require kept_notes

    kept_lapses =
      tx.keeps_rule("a note that has lapsed is gone", notes_have_not_lapsed(before, after, tx.now))
    proved require kept_lapses

    kept_spoken_answers = tx.keeps_rule(
      "two members of staff vouch for a spoken answer",
      spoken_answers_are_vouched_for(before, after, tx),
    )
    proved require kept_spoken_answers

    kept_spoken_orders = tx.keeps_rule(
      "two members of staff vouch for a spoken order",
      spoken_orders_are_vouched_for(before, after, tx),
    )
    proved require kept_spoken_orders

    kept_history = tx.keeps_rule("a history is never changed", history_is_fixed(before, after))
    proved require kept_history

    kept_signatures = tx.keeps_rule(
      "an entry is its resident's, in its author's name",
      entries_are_signed(before, after, tx),
    )
    proved require kept_signatures

    kept_moves =
      tx.keeps_rule("moving in or out goes in the history", moves_are_recorded(before, after))
    proved require kept_moves

    kept_contact_entries = tx.keeps_rule(
      "a change of contacts goes in the history",
      contacts_are_recorded(before, after),
    )
    proved require kept_contact_entries

    kept_ability_entries = tx.keeps_rule(
      "a change of ability goes in the history",
      abilities_are_recorded(before, after),
    )
    proved require kept_ability_entries

    kept_order_entries =
      tx.keeps_rule("a change of order goes in the history", orders_are_recorded(before, after))
    proved require kept_order_entries

    kept_spoken_entries =
      tx.keeps_rule("a spoken order goes in the history", spoken_orders_are_recorded(before, after))
    proved require kept_spoken_entries

    kept_absence_entries =
      tx.keeps_rule("a change of absence goes in the history", absences_are_recorded(before, after))
    proved require kept_absence_entries

    // No mutation tests this for itself, so it has a message.
    tx.guard_rule(
      "only staff add to a history without limit",
      entries_are_few(before, after, tx),
      message: "You've made too many changes in one day. Please try tomorrow, or speak to the staff.",
    )
  }

  // A release also tests these on the rows that it starts with.
  fn invariants(before: State, after: State, edit checks: saved_state.Checks) {
    kept_deputies =
      checks.keeps_rule("every deputy is a contact", deputies_are_contacts(before, after))
    proved require kept_deputies

    kept_parts =
      checks.keeps_rule("no resident is a contact", residents_are_not_contacts(before, after))
    proved require kept_parts

    kept_leavers = checks.keeps_rule(
      "a resident who has moved out has no open question",
      open_questions_are_for_residents(before, after),
    )
    proved require kept_leavers
  }
}

pub fn State.name_of(self, id: Str) -> Text { @names.get(id) else "" }

pub fn State.names_of(self, ids: [Text]) -> List<Text> {
  claim result.size == ids.size and every i in 0..ids.size { result[i] == @name_of(ids[i]) }

  ids.map(id => @name_of(id))
}

pub fn State.person(self, id: Str) -> Person {
  claim result.id == id and if @names.row(id) is some(name) { result.name == name }

  Person { id, name: @name_of(id) }
}

// Says who is making this change, and when. In a job, the person's id and name are empty.
pub fn State.stamp(self, tx: Tx) -> Stamp {
  claim result.by == @person(tx.user_id) and result.at == tx.now

  Stamp { by: @person(tx.user_id), at: tx.now }
}

// The ids of the residents who have this person as a contact.
pub fn State.residents_who_know(self, person_id: Str) -> List<Text> {
  claim every resident_id: Text {
    result.has(resident_id) == (@contacts.row((resident_id, person_id)) is not none)
  }

  @contacts.all_with_key(it => it.person, person_id).keys().map(key => key.0)
}

// Whether this person is a resident or a contact.
pub fn State.has_part(self, id: Str) -> Bool {
  @residents.has(id) or not @residents_who_know(id).is_empty()
}
