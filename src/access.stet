// Who may see and do what. Queries and mutations get their rows from these functions, and don't
// test the caller themselves. An export that takes `Staff` has already refused everyone else.
import calls
import server/backend { Staff, Tx, User }
import server/private_rows { Private }
import ../share/subject { Subject }
import ./question_rows { Question, Wording }
import ./roles { Role }
import ./rows { Contact, Event, Resident }
import ./state { State }

pub fn is_staff(user: User) -> Bool { user.role >= Role.staff.rank() }

// ## Residents

// Every resident, with their id.
pub fn residents(db: State, _staff: Staff) -> List<(Text, Resident)> {
  db.residents.all().to_list()
}

// Staff and the resident may see the resident's records. Anyone else is told that there are none.
pub fn resident(db: State, user: User, id: Str) -> Resident {
  if not is_staff(user) and user.id != id { fail calls.not_found() }
  db.residents.get(id) else fail calls.not_found()
}

// A resident about whom staff may record something.
pub fn current_resident(db: State, _staff: Staff, id: Str) -> Resident {
  db.residents.get(id) else fail calls.not_found()
}

pub fn event(user: User, stored: Private<Event>) -> Event? {
  claim if result is not none { user.role >= Role.staff.rank() or user.id == stored.owner }

  stored.read(private_rows.read_as(if is_staff(user) { stored.owner } else { user.id }))
}

// ## Contacts

// A resident's contacts, with their ids.
pub fn contacts(db: State, user: User, resident_id: Str) -> List<(Text, Contact)> {
  _ = resident(db, user, resident_id)
  db.contacts.all().under(resident_id).map(row => (row.key().1, row.value()))
}

// A contact for staff to change.
pub fn contact(db: State, staff: Staff, resident_id: Str, id: Str) -> Contact {
  _ = current_resident(db, staff, resident_id)
  db.contacts.get((resident_id, id)) else fail calls.not_found("That contact has been removed.")
}

// ## Orders of deputies

pub type OrderRight = as_the_resident | for_the_resident

// On what footing someone may change an order, if they may. The page offers only what this allows.
pub fn order_right(
  db: State,
  user_id: Str,
  role: Int,
  resident_id: Str,
  subject: Subject,
) -> OrderRight? {
  if db.is_able(resident_id, subject) {
    if user_id == resident_id { :as_the_resident } else { none }
  } else {
    if role >= Role.admin.rank() { :for_the_resident } else { none }
  }
}

pub fn permit_order(db: State, tx: Tx, resident_id: Str, subject: Subject) -> OrderRight {
  may_see = tx.role >= Role.staff.rank() or tx.user_id == resident_id
  if not may_see or not db.residents.has(resident_id) { fail calls.not_found() }
  if order_right(db, tx.user_id, tx.role, resident_id, subject) is some(right) { return right }

  name = db.name_of(resident_id)
  if db.is_able(resident_id, subject) {
    fail calls.forbidden("Only {name} can choose these deputies.")
  }

  fail calls.forbidden(
    "Only the manager can change these deputies while {name} can't decide about {subject.name}."
  )
}

// ## Absences

pub fn permit_absence(db: State, tx: Tx, person_id: Str) {
  may_record = tx.role >= Role.staff.rank() or tx.user_id == person_id
  if not may_record or db.residents_who_know(person_id).is_empty() { fail calls.not_found() }
}

// ## Questions

fn may_see(db: State, user: User, question: Question) -> Bool {
  if is_staff(user) or user.id == question.resident_id { return true }
  question.reached_ids.has(user.id)
    and db.deputy_ids(question.resident_id, question.subject).has(user.id)
}

// Returns none if the user may not see this question.
pub fn wording(db: State, user: User, id: Str) -> Wording? {
  claim if result is not none {
    db.questions.row(id) is some(question) and may_see(db, user, question)
  }

  asked = try db.questions.get(id)
  if not may_see(db, user, asked) { return none }
  (try db.wordings.get(id)).read(private_rows.read_as(asked.resident_id))
}
