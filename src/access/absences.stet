// Who may list absences, record one and end one.
part of access

// The deputies who are away, with their ids.
pub fn absences(db: State, _staff: Staff, now: Moment) -> List<(Text, Absence)> {
  db.absences.all().to_list().filter(((id, absence)) => {
    absence.is_in_force(now) and not db.residents_who_know(id).is_empty()
  })
}

pub fn permit_absence(db: State, tx: Tx, person_id: Str) {
  may_record = tx.role >= Role.staff.rank() or tx.user_id == person_id
  if not may_record or db.residents_who_know(person_id).is_empty() { fail calls.not_found() }
}

// An absence outlasts being a contact, and counts again if they're added back. So people can always
// end their own.
pub fn permit_return(db: State, tx: Tx, person_id: Str) {
  if tx.user_id == person_id and db.absences.has(person_id) { return }
  permit_absence(db, tx, person_id)
}
