// Who may see a resident's profile, history and contacts, and who may change them.
part of access

// Every resident, with their id.
pub fn residents(db: State, _staff: Staff) -> List<(Text, Resident)> {
  db.residents.all().to_list()
}

// Staff and the resident may see the resident's records. Anyone else is told that there are none.
pub fn resident(db: State, user: User, id: Str) -> Resident {
  claim succeeds == (owns_or_is_staff(user, id) and db.residents.row(id) is not none)

  if not is_staff(user) and user.id != id { fail calls.not_found() }
  db.residents.get(id) else fail calls.not_found()
}

// A resident about whom staff may record something.
pub fn resident_for_staff(db: State, _staff: Staff, id: Str) -> Resident {
  db.residents.get(id) else fail calls.not_found()
}

pub fn event(user: User, stored: Private<Event>) -> Event? {
  claim (result is not none) == owns_or_is_staff(user, stored.owner)

  saved = try stored.read(private_rows.read_as(if is_staff(user) { stored.owner } else { user.id }))
  if saved.what is not :went_away(_, _) { return saved }
  Event { ..saved, note: remark_for(user, saved.note, saved.recorded) }
}

// A resident's contacts, with their ids.
pub fn contacts(db: State, user: User, resident_id: Str) -> List<(Text, Contact)> {
  claim if succeeds { owns_or_is_staff(user, resident_id) }

  _ = resident(db, user, resident_id)
  db.contacts.all().under(resident_id).map(row => (row.key().1, row.value()))
}

// A contact for staff to change.
pub fn contact(db: State, staff: Staff, resident_id: Str, id: Str) -> Contact {
  _ = resident_for_staff(db, staff, resident_id)
  db.contacts.get((resident_id, id)) else fail calls.not_found("That contact has been removed.")
}
