// Records that a deputy can't be reached, and that they're back.
import calls { Seen }
import server/backend { Now, Staff, Tx, User }
import server/private_rows { Private }
import ../share/authority { Absence, Person }
import ./absence_mail
import ./access
import ./history
import ./rows { Event, Happening, Remark }
import ./state { State }

// The user's own absence, if they're away.
export query mine(user: User, db: State, now: Now) -> Absence? {
  spec saved = db.absence(user.id, now)
  claim succeeds and (result?.recorded, result?.until) == (saved?.recorded, saved?.until)

  access.absence_for(user, db.absence(user.id, now))
}

pub data AwayDeputy { person: Person, absence: Absence }

export query list(staff: Staff, db: State, now: Now) -> List<AwayDeputy> {
  away = access.absences(db, staff, now)
    .map(((id, absence)) => AwayDeputy { person: db.person(id), absence })
  away.sorted_by(deputy => deputy.person.name)
}

// `seen` is when the absence that this replaces was recorded, or none if the deputy was reachable.
// `note` is the remark, under the name that the page sends it by.
export mutation start(
  edit db: State,
  edit tx: Tx,
  person_id: Text,
  seen: Seen<Moment?>,
  note: Remark,
  until: Moment?,
) {
  claim if succeeds {
    db.absence(person_id, (old tx).now) == Absence { note, until, recorded: (old db).stamp(old tx) }
  }

  claim db.absences.differs_only_at((old db).absences, person_id)

  // One mail is queued for them just if someone else recorded it, and never for a disabled account.
  claim absence_mail.queue.calls.size
    == if succeeds and (old tx).user_id != person_id { 1 } else { 0 }
  claim before absence_mail.queue(_, recipient_id) { recipient_id == person_id }
  claim if succeeds { (old tx).members.get(person_id)?.disabled != true }

  access.permit_absence(db, tx, person_id)
  check_can_change(db, tx, person_id, seen)
  absence = Absence { note, until, recorded: db.stamp(tx) }
  if not absence.is_in_force(tx.now) {
    fail calls.invalid("That time has already passed.", field: "until")
  }

  if tx.user_id != person_id { absence_mail.queue(edit tx, person_id) }
  save(edit db, edit tx, person_id, absence)
}

export mutation end(edit db: State, edit tx: Tx, person_id: Text, seen: Seen<Moment?>) {
  claim if succeeds { db.absences.row(person_id) is none }
  claim db.absences.differs_only_at((old db).absences, person_id)

  // Whoever can sign in and has been shown their own absence can end it.
  claim if person_id == (old tx).user_id
      and (old tx).members.get(person_id)?.disabled != true
      and (old db).absence(person_id, (old tx).now) is some(absence)
      and seen.value == absence.recorded.at {
    succeeds
  }

  access.permit_return(db, tx, person_id)
  check_can_change(db, tx, person_id, seen)
  remove(edit db, edit tx, person_id)
}

fn check_can_change(db: State, tx: Tx, person_id: Str, seen: Seen<Moment?>) {
  if tx.members.get(person_id)?.disabled == true {
    fail calls.invalid("{db.name_of(person_id)}'s account is disabled, so they can't be asked.")
  }

  seen.check_unchanged(db.absence(person_id, tx.now)?.recorded.at)
}

// Someone who can't sign in can't answer, so their questions have to move on.
pub fn record_disabled(edit db: State, edit tx: Tx, person_id: Str) {
  if db.residents_who_know(person_id).is_empty() { return }
  absence = Absence { note: "Their account was disabled", until: none, recorded: db.stamp(tx) }
  save(edit db, edit tx, person_id, absence)
}

// A job calls this when an absence runs out. Authority doesn't wait for the job, since
// `State.absence` looks at the time, but this is what brings the screens up to date.
pub fn run_out(edit db: State, edit tx: Tx, person_id: Str) {
  if db.absence(person_id, tx.now) is none { remove(edit db, edit tx, person_id) }
}

fn remove(edit db: State, edit tx: Tx, person_id: Str) {
  if not db.absences.has(person_id) { return }
  db.absences.remove(person_id)
  tell_residents(edit db, edit tx, person_id, :came_back(db.name_of(person_id)), "")
}

fn save(edit db: State, edit tx: Tx, person_id: Str, absence: Absence) {
  db.absences.put(person_id, absence)
  tell_residents(
    edit db,
    edit tx,
    person_id,
    :went_away(db.name_of(person_id), absence.until),
    absence.note,
  )
}

fn tell_residents(edit db: State, edit tx: Tx, person_id: Str, what: Happening, remark: Str) {
  claim every id: Text {
    if db.contacts.row((id, person_id)) is not none { state.has_gained(old db, db, id, what) }
  }

  spec event = Event { what, note: remark, recorded: db.stamp(tx) }
  resident_ids = db.residents_who_know(person_id)
  for done, resident_id in resident_ids {
    // The loop only adds this event to histories, and each resident so far has it.
    invariant every key: (Text, Text) {
      db.history.row(key) == (old db).history.row(key)
        or ((old db).history.row(key) is none and db.history.row(key) == Private(key.0, event))
    }

    invariant every i in 0..done { state.has_gained(old db, db, resident_ids[i], what) }

    history.record(edit db, edit tx, resident_id, what, remark)
  }
}
