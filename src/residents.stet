// The home's residents.
import calls { Edit }
import server/backend { After, Now, Staff, Tx, User }
import ../share/authority { Chain }
import ../share/subject { Subject }
import ./access
import ./account_mail
import ./history
import ./people
import ./rows { Resident, Room, UserName }
import ./state { State }

// `chains` has one for each subject.
pub data Profile { key id: Text, name: Text, room: Room, has_moved_out: Bool, chains: List<Chain> }

fn profile_of(db: State, user: User, id: Str, resident: Resident, now: Moment) -> Profile {
  chains = Subject.all.map(subject => access.chain_for(user, db.chain(id, subject, now)))
  Profile {
    id,
    name: db.name_of(id),
    room: resident.room,
    has_moved_out: resident.has_moved_out,
    chains,
  }
}

export query one(user: User, db: State, now: Now, id: Text) -> Profile {
  claim if succeeds { access.owns_or_is_staff(user, id) }

  profile_of(db, user, id, access.resident(db, user, id), now)
}

export query list(staff: Staff, db: State, now: Now) -> List<Profile> {
  user = User.of_staff(staff)
  listed =
    access.residents(db, staff).map(((id, resident)) => profile_of(db, user, id, resident, now))
  listed.sorted_by(resident => resident.name)
}

// Adds a resident, invites them to choose a password, and returns their id. Someone who
// lived here before gets their records back. If `email` is blank, they're new and get no account.
export mutation admit(_: Staff, name: UserName, email: Text, room: Room) -> After<Admission, Text> {
  if not email.is_blank() { account_mail.check_can_send() }
  After(Admission { name, email, room })
}

data Admission { name: UserName, email: Text, room: Room }

Admission is backend.Change {
  fn save(self, staff: Staff, edit db: State, edit tx: Tx) -> Text {
    id = if @email.is_blank() {
      add_without_account(edit db, edit tx, @name)
    } else {
      people.find_or_invite(edit db, edit tx, staff, @name, @email)
    }

    if db.residents.get(id)?.has_moved_out == false {
      fail calls.invalid("{@name} is already a resident.", field: "email")
    }

    if not db.residents_who_know(id).is_empty() {
      fail calls.invalid(
        "{@name} is a resident's contact. Remove them there first.",
        field: "email",
      )
    }

    db.residents.put(id, Resident { room: @room })
    history.record(edit db, edit tx, id, :moved_in)
    id
  }
}

// Returns an id that no account has or will have, so nobody can sign in as them or be sent their
// mail.
fn add_without_account(edit db: State, edit tx: Tx, name: UserName) -> Text {
  id = tx.new_id()
  db.names.insert(id, name)
  id
}

export mutation change_room(staff: Staff, edit db: State, id: Text, change: Edit<Room>) -> Room {
  saved = access.resident_for_staff(db, staff, id)
  room = change.over(saved.room)
  db.residents.put(id, Resident { ..saved, room })
  room
}

export mutation set_moved_out(
  staff: Staff,
  edit db: State,
  edit tx: Tx,
  id: Text,
  has_moved_out: Bool,
) {
  claim if succeeds { db.residents.row(id)?.has_moved_out == has_moved_out }

  saved = access.resident_for_staff(db, staff, id)
  if saved.has_moved_out == has_moved_out { return }
  if not has_moved_out and tx.members.get(id)?.disabled == true {
    fail calls.invalid(people.account_disabled)
  }

  if db.questions.count_by(it => it.open_for, id) > 0 {
    fail calls.invalid("{db.name_of(id)} still has open questions. Withdraw those first.")
  }

  // The index leaves out no open question.
  prove every question_id: Text {
    if db.questions.row(question_id) is some(row) and row.status is :open { row.resident_id != id }
  }

  db.residents.put(id, Resident { ..saved, has_moved_out })
  history.record(edit db, edit tx, id, if has_moved_out { :moved_out } else { :moved_in })
}
