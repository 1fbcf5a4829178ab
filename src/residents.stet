// The home's residents.
import calls
import server/backend { After, Now, Staff, Tx, User }
import ../share/authority { Chain }
import ../share/subject { Subject }
import ./access
import ./account_mail
import ./history
import ./people
import ./rows { Resident, Room, UserName }
import ./state { State }

// `chains` has one for each subject.
pub data Profile { key id: Text, name: Text, room: Text, chains: List<Chain> }

fn profile_of(db: State, id: Str, resident: Resident, now: Moment) -> Profile {
  chains = Subject.all.map(subject => db.chain(id, subject, now))
  Profile { id, name: db.name_of(id), room: resident.room, chains }
}

export query one(user: User, db: State, now: Now, id: Text) -> Profile {
  profile_of(db, id, access.resident(db, user, id), now)
}

export query list(staff: Staff, db: State, now: Now) -> List<Profile> {
  listed = access.residents(db, staff).map(((id, resident)) => profile_of(db, id, resident, now))
  listed.sorted_by(resident => resident.name)
}

// Adds a resident, invites them to choose a password, and returns their id.
export mutation admit(_: Staff, name: UserName, email: Text, room: Room) -> After<Admission, Text> {
  account_mail.check_can_send()
  After(Admission { name, email, room })
}

data Admission { name: UserName, email: Text, room: Room }

Admission is backend.Change {
  fn save(self, staff: Staff, edit db: State, edit tx: Tx) -> Text {
    id = people.find_or_invite(edit db, edit tx, staff, @name, @email)
    if db.residents.has(id) {
      fail calls.invalid("{@name} is already a resident.", field: "email")
    }

    if not db.residents_who_know(id).is_empty() {
      fail calls.invalid(
        "{@name} is a resident's contact. Remove them there first.",
        field: "email",
      )
    }

    db.residents.insert(id, Resident { room: @room })
    history.record(edit db, edit tx, id, :moved_in)
    id
  }
}
