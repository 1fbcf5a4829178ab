// The home's residents.
import calls
import server/backend { After, Staff, Tx }
import ./access
import ./account_mail
import ./people
import ./rows { Resident, Room, UserName }
import ./state { State }

pub data ListedResident { key id: Text, name: Text, room: Text }

export query list(staff: Staff, db: State) -> List<ListedResident> {
  listed = access.residents(db, staff).map(((id, resident)) => {
    ListedResident { id, name: db.name_of(id), room: resident.room }
  })

  listed.sorted_by(resident => resident.name)
}

// Adds a resident, invites them to choose a password, and returns their id.
export mutation admit(_: Staff, name: UserName, email: Text, room: Room) -> After<Admission, Text> {
  account_mail.check_can_send()
  After(Admission { name, email, room })
}

data Admission { name: UserName, email: Text, room: Room }

Admission is backend.Change {
  fn save(self, staff: Staff, edit db: State, edit tx: Tx) -> Text {
    id = people.find_or_invite(edit db, edit tx, staff, @name, @email)
    if db.residents.has(id) {
      fail calls.invalid("{@name} is already a resident.", field: "email")
    }

    db.residents.insert(id, Resident { room: @room })
    id
  }
}
