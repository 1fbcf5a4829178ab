// The people whom a resident trusts, and may choose as deputies.
import calls { Edit }
import server/backend { After, Now, Staff, Tx, User }
import ../share/authority { Absence }
import ./access
import ./account_mail
import ./history
import ./people
import ./rows { Contact, Phone, Relationship, UserName }
import ./state { State }

pub data ContactDetails { relationship: Relationship, phone: Phone }
pub data ListedContact { key id: Text, name: Text, details: ContactDetails, absence: Absence? }

fn details_of(contact: Contact) -> ContactDetails {
  ContactDetails { relationship: contact.relationship, phone: contact.phone }
}

export query list(user: User, db: State, now: Now, resident_id: Text) -> List<ListedContact> {
  claim if succeeds { access.owns_or_is_staff(user, resident_id) }

  listed = access.contacts(db, user, resident_id).map(((id, contact)) => {
    ListedContact {
      id,
      name: db.name_of(id),
      details: details_of(contact),
      absence: access.absence_for(user, db.absence(id, now)),
    }
  })

  listed.sorted_by(contact => contact.name)
}

// Invites the person too, unless they have an account, and returns their id.
export mutation add(
  _: Staff,
  resident_id: Text,
  name: UserName,
  email: Text,
  details: ContactDetails,
) -> After<NewContact, Text> {
  account_mail.check_can_send()
  After(NewContact { resident_id, name, email, details })
}

data NewContact { resident_id: Text, name: UserName, email: Text, details: ContactDetails }

NewContact is backend.Change {
  fn save(self, staff: Staff, edit db: State, edit tx: Tx) -> Text {
    _ = access.resident_for_staff(db, staff, @resident_id)
    id = people.find_or_invite(edit db, edit tx, staff, @name, @email)
    if db.residents.has(id) {
      fail calls.invalid("A resident can't be a contact.", field: "email")
    }

    if db.contacts.has((@resident_id, id)) {
      fail calls.invalid("{@name} is already a contact.", field: "email")
    }

    ContactDetails { relationship, phone } = @details
    db.contacts.insert((@resident_id, id), Contact { relationship, phone })
    history.record(edit db, edit tx, @resident_id, :contact_added(db.name_of(id)))
    id
  }
}

export mutation update(
  staff: Staff,
  edit db: State,
  resident_id: Text,
  id: Text,
  change: Edit<ContactDetails>,
) -> ContactDetails {
  details = change.over(details_of(access.contact(db, staff, resident_id, id)))
  db.contacts.put((resident_id, id), Contact {
    relationship: details.relationship,
    phone: details.phone,
  })

  details
}

export mutation remove(staff: Staff, edit db: State, edit tx: Tx, resident_id: Text, id: Text) {
  _ = access.contact(db, staff, resident_id, id)
  if db.subjects_of_deputy(resident_id, id).first() is some(subject) {
    fail calls.invalid(
      "{db.name_of(id)} is a deputy for {subject.name}, and has to be taken off that order first."
    )
  }

  db.contacts.remove((resident_id, id))
  history.record(edit db, edit tx, resident_id, :contact_removed(db.name_of(id)))
}
