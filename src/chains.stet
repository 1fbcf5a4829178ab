// Gathers the saved facts that say who may answer for a resident.
part of state

// A resident is presumed able to decide until staff record otherwise.
pub fn State.is_able(self, resident_id: Str, subject: Subject) -> Bool {
  claim result == (@capacities.row((resident_id, subject.name))?.is_able != false)

  @capacities.get((resident_id, subject.name))?.is_able else true
}

pub fn State.deputy_ids(self, resident_id: Str, subject: Subject) -> List<Text> {
  order = @orders.get((resident_id, subject.name)) else return []
  order.deputy_ids
}

// The subjects whose orders name this person.
pub fn State.subjects_of_deputy(self, resident_id: Str, person_id: Str) -> List<Subject> {
  Subject.all.filter(subject => @deputy_ids(resident_id, subject).has(person_id))
}

pub fn State.chain(self, resident_id: Str, subject: Subject) -> Chain {
  Chain {
    resident: @person(resident_id),
    subject,
    is_able: @is_able(resident_id, subject),
    assessed: @capacities.get((resident_id, subject.name))?.recorded,
    deputies: @deputy_ids(resident_id, subject).map(id => @deputy(resident_id, id)),
    named: @orders.get((resident_id, subject.name))?.named,
  }
}

fn State.deputy(self, resident_id: Str, id: Str) -> Deputy {
  contact = @contacts.get((resident_id, id)) else panic("every deputy is a contact")
  Deputy { person: @person(id), relationship: contact.relationship, absence: none }
}
