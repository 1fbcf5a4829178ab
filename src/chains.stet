// Gathers the saved facts that say who may answer for a resident.
part of state

// A resident is presumed able to decide until staff record otherwise.
pub fn State.is_able(self, resident_id: Str, subject: Subject) -> Bool {
  claim result == (@capacities.row((resident_id, subject.name))?.is_able != false)

  @capacities.get((resident_id, subject.name))?.is_able else true
}

pub fn State.deputy_ids(self, resident_id: Str, subject: Subject) -> List<Text> {
  // The rules and the code both call this, so only this claim would notice a mistake in it.
  claim if @orders.row((resident_id, subject.name)) is some(saved) {
    result == saved.deputy_ids
  } else {
    result.is_empty()
  }

  order = @orders.get((resident_id, subject.name)) else return []
  order.deputy_ids
}

// The subjects whose orders name this person.
pub fn State.subjects_of_deputy(self, resident_id: Str, person_id: Str) -> List<Subject> {
  Subject.all.filter(subject => @deputy_ids(resident_id, subject).has(person_id))
}

// The absence that's in force for this deputy, if any.
pub fn State.absence(self, id: Str, now: Moment) -> Absence? {
  claim result
    == if @absences.row(id) is some(saved) and saved.is_in_force(now) { some(saved) } else { none }

  saved = try @absences.get(id)
  if saved.is_in_force(now) { saved } else { none }
}

pub fn State.chain(self, resident_id: Str, subject: Subject, now: Moment) -> Chain {
  spec ids = @deputy_ids(resident_id, subject)
  claim result.resident == @person(resident_id) and result.subject == subject
  claim result.is_able == @is_able(resident_id, subject)
  claim result.assessed == @capacities.row((resident_id, subject.name))?.recorded
  claim result.named == @orders.row((resident_id, subject.name))?.named
  claim result.deputies.size == ids.size
  claim every i in 0..ids.size {
    result.deputies[i].person == @person(ids[i])
      and result.deputies[i].relationship == @contacts.row((resident_id, ids[i]))?.relationship
      and result.deputies[i].absence == @absence(ids[i], now)
  }

  claim if not result.is_able {
    result.speaker()?.id == ids.first_where(id => @absence(id, now) is none)
  }

  Chain {
    resident: @person(resident_id),
    subject,
    is_able: @is_able(resident_id, subject),
    assessed: @capacities.get((resident_id, subject.name))?.recorded,
    deputies: @deputy_ids(resident_id, subject).map(id => @deputy(resident_id, id, now)),
    named: @orders.get((resident_id, subject.name))?.named,
  }
}

fn State.deputy(self, resident_id: Str, id: Str, now: Moment) -> Deputy {
  contact = @contacts.get((resident_id, id)) else panic("every deputy is a contact")
  Deputy { person: @person(id), relationship: contact.relationship, absence: @absence(id, now) }
}
