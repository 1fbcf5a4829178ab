// Gathers the saved facts that say who may answer for a resident.
part of state

// A resident is presumed able to decide until staff record otherwise.
pub fn State.is_able(self, resident_id: Str, subject: Subject) -> Bool {
  claim result == (@capacities.row((resident_id, subject.name))?.is_able != false)

  @capacities.get((resident_id, subject.name))?.is_able else true
}

pub fn State.chain(self, resident_id: Str, subject: Subject) -> Chain {
  Chain {
    resident: @person(resident_id),
    subject,
    is_able: @is_able(resident_id, subject),
    assessed: @capacities.get((resident_id, subject.name))?.recorded,
    deputies: [],
    named: none,
  }
}
