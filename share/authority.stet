// Who may answer for a resident. The server decides by this, and the page explains by it.
import json { Json }
import ./subject { Subject }

pub data Person { id: Text, name: Text }

// Who recorded something, and when.
pub data Stamp { by: Person, at: Moment }

// Who wrote down what a resident said aloud, and who then confirmed having heard it.
pub data Vouching { written: Stamp, witnessed: Stamp }

// A record that a deputy can't be reached. With no `until`, it lasts until someone ends it.
// `note` is the remark that was typed with it, and keeps its name because that's saved and sent.
pub data Absence { note: Text, until: Moment?, recorded: Stamp }

pub Absence is Json  // Send it through `access.absence_for`, since its remark is private.

pub fn Absence.is_in_force(self, now: Moment) -> Bool {
  claim result == not (@until is some(end) and end <= now)

  end = @until else return true
  now < end
}

pub data Deputy { person: Person, relationship: Text, absence: Absence? }

// How an order of deputies came to be. It has `grounds` if the manager entered it, and none if the
// resident chose it. One that they chose aloud is `recorded` in their name, at the moment that its
// witness confirmed it.
pub data Naming { recorded: Stamp, grounds: Text?, spoken: Vouching? = none }

// Every fact that decides who answers for one resident on one subject, as they stood at one moment.
// `assessed` is none while the resident is only presumed able, and `named` until there's an order.
pub data Chain {
  resident: Person,
  subject: Subject,
  is_able: Bool,
  assessed: Stamp?,
  deputies: List<Deputy>,
  named: Naming?,
}

// Whether the resident is to be told of this order, since they can decide and didn't choose it.
pub fn Chain.needs_checking(self) -> Bool { @is_able and @named?.grounds is not none }

// The position of the deputy who may answer, if a deputy may.
pub fn Chain.acting_place(self) -> Size? {
  claim if result is some(place) {
    not @is_able
      and place < @deputies.size
      and @deputies[place].absence is none
      and every ahead in 0..place { @deputies[ahead].absence is not none }
  }

  claim (result is none) == (@is_able or every deputy in @deputies { deputy.absence is not none })

  if @is_able { return none }
  @deputies.find_where(deputy => deputy.absence is none)
}

// The one person who may answer, or none if nobody may.
pub fn Chain.speaker(self) -> Person? {
  // A resident who can decide is never spoken for.
  claim if @is_able { result == @resident }

  // Nobody speaks for a resident without having been named, or while they can't be reached.
  claim if not @is_able and result is some(person) {
    any deputy in @deputies { deputy.person == person and deputy.absence is none }
  }

  // A question is never left with nobody while a deputy could take it.
  claim if any deputy in @deputies { deputy.absence is none } { result is not none }

  // It's the first of them who can be reached.
  claim if @acting_place() is some(place) { result == @deputies[place].person }

  if @is_able { return @resident }
  @deputies[try @acting_place()].person
}

// The deputies whom a question gets as far as: each who is passed over, and then the one who's
// asked.
pub fn Chain.reached(self) -> [Deputy] {
  claim result.size <= @deputies.size and result == @deputies[..result.size]
  claim every place in 0..@deputies.size {
    (place < result.size)
      == (not @is_able and every ahead in 0..place { @deputies[ahead].absence is not none })
  }

  if @is_able { return [] }
  place = @acting_place() else return @deputies
  @deputies[..place + 1]
}

// What's kept with an answer. It leaves out those further down the order, who had no part in it.
pub fn Chain.receipt(self) -> Chain {
  // Someone who has only the receipt comes to the same person.
  claim result.speaker() == @speaker()

  // It's about the same resident and the same subject.
  claim result.resident == @resident and result.subject == @subject

  // A resident's own answer says nothing of their deputies.
  claim if @is_able { result.deputies.is_empty() and result.named is none }

  // It leaves out nothing that a deputy's authority rested on.
  claim result.is_able == @is_able and result.assessed == @assessed
  claim if @acting_place() is some(place) {
    result.deputies == @deputies[..place + 1] and result.named == @named
  }

  Chain { ..self, deputies: @reached(), named: if @is_able { none } else { @named } }
}
