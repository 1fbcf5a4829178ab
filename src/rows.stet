// The rows that the server saves. A form shows the message that follows each `where`.
import json { Json }
import server/store
import ../share/authority { Absence, Naming, Stamp }
import ../share/subject { Subject }
import ./note_rows { Saying }

pub type UserName = Text
  where not it.is_blank() and it.char_count() <= 100, "Enter a name of up to 100 characters."

pub type Room = Text
  where not it.is_blank() and it.char_count() <= 20, "Enter a room of up to 20 characters."

pub type Relationship = Text
  where not it.is_blank() and it.char_count() <= 40,
    "Say how they're related, in up to 40 characters."

pub type Phone = Text where it.char_count() <= 30, "Enter a number of up to 30 characters."

pub type Reason = Text
  where not it.is_blank() and it.char_count() <= 500, "Give a reason of up to 500 characters."

// What was typed when a deputy was recorded as unreachable. Its form calls it a note.
pub type Remark = Text where it.char_count() <= 200, "Keep the note to 200 characters."

// A resident's id is their account's, if they have one, so an answer from that account is their
// own.
pub data Resident { room: Room, has_moved_out: Bool = false }

pub data Contact { relationship: Relationship, phone: Phone }

pub data ContactIndexes { person: store.Index<Text> }

pub ContactIndexes is store.Indexes<(Text, Text), Contact> {
  fn add_keys(edit self, key: (Text, Text), _contact: Contact) { @person.add(key.1) }
}

// Staff's latest record of whether a resident can decide about one subject.
pub data Capacity { is_able: Bool, recorded: Stamp }

// A resident's deputies for one subject, starting with the one who is asked first.
pub data Order { deputy_ids: DeputyIds, named: Naming }

pub type DeputyIds = List<Text> where Set.of(it).size == it.size, "Name each deputy only once."

pub data AbsenceIndexes { ends: store.Due }

pub AbsenceIndexes is store.Indexes<Text, Absence> {
  fn add_keys(edit self, _id: Text, absence: Absence) { @ends.add(absence.until) }
}

// An entry in a resident's history. It has people's names as they were at the time.
//
// `note` is the entry's caption, and keeps its name because that's saved and sent. It holds:
// - for `assessed`, the reason that staff gave;
// - for `order_set`, the manager's document, or nothing if the resident chose the order;
// - for `went_away`, the remark on the absence, which only staff and its writer may read.
// For any other entry it's blank. A rejected note's words are in `what`.
pub data Event { what: Happening, note: Text, recorded: Stamp }

pub Event is Json  // Whoever may see an event is sent all that `access.event` gives.

pub type Happening =
  | moved_in
  | moved_out
  | contact_added(name: Text)
  | contact_removed(name: Text)
  | assessed(lost: List<Subject>, regained: List<Subject>)
  | order_set(subject: Subject, names: List<Text>)
  | order_spoken(subject: Subject, names: List<Text>, named: Naming)
  | went_away(name: Text, until: Moment?)
  | came_back(name: Text)
  | note_rejected(subject: Subject, saying: Saying, written: Stamp)  // by the entry's author
