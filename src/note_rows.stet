// The row that's saved for a note of what a resident said aloud, while it waits for its witness.
// A note always means that here. The fields `Absence.note` and `Event.note` are other things, which
// the rest of the code calls a remark and a caption.
import json { Json }
import server/private_rows { Private }
import server/store
import ../share/authority { Person, Stamp }
import ../share/subject { Subject }
import ./question_rows { Choice }
import ./rows { DeputyIds }

pub type OwnWords = Text
  where not it.is_blank() and it.char_count() <= 1_000,
    "Write down their own words, in up to 1,000 characters."

pub data SpokenAnswer { choice: Choice, words: OwnWords }

// An answer is private. The rest has to be read by any change that might make the note lapse.
pub type Speech =
  | answer(question_id: Text, opened_turn: Int, answer: Private<SpokenAnswer>)
  | order(deputy_ids: DeputyIds)

pub data SpokenNote {
  resident_id: Text,
  subject: Subject,
  speech: Speech,
  written: Stamp,
  witness: Person,
} where witness.id != written.by.id

pub fn SpokenNote.expiry(self) -> Moment { @written.at + 24h }

pub data NoteIndexes { expires: store.Due }

pub NoteIndexes is store.Indexes<Text, SpokenNote> {
  fn add_keys(edit self, _id: Text, note: SpokenNote) { @expires.add(note.expiry()) }
}

// What a note says, as people read it.
pub type Saying =
  | answer(question_id: Text, title: Text, choice: Choice, words: Text)
  | order(names: List<Text>)

pub Saying is Json  // Whoever may see a note is sent all that it says.
