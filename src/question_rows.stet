// The rows that are saved for a question. What was asked is kept apart from where the question is,
// so that it can be private, and never has to change.
import json { Json }
import server/store
import ../share/authority { Chain, Person, Stamp, Vouching }
import ../share/subject { Subject }
import ./rows { Reason }

pub type Title = Text
  where not it.is_blank() and it.char_count() <= 160, "Ask the question in up to 160 characters."

pub type Details = Text where it.char_count() <= 2_000, "Keep this to 2,000 characters."
pub type Comment = Text where it.char_count() <= 1_000, "Keep this to 1,000 characters."
pub type Pounds = Decimal(2)
pub type Cost = Pounds where it >= 0, "A cost can't be less than nothing."

pub data Wording { title: Title, details: Details, cost: Cost?, needed_by: Moment? }

pub Wording is Json  // Whoever may see a question is sent all of its words.

// A stretch of time for which a question was with one person, or with nobody. `opened` is when
// they first looked at it.
pub data Turn { holder: Person?, since: Moment, opened: Moment? = none }

pub type Status = open | answered | withdrawn

pub data Question {
  resident_id: Text,
  subject: Subject,
  asked: Stamp,
  status: Status = :open,
  turns: List<Turn> = [],        // The last is the current one. They're numbered from 1.
  reached_ids: List<Text> = [],  // The deputies whom it has been put to, or has gone past.
}

// `answered_for` is by the resident's id and then the subject's name.
pub data QuestionIndexes { open_for: store.Index<Text>, answered_for: store.Index<(Text, Text)> }

pub QuestionIndexes is store.Indexes<Text, Question> {
  fn add_keys(edit self, _id: Text, question: Question) {
    if question.status == :open { @open_for.add(question.resident_id) }
    if question.status == :answered {
      @answered_for.add((question.resident_id, question.subject.name))
    }
  }
}

// Whether the current turn is this person's. For none, it's whether the turn is nobody's.
pub fn Question.is_with(self, person_id: Text?) -> Bool {
  claim result == (@turns.size > 0 and @turns[@turns.size - 1].holder?.id == person_id)

  @turns.last() is some(turn) and turn.holder?.id == person_id
}

// Whether this is the same question as `earlier`, and has all of its turns as they were. The one
// that was current may since have been opened.
pub fn Question.continues(self, earlier: Question) -> Bool {
  is_same =
    @resident_id == earlier.resident_id and @subject == earlier.subject and @asked == earlier.asked
  current = earlier.turns.last() else return is_same
  place = earlier.turns.size - 1
  is_same
    and @turns.size > place
    and @turns[..place] == earlier.turns[..place]
    and @turns[place].holder == current.holder
    and @turns[place].since == current.since
    and (current.opened is none or @turns[place].opened == current.opened)
}

// Begins a new turn, unless the question is already with whoever may answer it.
pub fn Question.follow(edit self, chain: Chain, now: Moment) {
  claim @is_with(chain.speaker()?.id)
  claim identical(self, Question { ..old self, turns: @turns, reached_ids: @reached_ids })
  claim if (old self).is_with(chain.speaker()?.id) {
    @turns == old @turns
  } else {
    @turns == (old @turns) + [Turn { holder: chain.speaker(), since: now }]
  }

  claim every id: Text {
    @reached_ids.has(id)
      == ((old @reached_ids).has(id) or any deputy in chain.reached() { deputy.person.id == id })
  }

  speaker = chain.speaker()
  if not @is_with(speaker?.id) { @turns.push(Turn { holder: speaker, since: now }) }
  for deputy in chain.reached() {
    if not @reached_ids.has(deputy.person.id) { @reached_ids.push(deputy.person.id) }
  }
}

pub type Choice = yes | no

// The receipt is a copy of the facts, so nothing that's recorded later can change it. A spoken
// answer is `given` by its resident, at the moment that its witness confirmed it.
pub data Answer {
  choice: Choice,
  comment: Comment,
  opened_turn: Int,
  given: Stamp,
  receipt: Chain,
  spoken: Vouching? = none,
}

pub data Withdrawal { reason: Reason, recorded: Stamp }

pub type Outcome = answered(Answer) | withdrawn(Withdrawal)

// Whoever may see a question is sent all of its outcome that `access.contents` gives.
pub Outcome is Json
pub Answer is Json
pub Withdrawal is Json
