// Posting, showing and withdrawing questions.
import calls
import server/backend { Now, Staff, Tx, User }
import server/private_rows { Private }
import ../share/authority { Chain, Person, Stamp }
import ../share/subject { Subject }
import ./access
import ./question_rows { Cost, Details, Outcome, Question, Title, Turn, Withdrawal, Wording }
import ./rows { Reason }
import ./state { State }

pub data Summary {
  key id: Text,
  resident: Person,
  subject: Subject,
  wording: Wording,
  asked: Stamp,
  turn: Turn,
  is_mine: Bool,
}

// Returns none if the user may not see this question.
pub fn summary_of(db: State, user: User, id: Str, question: Question) -> Summary? {
  Summary {
    id,
    resident: db.person(question.resident_id),
    subject: question.subject,
    wording: (try access.contents(db, user, id)).wording,
    asked: question.asked,
    turn: question.turns.last() else panic("a question is given a turn as it's saved"),
    is_mine: question.status == :open and question.is_with(user.id),
  }
}

// The open questions that the user may see. Those that are needed soonest come first, and then the
// oldest.
export query open(user: User, db: State) -> List<Summary> {
  claim succeeds and every summary in result { access.is_entitled(db, user, summary.id) }

  // None is left out, and each says whether it's this user's turn.
  claim succeeds and every id: Text {
    if db.questions.row(id) is some(question)
        and question.status is :open
        and access.is_entitled(db, user, id)
        and db.wordings.row(id)?.owner == question.resident_id {
      any summary in result {
        summary.id == id and summary.is_mine == question.is_with(user.id)
      }
    }
  }

  summaries = db.open_questions().map(((id, question)) => summary_of(db, user, id, question))
  by_urgency(summaries.filter_map(summary => summary))
}

// This isn't given the tables, so privacy.stet's proof knows that it can't look at a hidden row.
fn by_urgency(summaries: [Summary]) -> List<Summary> {
  summaries.sorted_by(
    it => (it.wording.needed_by is none, it.wording.needed_by else it.asked.at, it.id[..])
  )
}

// An open question has a `chain`, and a closed one has an `outcome`.
pub data Detail { summary: Summary, turns: List<Turn>, chain: Chain?, outcome: Outcome? }

export query one(user: User, db: State, now: Now, id: Text) -> Detail {
  claim succeeds == access.is_entitled(db, user, id)

  // What they read is what was asked and answered, and it has the turn that an answer must name.
  claim if succeeds {
    db.questions.row(id) is some(row)
      and result.summary.id == id
      and result.summary.resident.id == row.resident_id
      and result.summary.subject == row.subject
      and result.turns == row.turns
      and db.wordings.row(id) == Private(row.resident_id, result.summary.wording)
      and match result.outcome {
        some(outcome) => access.is_outcome_for(db, user, id, row.resident_id, outcome)
        none => db.outcomes.row(id)?.owner != row.resident_id
      }
  }

  question = access.question(db, user, id)
  Detail {
    summary: summary_of(db, user, id, question) else panic("they may see it"),
    turns: question.turns,
    chain: if question.status is :open {
      access.chain_for(user, db.chain(question.resident_id, question.subject, now))
    } else {
      none
    },
    outcome: access.contents(db, user, id)?.outcome,
  }
}

// Returns the new question's id. `State.hand_over_questions` works out whom it goes to.
export mutation post(
  staff: Staff,
  edit db: State,
  edit tx: Tx,
  resident_id: Text,
  subject: Subject,
  title: Title,
  details: Details,
  cost: Cost?,
  needed_by: Moment?,
) -> Text {
  claim succeeds
    == ((old db).residents.row(resident_id)?.has_moved_out == false
      and if needed_by is some(time) { time > (old tx).now })

  claim if succeeds {
    db.questions.row(result) is some(question)
      and question.status is :open
      and question.resident_id == resident_id
      and question.subject == subject
      and db.wordings.row(result)
        == Private(resident_id, Wording { title, details, cost, needed_by })
  }

  if access.resident_for_staff(db, staff, resident_id).has_moved_out {
    fail calls.invalid("{db.name_of(resident_id)} has moved out.")
  }

  if needed_by is some(time) and time <= tx.now {
    fail calls.invalid("That time has already passed.", field: "needed_by")
  }

  id = tx.new_id()
  db.questions.insert(id, Question { resident_id, subject, asked: db.stamp(tx) })
  db.wordings.insert(id, Private(resident_id, Wording { title, details, cost, needed_by }))
  id
}

export mutation withdraw(staff: Staff, edit db: State, edit tx: Tx, id: Text, reason: Reason) {
  claim succeeds == ((old db).questions.row(id)?.status == :open)
  claim if succeeds {
    (old db).questions.row(id) is some(row)
      and db.outcomes.row(id) == Private(row.resident_id, Outcome.withdrawn(Withdrawal {
        reason,
        recorded: (old db).stamp(old tx),
      }))
  }

  question = access.open_question(db, staff, id)
  withdrawal = Withdrawal { reason, recorded: db.stamp(tx) }
  db.outcomes.insert(id, Private(question.resident_id, Outcome.withdrawn(withdrawal)))
  db.questions.put(id, Question { ..question, status: :withdrawn })
}
