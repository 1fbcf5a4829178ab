// What has already been answered for an open question's resident, on the same subject.
import server/backend { Now, User }
import ../share/authority { Stamp }
import ./access
import ./question_rows { Choice, Cost, Question }
import ./state { State }

const most_listed = 3
const total_period = 720h

pub data EarlierAnswer { key id: Text, title: Text, choice: Choice, given: Stamp, cost: Cost? }

// These are in pence. A cost can be as large as a Decimal holds, so a sum of them needs more room.
pub data Spending { agreed: i128, with_this_one: i128? }

// `may_be_partial` goes by who is asking, and not by whether anything was left out.
pub data Precedents { latest: List<EarlierAnswer>, spending: Spending?, may_be_partial: Bool }

// Returns none once the question has closed. This isn't part of `questions.one`, so that the answer
// form neither waits for it nor fails with it.
export query beside(user: User, db: State, now: Now, id: Text) -> Precedents? {
  question = access.question(db, user, id)
  if question.status is not :open { return none }
  answers = answered_like(db, question).map(other_id => answer_to(db, user, other_id))
  cost = access.contents(db, user, id)?.wording.cost
  Precedents {
    latest: latest_of(answers.filter_map(answer => answer)),
    spending: if question.subject is :spending { spending_of(answers, cost, now) } else { none },
    may_be_partial: not access.sees_every_question(user, question.resident_id),
  }
}

// The ids of the answered questions that have this one's resident and subject.
pub fn answered_like(db: State, question: Question) -> List<Text> {
  key = (question.resident_id, Text(question.subject.name))
  db.questions.all_with_key(it => it.answered_for, key).keys()
}

// Returns none if the question has no answer, or the user may not see it.
pub fn answer_to(db: State, user: User, id: Str) -> EarlierAnswer? {
  contents = try access.contents(db, user, id)
  some(:answered(answer)) = contents.outcome else return none
  EarlierAnswer {
    id,
    title: contents.wording.title,
    choice: answer.choice,
    given: answer.given,
    cost: contents.wording.cost,
  }
}

// A question that was posted later has a greater id.
fn latest_of(answers: [EarlierAnswer]) -> List<EarlierAnswer> {
  newest_first = answers.sorted_by(answer => (answer.given.at, answer.id[..])).reversed()
  newest_first[..min(newest_first.size, most_listed)]
}

fn spending_of(answers: [EarlierAnswer?], this_cost: Cost?, now: Moment) -> Spending {
  agreed = answers.sum(answer => pence_agreed(answer, now))
  Spending { agreed, with_this_one: this_cost.map(cost => agreed + cost.units) }
}

fn pence_agreed(found: EarlierAnswer?, now: Moment) -> i128 {
  answer = found else return 0
  cost = answer.cost else return 0
  if answer.choice is :yes and now - answer.given.at < total_period { cost.units } else { 0 }
}
