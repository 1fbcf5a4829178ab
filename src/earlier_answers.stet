// What has already been answered for an open question's resident, on the same subject.
import server/backend { Now, User }
import ../share/authority { Stamp }
import ./access
import ./question_rows { Choice, Cost, Question }
import ./state { State }

const most_listed = 3
const total_period = 720h

pub data EarlierAnswer { key id: Text, title: Text, choice: Choice, given: Stamp, cost: Cost? }

// These are in pence. A cost can be as large as a Decimal holds, so a sum of them needs more room.
pub data Spending { agreed: i128, with_this_one: i128? }

// `may_be_partial` goes by who is asking, and not by whether anything was left out.
pub data Precedents { latest: List<EarlierAnswer>, spending: Spending?, may_be_partial: Bool }

// Returns none once the question has closed. This isn't part of `questions.one`, so that the answer
// form neither waits for it nor fails with it.
export query beside(user: User, db: State, now: Now, id: Text) -> Precedents? {
  claim succeeds == access.is_entitled(db, user, id)
  claim if succeeds {
    (result is not none) == (db.questions.row(id)?.status == :open)
  }

  // The list has only earlier answers, newest first. One is left out only for three newer ones.
  claim if succeeds and result is some(shown) and db.questions.row(id) is some(asked) {
    shown.latest.size <= 3
      and (every listed in shown.latest { is_earlier_answer(db, user, asked, listed) })
      and (every i in 1..shown.latest.size { is_newer(shown.latest[i - 1], shown.latest[i]) })
      and every other: EarlierAnswer {
        if is_earlier_answer(db, user, asked, other) {
          shown.latest.has(other) or (shown.latest.size == 3 and is_newer(shown.latest[2], other))
        }
      }
  }

  // The total goes through every question in the home once.
  claim if succeeds and result is some(shown) and db.questions.row(id) is some(asked) {
    (shown.spending is not none) == (asked.subject is :spending)
      and if shown.spending is some(spending) {
        spending.agreed == all_ids(db).sum(other_id => pence_due(db, user, asked, other_id, now))
          and match access.contents(db, user, id)?.wording.cost {
            some(cost) =>
              spending.with_this_one is some(total) and total == spending.agreed + cost.units
            none => spending.with_this_one is none
          }
      }
  }

  // Nobody is told of an answer that they may not see.
  claim if succeeds and result is some(shown) {
    every listed in shown.latest { access.is_entitled(db, user, listed.id) }
  }

  question = access.question(db, user, id)
  if question.status is not :open { return none }
  ids = answered_like(db, question)
  answers = ids.map(other_id => answer_to(db, user, other_id))
  proof index_has_all_that_is_due(db, user, question, ids, now)
  prove every i in 0..ids.size {
    pence_agreed(answers[i], now) == pence_due(db, user, question, ids[i], now)
  }

  prove every other: EarlierAnswer {
    if is_earlier_answer(db, user, question, other) { answers.has(other) }
  }

  cost = access.contents(db, user, id)?.wording.cost
  Precedents {
    latest: latest_of(answers),
    spending: if question.subject is :spending { spending_of(answers, cost, now) } else { none },
    may_be_partial: not access.sees_every_question(user, question.resident_id),
  }
}

// The ids of the answered questions that have this one's resident and subject.
pub fn answered_like(db: State, question: Question) -> List<Text> {
  claim every id: Text { result.has(id) == is_answered_like(db, question, id) }
  claim every i in 0..result.size {
    every j in 0..i { result[j] < result[i] }
  }

  key = (question.resident_id, Text(question.subject.name))
  db.questions.all_with_key(it => it.answered_for, key).keys()
}

// Returns none if the question has no answer, or the user may not see it.
pub fn answer_to(db: State, user: User, id: Str) -> EarlierAnswer? {
  contents = try access.contents(db, user, id)
  some(:answered(answer)) = contents.outcome else return none
  EarlierAnswer {
    id,
    title: contents.wording.title,
    choice: answer.choice,
    given: answer.given,
    cost: contents.wording.cost,
  }
}

// A question that was posted later has a greater id.
fn latest_of(answers: [EarlierAnswer?]) -> List<EarlierAnswer> {
  proved require every i in 0..answers.size {
    every j in 0..i { answers[i] is none or answers[j]?.id != answers[i]?.id }
  }

  claim result.size <= 3 and every listed in result { answers.has(listed) }
  claim every i in 1..result.size { is_newer(result[i - 1], result[i]) }
  claim every other: EarlierAnswer {
    if answers.has(other) {
      result.has(other) or (result.size == 3 and is_newer(result[2], other))
    }
  }

  found = answers.filter_map(answer => answer)
  prove every i in 0..found.size {
    every j in 0..i { found[j].id != found[i].id }
  }

  newest_first = found.sorted_by(answer => (answer.given.at, answer.id[..])).reversed()
  newest_first[..min(newest_first.size, most_listed)]
}

fn spending_of(answers: [EarlierAnswer?], this_cost: Cost?, now: Moment) -> Spending {
  agreed = answers.sum(answer => pence_agreed(answer, now))
  Spending { agreed, with_this_one: this_cost.map(cost => agreed + cost.units) }
}

fn pence_agreed(found: EarlierAnswer?, now: Moment) -> i128 {
  answer = found else return 0
  cost = answer.cost else return 0
  if answer.choice is :yes and now - answer.given.at < total_period { cost.units } else { 0 }
}

// The rest states NOTES.md's rule 14, for the claims. It shares no code with the above, apart from
// `access.contents`, which has claims of its own.

spec fn all_ids(db: State) -> List<Text> { db.questions.entries().map(row => row.0) }

spec fn is_answered_like(db: State, asked: Question, id: Str) -> Bool {
  db.questions.row(id) is some(row)
    and row.status is :answered
    and row.resident_id == asked.resident_id
    and row.subject == asked.subject
}

spec fn is_earlier_answer(db: State, user: User, asked: Question, shown: EarlierAnswer) -> Bool {
  is_answered_like(db, asked, shown.id)
    and access.contents(db, user, shown.id) is some(saved)
    and saved.outcome is some(:answered(answer))
    and shown.title == saved.wording.title
    and shown.cost == saved.wording.cost
    and shown.choice == answer.choice
    and shown.given == answer.given
}

spec fn is_newer(a: EarlierAnswer, b: EarlierAnswer) -> Bool {
  a.given.at > b.given.at or (a.given.at == b.given.at and a.id > b.id)
}

// What the question with this id adds to the total that's shown beside `asked`.
spec fn pence_due(db: State, user: User, asked: Question, id: Str, now: Moment) -> Int {
  if is_answered_like(db, asked, id)
      and access.contents(db, user, id) is some(saved)
      and saved.outcome is some(:answered(answer))
      and answer.choice is :yes
      and now - answer.given.at < 720h
      and saved.wording.cost is some(cost) {
    cost.units
  } else {
    0
  }
}

// The questions that the index leaves out would add nothing to the total.
proof fn index_has_all_that_is_due(
  db: State,
  user: User,
  asked: Question,
  ids: [Text],
  now: Moment,
) {
  require every id: Text { ids.has(id) == is_answered_like(db, asked, id) }
  require every i in 0..ids.size {
    every j in 0..i { ids[j] < ids[i] }
  }

  claim ids.sum(id => pence_due(db, user, asked, id, now))
    == all_ids(db).sum(id => pence_due(db, user, asked, id, now))

  same_members_sorted(
    ids,
    all_ids(db).filter(id => is_answered_like(db, asked, id)),
    (a, b) => a < b,
  )
  filter_sum(
    all_ids(db),
    id => is_answered_like(db, asked, id),
    id => pence_due(db, user, asked, id, now),
  )
}
