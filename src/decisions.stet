// The record of closed questions, a page at a time.
import fields
import text_search
import extra/data_table { Query, ServerPage }
import server/backend { User }
import ../share/authority { Chain }
import ../share/receipt_words { ordinal }
import ../share/subject { Subject }
import ./access
import ./question_rows { Question }
import ./state { State }

pub type Verdict = yes | no | withdrawn

// `footing` says in what capacity `author` acted.
pub data Decision {
  id: Text,
  title: Text,
  resident: Text,
  subject: Subject,
  verdict: Verdict,
  author: Text,
  footing: Text,
  closed: Moment,
}

pub Decision is fields.Fields

// The decisions that the user may see, in order of when they were made.
export query list(user: User, db: State, query: Query) -> ServerPage<Decision> {
  questions = db.questions.all().to_list()
  page_of(questions.map(((id, question)) => decision_on(db, user, id, question)), query)
}

// This isn't given the tables, so privacy.stet's proof knows that it can't count a hidden row.
fn page_of(decisions: [Decision?], query: Query) -> ServerPage<Decision> {
  var found = decisions.filter_map(decision => decision)
  wanted = Wanted.of(query)
  found.retain(decision => wanted.has(decision))
  found.sort_by(decision => decision.closed)
  if query.order("-closed").is_descending { found.reverse() }
  query.page_of(found)
}

// Returns none if the question is open, or the user may not see it.
fn decision_on(db: State, user: User, id: Str, question: Question) -> Decision? {
  claim if result is not none { access.is_entitled(db, user, id) }

  contents = try access.contents(db, user, id)
  (verdict, stamp, footing) = match try contents.outcome {
    :answered(answer) => (
      if answer.choice is :yes { Verdict.yes } else { Verdict.no },
      answer.given,
      footing_of(answer.receipt),
    )
    :withdrawn(withdrawal) => (Verdict.withdrawn, withdrawal.recorded, Text("staff"))
  }

  Decision {
    id,
    title: contents.wording.title,
    resident: db.name_of(question.resident_id),
    subject: question.subject,
    verdict,
    author: stamp.by.name,
    footing,
    closed: stamp.at,
  }
}

fn footing_of(receipt: Chain) -> Text {
  place = receipt.acting_place() else return "the resident"
  "{ordinal(place + 1)} deputy"
}

// What a query asks for. A query can be as long as its sender likes, so it's read once, and not for
// each row. `words` are folded, and none is repeated.
data Wanted { words: Set<Text>, subjects: List<Subject>, verdicts: List<Verdict> }

fn Wanted.of(query: Query) -> Wanted {
  (subjects, verdicts) = (query.filter_values("subject"), query.filter_values("verdict"))
  Wanted {
    words: Set.of(query.search_words()),
    subjects: Subject.all.filter(it => passes(subjects, it.name)),
    verdicts: Verdict.all.filter(it => passes(verdicts, it.name)),
  }
}

fn Wanted.has(self, decision: Decision) -> Bool {
  text = text_search.fold("{decision.title} {decision.resident} {decision.author}")
  @subjects.has(decision.subject)
    and @verdicts.has(decision.verdict)
    and @words.all(word => text.contains(word))
}

fn passes(chosen: [Text], value: Str) -> Bool { chosen.is_empty() or chosen.has(value) }
