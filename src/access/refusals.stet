// What someone is told when they can't have a question, or can't answer it.
part of access

// Someone who has lost the right to see a question is told the same as a stranger.
const no_such_question = "That question doesn't exist, or isn't one that you can see."

const already_answered = "This question has already been answered."
const already_withdrawn = "This question has been withdrawn."

const authority_ended =
  "Your authority ended after you opened this question, so your answer wasn't saved."

// Someone who once had the question, and can no longer see it, learns nothing of what became of it.
fn why_not(db: State, tx: Tx, saved: Question, speaker: Person?) -> calls.CallError {
  once_had_it = saved.turns.any(turn => turn.holder?.id == tx.user_id)
  if not may_see(db, tx.user_id, tx.role, saved) {
    return if once_had_it {
      calls.forbidden(authority_ended)
    } else {
      calls.not_found(no_such_question)
    }
  }

  match saved.status {
    :answered => calls.invalid(already_answered)
    :withdrawn => calls.invalid(already_withdrawn)
    :open if speaker?.id == tx.user_id =>
      calls.invalid("{authority_ended} It has come back, so please open it again.")
    :open if once_had_it => calls.forbidden(authority_ended)
    :open if speaker is some(person) =>
      calls.forbidden("Only {person.name} can answer this question.")
    :open => calls.forbidden("Nobody can answer this question just now.")
  }
}
