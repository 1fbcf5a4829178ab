// One question: what was asked, who may answer and why, and what came of it.
import locale
import widgets/dialog
import ../../src/account
import ../../src/notes
import ../../src/question_rows { Turn }
import ../../src/questions { Summary }
import ./answer_panel { AnswerPanel }
import ./chain_view { ChainView }
import ./earlier_card { EarlierCard }
import ./form_parts { Field, FormButtons }
import ./layout { Shell }
import ./money { pounds }
import ./note_forms { AnswerWriter }
import ./note_list { NoteList, note_on_question }
import ./outcome_view { OutcomeView, Receipt }
import ./overdue { is_overdue }
import ./subjects { SubjectIcon }

view QuestionScreen(id: Text) at "/questions/{id}" in Shell {
  live me = await Server.account.me()
  live detail = await Server.questions.one(id)
  live spoken = await Server.notes.waiting()
  live question = @detail.summary
  live note = note_on_question(id, @spoken)

  <title>{@question.wording.title}</title>
  <div class="with-aside">
    <div class="stack">
      <WhatWasAsked question={@question} is_open={@detail.outcome is none}/>
      if @detail.outcome is some(outcome) {
        <OutcomeView outcome={outcome}/>
      } else {
        if @note is some(waiting) { <NoteList notes={[waiting]}/> }
        <AnswerPanel detail={@detail} me={@me} has_note={@note is not none}/>
        if @me.is_staff {
          <AnswerWriter detail={@detail} has_note={@note is not none}/>
          <WithdrawButton id={id}/>
        }
      }
      <Trail turns={@detail.turns}/>
    </div>
    if @detail.chain is some(chain) {
      <aside class="stack">
        <EarlierCard question_id={id}/>
        <section class="card stack">
          <h2>"Who may answer"</h2>
          <ChainView chain={chain}/>
          if @me.is_staff or @me.id == chain.resident.id {
            <a href="/residents/{chain.resident.id}">"See deputies and contacts"</a>
          }
        </section>
      </aside>
    } else if @detail.outcome is some(:answered(answer)) {
      <Receipt answer={answer}/>
    }
  </div>
}

view WhatWasAsked(question: Summary, is_open: Bool) {
  live wording = question.wording

  <article class="stack asked">
    <p class="titled">
      <SubjectIcon subject={question.subject}/>
      <strong>"{question.subject.label} · for {question.resident.name}"</strong>
    </p>
    <h1>{@wording.title}</h1>
    if not @wording.details.is_blank() { <p class="as-typed">{@wording.details}</p> }
    <dl class="facts">
      if @wording.cost is some(cost) { <div><dt>"Cost"</dt><dd>{pounds(cost)}</dd></div> }
      if @wording.needed_by is some(time) {
        <div>
          <dt>"Needed by"</dt>
          <dd>
            {locale.date_time(time)}
            if is_open and is_overdue(question) { <span class="danger">" (overdue)"</span> }
          </dd>
        </div>
      }
      <div>
        <dt>"Asked by"</dt>
        <dd>"{question.asked.by.name}, {locale.date_time(question.asked.at)}"</dd>
      </div>
    </dl>
  </article>
}

view WithdrawButton(id: Text) {
  var is_asking = false

  <div><button on.click={@is_asking = true}>"Withdraw this question"</button></div>
  if @is_asking {
    <dialog.Dialog aria-label="Withdrawal" on.close={@is_asking = false}>
      <form on.submit={await Server.questions.withdraw(id, form)}>
        <h2>"Withdraw this question?"</h2>
        <Field
          label="Reason"
          hint="Anyone who can see the question can read this."
          name="reason"
          required
        />
        <FormButtons submit="Withdraw" on.cancel={@is_asking = false}/>
      </form>
    </dialog.Dialog>
  }
}

view Trail(turns: [Turn]) {
  <section class="trail stack">
    <h2>"Where it has been"</h2>
    <ol class="timeline">
      for i, turn in turns key i {
        <li>
          <p>
            match turn.holder {
              some(holder) if i == 0 => "Put to {holder.name}"
              some(holder) => "Passed to {holder.name}"
              none => "Nobody could answer"
            }
          </p>
          <small class="muted">
            {locale.date_time(turn.since)}
            if turn.opened is some(time) { " · opened {locale.date_time(time)}" }
          </small>
        </li>
      }
    </ol>
  </section>
}
