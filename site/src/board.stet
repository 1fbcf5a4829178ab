// The staff's board of every open question.
import icons { Icon }
import ../../src/notes { ListedNote }
import ../../src/people { ShutOut }
import ../../src/questions { Summary }
import ./board_asides { AwayDeputies, LatestDecisions }
import ./note_list { NoteList }
import ./obstacles { obstacle_to }
import ./orders_to_check { OrdersToCheck }
import ./overdue { is_overdue }
import ./question_list { QuestionList }

pub view Board(open: [Summary], notes: [ListedNote]) {
  live accounts = Server.people.shut_out()
  live shut_out = @accounts else []
  live stuck = open.filter(question => is_stuck(question, @shut_out))
  live waiting = open.filter(question => not is_stuck(question, @shut_out))
  live with_nobody = open.count(question => question.turn.holder is none)
  live with_residents = open.count(question => question.turn.holder?.id == question.resident.id)
  live overdue = open.count(question => is_overdue(question))

  <title>"Decision board"</title>
  <header>
    <hgroup><h1>"Decision board"</h1><p>"Every open question, and who has it now."</p></hgroup>
    <a class="button primary" href="/ask"><Icon name={icons.plus}/>"Ask a question"</a>
  </header>
  <dl class="stats">
    <div><dt>"With residents"</dt><dd>"{@with_residents}"</dd></div>
    <div><dt>"With deputies"</dt><dd>"{open.size - @with_nobody - @with_residents}"</dd></div>
    <div><dt>"With nobody"</dt><dd class.danger={@with_nobody > 0}>"{@with_nobody}"</dd></div>
    <div><dt>"Overdue"</dt><dd class.danger={@overdue > 0}>"{@overdue}"</dd></div>
  </dl>
  <div class="with-aside board">
    <div class="stack">
      if not notes.is_empty() {
        <section class="stack" id="notes">
          <h2>"Waiting for a witness"</h2>
          <NoteList notes={notes}/>
        </section>
      }
      if not @stuck.is_empty() {
        <section class="stack" id="stuck">
          <h2>"Needs your attention"</h2>
          <QuestionList questions={@stuck} notes={notes} shut_out={@shut_out}/>
        </section>
      }
      <OrdersToCheck shut_out={@shut_out} notes={notes}/>
      <section class="stack" id="waiting">
        <h2>"Waiting for an answer"</h2>
        if @waiting.is_empty() { <p class="empty">"No question is waiting for an answer."</p> }
        <QuestionList questions={@waiting} notes={notes}/>
      </section>
    </div>
    <aside class="stack"><LatestDecisions/><AwayDeputies/></aside>
  </div>
}

fn is_stuck(question: Summary, shut_out: [ShutOut]) -> Bool {
  question.turn.holder is none or obstacle_to(question, shut_out) is not none
}
