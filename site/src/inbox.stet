// The first screen for a resident or a deputy.
import ../../share/authority { Chain }
import ../../src/account { Me }
import ../../src/notes { ListedNote }
import ../../src/questions { Summary }
import ./note_list { NoteList }
import ./order_notice { OrderNotice }
import ./question_list { QuestionList }

pub view Inbox(me: Me, open: [Summary], notes: [ListedNote], chains: [Chain]) {
  live mine = open.filter(question => question.is_mine)
  live others = open.filter(question => not question.is_mine)

  <title>
    if @mine.is_empty() { "Your questions" } else { "({@mine.size}) Your questions" }
  </title>
  <header>
    <hgroup>
      <h1>"Hello, {me.name}"</h1>
      <p role="status">
        match @mine.size {
          0 => "Nothing needs your answer just now."
          1 => "One question is waiting for your answer."
          else => "{@mine.size} questions are waiting for your answer."
        }
      </p>
    </hgroup>
  </header>
  for chain in chains if me.is_resident and chain.needs_checking() key chain.subject {
    <OrderNotice chain={chain}/>
  }
  if not @mine.is_empty() {
    <div id="mine"><QuestionList questions={@mine} notes={notes}/></div>
  }
  if not notes.is_empty() {
    <section id="notes">
      <h2>"What staff have written down for you"</h2><NoteList notes={notes}/>
    </section>
  }
  if not @others.is_empty() {
    <section id="others">
      <h2>
        if me.is_resident { "Being asked on your behalf" } else { "With someone else" }
      </h2>
      <QuestionList questions={@others}/>
    </section>
  }
}
