// Open questions, as they're listed on the board and on each person's first screen.
import locale
import widgets/relative_time { RelativeTime }
import ../../src/notes { ListedNote }
import ../../src/people { Obstacle, ShutOut }
import ../../src/questions { Summary }
import ./money { pounds }
import ./note_list { note_on_question, waiting_for }
import ./obstacles { ObstacleBadge, obstacle_to }
import ./overdue { is_overdue }
import ./subjects { SubjectIcon }

pub view QuestionList(questions: [Summary], notes: [ListedNote] = [], shut_out: [ShutOut] = []) {
  <ul class="questions">
    for question in questions {
      <QuestionRow
        question={question}
        note={note_on_question(question.id, notes)}
        obstacle={obstacle_to(question, shut_out)}
      />
    }
  </ul>
}

view QuestionRow(question: Summary, note: ListedNote?, obstacle: Obstacle?) {
  live wording = question.wording

  <li class="card" class.mine={question.is_mine}>
    <SubjectIcon subject={question.subject}/>
    <div class="question-words">
      <a href="/questions/{question.id}">{@wording.title}</a>
      <small class="muted">
        "{question.resident.name} · {question.subject.label}"
        if @wording.cost is some(cost) { " · {pounds(cost)}" }
        " · asked "
        <RelativeTime at={question.asked.at} is_past={true}/>
      </small>
      if is_overdue(question) {
        <span class="status danger">"Overdue"</span>
      } else if @wording.needed_by is some(time) {
        <small>"Needed by {locale.date_time(time)}"</small>
      }
    </div>
    <div class="holder">
      if question.is_mine {
        <span class="button primary">"Answer"</span>
        if note is some(waiting) { <small class="muted">{waiting_for(waiting)}</small> }
      } else if question.turn.holder is some(holder) {
        <strong>"With {holder.name}"</strong>
        if note is some(waiting) {
          <span class="badge">{waiting_for(waiting)}</span>
        } else if obstacle is some(reason) {
          <ObstacleBadge obstacle={reason}/>
        } else if question.turn.opened is some(time) {
          <small class="muted">"Opened " <RelativeTime at={time} is_past={true}/></small>
        } else {
          <small class="muted">"Not opened yet"</small>
        }
      } else {
        <span class="badge danger">"Nobody can answer"</span>
      }
    </div>
  </li>
}
