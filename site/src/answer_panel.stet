// The form for answering an open question, or else the reason why this person can't.
import icons { Icon }
import router
import ../../share/authority { Person }
import ../../src/account { Me }
import ../../src/answers
import ../../src/contacts
import ../../src/people
import ../../src/questions { Detail, Summary }
import ./absence_controls { AbsenceButton }
import ./form_parts { ChoiceTiles }
import ./obstacles { ObstacleBadge, obstacle_to }

// How far this person had got with answering. The error page replaces a deputy's screen while the
// question is with the resident, so this is kept outside the view until they go elsewhere.
data Progress { question_id: Text, opened_turn: Int?, comment: Text }

var progress: Progress? = none

task forget_on_leaving {
  restart on router.url

  if @progress is some(kept) and not router.segments().has(kept.question_id) { @progress = none }
}

fn progress_on(question_id: Str) -> Progress? {
  if @progress?.question_id == question_id { @progress } else { none }
}

pub view AnswerPanel(detail: Detail, me: Me, has_note: Bool) {
  live question = detail.summary
  live turn = detail.turns.size

  // The turn in which this person opened the question. It doesn't follow the screen, so that the
  // server can tell if their authority has ended since.
  var opened_turn: Int? = progress_on(detail.summary.id)?.opened_turn

  // This outlasts the form, in case the question comes back. Their yes or no has to be chosen
  // afresh.
  var comment = progress_on(detail.summary.id)?.comment else ""

  task keep_progress {
    restart on @opened_turn, @comment

    @progress = Progress { question_id: @question.id, opened_turn: @opened_turn, comment: @comment }
  }

  task open_when_mine {
    run while @question.is_mine and @opened_turn is none

    @opened_turn = @turn
  }

  if not @question.is_mine {
    <NotYours
      detail={detail}
      was_mine={@opened_turn is not none}
      is_staff={me.is_staff}
      has_note={has_note}
    />
  } else if @opened_turn == @turn {
    <AnswerForm
      id={@question.id}
      turn={@turn}
      for_whom={if me.is_resident { none } else { @question.resident.name }}
      comment={edit @comment}
    />
  } else if @opened_turn is not none {
    <div class="notice attention" role="alert">
      <p>
        "Since you opened this question, it has left you and come back. Things may have changed."
      </p>
      <button on.click={@opened_turn = @turn}>"Open it again"</button>
    </div>
  }
}

// `for_whom` is none if the resident is answering.
view AnswerForm(id: Text, turn: Int, for_whom: Text?, edit comment: Text) {
  // This is only a courtesy to staff, so the person isn't troubled if it fails.
  task tell_staff {
    await Server.answers.mark_opened(id, turn) catch _ {}
  }

  <form class="card answer-form" on.submit={await Server.answers.give(id, turn, form)}>
    <h2>
      if for_whom is some(name) { "Your answer for {name}" } else { "Your answer" }
    </h2>
    <ChoiceTiles label="Your answer"/>
    <label>
      "Anything to add? (optional)"
      <textarea name="comment" rows="2" value={edit @comment}></textarea>
    </label>
    <footer>
      <small class="muted">"It can't be changed once it's sent."</small>
      <button class="primary">"Send answer"</button>
    </footer>
  </form>
}

view NotYours(detail: Detail, was_mine: Bool, is_staff: Bool, has_note: Bool) {
  live holder = detail.summary.turn.holder

  <div class="notice" class.attention={was_mine or @holder is none} role="status">
    <p>
      if was_mine {
        "Your authority ended after you opened this question, so you can't answer it. "
      }
      if @holder is some(person) {
        "It's waiting for {person.name} to answer."
      } else {
        "Nobody can answer it just now. It will move on by itself as soon as somebody can."
      }
    </p>
    if is_staff and not has_note { <WhyStuck question={detail.summary}/> }
    if is_staff and @holder is some(person) and person.id != detail.summary.resident.id {
      <Chase resident_id={detail.summary.resident.id} deputy={person} key={person.id}/>
    } else if is_staff and @holder is none {
      <p>
        "Try the deputies again, review whether the resident can decide, or speak to the manager."
      </p>
    }
  </div>
}

view WhyStuck(question: Summary) {
  live accounts = Server.people.shut_out()

  if @accounts is some(shut_out) and obstacle_to(question, shut_out) is some(obstacle) {
    <ObstacleBadge obstacle={obstacle}/>
  }
}

// What staff need when a deputy is slow to answer: their number, and a way to pass them over.
view Chase(resident_id: Text, deputy: Person) {
  live trusted = Server.contacts.list(resident_id)
  live phone = @trusted?.first_where(contact => contact.id == deputy.id)?.details.phone else ""

  <div class="row">
    if not @phone.is_blank() {
      <span class="phone"><Icon name={icons.phone}/>" {@phone}"</span>
    }
    <AbsenceButton person={deputy} absence={none}/>
  </div>
}
