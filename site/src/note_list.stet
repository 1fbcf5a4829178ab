// Notes of what a resident said, as they're listed while they wait for their witnesses.
import widgets/relative_time { RelativeTime }
import ../../share/authority { Chain }
import ../../src/notes { ListedNote }
import ./order_words { in_order }
import ./subjects { SubjectIcon }

pub fn note_on_question(id: Str, waiting: [ListedNote]) -> ListedNote? {
  waiting.first_where(note => note.saying is :answer(question_id, _, _, _) and question_id == id)
}

pub fn note_on_order(chain: Chain, waiting: [ListedNote]) -> ListedNote? {
  waiting.first_where(note => {
    note.saying is :order(_)
      and note.resident.id == chain.resident.id
      and note.subject == chain.subject
  })
}

pub fn title_of(note: ListedNote) -> Text {
  match note.saying {
    :answer(_, title, _, _) => "{note.resident.name}'s answer to “{title}”"
    :order(_) => "{note.resident.name}'s deputies for {note.subject.name}"
  }
}

pub fn gist_of(note: ListedNote) -> Text {
  match note.saying {
    :answer(_, _, choice, _) => "Said {choice.name}"
    :order(names) => "Chose {in_order(names)}"
  }
}

pub fn waiting_for(note: ListedNote) -> Text { "Waiting for {note.witness.name} to confirm" }

pub view WaitingLink(note: ListedNote) {
  <p class="waiting-link">
    "{gist_of(note)}, aloud. " <a href="/notes/{note.id}">{waiting_for(note)}</a>
  </p>
}

pub view NoteList(notes: [ListedNote]) {
  <ul class="questions notes">
    for note in notes {
      <li class="card" class.mine={note.is_mine}>
        <SubjectIcon subject={note.subject}/>
        <div class="question-words">
          <a href="/notes/{note.id}">{title_of(note)}</a>
          <small class="muted">
            "{gist_of(note)} · written down by {note.written.by.name}, "
            <RelativeTime at={note.written.at} is_past={true}/>
          </small>
        </div>
        <div class="holder">
          <span class="badge" class.primary={note.is_mine}>{waiting_for(note)}</span>
        </div>
      </li>
    }
  </ul>
}
