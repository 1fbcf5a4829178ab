// One note of what a resident said. Its address has its id, so its buttons never come to stand for
// a note that has taken its place.
import locale
import router
import ../../src/account
import ../../src/notes { ListedNote }
import ./layout { Shell }
import ./note_list { gist_of, title_of, waiting_for }
import ./subjects { SubjectIcon }

view NoteScreen(id: Text) at "/notes/{id}" in Shell {
  live me = await Server.account.me()
  live waiting = await Server.notes.waiting()

  <title>"A note of what was said"</title>
  if @waiting.first_where(note => note.id == id) is some(note) {
    <article class="stack asked note">
      <p class="titled">
        <SubjectIcon subject={note.subject}/>
        <a href={address_of_topic(note)}>"{note.subject.label} · for {note.resident.name}"</a>
      </p>
      <h1>{title_of(note)}</h1>
      <div class="notice outcome">
        <h2>{gist_of(note)}</h2>
        if note.saying is :answer(_, _, _, words) { <q class="as-typed">{words}</q> }
        <small>
          "Written down by {note.written.by.name} on {locale.date_time(note.written.at)}"
        </small>
      </div>
      <p role="status">
        <strong>{waiting_for(note)}</strong>
        ". It has no effect until then, and lapses 24 hours after it was written."
      </p>
      if @me.is_staff { <NoteButtons note={note}/> }
    </article>
  } else {
    <h1>"That note is no longer waiting."</h1>
    <a href="/">"Back to the questions"</a>
  }
}

type NoteAction = confirm | reject | cancel

view NoteButtons(note: ListedNote) {
  fn decide(chosen: NoteAction) {
    next = address_of_topic(note)
    match chosen {
      :confirm => await Server.notes.confirm(note.id)
      :reject => await Server.notes.reject(note.id)
      :cancel => await Server.notes.cancel(note.id)
    }

    router.replace(next)
  }

  if note.is_mine {
    <p>
      "Confirm this only if you heard {note.resident.name} say it. It then counts as their own."
    </p>
  }
  <div class="row">
    if note.is_mine {
      <button class="primary" on.click={await decide(:confirm)}>"Confirm that I heard this"</button>
      <button on.click={await decide(:reject)}>"Reject this note"</button>
    }
    <button on.click={await decide(:cancel)}>"Cancel this note"</button>
  </div>
}

// The screen that has the note's question or order.
fn address_of_topic(note: ListedNote) -> Href {
  match note.saying {
    :answer(question_id, _, _, _) => "/questions/{question_id}"
    :order(_) => "/residents/{note.resident.id}"
  }
}
