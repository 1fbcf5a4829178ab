// A resident's history, newest first, a page at a time.
import calls
import locale
import ../../share/subject { Subject }
import ../../src/history
import ../../src/note_rows { Saying }
import ../../src/rows { Event, Happening }
import ./order_words { describe_naming, describe_order, in_order }

pub view HistoryList(resident_id: Text) {
  var before: Text? = none
  live latest = Server.history.list(resident_id, @before)
  live page = calls.keep_previous(@latest)

  <section class="history">
    <h2>"History"</h2>
    if @page.value is some(shown) {
      <ol class="timeline">
        for listed in shown.events { <EventItem event={listed.event}/> }
      </ol>
      <div class="row">
        if @before is not none {
          <button class="small" on.click={@before = none}>"Newest"</button>
        }
        if shown.next is some(next) {
          <button class="small" on.click={@before = next}>"Earlier"</button>
        }
      </div>
    }
  </section>
}

view EventItem(event: Event) {
  live recorded = event.recorded
  live caption = event.note

  <li>
    <p>{describe(event.what, @recorded.by.name)}</p>
    if not @caption.is_blank() { <q>{@caption}</q> }
    <small class="muted">
      {locale.date_time(@recorded.at)}
      if not @recorded.by.name.is_empty() { " · {@recorded.by.name}" }
    </small>
  </li>
}

fn describe(what: Happening, author: Str) -> Text {
  match what {
    :moved_in => "Moved in"
    :moved_out => "Moved out"
    :contact_added(name) => "{name} was added as a contact"
    :contact_removed(name) => "{name} was removed as a contact"
    :order_set(subject, names) => describe_order(subject, names)
    :order_spoken(subject, names, named) =>
      "{describe_order(subject, names)}. {describe_naming(named)}"
    :went_away(name, none) => "{name} is unreachable"
    :went_away(name, some(until)) => "{name} is unreachable until {locale.date_time(until)}"
    :came_back(name) => "{name} can be reached again"
    :note_rejected(subject, saying, written) => "{author} rejected a note that {written.by.name} wrote on {locale.date_time(written.at)}. {describe_saying(subject, saying)}"
    :assessed(lost, regained) => {
      var sentences = List<Text>()
      if not lost.is_empty() { sentences.push("Can't decide about {list_of(lost)}.") }
      if not regained.is_empty() {
        sentences.push("Can decide about {list_of(regained)} again.")
      }

      sentences.join(" ")
    }
  }
}

fn describe_saying(subject: Subject, saying: Saying) -> Text {
  match saying {
    :answer(_, title, choice, words) => "It answered “{title}” with {choice.name}: “{words}”"
    :order(names) => "It chose {in_order(names)} for {subject.name}."
  }
}

fn list_of(subjects: [Subject]) -> Text { locale.list(subjects.map(subject => Text(subject.name))) }
