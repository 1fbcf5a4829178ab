// The button that says a deputy is away or back, for staff and for the deputy.
import calls { Seen }
import locale
import widgets/dialog
import ../../share/authority { Absence, Person }
import ../../src/absences
import ../../src/rows { Remark }
import ./form_parts { Field, FormButtons }

pub fn describe_absence(absence: Absence) -> Text {
  until = absence.until else return "Unreachable"
  "Unreachable until {locale.date_time(until)}"
}

pub view AbsenceButton(person: Person, absence: Absence?, is_own: Bool = false) {
  live decision = calls.deciding_on(absence?.recorded.at)
  var is_asking = false

  // The remark's field has the name that the server takes it by.
  fn start(seen: Seen<Moment?>, note: Remark, until: Moment?) {
    await Server.absences.start(person.id, seen, note, until)
    @is_asking = false
  }

  if absence is none {
    <button
      class.small={not is_own}
      aria-label={if not is_own { "Mark unreachable: {person.name}" }}
      on.click={@is_asking = true}
    >
      if is_own { "I'm away" } else { "Mark unreachable" }
    </button>
  } else {
    <button
      class.small={not is_own}
      aria-label={if not is_own { "Mark as back: {person.name}" }}
      on.click={await Server.absences.end(person.id, @decision.seen)}
    >
      if is_own { "I'm back" } else { "Mark as back" }
    </button>
  }
  if @is_asking {
    <dialog.Dialog aria-label="Unreachable" on.close={@is_asking = false}>
      <form on.submit={await start(@decision.seen, form)}>
        <hgroup>
          <h2>
            if is_own { "While you're away" } else { "{person.name} can't be reached" }
          </h2>
          <p>"From now on, questions will go to the next deputy in each order."</p>
        </hgroup>
        if absence is some(newer) { <NewerAbsence absence={newer}/> }
        <Field
          label="Note"
          hint={
            if is_own { "Only you and staff can read this." } else { "Only staff can read this." }
          }
          name="note"
          placeholder={if is_own { "On holiday" } else { "No reply to three calls" }}
        />
        <Field
          label="Until"
          hint="Leave this blank if you don't know."
          name="until"
          type="datetime-local"
        />
        <FormButtons submit="Record" on.cancel={@is_asking = false}/>
      </form>
    </dialog.Dialog>
  }
}

view NewerAbsence(absence: Absence) {
  <div class="notice attention" role="alert">
    <p>
      "Since you opened this, {absence.recorded.by.name} has recorded: "
      <strong>{describe_absence(absence)}</strong>
      ". Recording yours will replace it."
    </p>
    if not absence.note.is_blank() { <q>{absence.note}</q> }
  </div>
}
