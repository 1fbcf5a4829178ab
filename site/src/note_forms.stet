// The forms in which staff write down what a resident said, and name a witness.
import calls { Seen }
import widgets/dialog
import ../../share/authority { Chain }
import ../../src/contacts { ListedContact }
import ../../src/notes
import ../../src/people
import ../../src/questions { Detail }
import ./deputy_picker { DeputyPicker, picked_ids }
import ./form_parts { ChoiceTiles, FormButtons }

pub view AnswerWriter(detail: Detail, has_note: Bool) {
  live resident = detail.summary.resident
  live is_with_resident = detail.summary.turn.holder?.id == @resident.id
  live turn = detail.turns.size
  var is_writing = false

  // This doesn't follow the screen, so that the server can tell if the question has left the
  // resident since.
  var opened_turn: Int? = none

  task open_when_with_resident {
    run while @is_with_resident and @opened_turn is none

    @opened_turn = @turn
  }

  opened = @opened_turn else return

  if @is_with_resident and opened != @turn {
    <div class="notice attention" role="alert">
      <p>
        "Since you opened this question, it has left {@resident.name} and come back. Things may have changed."
      </p>
      <button on.click={@opened_turn = @turn}>"Open it again"</button>
    </div>
  } else if @is_with_resident and not has_note {
    <div>
      <button class="primary has-name" on.click={@is_writing = true}>
        "Write down {@resident.name}'s answer"
      </button>
    </div>
  }
  if @is_writing {
    <dialog.Dialog aria-label="Spoken answer" on.close={@is_writing = false}>
      <form
        on.submit={
          _ = await Server.notes.write_answer(detail.summary.id, opened, form)
          @is_writing = false
        }
      >
        <hgroup><h2>"What {@resident.name} said"</h2><p>{detail.summary.wording.title}</p></hgroup>
        <ChoiceTiles label="Their answer"/>
        <label>"Their own words" <textarea name="words" rows="2" required></textarea></label>
        <WitnessField/>
        <FormButtons submit="Write it down" on.cancel={@is_writing = false}/>
      </form>
    </dialog.Dialog>
  }
}

pub view OrderWriter(chain: Chain, has_note: Bool) {
  var is_writing = false

  if not has_note {
    <button
      aria-label="Write down {chain.resident.name}'s choice for {chain.subject.name}"
      on.click={@is_writing = true}
    >
      "Write down their choice"
    </button>
  }
  if @is_writing {
    <SpokenOrderDialog chain={chain} on.close={@is_writing = false}/>
  }
}

view SpokenOrderDialog(chain: Chain, on.close) {
  live contacts_now = Server.contacts.list(chain.resident.id)
  var ids: List<Text> = chain.deputies.map(deputy => deputy.person.id)

  // Unlike in `OrderDialog`, a second press doesn't replace a newer order. The resident wasn't
  // talking about that one.
  var named_at_opening = chain.named

  fn save(trusted: List<ListedContact>, witness_id: Text) {
    // allow(unchecked-edit): no refresh changes this value.
    seen = Seen.of(@named_at_opening)
    deputy_ids = picked_ids(@ids, trusted)
    _ = await Server.notes.write_order(
      chain.resident.id, chain.subject, seen, deputy_ids, witness_id,
    )
    await on.close()
  }

  trusted = @contacts_now else return

  <dialog.Dialog aria-label="Spoken order of deputies" on.close={on.close()}>
    // allow(unchecked-edit): the witness is its only named field, and starts blank.
    <form on.submit={await save(trusted, form)}>
      <hgroup>
        <h2>"Whom {chain.resident.name} chose for {chain.subject.name}"</h2>
        <p>"The first is asked first. Drag a name, or tap its handle and then its new place."</p>
      </hgroup>
      <DeputyPicker ids={edit @ids} trusted={trusted}/>
      <WitnessField/>
      <FormButtons submit="Write it down" on.cancel={on.close()}/>
    </form>
  </dialog.Dialog>
}

view WitnessField() {
  live colleagues = Server.people.witnesses()

  <div>
    <label>
      "Witness"
      <select name="witness_id" required>
        <option value="">"Choose who else heard it"</option>
        for person in @colleagues else [] key person.id {
          <option value={person.id}>{person.name}</option>
        }
      </select>
    </label>
    <small class="muted">
      if @colleagues?.is_empty() == true {
        "No other member of staff can sign in, so there's nobody to be the witness."
      } else {
        "It counts once they've signed in and confirmed it, within 24 hours."
      }
    </small>
  </div>
}
