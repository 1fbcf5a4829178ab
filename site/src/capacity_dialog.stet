// The staff's form for recording which subjects a resident can decide about.
import editing { Draft }
import widgets/dialog
import ../../src/capacity { Ability }
import ../../src/residents { Profile }
import ./form_parts { FormButtons }

pub view CapacityDialog(resident: Profile, on.close) {
  live saved =
    resident.chains.map(chain => Ability { subject: chain.subject, is_able: chain.is_able })
  var draft = Draft.of(@saved)

  <dialog.Dialog aria-label="Ability to decide" on.close={on.close()}>
    <form
      edits={edit @draft}
      key={resident.id}
      data-never-store=""
      on.submit={
        await Server.capacity.record(resident.id, form)
        on.close()
      }
    >
      <h2>"What can {resident.name} decide about?"</h2>
      for i, ability in @draft {
        subject = ability.subject.value() else continue
        <label class="ability">
          <strong>{subject.label}</strong>
          <span class="muted">
            if ability.is_able.value() == true { "Can decide" } else { "Can't decide" }
          </span>
          <input
            type="checkbox"
            role="switch"
            aria-label="Can decide about {subject.name}"
            checked={edit @draft[i].is_able}
          />
        </label>
      }
      <div>
        <label>"Reason" <textarea name="reason" required></textarea></label>
        <small class="muted">"Only staff and {resident.name} can read this."</small>
      </div>
      <FormButtons submit="Record" on.cancel={on.close()}/>
    </form>
  </dialog.Dialog>
}
