// A resident's contacts, and the staff's forms for adding and changing them.
import avatar { Avatar }
import editing { Draft }
import icons { Icon }
import widgets/dialog
import widgets/menus
import ../../share/authority { Person }
import ../../src/contacts { ListedContact }
import ./absence_controls { AbsenceButton, describe_absence }
import ./form_parts { Field, FormButtons }

pub view ContactList(resident_id: Text, trusted: [ListedContact], may_change: Bool) {
  var is_adding = false

  <section class="contacts">
    <header>
      <h2>"Trusted contacts"</h2>
      if may_change {
        <button class="small" on.click={@is_adding = true}>
          <Icon name={icons.plus}/>"Add a contact"
        </button>
      }
    </header>
    if trusted.is_empty() {
      <p class="empty">"Deputies are chosen from the family and friends whom staff add here."</p>
    }
    <ul class="list">
      for contact in trusted {
        <ContactRow resident_id={resident_id} contact={contact} may_change={may_change}/>
      }
    </ul>
    if @is_adding {
      <NewContactDialog resident_id={resident_id} on.close={@is_adding = false}/>
    }
  </section>
}

view ContactRow(resident_id: Text, contact: ListedContact, may_change: Bool) {
  var is_editing = false

  action remove() {
    skip if running

    if await dialog.confirm(
      "Remove {contact.name} as a contact?",
      accept: "Remove",
      is_destructive: true,
    ) {
      await Server.contacts.remove(resident_id, contact.id)
    }
  }

  <li>
    <Avatar name={contact.name}/>
    <div>
      <strong>{contact.name}</strong>
      <small>
        {contact.details.relationship}
        if not contact.details.phone.is_blank() { " · {contact.details.phone}" }
      </small>
      if contact.absence is some(absence) {
        <span class="status warning">{describe_absence(absence)}</span>
      }
    </div>
    if may_change {
      <AbsenceButton
        person={Person { id: contact.id, name: contact.name }}
        absence={contact.absence}
      />
      <menus.Menu class="ghost icon" aria-label="More for {contact.name}">
        view label() { <Icon name={icons.ellipsis}/> }
        <menus.MenuItem on.click={@is_editing = true}>"Edit details"</menus.MenuItem>
        <menus.MenuItem on.click={remove()}>"Remove contact"</menus.MenuItem>
      </menus.Menu>
    }
    if @is_editing {
      <ContactEditor resident_id={resident_id} contact={contact} on.close={@is_editing = false}/>
    }
  </li>
}

view NewContactDialog(resident_id: Text, on.close) {
  <dialog.Dialog aria-label="New contact" on.close={on.close()}>
    <form
      on.submit={
        _ = await Server.contacts.add(resident_id, form)
        on.close()
      }
    >
      <h2>"New contact"</h2>
      <Field label="Name" name="name" required autocomplete="off"/>
      <Field label="Relationship" name="relationship" placeholder="Daughter" required/>
      <Field label="Phone" name="phone" type="tel" autocomplete="off"/>
      <Field
        label="Email"
        hint="If they have no account yet, they'll get a link to choose a password."
        name="email"
        type="email"
        required
        autocomplete="off"
      />
      <FormButtons submit="Add contact" on.cancel={on.close()}/>
    </form>
  </dialog.Dialog>
}

view ContactEditor(resident_id: Text, contact: ListedContact, on.close) {
  var draft = Draft.of(contact.details)

  <dialog.Dialog aria-label="Contact's details" on.close={on.close()}>
    <form
      edits={edit @draft}
      key={contact.id}
      on.submit={
        await Server.contacts.update(resident_id, contact.id, form)
        on.close()
      }
    >
      <h2>{contact.name}</h2>
      <Field label="Relationship" value={edit @draft.relationship} required/>
      <Field label="Phone" type="tel" value={edit @draft.phone} autocomplete="off"/>
      <FormButtons submit="Save" on.cancel={on.close()}/>
    </form>
  </dialog.Dialog>
}
