// The things that staff seldom do for a resident: changing their room, and moving them out.
import editing { Draft }
import icons { Icon }
import widgets/dialog
import widgets/menus
import ../../src/residents { Profile }
import ./form_parts { Field, FormButtons }

pub view ResidentMenu(resident: Profile) {
  var is_changing_room = false

  action move_out() {
    skip if running

    detail = "Their records are kept, and no more questions can be asked for them."
    if await dialog.confirm("Has {resident.name} moved out?", detail, accept: "Yes, moved out") {
      await Server.residents.set_moved_out(resident.id, true)
    }
  }

  <menus.Menu class="icon" aria-label="More for {resident.name}">
    view label() { <Icon name={icons.ellipsis}/> }
    <menus.MenuItem on.click={@is_changing_room = true}>"Change room"</menus.MenuItem>
    if resident.has_moved_out {
      <menus.MenuItem on.click={await Server.residents.set_moved_out(resident.id, false)}>
        "Move back in"
      </menus.MenuItem>
    } else {
      <menus.MenuItem on.click={move_out()}>"Move out"</menus.MenuItem>
    }
  </menus.Menu>
  if @is_changing_room {
    <RoomEditor resident={resident} on.close={@is_changing_room = false}/>
  }
}

view RoomEditor(resident: Profile, on.close) {
  var draft = Draft.of(resident.room)

  <dialog.Dialog aria-label="Change of room" on.close={on.close()}>
    <form
      edits={edit @draft}
      key={resident.id}
      on.submit={
        await Server.residents.change_room(resident.id, form)
        on.close()
      }
    >
      <h2>"{resident.name}'s room"</h2>
      <Field label="Room" value={edit @draft} required/>
      <FormButtons submit="Save" on.cancel={on.close()}/>
    </form>
  </dialog.Dialog>
}
