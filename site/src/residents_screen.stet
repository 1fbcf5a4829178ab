// The staff's table of residents.
import fields
import icons { Icon }
import router
import extra/data_table
import widgets/dialog
import ../../src/residents
import ./layout { Field, FormButtons, Shell }

data Row { id: Text, name: Text, room: Text }

Row is fields.Fields

view ResidentsScreen() at "/residents" in Shell {
  live everyone = await Server.residents.list()
  live rows = @everyone.map(it => Row { id: it.id, name: it.name, room: it.room })
  live columns = [
    data_table.column("name", "Resident"),
    data_table.column("room", "Room", cell_class: "room"),
  ]
  live table = data_table.table(@rows, row => row.id, @columns, is_paged: false)
  var is_adding = false

  <title>"Residents"</title>
  <header>
    <hgroup><h1>"Residents"</h1></hgroup>
    <button class="primary" on.click={@is_adding = true}>
      <Icon name={icons.plus}/>"Add a resident"
    </button>
  </header>
  <data_table.Search table={@table} label="Find a resident"/>
  <data_table.Table table={@table} label="Residents" empty="There are no residents yet.">
    view cell(row, field) {
      match field {
        "name" => <a class="row-link" href="/residents/{row.id}"><strong>{row.name}</strong></a>
        else => "{row.room}"
      }
    }
  </data_table.Table>
  if @is_adding { <AdmitDialog on.close={@is_adding = false}/> }
}

view AdmitDialog(on.close) {
  <dialog.Dialog aria-label="New resident" on.close={on.close()}>
    <form
      on.submit={
        id = await Server.residents.admit(form)
        router.push("/residents/{id}")
      }
    >
      <h2>"New resident"</h2>
      <Field label="Name" name="name" required autocomplete="off"/>
      <Field label="Room" name="room" required autocomplete="off"/>
      <Field
        label="Email"
        hint="They'll get a link to choose a password. Use an address that only they can read."
        name="email"
        type="email"
        required
        autocomplete="off"
      />
      <FormButtons submit="Add and invite" on.cancel={on.close()}/>
    </form>
  </dialog.Dialog>
}
