// The staff's table of who answers for each resident.
import fields
import icons { Icon }
import router
import extra/data_table
import widgets/dialog
import ../../share/authority { Chain }
import ../../share/receipt_words { ordinal }
import ../../share/subject { Subject }
import ../../src/residents
import ./form_parts { Field, FormButtons }
import ./layout { Shell }

data Row { id: Text, name: Text, room: Text }

Row is fields.Fields

fn columns() -> List<data_table.Column> {
  all: List<data_table.Column> = [
    data_table.column("name", "Resident"),
    data_table.column("room", "Room", cell_class: "room"),
  ]
  all
    + Subject.all.map(it => data_table.column(it.name, it.label, sortable: false, has_data: false))
}

view ResidentsScreen() at "/residents" in Shell {
  live everyone = await Server.residents.list()
  var shows_former = false
  live shown = @everyone.filter(it => it.has_moved_out == @shows_former)
  live rows = @shown.map(it => Row { id: it.id, name: it.name, room: it.room })
  live table = data_table.table(@rows, row => row.id, columns())
  var is_adding = false

  <title>"Residents"</title>
  <header>
    <hgroup>
      <h1>"Residents"</h1><p>"Who would answer for each of them, if you asked now."</p>
    </hgroup>
    <button class="primary" on.click={@is_adding = true}>
      <Icon name={icons.plus}/>"Add a resident"
    </button>
  </header>
  <data_table.DataTable table={@table} label="Residents" empty="There's nobody to show.">
    view filters() {
      <label><input type="checkbox" role="switch" checked={edit @shows_former}/>"Moved out"</label>
    }
    view cell(row, field) {
      chains = @everyone.first_where(it => it.id == row.id)?.chains else []
      if chains.first_where(it => it.subject.name == field) is some(chain) {
        <Speaker chain={chain}/>
      } else if field == "name" {
        <a class="row-link" href="/residents/{row.id}"><strong>{row.name}</strong></a>
      } else {
        "{row.room}"
      }
    }
  </data_table.DataTable>
  if @is_adding { <AdmitDialog on.close={@is_adding = false}/> }
}

view Speaker(chain: Chain) {
  <span class="two-lines speaker">
    if chain.is_able {
      <span class="status success">"Own decision"</span>
      if chain.deputies.is_empty() { <small class="muted">"no deputy named"</small> }
    } else if chain.acting_place() is some(place) {
      <span class="status warning">{chain.deputies[place].person.name}</span>
      <small class="muted">"{ordinal(place + 1)} deputy"</small>
    } else {
      <span class="badge danger">"Nobody"</span>
    }
  </span>
}

view AdmitDialog(on.close) {
  var email = ""

  <dialog.Dialog aria-label="New resident" on.close={on.close()}>
    <form
      on.submit={
        id = await Server.residents.admit(form)
        router.push("/residents/{id}")
      }
    >
      <h2>"New resident"</h2>
      <Field label="Name" name="name" required autocomplete="off"/>
      <Field label="Room" name="room" required autocomplete="off"/>
      <Field
        label="Email"
        hint="They'll get a link to choose a password. Use an address that only they can read. Leave it blank if they don't use a screen, but they can't be given an account later."
        name="email"
        type="email"
        value={edit @email}
        autocomplete="off"
      />
      <FormButtons
        submit={if @email.is_blank() { "Add with no account" } else { "Add and invite" }}
        on.cancel={on.close()}
      />
    </form>
  </dialog.Dialog>
}
