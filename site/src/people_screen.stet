// The staff's table of accounts. For anyone else the query is refused, and they get the error page.
import fields
import icons { Icon }
import extra/data_table { DataTable }
import widgets/dialog
import widgets/menus
import widgets/toasts
import ../../src/account
import ../../src/people { Account }
import ../../src/roles { Role }
import ./form_parts { Field, FormButtons }
import ./layout { Shell }

data Row { id: Text, name: Text, email: Text, part: Text, status: Text }

Row is fields.Fields

fn row_of(person: Account) -> Row {
  status = if person.is_disabled {
    "Disabled"
  } else if person.is_invited {
    "Invited"
  } else {
    "Active"
  }

  Row { id: person.id, name: person.name, email: person.email, part: part_of(person), status }
}

fn part_of(person: Account) -> Text {
  match person.role {
    :admin => "Manager"
    :staff => "Staff"
    :member if person.is_resident => "Resident"
    :member if person.contact_of.is_empty() => "No part at present"
    :member => "Contact of {person.contact_of.join(", ")}"
  }
}

table label_of(role: Role) -> Str {
  :member => "an ordinary member"
  :staff  => "staff"
  :admin  => "a manager"
}

view PeopleScreen() at "/people" in Shell {
  live everyone = await Server.people.list()
  live me = await Server.account.me()
  live columns = [
    data_table.column("name", "Name"),
    data_table.column("email", "Email"),
    data_table.column("part", "Who they are", cell_class: "part"),
    data_table.column("status", "Account", filter: true),
    data_table.actions_column("Actions"),
  ]
  live table =
    data_table.table(@everyone.map(row_of), row => row.id, @columns, default_sort: "name")
  var is_inviting = false

  <title>"People"</title>
  <header>
    <hgroup>
      <h1>"People"</h1>
      <p>"Everyone who can sign in. Add residents and their contacts under Residents."</p>
    </hgroup>
    if @me.is_manager {
      <button class="primary" on.click={@is_inviting = true}>
        <Icon name={icons.plus}/>"Invite staff"
      </button>
    }
  </header>
  <DataTable table={@table} label="People">
    view cell(row, field) {
      match field {
        "name" => <strong>{row.name}</strong>
        "actions" => {
          person = @everyone.first_where(it => it.id == row.id) else return
          if person.may_change {
            <AccountMenu person={person} is_manager={@me.is_manager}/>
          }
        }
        else => "{@table.cell_text(row, field)}"
      }
    }
  </DataTable>
  if @is_inviting { <InviteDialog on.close={@is_inviting = false}/> }
}

view AccountMenu(person: Account, is_manager: Bool) {
  live has_part = person.is_resident or not person.contact_of.is_empty()

  fn invite_again() {
    await Server.people.invite(person.name, person.email, person.role)
    toasts.show("A new link is on its way to {person.email}.", kind: :success)
  }

  <menus.Menu class="ghost icon" aria-label="More for {person.name}">
    view label() { <Icon name={icons.ellipsis}/> }
    if person.is_invited and not person.is_disabled {
      <menus.MenuItem on.click={await invite_again()}>"Send the invitation again"</menus.MenuItem>
    }
    for role in Role.all.filter(it => is_manager and not @has_part and it != person.role) key role {
      <menus.MenuItem on.click={await Server.people.set_role(person.id, role)}>
        "Make {label_of(role)}"
      </menus.MenuItem>
    }
    <menus.MenuItem on.click={await Server.people.set_disabled(person.id, not person.is_disabled)}>
      if person.is_disabled { "Enable account" } else { "Disable account" }
    </menus.MenuItem>
    if person.is_invited and not @has_part {
      <menus.MenuItem on.click={await Server.people.withdraw(person.id)}>
        "Delete the invitation"
      </menus.MenuItem>
    }
  </menus.Menu>
}

view InviteDialog(on.close) {
  <dialog.Dialog aria-label="Invitation" on.close={on.close()}>
    <form
      on.submit={
        await Server.people.invite(form)
        on.close()
      }
    >
      <h2>"Invite a member of staff"</h2>
      <Field label="Their name" name="name" required autocomplete="off"/>
      <Field label="Their email" name="email" type="email" required autocomplete="off"/>
      <label>
        "Their role"
        <select name="role">
          <option value="staff">"Staff"</option><option value="admin">"Manager"</option>
        </select>
      </label>
      <p class="muted">"A manager can demote or disable any other manager, including you."</p>
      <FormButtons submit="Invite" on.cancel={on.close()}/>
    </form>
  </dialog.Dialog>
}
