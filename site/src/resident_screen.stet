// One resident's screen, for staff and for the resident.
import ../../src/account
import ../../src/contacts
import ../../src/residents
import ./contact_list { ContactList }
import ./history_list { HistoryList }
import ./layout { Shell }

view ResidentScreen(id: Text) at "/residents/{id}" in Shell {
  live me = await Server.account.me()
  live resident = await Server.residents.one(id)
  live trusted = await Server.contacts.list(id)

  <title>{@resident.name}</title>
  <header>
    <hgroup>
      <h1>{@resident.name}</h1>
      <p>"Room {@resident.room}"</p>
    </hgroup>
  </header>
  <div class="columns">
    <ContactList resident_id={id} trusted={@trusted} may_change={@me.is_staff}/>
    <HistoryList resident_id={id}/>
  </div>
}
