// One resident's screen, for staff and for the resident.
import ../../src/account
import ../../src/contacts
import ../../src/orders
import ../../src/residents
import ./capacity_dialog { CapacityDialog }
import ./contact_list { ContactList }
import ./history_list { HistoryList }
import ./layout { Shell }
import ./subject_card { SubjectCard }

view ResidentScreen(id: Text) at "/residents/{id}" in Shell {
  live me = await Server.account.me()
  live resident = await Server.residents.one(id)
  live trusted = await Server.contacts.list(id)
  live changeable = await Server.orders.changeable(id)
  var is_assessing = false

  <title>{@resident.name}</title>
  <header>
    <hgroup>
      <h1>{@resident.name}</h1>
      <p>"Room {@resident.room}"</p>
    </hgroup>
    if @me.is_staff {
      <button on.click={@is_assessing = true}>"Record ability to decide"</button>
      <a class="button primary" href="/ask?resident={id}">"Ask a question"</a>
    }
  </header>
  if @is_assessing {
    <CapacityDialog resident={@resident} on.close={@is_assessing = false}/>
  }
  <div class="subject-cards">
    for chain in @resident.chains key chain.subject {
      <SubjectCard chain={chain} trusted={@trusted} may_reorder={@changeable.has(chain.subject)}/>
    }
  </div>
  <div class="columns">
    <ContactList resident_id={id} trusted={@trusted} may_change={@me.is_staff}/>
    <HistoryList resident_id={id}/>
  </div>
}
