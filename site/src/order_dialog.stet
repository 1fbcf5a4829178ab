// The form in which a resident, or the manager for them, puts their deputies in order.
import calls { Seen }
import icons { Icon }
import extra/sortable { Sortable }
import widgets/dialog
import ../../share/authority { Chain, Naming }
import ../../src/contacts { ListedContact }
import ../../src/orders
import ../../src/rows { DeputyIds, Reason }
import ./chain_view { describe_naming }
import ./layout { Field, FormButtons }

pub view OrderDialog(chain: Chain, trusted: [ListedContact], on.close) {
  live decision = calls.deciding_on(chain.named)
  var ids: List<Text> = chain.deputies.map(deputy => deputy.person.id)
  var named_at_opening = chain.named

  fn save(seen: Seen<Naming?>, grounds: Reason?) {
    deputy_ids = picked_ids(@ids, trusted)
    await Server.orders.set(chain.resident.id, chain.subject, seen, deputy_ids, grounds)
    await on.close()
  }

  <dialog.Dialog aria-label="Order of deputies" on.close={on.close()}>
    <form on.submit={await save(@decision.seen, form)}>
      <hgroup>
        <h2>"Deputies for {chain.subject.name}"</h2>
        <p>"The first is asked first. Drag a name, or tap its handle and then its new place."</p>
      </hgroup>
      if chain.named != @named_at_opening { <NewerOrder chain={chain}/> }
      <DeputyPicker ids={edit @ids} trusted={trusted}/>
      if not chain.is_able {
        <Field
          label="Document that this comes from"
          hint="Such as a power of attorney or a court order. It's shown on receipts."
          name="grounds"
          required
        />
      }
      <FormButtons submit="Save order" on.cancel={on.close()}/>
    </form>
  </dialog.Dialog>
}

pub view DeputyPicker(edit ids: List<Text>, trusted: [ListedContact]) {
  live picked = picked_ids(@ids, trusted)
  live chosen = @picked.filter_map(id => trusted.first_where(contact => contact.id == id))
  live others = trusted.filter(contact => not @ids.has(contact.id))

  if @chosen.is_empty() { <p class="empty">"Nobody has been chosen."</p> }
  <Sortable
    class="order"
    items={@chosen}
    id={contact => contact.id}
    name={contact => contact.name}
    label="Deputies, in order"
    on.move={value.apply(edit @ids, id => id)}
  >
    view row(contact) {
      if @picked.find(contact.id) is some(place) { <span class="place">"{place + 1}"</span> }
      <span class="who">
        <strong>{contact.name}</strong>
        <small class="muted">{contact.details.relationship}</small>
      </span>
      <button
        type="button"
        class="ghost small"
        aria-label="Remove {contact.name}"
        on.click={@ids.retain(id => id != contact.id)}
      >
        "Remove"
      </button>
    }
  </Sortable>
  <div class="row">
    for contact in @others {
      <button
        type="button"
        class="small has-name"
        on.click={if not @ids.has(contact.id) { @ids.push(contact.id) }}
      >
        <Icon name={icons.plus}/>
        "Add {contact.name}"
      </button>
    }
  </div>
  <p class="muted">"To choose someone who isn't here, have staff add them as a contact."</p>
}

// Those whom the picker shows and numbers, and who are saved. Someone may have been removed as a
// contact since they were picked.
pub fn picked_ids(ids: [Text], trusted: [ListedContact]) -> DeputyIds {
  DeputyIds.of(ids.filter(id => trusted.any(it => it.id == id))) else panic("each is added once")
}

view NewerOrder(chain: Chain) {
  live names = chain.deputies.map(deputy => deputy.person.name).join(", then ")

  <div class="notice attention" role="alert">
    <p>
      "Since you opened this, the order has been saved as: "
      <strong>
        if @names.is_empty() { "nobody" } else { "{@names}" }
      </strong>
      ". Saving yours will replace it."
    </p>
    if chain.named is some(named) { <small>{describe_naming(named)}</small> }
  </div>
}
