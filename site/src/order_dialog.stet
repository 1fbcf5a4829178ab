// The form in which a resident, or the manager for them, puts their deputies in order.
import calls { Seen }
import widgets/dialog
import ../../share/authority { Chain, Naming }
import ../../src/contacts { ListedContact }
import ../../src/orders
import ../../src/rows { Reason }
import ./deputy_picker { DeputyPicker, picked_ids }
import ./form_parts { Field, FormButtons }
import ./order_words { deputy_names, describe_naming, in_order }

pub view OrderDialog(chain: Chain, trusted: [ListedContact], on.close) {
  live decision = calls.deciding_on(chain.named)
  var ids: List<Text> = chain.deputies.map(deputy => deputy.person.id)
  var named_at_opening = chain.named

  fn save(seen: Seen<Naming?>, grounds: Reason?) {
    deputy_ids = picked_ids(@ids, trusted)
    await Server.orders.set(chain.resident.id, chain.subject, seen, deputy_ids, grounds)
    await on.close()
  }

  <dialog.Dialog aria-label="Order of deputies" on.close={on.close()}>
    <form on.submit={await save(@decision.seen, form)}>
      <hgroup>
        <h2>"Deputies for {chain.subject.name}"</h2>
        <p>"The first is asked first. Drag a name, or tap its handle and then its new place."</p>
      </hgroup>
      if chain.named != @named_at_opening { <NewerOrder chain={chain}/> }
      <DeputyPicker ids={edit @ids} trusted={trusted}/>
      if not chain.is_able {
        <Field
          label="Document that this comes from"
          hint="Such as a power of attorney or a court order. It's shown on receipts."
          name="grounds"
          required
        />
      }
      <FormButtons submit="Save order" on.cancel={on.close()}/>
    </form>
  </dialog.Dialog>
}

view NewerOrder(chain: Chain) {
  <div class="notice attention" role="alert">
    <p>
      "Since you opened this, the order has been saved as: "
      <strong>{in_order(deputy_names(chain))}</strong>
      ". Saving yours will replace it."
    </p>
    if chain.named is some(named) { <small>{describe_naming(named)}</small> }
  </div>
}
