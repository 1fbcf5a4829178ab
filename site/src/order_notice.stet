// Tells a resident of an order that a manager entered for them, until they keep it or replace it.
import calls
import ../../share/authority { Chain }
import ../../src/contacts
import ../../src/orders
import ../../src/rows { DeputyIds }
import ./order_dialog { OrderDialog }
import ./order_words { WhoEntered, deputy_names, in_order }

pub view OrderNotice(chain: Chain) {
  live subject = chain.subject.name
  live decision = calls.deciding_on(chain.named)
  live trusted = Server.contacts.list(chain.resident.id)
  var is_choosing = false

  fn keep() {
    ids = DeputyIds.of(chain.deputies.map(it => it.person.id)) else panic("none is named twice")
    await Server.orders.set(chain.resident.id, chain.subject, @decision.seen, ids, none)
  }

  <div class="notice attention order-notice">
    <h2>"Please check your deputies for {@subject}"</h2>
    <p><strong>{describe_deputies(chain)}</strong></p>
    <WhoEntered chain={chain}/>
    <div class="row">
      <button aria-label="Keep this choice for {@subject}" on.click={await keep()}>
        "Keep this choice"
      </button>
      <button aria-label="Choose deputies for {@subject}" on.click={@is_choosing = true}>
        "Choose deputies"
      </button>
    </div>
  </div>
  if @is_choosing and @trusted is some(trusted) {
    <OrderDialog chain={chain} trusted={trusted} on.close={@is_choosing = false}/>
  }
}

fn describe_deputies(chain: Chain) -> Text {
  names = deputy_names(chain)
  match names {
    [] => "You have no deputy."
    [only] => "Your deputy is {only}."
    else => "Your deputies are {in_order(names)}."
  }
}
