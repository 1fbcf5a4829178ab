// Tells a resident of an order that a manager entered for them, until they keep it or replace it.
import calls
import locale
import ../../share/authority { Chain }
import ../../src/contacts
import ../../src/orders
import ../../src/rows { DeputyIds }
import ./order_dialog { OrderDialog }

pub view OrderNotice(chain: Chain) {
  live subject = chain.subject.name
  live decision = calls.deciding_on(chain.named)
  live trusted = Server.contacts.list(chain.resident.id)
  var is_choosing = false

  fn keep() {
    ids = DeputyIds.of(chain.deputies.map(it => it.person.id)) else panic("none is named twice")
    await Server.orders.set(chain.resident.id, chain.subject, @decision.seen, ids, none)
  }

  <div class="notice attention order-notice">
    <h2>"Please check your deputies for {@subject}"</h2>
    <p><strong>{describe_deputies(chain)}</strong></p>
    <WhoEntered chain={chain}/>
    <div class="row">
      <button aria-label="Keep this choice for {@subject}" on.click={await keep()}>
        "Keep this choice"
      </button>
      <button aria-label="Choose deputies for {@subject}" on.click={@is_choosing = true}>
        "Choose deputies"
      </button>
    </div>
  </div>
  if @is_choosing and @trusted is some(trusted) {
    <OrderDialog chain={chain} trusted={trusted} on.close={@is_choosing = false}/>
  }
}

pub view WhoEntered(chain: Chain) {
  if chain.named is some(named) and named.grounds is some(grounds) {
    <p>
      "This was entered by {named.recorded.by.name} on {locale.date_time(named.recorded.at)}, from “{grounds}”."
    </p>
  }
}

fn describe_deputies(chain: Chain) -> Text {
  names = chain.deputies.map(deputy => deputy.person.name)
  match names {
    [] => "You have no deputy."
    [only] => "Your deputy is {only}."
    else => "Your deputies are {names.join(", then ")}."
  }
}
