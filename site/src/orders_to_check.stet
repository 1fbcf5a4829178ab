// The board's list of the orders whose notices nobody would see, since their residents can't sign
// in.
import ../../share/authority { Chain }
import ../../src/notes { ListedNote }
import ../../src/orders
import ../../src/people { ShutOut }
import ./note_forms { OrderWriter }
import ./note_list { WaitingLink, note_on_order }
import ./order_words { WhoEntered, deputy_names, describe_order }

pub view OrdersToCheck(shut_out: [ShutOut], notes: [ListedNote]) {
  live due = Server.orders.to_check()
  live unseen = (@due else []).filter(chain => shut_out.any(it => it.id == chain.resident.id))

  if not @unseen.is_empty() {
    <section class="stack" id="to-check">
      <h2>"Deputies to check in person"</h2>
      for chain in @unseen key (chain.resident.id, chain.subject) {
        <OrderToCheck chain={chain} note={note_on_order(chain, notes)}/>
      }
    </section>
  }
}

view OrderToCheck(chain: Chain, note: ListedNote?) {
  <div class="notice attention order-notice">
    <h3>"Check with " <a href="/residents/{chain.resident.id}">{chain.resident.name}</a></h3>
    <p><strong>"{describe_order(chain.subject, deputy_names(chain))}."</strong></p>
    <WhoEntered chain={chain}/>
    if note is some(waiting) { <WaitingLink note={waiting}/> }
    <OrderWriter chain={chain} has_note={note is not none}/>
  </div>
}
