// Who answers for a resident on one subject.
import ../../share/authority { Chain }
import ../../src/contacts { ListedContact }
import ../../src/notes { ListedNote }
import ./chain_view { ChainView }
import ./note_forms { OrderWriter }
import ./note_list { WaitingLink }
import ./order_dialog { OrderDialog }
import ./subjects { SubjectIcon }

pub view SubjectCard(
  chain: Chain,
  trusted: [ListedContact],
  note: ListedNote?,
  may_reorder: Bool,
  may_write_down: Bool,
) {
  live subject = chain.subject
  var is_reordering = false

  <article class="card subject-card" id="subject-{@subject.name}">
    <header class="titled">
      <SubjectIcon subject={@subject}/>
      <div><h2>{@subject.label}</h2><small class="muted">{@subject.examples}</small></div>
    </header>
    <ChainView chain={chain}/>
    if chain.is_able and chain.deputies.is_empty() {
      <p class="muted">"No deputy has been named yet."</p>
    }
    if note is some(waiting) { <WaitingLink note={waiting}/> }
    if may_reorder {
      <button aria-label="Choose deputies for {@subject.name}" on.click={@is_reordering = true}>
        "Choose deputies"
      </button>
    } else {
      <small class="muted who-chooses">
        if chain.is_able {
          "Only {chain.resident.name} can choose these deputies."
        } else {
          "Only the manager can change these deputies."
        }
      </small>
    }
    if may_write_down { <OrderWriter chain={chain} has_note={note is not none}/> }
    if @is_reordering {
      <OrderDialog chain={chain} trusted={trusted} on.close={@is_reordering = false}/>
    }
  </article>
}
