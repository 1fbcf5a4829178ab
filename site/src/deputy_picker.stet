// The list in which deputies are put in order, whether on a screen or from what a resident said.
import icons { Icon }
import extra/sortable { Sortable }
import ../../src/contacts { ListedContact }
import ../../src/rows { DeputyIds }

pub view DeputyPicker(edit ids: List<Text>, trusted: [ListedContact]) {
  live picked = picked_ids(@ids, trusted)
  live chosen = @picked.filter_map(id => trusted.first_where(contact => contact.id == id))
  live others = trusted.filter(contact => not @ids.has(contact.id))

  if @chosen.is_empty() { <p class="empty">"Nobody has been chosen."</p> }
  <Sortable
    class="order"
    items={@chosen}
    id={contact => contact.id}
    name={contact => contact.name}
    label="Deputies, in order"
    on.move={value.apply(edit @ids, id => id)}
  >
    view row(contact) {
      if @picked.find(contact.id) is some(place) { <span class="place">"{place + 1}"</span> }
      <span class="who">
        <strong>{contact.name}</strong>
        <small class="muted">{contact.details.relationship}</small>
      </span>
      <button
        type="button"
        class="ghost small"
        aria-label="Remove {contact.name}"
        on.click={@ids.retain(id => id != contact.id)}
      >
        "Remove"
      </button>
    }
  </Sortable>
  <div class="row">
    for contact in @others {
      <button
        type="button"
        class="small has-name"
        on.click={if not @ids.has(contact.id) { @ids.push(contact.id) }}
      >
        <Icon name={icons.plus}/>
        "Add {contact.name}"
      </button>
    }
  </div>
  <p class="muted">"To choose someone who isn't here, have staff add them as a contact."</p>
}

// Those whom the picker shows and numbers, and who are saved. Someone may have been removed as a
// contact since they were picked.
pub fn picked_ids(ids: [Text], trusted: [ListedContact]) -> DeputyIds {
  DeputyIds.of(ids.filter(id => trusted.any(it => it.id == id))) else panic("each is added once")
}
