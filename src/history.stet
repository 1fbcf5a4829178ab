// Each resident's history: everything that has changed who may answer for them.
import server/backend { Tx, User }
import server/private_rows { Private }
import ./access
import ./rows { Event, Happening }
import ./state { State }

pub data ListedEvent { key id: Text, event: Event }

// `next` is what to pass as `before` for the earlier events, if there are any.
pub data HistoryPage { events: List<ListedEvent>, next: Text? }

const page_size = 12

// Gives the newest events first.
export query list(user: User, db: State, resident_id: Text, before: Text?) -> HistoryPage {
  claim if succeeds { access.owns_or_is_staff(user, resident_id) }

  _ = access.resident(db, user, resident_id)
  newest_first = db.history.all().under(resident_id).reversed()
  page = newest_first.page(before else "", page_size, ((_, id), stored) => {
    ListedEvent { id, event: try access.event(user, stored) }
  })

  HistoryPage { events: page.items, next: page.next }
}

// Call this in the change that it describes. `Event` says which entries have a caption.
pub fn record(edit db: State, edit tx: Tx, resident_id: Str, what: Happening, caption: Str = "") {
  event = Event { what, note: caption, recorded: db.stamp(tx) }
  db.history.insert((resident_id, tx.new_id()), Private(resident_id, event))
}
