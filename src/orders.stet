// Choosing a resident's deputies for a subject, and the order in which they're asked.
import calls { Seen }
import server/backend { Now, Staff, Tx, User }
import ../share/authority { Chain, Naming }
import ../share/subject { Subject }
import ./access
import ./history
import ./rows { DeputyIds, Order, Reason }
import ./state { State }

export query mine(user: User, db: State, now: Now) -> List<Chain> {
  claim succeeds and every chain in result {
    chain.resident.id == user.id or access.is_named(db, user.id, chain.resident.id, chain.subject)
  }

  // A resident is sent every order that a manager entered and that they could now change, as one
  // to check.
  claim every subject: Subject {
    if db.residents.row(user.id) is not none
        and db.is_able(user.id, subject)
        and db.orders.row((user.id, subject.name)) is some(order)
        and order.named.grounds is not none {
      succeeds and any chain in result {
        chain.resident.id == user.id
          and chain.subject == subject
          and chain.named == order.named
          and chain.needs_checking()
      }
    }
  }

  access.own_chains(db, user, now)
}

// Each order that a resident who lives here is due to check. The board lists it if they can't sign
// in.
export query to_check(staff: Staff, db: State, now: Now) -> List<Chain> {
  living_here = access.residents(db, staff).filter(((_, resident)) => not resident.has_moved_out)
  chains = living_here.flat_map(((id, _)) => Subject.all.map(subject => db.chain(id, subject, now)))
  chains.filter(chain => chain.needs_checking()).sorted_by(chain => chain.resident.name)
}

// The subjects whose deputies this user may choose.
export query changeable(user: User, db: State, resident_id: Text) -> List<Subject> {
  _ = access.resident(db, user, resident_id)
  Subject.all.filter(
    subject => access.order_right(db, user.id, user.role, resident_id, subject) is not none
  )
}

// `seen` says who set the order that's being replaced, and when. Only the manager gives `grounds`.
export mutation set(
  edit db: State,
  edit tx: Tx,
  resident_id: Text,
  subject: Subject,
  seen: Seen<Naming?>,
  deputy_ids: DeputyIds,
  grounds: Reason?,
) {
  spec key = (resident_id, subject.name)
  claim if succeeds { db.deputy_ids(resident_id, subject) == deputy_ids }
  claim db.orders.differs_only_at((old db).orders, key)

  // A manager who is told that it's saved can rely on receipts to cite the document that they gave.
  claim if succeeds and not (old db).is_able(resident_id, subject) {
    db.orders.row(key)?.named.grounds == grounds
  }

  // Once a resident has saved an order, nothing says that it came from anyone else.
  claim if succeeds and (old db).is_able(resident_id, subject) {
    db.orders.row(key)?.named.grounds is none
  }

  needs_grounds = access.permit_order(db, tx, resident_id, subject) is :for_the_resident
  if needs_grounds and grounds is none {
    fail calls.invalid("Say which document this order comes from.", field: "grounds")
  }

  saved = db.orders.get((resident_id, subject.name))
  seen.check_unchanged(saved?.named)
  check_are_contacts(db, resident_id, deputy_ids)

  // With the same deputies, only a manager's order can change: it gets another document, or the
  // resident makes it their own.
  named = Naming { recorded: db.stamp(tx), grounds: if needs_grounds { grounds } else { none } }
  if deputy_ids == db.deputy_ids(resident_id, subject) {
    if saved?.named.grounds == named.grounds { return }
    if saved is some(order) and order.named.grounds is none {
      fail calls.invalid("{db.name_of(resident_id)} chose this order, so it needs no document.")
    }
  }

  db.orders.put((resident_id, subject.name), Order { deputy_ids, named })
  names = db.names_of(deputy_ids)
  history.record(edit db, edit tx, resident_id, :order_set(subject, names), named.grounds else "")
}

pub fn check_are_contacts(db: State, resident_id: Str, deputy_ids: DeputyIds) {
  if not deputy_ids.all(id => db.contacts.has((resident_id, id))) {
    fail calls.invalid("One of those people is no longer a contact.")
  }
}
