// Staff's records of whether a resident can decide for themselves.
import calls { Edit }
import server/backend { Staff, Tx }
import ../share/subject { Subject }
import ./access
import ./history
import ./order_mail
import ./rows { Capacity, Reason }
import ./state { State }

pub data Ability { key subject: Subject, is_able: Bool }

fn abilities_of(db: State, resident_id: Str) -> List<Ability> {
  Subject.all.map(subject => Ability { subject, is_able: db.is_able(resident_id, subject) })
}

// A subject that doesn't change keeps its earlier record. The reason may be about their health, so
// it goes only in the history.
export mutation record(
  staff: Staff,
  edit db: State,
  edit tx: Tx,
  resident_id: Text,
  abilities: Edit<List<Ability>>,
  reason: Reason,
) -> List<Ability> {
  // Nobody loses their say, or gets it back, unless that's what was sent for them and that subject.
  claim every id: Text {
    every subject: Subject {
      is_able = db.is_able(id, subject)
      if is_able != (old db).is_able(id, subject) {
        id == resident_id and abilities.stand_in().now.has(Ability { subject, is_able })
      }
    }
  }

  // One mail is queued for them just if they get back a subject whose order a manager entered.
  claim if succeeds {
    has_news = any subject: Subject {
      not (old db).is_able(resident_id, subject)
        and db.is_able(resident_id, subject)
        and db.orders.row((resident_id, subject.name))?.named.grounds is not none
    }

    order_mail.queue.calls.size == if has_news { 1 } else { 0 }
  }

  claim before order_mail.queue(_, recipient_id) { recipient_id == resident_id }

  _ = access.resident_for_staff(db, staff, resident_id)
  saved = abilities_of(db, resident_id)
  wanted = abilities.over(saved)
  changes = saved.filter(it => wanted.has(Ability { ..it, is_able: not it.is_able }))
  if changes.is_empty() { fail calls.invalid("That's what is already recorded.") }

  lost = changes.filter(it => it.is_able).map(it => it.subject)
  regained = changes.filter(it => not it.is_able).map(it => it.subject)
  for Ability { subject, is_able: was_able } in changes {
    // Each record that has changed is one that the history will list.
    invariant every key: (Text, Text) {
      db.capacities.row(key) == (old db).capacities.row(key)
        or (key.0 == resident_id
          and db.capacities.row(key) is some(capacity)
          and state.lists(lost, regained, key.1, capacity.is_able))
    }

    db.capacities.put((resident_id, subject.name), Capacity {
      is_able: not was_able,
      recorded: db.stamp(tx),
    })
  }

  history.record(edit db, edit tx, resident_id, :assessed(lost, regained), reason)
  if regained.any(subject => db.chain(resident_id, subject, tx.now).needs_checking()) {
    order_mail.queue(edit tx, resident_id)
  }

  abilities_of(db, resident_id)
}
