// What the rules about residents' histories test, in the same way as those in rules.stet.
part of state

fn history_is_fixed(before: State, after: State) -> Bool {
  after.history.all_old_rows(before.history, _ => false)
}

// An entry's key says whose history lists it, and its owner says who may read it.
fn entries_are_signed(before: State, after: State, tx: Tx) -> Bool {
  after.history.all_changes(before.history, ((resident_id, _), _, new) => {
    stored = new else return true
    stored.read(private_rows.read_as(resident_id)) is some(event) and is_own(event.recorded, tx)
  })
}

const max_entries_a_day = 30

// An entry is kept for ever, and the change behind it may move questions and send mail. A deputy
// can always say that they're back, since each return needs an absence.
fn entries_are_few(before: State, after: State, tx: Tx) -> Bool {
  is_by_staff(tx) or after.history.all_changes(before.history, ((resident_id, _), _, _) => {
    count = count_recent_entries(after, resident_id, tx)
    count <= max_entries_a_day or count == count_recent_entries(before, resident_id, tx)
  })
}

// How many entries this change's author has added in the last day, apart from returns.
fn count_recent_entries(db: State, resident_id: Str, tx: Tx) -> Int {
  db.history.all().under(resident_id).values().count(stored => {
    stored.read(private_rows.read_as(resident_id)) is some(event)
      and event.recorded.by.id == tx.user_id
      and event.recorded.at > tx.now - 24h
      and event.what is not :came_back(_)
  })
}

fn moves_are_recorded(before: State, after: State) -> Bool {
  after.residents.all_changes(before.residents, (id, was, new) => {
    resident = new else return true
    was?.has_moved_out == resident.has_moved_out
      or gains(before, after, id, if resident.has_moved_out { :moved_out } else { :moved_in })
  })
}

fn contacts_are_recorded(before: State, after: State) -> Bool {
  after.contacts.all_changes(before.contacts, ((resident_id, id), was, new) => match (was, new) {
    (none, _) => gains(before, after, resident_id, :contact_added(after.name_of(id)))
    (_, none) => gains(before, after, resident_id, :contact_removed(after.name_of(id)))
    else => true
  })
}

fn abilities_are_recorded(before: State, after: State) -> Bool {
  after.capacities.all_changes(before.capacities, ((resident_id, subject_name), _, new) => {
    capacity = new else return true
    new_entries(before, after, resident_id).any(what => {
      what is :assessed(lost, regained) and lists(lost, regained, subject_name, capacity.is_able)
    })
  })
}

// Whether an assessment lists this subject on the right side.
pub fn lists(lost: [Subject], regained: [Subject], subject_name: Str, is_able: Bool) -> Bool {
  listed = if is_able { regained } else { lost }
  listed.any(subject => subject.name == subject_name)
}

fn orders_are_recorded(before: State, after: State) -> Bool {
  after.orders.all_changes(before.orders, ((resident_id, subject_name), _, new) => {
    order = new else return true
    order.named.spoken is not none or new_entries(before, after, resident_id).any(what => {
      what is :order_set(subject, names)
        and subject.name == subject_name
        and are_names_of(after, names, order.deputy_ids)
    })
  })
}

// A spoken order's entry also says who vouched for it.
fn spoken_orders_are_recorded(before: State, after: State) -> Bool {
  after.orders.all_changes(before.orders, ((resident_id, subject_name), _, new) => {
    order = new else return true
    order.named.spoken is none or new_entries(before, after, resident_id).any(what => {
      what is :order_spoken(subject, names, named)
        and subject.name == subject_name
        and are_names_of(after, names, order.deputy_ids)
        and named == order.named
    })
  })
}

fn are_names_of(db: State, names: [Text], ids: [Text]) -> Bool {
  claim result
    == (names.size == ids.size and every i in 0..ids.size { names[i] == db.name_of(ids[i]) })

  names == db.names_of(ids)
}

// An absence goes in the history of every resident who has that person as a contact.
fn absences_are_recorded(before: State, after: State) -> Bool {
  after.absences.all_changes(before.absences, (id, _, new) => {
    what: Happening = match new {
      some(absence) => :went_away(after.name_of(id), absence.until)
      none => :came_back(after.name_of(id))
    }

    after.residents_who_know(id).all(resident_id => gains(before, after, resident_id, what))
  })
}

fn gains(before: State, after: State, resident_id: Str, expected: Happening) -> Bool {
  new_entries(before, after, resident_id).has(expected)
}

// What each of the entries says that this change adds to a resident's history.
fn new_entries(before: State, after: State, resident_id: Str) -> List<Happening> {
  claim every key: (Text, Text) {
    if key.0 == resident_id and new_entry(before, after, key) is some(what) { result.has(what) }
  }

  claim every what in result { has_gained(before, after, resident_id, what) }

  keys = after.history.all().under(resident_id).keys().filter(key => not before.history.has(key))
  keys.filter_map(key => (try after.history.get(key)).read(private_rows.read_as(resident_id))?.what)
}

pub spec fn new_entry(before: State, after: State, key: (Text, Text)) -> Happening? {
  if before.history.row(key) is not none { return none }
  (try after.history.row(key)).read(private_rows.read_as(key.0))?.what
}

pub spec fn has_gained(before: State, after: State, resident_id: Str, expected: Happening) -> Bool {
  any key: (Text, Text) {
    key.0 == resident_id and new_entry(before, after, key) == expected
  }
}
