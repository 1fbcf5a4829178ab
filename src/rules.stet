// What each of the rules in `State.rules` tests. Each is given the State before and after a change,
// and returns whether that change is allowed.
part of state

fn is_by_staff(tx: Tx) -> Bool { tx.role >= Role.staff.rank() }

fn only_staff_name_others(before: State, after: State, tx: Tx) -> Bool {
  after.names.all_changes(before.names, (id, _, _) => id == tx.user_id or is_by_staff(tx))
}

fn only_staff_add_residents(before: State, after: State, tx: Tx) -> Bool {
  after.residents.all_changes(before.residents, (_, _, new) => is_by_staff(tx) and new is not none)
}

fn only_staff_change_contacts(before: State, after: State, tx: Tx) -> Bool {
  after.contacts.all_changes(before.contacts, (_, _, _) => is_by_staff(tx))
}

fn only_staff_assess(before: State, after: State, tx: Tx) -> Bool {
  after.capacities.all_changes(before.capacities, (_, _, new) => {
    is_by_staff(tx) and new is some(capacity) and capacity.recorded.by.id == tx.user_id
  })
}

fn history_is_fixed(before: State, after: State) -> Bool {
  after.history.all_old_rows(before.history, _ => false)
}
