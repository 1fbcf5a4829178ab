// The rules that every change has to follow. Each is checked as the change is saved, and those with
// a `proved require` are also proved for every mutation and job.
part of state

fn keep_rules_for_people(before: State, after: State, edit tx: saved_state.Tx) {
  is_staff = tx.role >= Role.staff.rank()

  only_own_name = after.names.all_changes(before.names, (id, _, _) => id == tx.user_id)
  tx.guard_rule("only staff can set someone else's name", only_own_name or is_staff)

  by_staff =
    after.residents.all_changes(before.residents, (_, _, new) => is_staff and new is not none)
  kept_residents = tx.keeps_rule("only staff add residents, and nobody removes one", by_staff)
  proved require kept_residents
}
