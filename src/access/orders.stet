// Who may see an order of deputies, and who may change it.
part of access

// A resident sees who answers for them on every subject, and a deputy on those that name them.
pub fn own_chains(db: State, user: User, now: Moment) -> List<Chain> {
  claim every chain in result {
    chain.resident.id == user.id or is_named(db, user.id, chain.resident.id, chain.subject)
  }

  claim every chain in result { keeps_remarks(user, chain) }

  if db.residents.has(user.id) {
    return Subject.all.map(subject => chain_for(user, db.chain(user.id, subject, now)))
  }

  still_here =
    db.residents_who_know(user.id).filter(id => db.residents.get(id)?.has_moved_out == false)
  still_here.flat_map(resident_id => {
    db.subjects_of_deputy(resident_id, user.id)
      .map(subject => chain_for(user, db.chain(resident_id, subject, now)))
  })
}

pub type OrderRight = as_the_resident | for_the_resident

// On what footing someone may change an order, if they may. The page offers only what this allows.
pub fn order_right(
  db: State,
  user_id: Str,
  role: Int,
  resident_id: Str,
  subject: Subject,
) -> OrderRight? {
  if db.is_able(resident_id, subject) {
    if user_id == resident_id { :as_the_resident } else { none }
  } else {
    if role >= Role.admin.rank() { :for_the_resident } else { none }
  }
}

pub fn permit_order(db: State, tx: Tx, resident_id: Str, subject: Subject) -> OrderRight {
  may_see = tx.role >= Role.staff.rank() or tx.user_id == resident_id
  if not may_see or not db.residents.has(resident_id) { fail calls.not_found() }
  if order_right(db, tx.user_id, tx.role, resident_id, subject) is some(right) { return right }

  name = db.name_of(resident_id)
  if db.is_able(resident_id, subject) {
    fail calls.forbidden("Only {name} can choose these deputies.")
  }

  fail calls.forbidden(
    "Only the manager can change these deputies while {name} can't decide about {subject.name}."
  )
}
