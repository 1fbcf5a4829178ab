// Who may read the remark on an absence. Each function gives what the user is sent of something
// that may have one. To anyone but staff and its writer, it's as if it had been left blank.
// `event`, in records.stet, does the same for an entry in a history.
part of access

fn remark_for(user: User, remark: Str, recorded: Stamp) -> Text {
  if is_staff(user) or user.id == recorded.by.id { remark } else { "" }
}

pub fn absence_for(user: User, saved: Absence?) -> Absence? {
  claim match saved {
    some(absence) if not wrote_or_is_staff(user, absence.recorded) => result
      == Absence { ..absence, note: "" }
    else => result == saved
  }

  saved.map(absence => Absence {
    ..absence,
    note: remark_for(user, absence.note, absence.recorded),
  })
}

pub fn chain_for(user: User, chain: Chain) -> Chain {
  claim keeps_remarks(user, result)

  // Nothing else differs, so what they're sent leads to the same person.
  claim result == Chain { ..chain, deputies: result.deputies }
    and result.speaker() == chain.speaker()
  claim result.deputies.size == chain.deputies.size and every i, deputy in chain.deputies {
    result.deputies[i] == Deputy { ..deputy, absence: absence_for(user, deputy.absence) }
  }

  deputies = chain.deputies.map(it => Deputy { ..it, absence: absence_for(user, it.absence) })
  Chain { ..chain, deputies }
}

pub fn outcome_for(user: User, outcome: Outcome) -> Outcome {
  claim match (outcome, result) {
    (:answered(saved), :answered(sent)) => sent
      == Answer { ..saved, receipt: chain_for(user, saved.receipt) }
    else => result == outcome
  }

  :answered(answer) = outcome else return outcome
  :answered(Answer { ..answer, receipt: chain_for(user, answer.receipt) })
}
