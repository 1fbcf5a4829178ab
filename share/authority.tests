import ./receipt_words { explain }

fn person(name: Str) -> Person { Person { id: name, name } }

fn absence(until: Moment?) -> Absence {
  Absence { note: "", until, recorded: Stamp { by: person("nurse"), at: Moment.epoch() } }
}

// The deputies are called 0, 1, 2 and so on, and `away` says which can't be reached.
fn chain(is_able: Bool, away: [Bool]) -> Chain {
  deputies = List.filled_by(away.size, place => Deputy {
    person: person("{place}"),
    relationship: "",
    absence: if away[place] { absence(none) } else { none },
  })

  Chain {
    resident: person("Edith"),
    subject: :outings,
    is_able,
    assessed: none,
    deputies,
    named: none,
  }
}

test "a resident who can decide answers, whoever else is there" (away: List<Bool>) {
  expect chain(true, away).speaker() == person("Edith")
  expect chain(true, away).receipt().deputies.is_empty()
}

test "otherwise the first deputy who can be reached answers" {
  expect chain(false, [false, false]).speaker() == person("0")
  expect chain(false, [false, true]).speaker() == person("0")
  expect chain(false, [true, false, false]).speaker() == person("1")
  expect chain(false, [true, true, false]).speaker() == person("2")
}

test "nobody answers if no deputy is named, or none can be reached" {
  expect chain(false, []).speaker() is none
  expect chain(false, [true, true]).speaker() is none
  expect chain(false, [true, true]).reached().size == 2
}

test "a receipt has everyone ahead, and nobody behind" {
  receipt = chain(false, [true, false, true, false]).receipt()
  expect receipt.deputies.map(deputy => deputy.person.name) == ["0", "1"]
}

test "an absence is over at the very moment that it runs until" {
  end = Moment.epoch() + 1h
  expect absence(end).is_in_force(end - 1ms) and not absence(end).is_in_force(end)
  expect absence(none).is_in_force(end + 100_000h)
}

test "a receipt is put into words" {
  unable = "Edith was recorded as unable to decide about outings."
  expect explain(chain(false, [false, true]).receipt()) == "{unable} 0 was the first deputy."
  expect explain(chain(false, [true, true, false]).receipt())
    == "{unable} 2 was the third deputy, and everyone ahead was unreachable: 0, 1."

  recovered = Chain { ..chain(true, []), assessed: absence(none).recorded }
  expect explain(recovered).starts_with("Edith was recorded as able to decide about outings")
}
