// Puts a receipt into words.
import ./authority { Chain }

// Says why the person who answered had the authority to.
pub fn explain(receipt: Chain) -> Text {
  (resident, subject) = (receipt.resident.name, receipt.subject.name)
  if receipt.is_able {
    basis = if receipt.assessed is none { "presumed" } else { "recorded as" }
    return "{resident} was {basis} able to decide about {subject}, so nobody else's answer could count."
  }

  unable = "{resident} was recorded as unable to decide about {subject}."
  place = receipt.acting_place() else return "{unable} Nobody could answer."
  rank = "{receipt.deputies[place].person.name} was the {ordinal(place + 1)} deputy"
  ahead = receipt.deputies[..place].map(deputy => deputy.person.name)
  match ahead {
    [] => "{unable} {rank}."
    [only] => "{unable} {rank}, and {only}, who was ahead, was unreachable."
    else => "{unable} {rank}, and everyone ahead was unreachable: {ahead.join(", ")}."
  }
}

pub fn ordinal(number: Int) -> Text {
  words: [Str] = ["first", "second", "third", "fourth", "fifth", "sixth", "seventh", "eighth"]
  words.get(number - 1) else "number {number}"
}

expect ordinal(1) == "first" and ordinal(9) == "number 9"
