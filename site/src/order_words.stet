// Puts an order of deputies into words, and says who chose it and who vouched for it.
import locale
import ../../share/authority { Chain, Naming, Stamp, Vouching }
import ../../share/subject { Subject }

pub fn deputy_names(chain: Chain) -> List<Text> { chain.deputies.map(deputy => deputy.person.name) }

// As in "Tom, then Sarah".
pub fn in_order(names: [Text]) -> Text {
  if names.is_empty() { "nobody" } else { names.join(", then ") }
}

pub fn describe_order(subject: Subject, names: [Text]) -> Text {
  match names {
    [] => "There are no deputies for {subject.name}"
    [only] => "The deputy for {subject.name} is {only}"
    else => "The deputies for {subject.name} are {in_order(names)}"
  }
}

pub fn describe_naming(named: Naming) -> Text {
  if named.spoken is some(spoken) {
    return "This order was chosen aloud by {named.recorded.by.name}. {describe_vouching(spoken)}"
  }

  who_and_day = "{named.recorded.by.name} on {locale.moment_date(named.recorded.at)}"
  match named.grounds {
    some(grounds) => "This order was entered by {who_and_day}, from “{grounds}”."
    none => "This order was chosen by {who_and_day}."
  }
}

pub view WhoEntered(chain: Chain) {
  if chain.named is some(named) and named.grounds is some(grounds) {
    <p>
      "This was entered by {named.recorded.by.name} on {locale.date_time(named.recorded.at)}, from “{grounds}”."
    </p>
  }
}

pub fn describe_vouching(spoken: Vouching) -> Text {
  "It was written down by {who_and_when(spoken.written)}, and witnessed by {who_and_when(spoken.witnessed)}."
}

fn who_and_when(stamp: Stamp) -> Text { "{stamp.by.name} on {locale.date_time(stamp.at)}" }
