// The people in the scenes about what a resident says aloud.
import calls { ExportCall, Seen }
import ../share/subject { Subject }
import ./cast {
  Actor, chain_of, email_of, invited, new_contact, new_resident, new_resident_without_account,
  setting_order,
}
import ./contacts { ContactDetails }
import ./history
import ./note_rows { OwnWords }
import ./notes
import ./question_rows { Choice, Title }
import ./questions
import ./rows { DeputyIds, Event }

pub data Ward {
  priya: Actor,
  omar: Actor,
  ann: Actor,
  mabel: Actor,
  edith: Actor,
  tom: Actor,
  sarah: Actor,
}

// Priya and Omar are staff, and Ann is a manager. Mabel has no account and no deputies. Edith has
// an account, and has chosen Tom for visitors. Tom and Sarah are contacts of both.
pub fn ward() -> Ward {
  (priya, omar, ann) = (invited("Priya", :staff), invited("Omar", :staff), invited("Ann", :admin))
  mabel = new_resident_without_account(priya, "Mabel")
  edith = new_resident(priya, "Edith")
  (tom, sarah) = (new_contact(priya, edith, "Tom"), new_contact(priya, edith, "Sarah"))
  edith.send(setting_order(priya, edith, :visitors, [tom.id]))
  details = ContactDetails { relationship: "Friend", phone: "" }
  for name in ["Tom", "Sarah"] {
    _ = priya.send(Server.contacts.add(mabel.id, name, email_of(name), details))
  }

  Ward { priya, omar, ann, mabel, edith, tom, sarah }
}

// Posts a question, and returns its id.
pub fn Ward.ask(self, resident: Actor, subject: Subject, title: Title = "The dog?") -> Text {
  @priya.send(Server.questions.post(resident.id, subject, title, "", none, none))
}

// The call that would write down an answer for Omar to confirm, if the question were opened now.
pub fn Ward.noting_answer(
  self,
  question_id: Str,
  choice: Choice,
  words: OwnWords = "If you like",
) -> ExportCall<Text> {
  turn = @ann.send(Server.questions.one(question_id)).turns.size
  Server.notes.write_answer(question_id, turn, choice, words, @omar.id)
}

// The same for an order.
pub fn Ward.noting_order(
  self,
  resident: Actor,
  subject: Subject,
  ids: List<Text>,
) -> ExportCall<Text> {
  seen = Seen.of(chain_of(@ann, resident, subject).named)
  deputy_ids = DeputyIds.of(ids) else panic("repeated")
  Server.notes.write_order(resident.id, subject, seen, deputy_ids, @omar.id)
}

pub fn Ward.deputies(self, resident: Actor, subject: Subject) -> List<Text> {
  chain_of(@ann, resident, subject).deputies.map(it => it.person.name)
}

// The ids of the waiting notes.
pub fn Ward.waiting(self) -> List<Text> { @ann.send(Server.notes.waiting()).map(it => it.id) }

// The newest entries in a resident's history.
pub fn Ward.entries(self, resident: Actor) -> List<Event> {
  @ann.send(Server.history.list(resident.id, none)).events.map(it => it.event)
}
