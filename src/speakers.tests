// The people in the scenes about what a resident says aloud.
import calls { ExportCall, Seen }
import ../share/subject { Subject }
import ./account { email_of }
import ./cast {
  Actor, chain_of, new_contact, new_resident, new_resident_without_account, setting_order,
}
import ./contacts { ContactDetails }
import ./history
import ./note_rows { OwnWords }
import ./notes
import ./people { invited }
import ./question_rows { Choice, Title }
import ./questions
import ./roles { Role }
import ./rows { DeputyIds, Event }

pub data Ward {
  priya: Actor,
  omar: Actor,
  ann: Actor,
  mabel: Actor,
  edith: Actor,
  tom: Actor,
  sarah: Actor,
}

// Priya and Omar are staff, and Ann is a manager. Mabel has no account and no deputies. Edith has
// an account, and has chosen Tom for visitors. Tom and Sarah are contacts of both.
pub fn ward() -> Ward {
  (priya, omar, ann) = (hire("Priya", :staff), hire("Omar", :staff), hire("Ann", :admin))
  mabel = new_resident_without_account(priya.client, "Mabel")
  edith = new_resident(priya.client, "Edith")
  (tom, sarah) =
    (new_contact(priya.client, edith, "Tom"), new_contact(priya.client, edith, "Sarah"))
  edith.client.send(setting_order(priya.client, edith, :visitors, [tom.id]))
  details = ContactDetails { relationship: "Friend", phone: "" }
  for name in ["Tom", "Sarah"] {
    _ = priya.client.send(Server.contacts.add(mabel.id, name, email_of(name), details))
  }

  Ward { priya, omar, ann, mabel, edith, tom, sarah }
}

pub fn hire(name: Str, role: Role) -> Actor {
  (client, id) = invited(name, role)
  Actor { id, client }
}

// Posts a question, and returns its id.
pub fn Ward.ask(self, resident: Actor, subject: Subject, title: Title = "The dog?") -> Text {
  @priya.client.send(Server.questions.post(resident.id, subject, title, "", none, none))
}

// The call that would write down an answer for Omar to confirm, if the question were opened now.
pub fn Ward.noting_answer(
  self,
  question_id: Str,
  choice: Choice,
  words: OwnWords = "If you like",
) -> ExportCall<Text> {
  turn = @ann.client.send(Server.questions.one(question_id)).turns.size
  Server.notes.write_answer(question_id, turn, choice, words, @omar.id)
}

// The same for an order.
pub fn Ward.noting_order(
  self,
  resident: Actor,
  subject: Subject,
  ids: List<Text>,
) -> ExportCall<Text> {
  seen = Seen.of(chain_of(@ann.client, resident, subject).named)
  deputy_ids = DeputyIds.of(ids) else panic("repeated")
  Server.notes.write_order(resident.id, subject, seen, deputy_ids, @omar.id)
}

pub fn Ward.deputies(self, resident: Actor, subject: Subject) -> List<Text> {
  chain_of(@ann.client, resident, subject).deputies.map(it => it.person.name)
}

// The ids of the waiting notes.
pub fn Ward.waiting(self) -> List<Text> {
  @ann.client.send(Server.notes.waiting()).map(it => it.id)
}

// The newest entries in a resident's history.
pub fn Ward.entries(self, resident: Actor) -> List<Event> {
  @ann.client.send(Server.history.list(resident.id, none)).events.map(it => it.event)
}
