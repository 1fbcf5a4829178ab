// A home in which two residents share deputies.
import calls { ExportCall, Seen }
import ./absences
import ./cast { Actor, email_of, invited, new_contact, new_resident, set_able, setting_order }
import ./contacts { ContactDetails }
import ../share/subject { Subject }
import ./question_rows { Title }
import ./questions
import ./rows { Note }

pub data TwoFamilies {
  priya: Actor,
  omar: Actor,
  ann: Actor,
  edith: Actor,
  arthur: Actor,
  tom: Actor,
  sarah: Actor,
  june: Actor,
}

// Priya and Omar are staff, and Ann is a manager. Edith has chosen Tom and then Sarah for spending,
// and Sarah, Tom and then June for outings. Arthur has chosen Tom and then June for spending.
// Neither can decide about spending.
pub fn two_families() -> TwoFamilies {
  (priya, omar, ann) = (invited("Priya", :staff), invited("Omar", :staff), invited("Ann", :admin))
  (edith, arthur) = (new_resident(priya, "Edith"), new_resident(priya, "Arthur"))
  tom = new_contact(priya, edith, "Tom")
  sarah = new_contact(priya, edith, "Sarah")
  june = new_contact(priya, edith, "June")
  details = ContactDetails { relationship: "Friend", phone: "" }
  for name in ["Tom", "June"] {
    _ = priya.send(Server.contacts.add(arthur.id, name, email_of(name), details))
  }

  edith.send(setting_order(priya, edith, :spending, [tom.id, sarah.id]))
  edith.send(setting_order(priya, edith, :outings, [sarah.id, tom.id, june.id]))
  arthur.send(setting_order(priya, arthur, :spending, [tom.id, june.id]))
  for resident in [edith, arthur] { set_able(priya, resident, :spending, false) }
  TwoFamilies { priya, omar, ann, edith, arthur, tom, sarah, june }
}

// Posts a question, and returns its id.
pub fn TwoFamilies.ask(self, resident: Actor, subject: Subject, title: Title = "Hat") -> Text {
  @priya.send(Server.questions.post(resident.id, subject, title, "", none, none))
}

// The call that records a reachable contact as unreachable, with no end.
pub fn marking(contact: Actor, note: Note) -> ExportCall<()> {
  Server.absences.start(contact.id, Seen.of(none), note, none)
}
