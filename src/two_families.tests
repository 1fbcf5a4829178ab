// A home in which two residents share deputies.
import calls { ExportCall, Seen }
import ./absences
import ./account { email_of }
import ./cast { Actor, new_contact, new_resident, set_able, setting_order }
import ./contacts { ContactDetails }
import ../share/subject { Subject }
import ./question_rows { Title }
import ./questions
import ./rows { Note }
import ./speakers { hire }

pub data TwoFamilies {
  priya: Actor,
  omar: Actor,
  ann: Actor,
  edith: Actor,
  arthur: Actor,
  tom: Actor,
  sarah: Actor,
  june: Actor,
}

// Priya and Omar are staff, and Ann is a manager. Edith has chosen Tom and then Sarah for spending,
// and Sarah, Tom and then June for outings. Arthur has chosen Tom and then June for spending.
// Neither can decide about spending.
pub fn two_families() -> TwoFamilies {
  (priya, omar, ann) = (hire("Priya", :staff), hire("Omar", :staff), hire("Ann", :admin))
  nurse = priya.client
  (edith, arthur) = (new_resident(nurse, "Edith"), new_resident(nurse, "Arthur"))
  tom = new_contact(nurse, edith, "Tom")
  sarah = new_contact(nurse, edith, "Sarah")
  june = new_contact(nurse, edith, "June")
  details = ContactDetails { relationship: "Friend", phone: "" }
  for name in ["Tom", "June"] {
    _ = nurse.send(Server.contacts.add(arthur.id, name, email_of(name), details))
  }

  edith.client.send(setting_order(nurse, edith, :spending, [tom.id, sarah.id]))
  edith.client.send(setting_order(nurse, edith, :outings, [sarah.id, tom.id, june.id]))
  arthur.client.send(setting_order(nurse, arthur, :spending, [tom.id, june.id]))
  for resident in [edith, arthur] { set_able(nurse, resident, :spending, false) }
  TwoFamilies { priya, omar, ann, edith, arthur, tom, sarah, june }
}

// Posts a question, and returns its id.
pub fn TwoFamilies.ask(self, resident: Actor, subject: Subject, title: Title = "Hat") -> Text {
  @priya.client.send(Server.questions.post(resident.id, subject, title, "", none, none))
}

// The call that records a reachable contact as unreachable, with no end.
pub fn marking(contact: Actor, note: Note) -> ExportCall<()> {
  Server.absences.start(contact.id, Seen.of(none), note, none)
}
