// The people whom the scenes share.
import calls { Edit, ExportCall, Seen }
import time
import server/scenarios { TestClient, anonymous, checkpoint }
import ./absences
import ./account { email_of, mailed_code, signed_in }
import ../share/authority { Chain }
import ../share/subject { Subject }
import ./answers
import ./capacity { Ability }
import ./contacts { ContactDetails }
import ./orders
import ./people { invited }
import ./question_rows { Answer, Title }
import ./questions
import ./reset
import ./residents
import ./rows { DeputyIds, Reason, Relationship, Room, UserName }

// Someone who is signed in.
pub data Actor { id: Text, client: TestClient }

pub data Family { nurse: TestClient, edith: Actor, sarah: Actor, tom: Actor, june: Actor }

// Edith can decide about everything. Her deputies are Tom and then Sarah for spending; Sarah, Tom
// and then June for outings; and nobody for visitors.
pub fn family() -> Family {
  nurse = new_nurse()
  edith = new_resident(nurse, "Edith")
  sarah = new_contact(nurse, edith, "Sarah", "Daughter")
  tom = new_contact(nurse, edith, "Tom", "Son")
  june = new_contact(nurse, edith, "June")
  edith.client.send(setting_order(nurse, edith, :spending, [tom.id, sarah.id]))
  edith.client.send(setting_order(nurse, edith, :outings, [sarah.id, tom.id, june.id]))
  Family { nurse, edith, sarah, tom, june }
}

// The same, but Edith has chosen Tom and then Sarah for visitors too.
pub fn visiting_family() -> Family {
  home = family()
  home.edith.client.send(setting_order(home.nurse, home.edith, :visitors, [
    home.tom.id,
    home.sarah.id,
  ]))
  home
}

pub fn new_nurse(name: Str = "Priya") -> TestClient { invited(name, :staff).0 }

pub fn new_resident(nurse: TestClient, name: UserName, room: Room = "12") -> Actor {
  accepting(name, () => nurse.send(Server.residents.admit(name, email_of(name), room)))
}

// Nobody can sign in as this resident, so the client is a visitor's.
pub fn new_resident_without_account(nurse: TestClient, name: UserName, room: Room = "21") -> Actor {
  Actor { id: nurse.send(Server.residents.admit(name, "", room)), client: anonymous() }
}

pub fn new_contact(
  nurse: TestClient,
  resident: Actor,
  name: UserName,
  relationship: Relationship = "Friend",
) -> Actor {
  details = ContactDetails { relationship, phone: "07700 900123" }
  accepting(name, () => nurse.send(Server.contacts.add(resident.id, name, email_of(name), details)))
}

// Runs `invite`, which returns the new account's id, and then has that person accept and sign in.
fn accepting(name: Str, invite: fn() -> Text fails calls.CallError) -> Actor {
  since = checkpoint()
  id = invite()
  anonymous().send(Server.reset.set_password(mailed_code(name, since), "a-password"))
  Actor { id, client: signed_in(name) }
}

pub fn set_able(nurse: TestClient, resident: Actor, subject: Subject, is_able: Bool) {
  chains = nurse.send(Server.residents.one(resident.id)).chains
  saved = chains.map(chain => Ability { subject: chain.subject, is_able: chain.is_able })
  change = Edit.of(saved, [Ability { subject, is_able }])
  _ = nurse.send(Server.capacity.record(resident.id, change, "Assessed this morning"))
}

pub fn chain_of(viewer: TestClient, resident: Actor, subject: Subject) -> Chain {
  copy viewer.send(Server.residents.one(resident.id)).chains[Int(subject)]
}

pub fn speaker_for(home: Family, subject: Subject) -> Text {
  chain_of(home.nurse, home.edith, subject).speaker()?.name else "nobody"
}

// The call that replaces the order which `viewer` sees now.
pub fn setting_order(
  viewer: TestClient,
  resident: Actor,
  subject: Subject,
  ids: List<Text>,
  grounds: Reason? = none,
) -> ExportCall<()> {
  seen = Seen.of(chain_of(viewer, resident, subject).named)
  Server.orders.set(resident.id, subject, seen, DeputyIds.of(ids) else panic("repeated"), grounds)
}

// Has `recorder` say that a deputy who was reachable no longer is.
pub fn go_away(recorder: TestClient, deputy: Actor, until: Moment? = none) {
  recorder.send(Server.absences.start(deputy.id, Seen.of(none), "On holiday", until))
}

pub fn come_back(deputy: Actor) {
  seen = Seen.of(deputy.client.send(Server.absences.mine())?.recorded.at)
  deputy.client.send(Server.absences.end(deputy.id, seen))
}

// A scene starts just after 9.
pub fn today_at(hour: Int) -> Moment {
  (time.parse("2027-03-01T00:00:00Z") else panic("that's a time")) + 1h * hour
}

// Posts a question about Edith, and returns its id.
pub fn ask(home: Family, subject: Subject, title: Title, needed_by: Moment? = none) -> Text {
  home.nurse.send(Server.questions.post(home.edith.id, subject, title, "", none, needed_by))
}

// The call that someone would send to say yes, if they opened the question now.
pub fn answering(home: Family, id: Str) -> ExportCall<()> {
  Server.answers.give(id, home.nurse.send(Server.questions.one(id)).turns.size, :yes, "")
}

pub fn answer_of(home: Family, id: Str) -> Answer? {
  some(:answered(answer)) = home.nurse.send(Server.questions.one(id)).outcome else return none
  answer
}
