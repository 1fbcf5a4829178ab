// The people whom the scenes share.
import calls { Edit }
import server/scenarios { TestClient, anonymous, checkpoint }
import ./account { email_of, mailed_code, signed_in }
import ../share/subject { Subject }
import ./capacity { Ability }
import ./contacts { ContactDetails }
import ./people { invited }
import ./reset
import ./residents
import ./rows { Relationship, Room, UserName }

// Someone who is signed in.
pub data Actor { id: Text, client: TestClient }

pub fn new_nurse(name: Str = "Priya") -> TestClient { invited(name, :staff).0 }

pub fn new_resident(nurse: TestClient, name: UserName, room: Room = "12") -> Actor {
  accepting(name, () => nurse.send(Server.residents.admit(name, email_of(name), room)))
}

pub fn new_contact(
  nurse: TestClient,
  resident: Actor,
  name: UserName,
  relationship: Relationship = "Friend",
) -> Actor {
  details = ContactDetails { relationship, phone: "07700 900123" }
  accepting(name, () => nurse.send(Server.contacts.add(resident.id, name, email_of(name), details)))
}

// Runs `invite`, which returns the new account's id, and then has that person accept and sign in.
fn accepting(name: Str, invite: fn() -> Text fails calls.CallError) -> Actor {
  since = checkpoint()
  id = invite()
  anonymous().send(Server.reset.set_password(mailed_code(name, since), "a-password"))
  Actor { id, client: signed_in(name) }
}

pub fn set_able(nurse: TestClient, resident: Actor, subject: Subject, is_able: Bool) {
  chains = nurse.send(Server.residents.one(resident.id)).chains
  saved = chains.map(chain => Ability { subject: chain.subject, is_able: chain.is_able })
  change = Edit.of(saved, [Ability { subject, is_able }])
  _ = nurse.send(Server.capacity.record(resident.id, change, "Assessed this morning"))
}
