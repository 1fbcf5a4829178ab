// The people whom the scenes share, and what they do. reading.tests reads their screens and mail.
import calls { Edit, ExportCall, Seen }
import test_tabs { BrowserTab }
import time
import server/scenarios { Reply, TestClient, anonymous, as_user, checkpoint }
import ./absences
import ./account
import ../share/authority { Chain }
import ../share/subject { Subject }
import ./answers
import ./capacity { Ability }
import ./contacts { ContactDetails }
import ./history
import ./note_rows { OwnWords }
import ./notes
import ./orders
import ./people
import ./question_rows { Answer, Choice, Cost, Details, Title }
import ./questions
import ./reading { mailed_code }
import ./reset
import ./roles { Role }
import ./residents
import ./rows { DeputyIds, Event, Reason, Relationship, Remark, Room, UserName }

// Someone in a scene. `Server.FILE.NAME(…)` makes the call that the page would, for them to send.
pub data Actor { id: Text, client: TestClient }

// Returns the call's result, or fails as it would on the page.
pub fn Actor.send<T: Owned>(self, call: ExportCall<T>) -> T { @client.send(call) }

// Returns the whole reply.
pub fn Actor.post_call<T: Owned>(self, call: ExportCall<T>) -> Reply { @client.post_call(call) }

pub fn Actor.open_tab(self, address: Str) -> BrowserTab { @client.open_tab(address) }

// Edith Hale's address is edith@example.com.
pub fn email_of(name: Str) -> Text { "{name.cut(' ').0.lower_ascii()}@example.com" }

// The settings in `play` add a manager, who is `signed_in("admin")`.
pub fn signed_in(name: Str) -> Actor {
  signing_in = Server.account.sign_in(email_of(name), "a-password")
  client = as_user(name).with_login(anonymous().post_call(signing_in))
  Actor { id: client.send(Server.account.me()).id, client }
}

// Someone who can't sign in, or hasn't. What they send comes from a visitor.
pub fn not_signed_in(id: Str) -> Actor { Actor { id, client: anonymous() } }

// Someone whom the first manager has invited, and who has accepted.
pub fn invited(name: Str, role: Role = :member) -> Actor {
  admin = signed_in("admin")
  accepting(name, () => admin.send(Server.people.invite(name, email_of(name), role)))
}

// ## The home

pub data Home {
  priya: Actor,
  omar: Actor,
  ann: Actor,
  edith: Actor,
  sarah: Actor,
  tom: Actor,
  june: Actor,
}

pub type Trusted = sarah | tom | june

// Priya and Omar are staff, and Ann is a manager. Edith is a resident who can decide about
// everything. Sarah, Tom and June are her contacts, and she has chosen these orders.
pub fn new_home(
  spending: [Trusted] = [:tom, :sarah],
  outings: [Trusted] = [:sarah, :tom, :june],
  visitors: [Trusted] = [],
) -> Home {
  (priya, omar, ann) = (invited("Priya", :staff), invited("Omar", :staff), invited("Ann", :admin))
  edith = new_resident(priya, "Edith")
  sarah = new_contact(priya, edith, "Sarah", "Daughter")
  tom = new_contact(priya, edith, "Tom", "Son")
  june = new_contact(priya, edith, "June")
  ids = [sarah.id, tom.id, june.id]
  for (subject, order) in [
    (Subject.spending, spending),
    (Subject.outings, outings),
    (Subject.visitors, visitors),
  ] {
    if order.is_empty() { continue }
    edith.send(setting_order(edith, edith, subject, order.map(who => ids[Int(who)])))
  }

  Home { priya, omar, ann, edith, sarah, tom, june }
}

// A resident with no account and no deputies. Tom and Sarah are her contacts too.
pub fn Home.add_mabel(self) -> Actor {
  mabel = new_resident_without_account(@priya, "Mabel")
  @share_contacts(mabel, ["Tom", "Sarah"])
  mabel
}

// A resident who has chosen Tom and then June for spending, and can't decide about that now.
pub fn Home.add_arthur(self) -> Actor {
  arthur = new_resident(@priya, "Arthur")
  @share_contacts(arthur, ["Tom", "June"])
  arthur.send(setting_order(arthur, arthur, :spending, [@tom.id, @june.id]))
  set_able(@priya, arthur, :spending, false)
  arthur
}

// Makes people who already have accounts this resident's contacts.
pub fn Home.share_contacts(self, resident: Actor, names: [UserName]) {
  details = ContactDetails { relationship: "Friend", phone: "" }
  for name in names {
    _ = @priya.send(Server.contacts.add(resident.id, name, email_of(name), details))
  }
}

// ## More people

pub fn new_resident(staff: Actor, name: UserName, room: Room = "12") -> Actor {
  accepting(name, () => staff.send(Server.residents.admit(name, email_of(name), room)))
}

pub fn new_resident_without_account(staff: Actor, name: UserName, room: Room = "21") -> Actor {
  not_signed_in(staff.send(Server.residents.admit(name, "", room)))
}

pub fn new_contact(
  staff: Actor,
  resident: Actor,
  name: UserName,
  relationship: Relationship = "Friend",
) -> Actor {
  details = ContactDetails { relationship, phone: "07700 900123" }
  accepting(name, () => staff.send(Server.contacts.add(resident.id, name, email_of(name), details)))
}

// Runs `invite`, and then has that person accept and sign in.
fn accepting<T>(name: Str, invite: fn() -> T fails calls.CallError) -> Actor {
  since = checkpoint()
  _ = invite()
  anonymous().send(Server.reset.set_password(mailed_code(name, since), "a-password"))
  signed_in(name)
}

// ## Ability and deputies

pub fn set_able(staff: Actor, resident: Actor, subject: Subject, is_able: Bool) {
  chains = staff.send(Server.residents.one(resident.id)).chains
  saved = chains.map(chain => Ability { subject: chain.subject, is_able: chain.is_able })
  change = Edit.of(saved, [Ability { subject, is_able }])
  _ = staff.send(Server.capacity.record(resident.id, change, "Assessed this morning"))
}

pub fn chain_of(viewer: Actor, resident: Actor, subject: Subject) -> Chain {
  copy viewer.send(Server.residents.one(resident.id)).chains[Int(subject)]
}

// The name of whoever answers for Edith.
pub fn Home.speaker_for(self, subject: Subject) -> Text {
  chain_of(@priya, @edith, subject).speaker()?.name else "nobody"
}

pub fn Home.deputies(self, resident: Actor, subject: Subject) -> List<Text> {
  chain_of(@ann, resident, subject).deputies.map(it => it.person.name)
}

// The call that replaces the order which `viewer` sees now.
pub fn setting_order(
  viewer: Actor,
  resident: Actor,
  subject: Subject,
  ids: List<Text>,
  grounds: Reason? = none,
) -> ExportCall<()> {
  seen = Seen.of(chain_of(viewer, resident, subject).named)
  Server.orders.set(resident.id, subject, seen, DeputyIds.of(ids) else panic("repeated"), grounds)
}

// The newest entries in a resident's history.
pub fn Home.entries(self, resident: Actor) -> List<Event> {
  @ann.send(Server.history.list(resident.id, none)).events.map(it => it.event)
}

// ## Absences

// Has `recorder` say that a deputy who was reachable no longer is.
pub fn go_away(
  recorder: Actor,
  deputy: Actor,
  remark: Remark = "On holiday",
  until: Moment? = none,
) {
  recorder.send(Server.absences.start(deputy.id, Seen.of(none), remark, until))
}

pub fn come_back(deputy: Actor) {
  seen = Seen.of(deputy.send(Server.absences.mine())?.recorded.at)
  deputy.send(Server.absences.end(deputy.id, seen))
}

// A scene starts just after 9.
pub fn today_at(hour: Int) -> Moment {
  (time.parse("2027-03-01T00:00:00Z") else panic("that's a time")) + 1h * hour
}

// ## Questions

// Posts a question, and returns its id.
pub fn ask(
  staff: Actor,
  resident: Actor,
  subject: Subject,
  title: Title = "Well?",
  cost: Cost? = none,
  needed_by: Moment? = none,
  details: Details = "",
) -> Text {
  staff.send(Server.questions.post(resident.id, subject, title, details, cost, needed_by))
}

// The call that someone would send to say yes, if they opened the question now.
pub fn Home.answering(self, id: Str) -> ExportCall<()> {
  Server.answers.give(id, @priya.send(Server.questions.one(id)).turns.size, :yes, "")
}

pub fn Home.answer_of(self, id: Str) -> Answer? {
  some(:answered(answer)) = @priya.send(Server.questions.one(id)).outcome else return none
  answer
}

// ## Notes of what a resident said

// The call that would write down an answer for Omar to confirm, if the question were opened now.
pub fn Home.noting_answer(
  self,
  question_id: Str,
  choice: Choice,
  words: OwnWords = "If you like",
) -> ExportCall<Text> {
  turn = @ann.send(Server.questions.one(question_id)).turns.size
  Server.notes.write_answer(question_id, turn, choice, words, @omar.id)
}

// The same for an order.
pub fn Home.noting_order(
  self,
  resident: Actor,
  subject: Subject,
  ids: List<Text>,
) -> ExportCall<Text> {
  seen = Seen.of(chain_of(@ann, resident, subject).named)
  deputy_ids = DeputyIds.of(ids) else panic("repeated")
  Server.notes.write_order(resident.id, subject, seen, deputy_ids, @omar.id)
}

// The ids of the waiting notes.
pub fn Home.waiting(self) -> List<Text> { @ann.send(Server.notes.waiting()).map(it => it.id) }
