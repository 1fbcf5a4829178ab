// What staff and admins do to other people's accounts. Each can change those of a lower rank, and
// admins can also demote or disable each other. Nobody can change their own, so an admin is always
// left.
//
// Nothing here sets a password or an address, since whoever can do that can sign in as anyone, and
// read what's private to them. People choose their own passwords, by a link that's mailed to them.
import calls
import settings
import unicode
import server/backend { After, Staff, Tx }
import server/members
import server/password_reset
import ../share/authority { Person }
import ./absences
import ./access
import ./account_mail
import ./roles { Role }
import ./rows { UserName }
import ./state { database, State }

// Nobody can be invited until there's an admin, so the first comes from the settings. If no admin
// can sign in, a new ADMIN_EMAIL adds another, who can then disable the old ones.
pub fn add_first_admin() {
  name = UserName.of("{settings.text("ADMIN_NAME") else ""}") else "The manager"
  members.add_admin_from_env_with(
    "ADMIN_EMAIL",
    "ADMIN_PASSWORD",
    database,
    Role.admin.rank(),
    (draft, admin) => { draft.state.names.insert(admin.id, name) },
  )
}

pub data Account {
  key id: Text,
  name: UserName,
  email: Text,
  role: Role,
  is_resident: Bool,
  contact_of: List<Text>,  // residents' names
  is_invited: Bool,
  is_disabled: Bool,
  may_change: Bool,
}

export query list(staff: Staff) -> List<Account> {
  db = database.state()
  database.members().list().items.map(member => Account {
    id: member.id,
    name: db.names.get(member.id) else "Unnamed",
    email: member.name,
    role: roles.with_rank(member.role),
    is_resident: db.residents.has(member.id),
    contact_of: db.residents_who_know(member.id).map(id => db.name_of(id)),
    is_invited: member.invited,
    is_disabled: member.disabled,
    may_change: member.role < staff.role
      or (member.role == staff.role and staff.role >= Role.admin.rank() and member.id != staff.id),
  })
}

pub type Obstacle = no_account | not_accepted | disabled
pub data ShutOut { key id: Text, obstacle: Obstacle }

// Everyone who can't sign in, so that staff can be told which questions are stuck.
export query shut_out(_: Staff) -> List<ShutOut> {
  // The residents are read first, so that one who is being added isn't taken to have no account.
  resident_ids = database.state().residents.all().keys()
  accounts = database.members()
  without_accounts = resident_ids.filter(id => accounts.get(id) is none)
  unusable = accounts.list().items.filter(member => member.disabled or member.invited)
  without_accounts.map(id => ShutOut { id, obstacle: :no_account }) + unusable.map(member => {
    ShutOut { id: member.id, obstacle: if member.disabled { :disabled } else { :not_accepted } }
  })
}

// Whom this member of staff may name as a note's witness.
export query witnesses(staff: Staff) -> List<Person> {
  others = database.members().list().items.filter(it => it.id != staff.id and access.may_vouch(it))
  db = database.state()
  others.map(member => db.person(member.id)).sorted_by(person => person.name)
}

// Adds a member, and mails them a link. Until they've used it, inviting them again sends a new one.
// Checking the mail settings needs a port, which a transaction can't use. So this returns `After`,
// and Invitation's `save` is the transaction.
export mutation invite(_: Staff, name: UserName, email: Text, role: Role) -> After<Invitation, ()> {
  account_mail.check_can_send()
  After(Invitation { name, email, role })
}

data Invitation { name: UserName, email: Text, role: Role }

Invitation is backend.Change {
  fn save(self, staff: Staff, edit db: State, edit tx: Tx) {
    if @role is not :member { roles.check_at_least(staff.role, :admin) }
    member = password_reset.invite(edit tx, @email, members.as_staff(staff), database)
    if @role is not :member { check_has_no_part(db, member.id) }
    members.set_role(edit tx, member.id, @role.rank(), members.as_staff(staff), database)
    if db.has_part(member.id) {
      check_is_known_as(db, member.id, @name)
    } else {
      db.names.put(member.id, @name)
    }
  }
}

pub const account_disabled = "That account has been disabled."

// Returns the id of the account for a new resident or contact, and invites them if they have none.
// The name has to match as well, so that a slip in the address can't let the wrong person in.
pub fn find_or_invite(
  edit db: State,
  edit tx: Tx,
  staff: Staff,
  name: UserName,
  email: Str,
) -> Text {
  member = tx.members.by_name(email) else {
    invitee = password_reset.invite(edit tx, email, members.as_staff(staff), database)
    db.names.insert(invitee.id, name)
    return invitee.id
  }

  if member.role >= Role.staff.rank() {
    fail calls.invalid("That address belongs to a member of staff.", field: "email")
  }

  if member.disabled { fail calls.invalid(account_disabled, field: "email") }

  check_is_known_as(db, member.id, name)
  member.id
}

fn check_is_known_as(db: State, id: Str, name: Str) {
  known_as = db.name_of(id)
  if unicode.name_key(known_as) != unicode.name_key(name) {
    fail calls.invalid("That address belongs to {known_as}.", field: "email")
  }
}

// Removes someone who hasn't accepted, which ends their link and frees their address.
export mutation withdraw(staff: Staff, edit db: State, edit tx: Tx, id: Text) {
  check_has_no_part(db, id)
  members.withdraw_invitation(edit tx, id, members.as_staff(staff), database)
  db.names.remove(id)
}

export mutation set_role(staff: Staff, edit db: State, edit tx: Tx, id: Text, role: Role) {
  roles.check_at_least(staff.role, :admin)
  check_has_no_part(db, id)
  members.set_role(edit tx, id, role.rank(), members.as_staff(staff), database)
}

// For someone who has left. They're signed out and can't sign in, and their rows stay.
export mutation set_disabled(
  staff: Staff,
  edit db: State,
  edit tx: Tx,
  id: Text,
  is_disabled: Bool,
) {
  if is_disabled {
    members.disable(edit tx, id, members.as_staff(staff), database)
    absences.record_disabled(edit db, edit tx, id)
  } else {
    members.enable(edit tx, id, members.as_staff(staff), database)
  }
}

// Staff record who may answer, so nobody who might answer can be one of them. Nor can such a
// person's account be removed, since the records refer to it.
fn check_has_no_part(db: State, id: Str) {
  if db.has_part(id) {
    fail calls.forbidden("A resident or a contact can't be deleted, or be made a member of staff.")
  }
}
