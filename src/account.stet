// Signing in, and a user's own account.
import calls
import server/backend { Password, Session, User }
import ./access
import ./roles { Role }
import ./rows { UserName }
import ./state { database, State }

pub data Me { id: Text, name: Text, is_staff: Bool, is_manager: Bool, is_resident: Bool }

export query me(user: User, db: State) -> Me {
  Me {
    id: user.id,
    name: db.name_of(user.id),
    is_staff: access.is_staff(user),
    is_manager: user.role >= Role.admin.rank(),
    is_resident: db.residents.has(user.id),
  }
}

// The page never calls this. People join only by invitation, since a stranger could otherwise join
// under a relative's name, and this says so to whoever tries.
export mutation join(
  edit session: Session,
  name: UserName,
  email: Text,
  password: Password,
  code: Text?,
) by anyone {
  safe to repeat

  _ = (session, name, email, password, code)  // A call is read by these names, so they stay.
  fail calls.forbidden("You need an invitation to join.")
}

export mutation sign_in(edit session: Session, email: Text, password: Password) by anyone {
  safe to repeat

  backend.sign_in(edit session, email, password, database)
}

export mutation change_password(
  edit session: Session,
  user: User,
  old_password: Password,
  new_password: Password,
) {
  backend.change_password(edit session, user, old_password, new_password, database, (_, _) => {})
}
