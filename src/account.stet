// Signing in, and a user's own account. Accounts are made by invitation, in people.stet.
import calls
import server/backend { Password, Session, User }
import ./access
import ./roles { Role }
import ./state { database, State }

pub type UserName = state.UserName

pub fn name_of(db: State, user_id: Str) -> Text { db.names.get(user_id) else "" }

pub data Me { id: Text, name: Text, role: Role, keeps_store: Bool, supervises: Bool }

export query me(user: User, db: State) -> Me {
  viewer = access.viewer(user)
  Me {
    id: user.id,
    name: name_of(db, user.id),
    role: roles.with_rank(user.role),
    keeps_store: viewer.keeps_store(),
    supervises: viewer.supervises(),
  }
}

// The page never calls this. The route stays so that whoever does is told how to get an account.
// allow(unread): The parameters say what a call to the route looks like.
export mutation join(
  edit session: Session,
  name: UserName,
  email: Text,
  password: Password,
  code: Text?,
) by anyone {
  safe to repeat

  fail calls.forbidden("You need an invitation to join.")
}

export mutation sign_in(edit session: Session, email: Text, password: Password) by anyone {
  safe to repeat

  backend.sign_in(edit session, email, password, database)
}

export mutation change_password(
  edit session: Session,
  user: User,
  old_password: Password,
  new_password: Password,
) {
  backend.change_password(edit session, user, old_password, new_password, database, (_, _) => {})
}
