// Signing in, and a user's own account.
import calls { Edit }
import server/backend { Password, Session, User }
import ./access
import ./state { database, State }

pub type UserName = state.UserName

pub fn name_of(db: State, user_id: Str) -> Text { db.names.get(user_id) else "" }

fn own_name(db: State, user: User) -> UserName {
  db.names.get(user.id) else panic("every account has a name")
}

// Who is signed in, and which screens are for them.
pub data Me {
  id: Text,
  name: UserName,
  has_handover: Bool,
  is_learner: Bool,
  is_staff: Bool,
  is_admin: Bool,
}

export query me(user: User, db: State) -> Me {
  Me {
    id: user.id,
    name: own_name(db, user),
    has_handover: access.has_handover(db, user),
    is_learner: not access.teachers(db, user).is_empty(),
    is_staff: access.is_staff(user),
    is_admin: access.is_admin(user),
  }
}

export mutation rename(user: User, edit db: State, change: Edit<UserName>) -> UserName {
  name = change.over(own_name(db, user))
  db.names.put(user.id, name)
  name
}

// An invitation is the only way in, so the page never calls this. It's kept, with the arguments
// that a caller would send, to tell them so.
export mutation join(name: UserName, email: Text, password: Password, code: Text?) by anyone {
  _ = (name, email, password, code)
  fail calls.forbidden("You need an invitation to join.")
}

export mutation sign_in(edit session: Session, email: Text, password: Password) by anyone {
  safe to repeat

  backend.sign_in(edit session, email, password, database)
}

export mutation change_password(
  edit session: Session,
  user: User,
  old_password: Password,
  new_password: Password,
) {
  backend.change_password(edit session, user, old_password, new_password, database, (_, _) => {})
}
