// Signing in, and a user's own account. Nobody joins by themselves: a manager invites them.
import server/backend { Password, Session, User }
import ./access
import ./records { Stamp }
import ./roles
import ./roles { Duty, Role }
import ./state { database, State }

pub type UserName = state.UserName

pub fn name_of(db: State, user_id: Str) -> Text { db.names.get(user_id) else "" }

// A Stamp, as it's shown.
pub data Signature { name: Text, at: Moment }

pub fn signature(db: State, stamp: Stamp) -> Signature {
  Signature { name: name_of(db, stamp.user_id), at: stamp.at }
}

pub data Me { name: Text, role: Role, duties: List<Duty> }

export query me(user: User, db: State) -> Me {
  Me {
    name: name_of(db, user.id),
    role: roles.with_rank(user.role),
    duties: Duty.all.filter(duty => access.may(user, duty)),
  }
}

export mutation sign_in(edit session: Session, email: Text, password: Password) by anyone {
  safe to repeat

  backend.sign_in(edit session, email, password, database)
}

export mutation change_password(
  edit session: Session,
  user: User,
  old_password: Password,
  new_password: Password,
) {
  backend.change_password(edit session, user, old_password, new_password, database, (_, _) => {})
}
