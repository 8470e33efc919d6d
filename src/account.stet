// Signing in, and a user's own account.
import calls
import server/backend { Password, Session, User }
import ./notices
import ./roles
import ./state { database, State }

pub type UserName = state.UserName

pub fn name_of(db: State, user_id: Str) -> Text { db.names.get(user_id) else "" }

pub data Me { name: Text, is_keeper: Bool, unread_count: Int, report_count: Int }

export query me(user: User, db: State) -> Me {
  is_keeper = roles.is_keeper(user.role)
  Me {
    name: name_of(db, user.id),
    is_keeper,
    unread_count: notices.unread_count(user, db),
    report_count: if is_keeper { db.reports.size() } else { 0 },
  }
}

// Members join only by invitation, so no screen calls this, and it refuses a direct call.
// allow(unread): without these parameters, that call would be told that its fields are unknown
export mutation join(
  edit session: Session,
  name: UserName,
  email: Text,
  password: Password,
  code: Text?,
) by anyone {
  safe to repeat

  fail calls.forbidden("You need an invitation to join.")
}

export mutation sign_in(edit session: Session, email: Text, password: Password) by anyone {
  safe to repeat

  backend.sign_in(edit session, email, password, database)
}

export mutation change_password(
  edit session: Session,
  user: User,
  old_password: Password,
  new_password: Password,
) {
  backend.change_password(edit session, user, old_password, new_password, database, (_, _) => {})
}
