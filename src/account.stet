// Signing in, and a user's own account.
import calls
import server/backend { Password, Session, User }
import ./access
import ./state { database, State }

pub type UserName = state.UserName

pub fn name_of(db: State, user_id: Str) -> Text { db.names.get(user_id) else "" }

// Two teachers can have one name, so the transcriber is shown this beside it.
pub fn email_of(db: State, user_id: Str) -> Text {
  db.emails.get(user_id) else panic("every account's address is copied")
}

// Who is signed in, and what the page should offer them.
pub data Me { name: Text, is_transcriber: Bool, is_admin: Bool, has_own_list: Bool }

export query me(user: User, db: State) -> Me {
  Me {
    name: name_of(db, user.id),
    is_transcriber: access.is_transcriber(user),
    is_admin: access.is_admin(user),
    // A teacher who becomes a transcriber keeps their requests, and can still withdraw them.
    has_own_list: not access.is_transcriber(user) or not access.own_requests(db, user).is_empty(),
  }
}

// Everyone is invited, so this is always refused. It stays so that a caller is told why.
export mutation join(
  edit _session: Session,
  name: UserName,
  email: Text,
  password: Password,
  code: Text?,
) by anyone {
  safe to repeat

  _ = (name, email, password, code)  // A caller sends these by name, so they can't be renamed.
  fail calls.forbidden("You need an invitation to join.")
}

export mutation sign_in(edit session: Session, email: Text, password: Password) by anyone {
  safe to repeat

  backend.sign_in(edit session, email, password, database)
}

export mutation change_password(
  edit session: Session,
  user: User,
  old_password: Password,
  new_password: Password,
) {
  backend.change_password(edit session, user, old_password, new_password, database, (_, _) => {})
}
