// Signing in, and a user's own account.
import calls { Edit }
import error
import server/backend { Password, Session, Tx, User }
import ./roles { Role }
import ./state { database, State }

pub type UserName = state.UserName

pub fn name_of(db: State, user_id: Str) -> Text { db.names.get(user_id) else "" }

// The calendar shows only a leader's name, so no two people may share one.
pub fn set_name(edit db: State, user_id: Str, name: UserName) {
  if not db.is_name_free(name, user_id) {
    fail error.bad_request("Someone else has that name. Add something that tells the two apart.")
  }

  db.names.put(user_id, name)
}

export query my_name(user: User, db: State) -> UserName {
  db.names.get(user.id) else fail calls.not_found()
}

export mutation rename(edit db: State, edit tx: Tx, change: Edit<UserName>) -> UserName {
  name = change.over(db.names.get(tx.user_id) else fail calls.not_found())
  set_name(edit db, tx.user_id, name)
  name
}

export query is_staff(user: User) -> Bool { user.role >= Role.deputy.rank() }
export query is_director(user: User) -> Bool { user.role >= Role.director.rank() }

// The calendar shows when each tomb is empty, so everyone who reads it has to be invited. No screen
// sends this, and it's here only to tell that to whoever does.
export mutation join(
  edit _session: Session,
  name: UserName,
  email: Text,
  password: Password,
  code: Text?,
) by anyone {
  safe to repeat

  _ = (name, email, password, code)  // These stay, since a request is read by their names.
  fail calls.forbidden("You need an invitation to join.")
}

export mutation sign_in(edit session: Session, email: Text, password: Password) by anyone {
  safe to repeat

  backend.sign_in(edit session, email, password, database)
}

export mutation change_password(
  edit session: Session,
  user: User,
  old_password: Password,
  new_password: Password,
) {
  backend.change_password(edit session, user, old_password, new_password, database, (_, _) => {})
}
