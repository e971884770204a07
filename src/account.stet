// Signing in, and a user's own account.
import calls
import server/backend { Password, Session, User }
import ./roles
import ./state { database, State }

pub type UserName = state.UserName

// An account goes by its monk's name for as long as it's his, and otherwise by its own.
pub fn name_of(db: State, user_id: Str) -> Text {
  if db.monks.find(it => it.account, user_id) is some((_, monk)) { return monk.particulars.name }
  db.names.get(user_id) else ""
}

export query my_name(user: User, db: State) -> Text { name_of(db, user.id) }

export query is_secretary(user: User) -> Bool { roles.with_rank(user.role) is :secretary }

// Everyone who has an account can follow the election, so the secretary invites each of them. This
// only says so.
export mutation join(name: UserName, email: Text, password: Password, code: Text?) by anyone {
  safe to repeat

  _ = (name, email, password, code)  // A call that brings these is still given this answer.
  fail calls.forbidden("You need an invitation to join.")
}

export mutation sign_in(edit session: Session, email: Text, password: Password) by anyone {
  safe to repeat

  backend.sign_in(edit session, email, password, database)
}

export mutation change_password(
  edit session: Session,
  user: User,
  old_password: Password,
  new_password: Password,
) {
  backend.change_password(edit session, user, old_password, new_password, database, (_, _) => {})
}
