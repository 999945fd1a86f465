// Signing in, and a person's own account.
import server/backend { Password, Session, User }
import ./access
import ./state { database, State }

// What the page needs to greet someone, and to offer them the right screens.
pub data Me {
  id: Text,
  name: Text,
  wants_help: Bool,
  may_vote: Bool,
  may_visit: Bool,
  may_organize: Bool,
}

export query me(user: User, db: State) -> Me {
  viewer = access.viewer(db, user)
  Me {
    id: viewer.person_id,
    name: viewer.person.name,
    wants_help: viewer.person.wants_help,
    may_vote: viewer.may(:vote),
    may_visit: viewer.may(:visit),
    may_organize: viewer.may(:organize),
  }
}

export mutation sign_in(edit session: Session, email: Text, password: Password) by anyone {
  safe to repeat

  backend.sign_in(edit session, email, password, database)
}

export mutation change_password(
  edit session: Session,
  user: User,
  old_password: Password,
  new_password: Password,
) {
  backend.change_password(edit session, user, old_password, new_password, database, (_, _) => {})
}
