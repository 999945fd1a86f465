// Signing in, and a person's own account.
import server/backend { Password, Session, User }
import ./access
import ./plan { Helper }
import ./state { database, State }
import ./terms

// What the page needs to greet someone, and to offer them the right screens.
pub data Me {
  id: Text,
  name: Text,
  wants_help: Bool,
  helpers: List<Helper>,  // Those who will call on them.
  may_vote: Bool,
  may_visit: Bool,
  may_organize: Bool,
}

export query me(user: User, db: State) -> Me {
  claim if succeeds {
    if result.may_vote and result.wants_help {
      terms.person_of(db, user) is some(id) and plan.are_helpers_of(result.helpers, db, id)
    } else {
      result.helpers.is_empty()
    }
  }

  viewer = access.viewer(db, user)
  is_helped = viewer.may(:vote) and viewer.person.wants_help
  Me {
    id: viewer.person_id,
    name: viewer.person.name,
    wants_help: viewer.person.wants_help,
    helpers: if is_helped { plan.helpers_of(db, viewer.person_id) } else { [] },
    may_vote: viewer.may(:vote),
    may_visit: viewer.may(:visit),
    may_organize: viewer.may(:organize),
  }
}

export mutation sign_in(edit session: Session, email: Text, password: Password) by anyone {
  safe to repeat

  backend.sign_in(edit session, email, password, database)
}

export mutation change_password(
  edit session: Session,
  user: User,
  old_password: Password,
  new_password: Password,
) {
  backend.change_password(edit session, user, old_password, new_password, database, (_, _) => {})
}
