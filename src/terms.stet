// The terms that claims about the saved tables are written in. They're never run, and they're
// written apart from access.stet and ballot_box.stet, so that one slip can't change both.
import server/backend { User }
import server/private_rows
import ../share/roles { Role }
import ./ballot { Ballot }
import ./state { State }

// A ballot that isn't saved is a blank one.
pub spec fn ballot_of(db: State, question_id: Text, person_id: Text) -> Ballot {
  stored = db.ballots.row((question_id, person_id)) else return Ballot {}
  stored.read(private_rows.read_as(person_id)) else Ballot {}
}

// The person on the club's list whose sign-in this is.
pub spec fn person_of(db: State, user: User) -> Text? { db.sign_ins.row(user.id)?.person_id }

pub spec fn is_secretary(db: State, user: User) -> Bool {
  person_of(db, user) is not none and user.role >= Role.secretary.rank
}

pub spec fn has_vote(db: State, person_id: Text) -> Bool {
  db.people.row(person_id) is some(person) and person.has_vote
}

pub spec fn is_open(db: State, question_id: Text, now: Moment) -> Bool {
  db.questions.row(question_id)?.stage is some(:opened(closes_at)) and now < closes_at
}
