// The totals of the questions that have closed.
import server/backend { Now, User }
import ./access { Viewer }
import ./ballot_box
import ./question { Question }
import ./state { State }

pub data Total { label: Text, votes: Int }

pub data Outcome { key id: Text, title: Text, closed_at: Moment, totals: List<Total> }

pub data OutcomePage { outcomes: List<Outcome>, has_older: Bool }

const page_size = 5

// The latest come first, on page 0.
export query list(user: User, db: State, now: Now, page: u16) -> OutcomePage {
  viewer = access.viewer(db, user)
  closed = access.closed_questions(db, viewer, now)
  start = min(Int(page) * page_size, closed.size)
  end = min(start + page_size, closed.size)
  OutcomePage {
    outcomes: closed[start..end].map(((id, question)) => outcome(db, viewer, now, id, question)),
    has_older: end < closed.size,
  }
}

// Returns none until the question has closed.
export query one(user: User, db: State, now: Now, id: Text) -> Outcome? {
  viewer = access.viewer(db, user)
  (_, question) = try access.closed_questions(db, viewer, now).first_where(it => it.0 == id)
  outcome(db, viewer, now, id, question)
}

fn outcome(db: State, viewer: Viewer, now: Moment, id: Str, question: Question) -> Outcome {
  votes = ballot_box.totals(db, viewer, now, id)
  choices = question.wording.choices
  Outcome {
    id,
    title: question.wording.title,
    closed_at: question.closes_at() else panic("a closed question has a closing time"),
    totals: List.filled_by(choices.size, i => Total { label: choices[i], votes: votes[i] }),
  }
}
