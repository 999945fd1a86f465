// The totals of the questions that have closed.
import server/backend { User }
import ./access { Viewer }
import ./ballot_box
import ./question { Question }
import ./state { State }
import ./terms

pub data Total { label: Text, votes: Int }

pub data Outcome {
  key id: Text,
  title: Text,
  closed_at: Moment,
  totals: List<Total>,
  struck_out: Int,
}

pub data OutcomePage { outcomes: List<Outcome>, has_older: Bool }

const page_size = 5

// The latest come first, on page 0.
export query list(user: User, db: State, page: u16) -> OutcomePage {
  claim succeeds == (terms.person_of(db, user) is not none)
  claim if succeeds {
    every shown in result.outcomes { is_true_outcome(shown, db) }
  }

  // Each closed question has its place on one page.
  claim if succeeds and access.viewer(db, user) returns caller {
    is_page_of(access.closed_questions(db, caller), Int(page), result)
  }

  viewer = access.viewer(db, user)
  closed = access.closed_questions(db, viewer)
  start = min(Int(page) * page_size, closed.size)
  end = min(start + page_size, closed.size)
  OutcomePage {
    outcomes: closed[start..end].map(((id, question)) => outcome(db, viewer, id, question)),
    has_older: end < closed.size,
  }
}

// Returns none until the question has closed.
export query one(user: User, db: State, id: Text) -> Outcome? {
  claim succeeds == (terms.person_of(db, user) is not none)
  claim if succeeds { (result is not none) == terms.is_closed(db, id) }
  claim if succeeds and result is some(shown) { shown.id == id and is_true_outcome(shown, db) }

  viewer = access.viewer(db, user)
  (_, question) = try access.closed_questions(db, viewer).first_where(it => it.0 == id)
  outcome(db, viewer, id, question)
}

fn outcome(db: State, viewer: Viewer, id: Str, question: Question) -> Outcome {
  proved require db.questions.row(id) == question and terms.is_closed(db, id)
  claim succeeds and result.id == id and is_true_outcome(result, db)

  tally = ballot_box.tally(db, viewer, id)
  choices = question.wording.choices
  Outcome {
    id,
    title: question.wording.title,
    closed_at: question.closes_at() else panic("a closed question has a closing time"),
    totals: List.filled_by(choices.size, i => Total { label: choices[i], votes: tally.votes[i] }),
    struck_out: tally.struck_out,
  }
}

// Whether this is of a closed question, and has each of its choices beside that choice's votes, and
// the number that were struck out.
pub spec fn is_true_outcome(shown: Outcome, db: State) -> Bool {
  asked = db.questions.row(shown.id) else return false
  asked.stage == :closed(shown.closed_at)
    and shown.title == asked.wording.title
    and shown.struck_out == terms.struck_out_of(db, shown.id)
    and shown.totals.size == asked.wording.choices.size
    and every i, total in shown.totals {
      total.label == asked.wording.choices[i] and total.votes == terms.votes_for(db, shown.id, i)
    }
}

pub spec fn is_page_of(closed: [(Text, Question)], page: Int, shown: OutcomePage) -> Bool {
  start = page * page_size
  page >= 0
    and shown.outcomes.size == max(0, min(closed.size - start, page_size))
    and shown.has_older == (closed.size > start + page_size)
    and every i, outcome in shown.outcomes { outcome.id == closed[start + i].0 }
}
