// A member's own votes.
import server/backend { Now, Tx, User }
import ./access { Viewer }
import ./ballot_box { OwnBallot }
import ./person { Person }
import ./question { Question, Wording }
import ./state { State }
import ./terms

pub data MyQuestion { key id: Text, wording: Wording, closes_at: Moment, ballot: OwnBallot }

fn MyQuestion.new(db: State, voter: Viewer, id: Str, question: Question) -> MyQuestion {
  MyQuestion {
    id,
    wording: question.wording,
    closes_at: question.closes_at() else panic("an open question has a closing time"),
    ballot: ballot_box.own_ballot(db, voter, id),
  }
}

export query list(user: User, db: State, now: Now) -> List<MyQuestion> {
  claim succeeds == (terms.person_of(db, user) is some(voter_id) and terms.has_vote(db, voter_id))
  claim if succeeds and terms.person_of(db, user) is some(voter_id) {
    every shown in result {
      ballot_box.is_own(shown.ballot, terms.ballot_of(db, shown.id, voter_id), user.id)
    }
  }

  // No open question is left out.
  claim if succeeds and access.viewer(db, user) returns caller {
    result.map(shown => (shown.id, shown.wording))
      == access.open_questions(db, caller, now).map(((id, asked)) => (id, asked.wording))
  }

  voter = access.permit(db, user, :vote)
  access.open_questions(db, voter, now).map(((id, question)) => MyQuestion(db, voter, id, question))
}

export query one(user: User, db: State, now: Now, id: Text) -> MyQuestion {
  claim succeeds
    == (terms.person_of(db, user) is some(voter_id)
      and terms.has_vote(db, voter_id)
      and terms.is_open(db, id, now))

  // A vote is a position in these choices, so they have to be the ones that the totals go by.
  claim if succeeds and terms.person_of(db, user) is some(voter_id) {
    result.id == id
      and db.questions.row(id) is some(asked)
      and result.wording == asked.wording
      and asked.stage == :opened(result.closes_at)
      and ballot_box.is_own(result.ballot, terms.ballot_of(db, id, voter_id), user.id)
  }

  voter = access.permit(db, user, :vote)
  MyQuestion(db, voter, id, access.open_question(db, voter, id, now))
}

// An open question's words never change, so a position means the same on an old screen.
export mutation cast(user: User, edit db: State, edit tx: Tx, question_id: Text, choice: Int) {
  claim succeeds
    == (terms.person_of(old db, user) is some(voter_id)
      and terms.can_answer(old db, old tx.now, question_id, voter_id, choice))

  // A vote goes by the person, so a new sign-in gives nobody a second ballot.
  claim if succeeds and terms.person_of(old db, user) is some(voter_id) {
    terms.ballot_of(db, question_id, voter_id).counted() == choice
      and terms.changes_only(db, old db, question_id, voter_id)
  }

  ballot_box.cast(edit db, access.viewer(db, user), tx.now, question_id, choice)
}

// Puts the member on the helpers' list, or takes them off it.
export mutation set_wants_help(user: User, edit db: State, wants_help: Bool) {
  voter = access.permit(db, user, :vote)
  db.people.put(voter.person_id, Person { ..voter.person, wants_help })
}
