// A helper's visits. Nothing here is given a saved choice, so no reply or refusal can show one.
import calls
import server/backend { Now, Tx, User }
import ./access { Viewer }
import ./ballot { Need }
import ./ballot_box
import ./person { Person }
import ./question { Question, Wording }
import ./state { State }
import ./terms

pub data ToAsk { key id: Text, wording: Wording, closes_at: Moment, need: Need }

// One member, and what each open question needs from this helper.
pub data Visit { key member_id: Text, name: Text, contact: Text, questions: List<ToAsk> }

export query list(user: User, db: State, now: Now) -> List<Visit> {
  helper = access.permit(db, user, :visit)
  open = access.open_questions(db, helper, now)
  access.members_to_help(db, helper)
    .filter_map(((id, member)) => visit(db, helper, open, id, member))
}

export query one(user: User, db: State, now: Now, member_id: Text) -> Visit {
  helper = access.permit(db, user, :visit)
  member = access.member_to_help(db, helper, member_id)
  visit(db, helper, access.open_questions(db, helper, now), member_id, member)
    else fail calls.not_found("There's nothing to ask this member just now.")
}

fn visit(db: State, helper: Viewer, open: [(Text, Question)], id: Str, member: Person) -> Visit? {
  questions = open.filter_map(((question_id, question)) => ToAsk {
    id: question_id,
    wording: question.wording,
    closes_at: try question.closes_at(),
    need: try ballot_box.need(db, helper, question_id, id),
  })

  if questions.is_empty() { return none }
  Visit { member_id: id, name: member.name, contact: member.contact, questions }
}

export mutation enter(
  user: User,
  edit db: State,
  edit tx: Tx,
  question_id: Text,
  member_id: Text,
  choice: Int,
) {
  claim succeeds
    == (terms.is_helper(old db, user)
      and terms.person_of(old db, user) is some(helper_id)
      and terms.can_answer(old db, old tx.now, question_id, member_id, choice)
      and terms.is_due_a_visit(old db, question_id, member_id, helper_id))
  claim if succeeds {
    terms.ballot_of(db, question_id, member_id).entries().last()?.choice == choice
  }

  ballot_box.enter(edit db, access.viewer(db, user), tx.now, question_id, member_id, choice)
}

export mutation take_back(
  user: User,
  edit db: State,
  edit tx: Tx,
  question_id: Text,
  member_id: Text,
) {
  claim succeeds
    == (terms.is_helper(old db, user)
      and terms.person_of(old db, user) is some(helper_id)
      and terms.can_take_back(old db, old tx.now, question_id, member_id, helper_id))
  claim if succeeds { terms.is_cleared(db, old db, question_id, member_id) }

  ballot_box.take_back(edit db, access.viewer(db, user), tx.now, question_id, member_id)
}
