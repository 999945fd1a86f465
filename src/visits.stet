// A helper's visits. Nothing here is given a saved choice, so no reply or refusal can show one.
import calls
import server/backend { Now, Tx, User }
import ../share/need { Need }
import ./access { Viewer }
import ./ballot { Entry }
import ./ballot_box
import ./missed_calls { MissedCall }
import ./person { Person }
import ./plan { Plan }
import ./question { Question, Wording }
import ./state { State }
import ./terms

pub data ToAsk { key id: Text, wording: Wording, closes_at: Moment, need: Need }

// One member, and what each open question needs from this helper.
pub data Visit {
  key member_id: Text,
  name: Text,
  contact: Text,
  plan: Plan,
  questions: List<ToAsk>,
}

export query list(user: User, db: State, now: Now) -> List<Visit> {
  claim succeeds == terms.is_helper(db, user)
  claim if succeeds and access.viewer(db, user) returns caller {
    is_right_list(result, db, caller.person_id, now, access.open_questions(db, caller, now))
  }

  helper = access.permit(db, user, :visit)
  visits_for(db, helper, helper.person_id, now)
}

// `at` is when it was drawn up.
pub data Sheet { helper: Text, at: Moment, visits: List<Visit> }

// The members on this helper's own round, who need a visit from them.
export query sheet(user: User, db: State, now: Now, helper_id: Text) -> Sheet {
  claim succeeds
    == (terms.may_plan_for(db, user, helper_id) and db.people.row(helper_id) is not none)

  // Whoever asks, it's this helper's own list, less those who aren't theirs to visit now.
  claim if succeeds
      and access.viewer(db, user) returns caller
      and visits_for(db, caller, helper_id, now) returns whole {
    db.people.row(helper_id)?.name == result.helper
      and identical(result.visits, whole.filter(shown => is_on_round(shown, db, helper_id)))
  }

  all = visits_for(db, access.viewer(db, user), helper_id, now)
  prove every shown in all {
    shown.is_to_carry(helper_id) == is_on_round(shown, db, helper_id)
  }

  Sheet {
    helper: db.people.get(helper_id)?.name else fail calls.not_found("There's no such helper."),
    at: now,
    visits: all.filter(shown => shown.is_to_carry(helper_id)),
  }
}

fn Visit.is_to_carry(self, helper_id: Str) -> Bool {
  @plan.helpers.any(helper => helper.id == helper_id)
    and @questions.any(question => question.need.is_due())
}

pub fn visits_for(db: State, planner: Viewer, helper_id: Str, now: Moment) -> List<Visit> {
  claim succeeds
    == (planner.role is :secretary or (planner.role is :helper and planner.person_id == helper_id))
  claim if succeeds {
    is_right_list(result, db, helper_id, now, access.open_questions(db, planner, now))
  }

  open = access.open_questions(db, planner, now)
  members = access.members_to_help(db, planner, helper_id)
  listed =
    members.filter_map(((id, member)) => visit(db, planner, helper_id, now, open, id, member))

  // Whoever belongs on the list is among `members`, and gets a Visit.
  proof filter_twice(
    db.people.entries(),
    ((id, member)) => member.has_vote and id != helper_id,
    ((id, _)) => belongs(db, helper_id, id, open),
  )
  spec is_due = members.filter(((id, _)) => belongs(db, helper_id, id, open))
  prove listed.map(shown => shown.member_id) == is_due.map(((id, _)) => id)
  prove every shown in listed { is_accurate(shown, db, helper_id, now, open) }
  listed
}

export query one(user: User, db: State, now: Now, member_id: Text) -> Visit {
  claim if access.viewer(db, user) returns caller {
    succeeds
      == (terms.is_helper(db, user)
        and belongs(db, caller.person_id, member_id, access.open_questions(db, caller, now)))
  }

  claim if succeeds and access.viewer(db, user) returns caller {
    result.member_id == member_id
      and is_accurate(result, db, caller.person_id, now, access.open_questions(db, caller, now))
  }

  helper = access.permit(db, user, :visit)
  member = access.member_to_help(db, helper, member_id)
  visit(
    db,
    helper,
    helper.person_id,
    now,
    access.open_questions(db, helper, now),
    member_id,
    member,
  ) else fail calls.not_found("There's nothing to ask this member just now.")
}

fn visit(
  db: State,
  planner: Viewer,
  helper_id: Str,
  now: Moment,
  open: [(Text, Question)],
  id: Str,
  member: Person,
) -> Visit? {
  proved require (planner.role is :secretary
      or (planner.role is :helper and planner.person_id == helper_id))
    and id != helper_id
  proved require db.people.row(id) == member and member.has_vote
  claim succeeds and (result is none) == to_ask(db, helper_id, id, open).is_empty()
  claim if succeeds and result is some(shown) {
    shown.member_id == id and is_accurate(shown, db, helper_id, now, open)
  }

  questions = open.filter_map(((question_id, question)) => ToAsk {
    id: question_id,
    wording: question.wording,
    closes_at: try question.closes_at(),
    need: try ballot_box.need(db, planner, helper_id, question_id, id),
  })

  if questions.is_empty() { return none }
  Visit {
    member_id: id,
    name: member.name,
    contact: member.contact,
    plan: Plan(db, id, now),
    questions,
  }
}

export mutation enter(
  user: User,
  edit db: State,
  edit tx: Tx,
  question_id: Text,
  member_id: Text,
  choice: Int,
) {
  claim succeeds
    == (terms.is_helper(old db, user)
      and terms.person_of(old db, user) is some(helper_id)
      and terms.can_answer(old db, old tx.now, question_id, member_id, choice)
      and terms.is_due_a_visit(old db, question_id, member_id, helper_id))
  claim if succeeds and terms.person_of(old db, user) is some(helper_id) {
    terms.has_gained(db, old db, question_id, member_id, Entry {
      helper_id,
      choice,
      at: old tx.now,
    })
  }

  claim if fails { identical(db, old db) }

  ballot_box.enter(edit db, access.viewer(db, user), tx.now, question_id, member_id, choice)
  db.missed_calls.remove(member_id)
}

export mutation not_at_home(user: User, edit db: State, edit tx: Tx, member_id: Text) {
  claim succeeds
    == (terms.is_helper(old db, user)
      and terms.person_of(old db, user) is some(helper_id)
      and terms.has_vote(old db, member_id)
      and any id: Text {
        terms.is_open(old db, id, old tx.now)
          and terms.is_due_a_visit(old db, id, member_id, helper_id)
      })

  claim if succeeds and terms.person_of(old db, user) is some(helper_id) {
    db.missed_calls.row(member_id) == MissedCall { helper_id, at: old tx.now }
  }

  claim identical(db, State { ..old db, missed_calls: db.missed_calls })
    and db.missed_calls.differs_only_at(old db.missed_calls, member_id)
  claim if fails { identical(db, old db) }

  helper = access.permit(db, user, :visit)
  member = access.member_to_help(db, helper, member_id)
  is_due = access.open_questions(db, helper, tx.now).any(((id, _)) => {
    ballot_box.need(db, helper, helper.person_id, id, member_id)?.is_due() == true
  })

  if not is_due {
    fail calls.invalid("{member.name} doesn't need a visit from you just now.")
  }

  db.missed_calls.put(member_id, MissedCall { helper_id: helper.person_id, at: tx.now })
}

export mutation take_back(
  user: User,
  edit db: State,
  edit tx: Tx,
  question_id: Text,
  member_id: Text,
) {
  claim succeeds
    == (terms.is_helper(old db, user)
      and terms.person_of(old db, user) is some(helper_id)
      and terms.can_take_back(old db, old tx.now, question_id, member_id, helper_id))
  claim if succeeds { terms.is_cleared(db, old db, question_id, member_id) }

  ballot_box.take_back(edit db, access.viewer(db, user), tx.now, question_id, member_id)
}

// ## What's claimed of the list

// Whether the list has every other voter who has something to be asked, once each, and nobody else.
pub spec fn is_right_list(
  list: [Visit],
  db: State,
  helper_id: Text,
  now: Moment,
  open: [(Text, Question)],
) -> Bool {
  members = db.people.entries().filter(((id, _)) => belongs(db, helper_id, id, open))
  list.map(shown => shown.member_id) == members.map(((id, _)) => id)
    and every shown in list { is_accurate(shown, db, helper_id, now, open) }
}

pub spec fn belongs(db: State, helper_id: Text, member_id: Text, open: [(Text, Question)]) -> Bool {
  terms.has_vote(db, member_id)
    and member_id != helper_id
    and not to_ask(db, helper_id, member_id, open).is_empty()
}

pub spec fn is_accurate(
  shown: Visit,
  db: State,
  helper_id: Text,
  now: Moment,
  open: [(Text, Question)],
) -> Bool {
  db.people.row(shown.member_id) is some(member)
    and (shown.name, shown.contact) == (member.name, member.contact)
    and plan.is_true_plan(shown.plan, db, shown.member_id, now)
    and identical(shown.questions, to_ask(db, helper_id, shown.member_id, open))
}

pub spec fn to_ask(
  db: State,
  helper_id: Text,
  member_id: Text,
  open: [(Text, Question)],
) -> List<ToAsk> {
  open.filter_map(asked => line_for(db, helper_id, member_id, asked))
}

spec fn is_on_round(shown: Visit, db: State, helper_id: Text) -> Bool {
  terms.helper_ids_of(db, shown.member_id).has(helper_id) and any question in shown.questions {
    question.need is :first_visit or question.need is :second_visit
  }
}

// A question is listed if the member wants help, or has had a visit for it.
pub spec fn line_for(
  db: State,
  helper_id: Text,
  member_id: Text,
  asked: (Text, Question),
) -> ToAsk? {
  (id, question) = asked
  closes_at = question.closes_at() else return none
  saved = terms.ballot_of(db, id, member_id)
  if saved.visits is :unvisited and db.people.row(member_id)?.wants_help != true { return none }
  ToAsk { id, wording: question.wording, closes_at, need: saved.need(helper_id) }
}

proof fn filter_twice<T: Exact>(items: [T], wide: fn(T) -> Bool, narrow: fn(T) -> Bool) {
  require every item in items { wide(item) or not narrow(item) }
  claim identical(items.filter(wide).filter(narrow), items.filter(narrow))
}
