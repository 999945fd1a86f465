// The terms that claims about the saved tables are written in. They're never run, and they're
// written apart from access.stet and ballot_box.stet, so that one slip can't change both.
import server/backend { User }
import server/private_rows
import ../share/roles { Role }
import ./ballot { Ballot, Entry }
import ./state { State }

// A ballot that isn't saved is a blank one.
pub spec fn ballot_of(db: State, question_id: Text, person_id: Text) -> Ballot {
  stored = db.ballots.row((question_id, person_id)) else return Ballot {}
  stored.read(private_rows.read_as(person_id)) else Ballot {}
}

// The person on the club's list whose sign-in this is.
pub spec fn person_of(db: State, user: User) -> Text? { db.sign_ins.row(user.id)?.person_id }

pub spec fn is_secretary(db: State, user: User) -> Bool {
  person_of(db, user) is not none and user.role >= Role.secretary.rank
}

pub spec fn is_helper(db: State, user: User) -> Bool {
  person_of(db, user) is not none and Role.helper.rank <= user.role < Role.secretary.rank
}

pub spec fn has_vote(db: State, person_id: Text) -> Bool {
  db.people.row(person_id) is some(person) and person.has_vote
}

pub spec fn is_open(db: State, question_id: Text, now: Moment) -> Bool {
  db.questions.row(question_id)?.stage is some(:opened(closes_at)) and now < closes_at
}

pub spec fn is_closed(db: State, question_id: Text) -> Bool {
  db.questions.row(question_id)?.stage is some(:closed(_))
}

// The number of people whose ballot on this question counts for this choice.
pub spec fn votes_for(db: State, question_id: Text, position: Int) -> Int {
  ballot_keys(db, question_id).count(key => ballot_of(db, question_id, key.1).counted() == position)
}

pub spec fn struck_out_of(db: State, question_id: Text) -> Int {
  ballot_keys(db, question_id).sum(key => Int(ballot_of(db, question_id, key.1).struck_out))
}

pub spec fn ballot_keys(db: State, question_id: Text) -> List<(Text, Text)> {
  db.ballots.entries().map(((key, _)) => key).filter(key => key.0 == question_id)
}

// Whether every ballot but this one is as it was, and so is all else.
pub spec fn changes_only(db: State, was: State, question_id: Text, person_id: Text) -> Bool {
  keeps_all_but_calls(db, was, question_id, person_id)
    and identical(db.missed_calls, was.missed_calls)
}

spec fn keeps_all_but_calls(db: State, was: State, question_id: Text, person_id: Text) -> Bool {
  db.ballots.differs_only_at(was.ballots, (question_id, person_id))
    and identical((db.people, db.sign_ins, db.questions), (was.people, was.sign_ins, was.questions))
    and identical(db.places, was.places)
}

// Whether this ballot's entries are gone, and nothing else has changed.
pub spec fn is_cleared(db: State, was: State, question_id: Text, person_id: Text) -> Bool {
  (saved, earlier) = (ballot_of(db, question_id, person_id), ballot_of(was, question_id, person_id))
  saved == Ballot { ..earlier, visits: :unvisited }
    and changes_only(db, was, question_id, person_id)
}

// Whether this ballot has gained this entry, that member has no missed call, and nothing else has
// changed.
pub spec fn has_gained(
  db: State,
  was: State,
  question_id: Text,
  person_id: Text,
  entry: Entry,
) -> Bool {
  (saved, earlier) = (ballot_of(db, question_id, person_id), ballot_of(was, question_id, person_id))
  is_added = match (earlier.visits, saved.visits) {
    (:unvisited, :once(first)) => first == entry
    (:once(first), :twice(pair)) => pair.first == first and pair.second == entry
    else => false
  }

  is_added
    and saved == Ballot { ..earlier, visits: saved.visits }
    and keeps_all_but_calls(db, was, question_id, person_id)
    and db.missed_calls.differs_only_at(was.missed_calls, person_id)
    and db.missed_calls.row(person_id) is none
}

// Whether this ballot's vote is now marked as this account's. Another account's vote, the visits
// and the number struck out are all kept.
pub spec fn has_new_vote(
  db: State,
  was: State,
  question_id: Text,
  person_id: Text,
  account_id: Text,
) -> Bool {
  (saved, earlier) = (ballot_of(db, question_id, person_id), ballot_of(was, question_id, person_id))
  is_kept = match earlier.own {
    some(vote) if vote.account_id != account_id => saved.replaced == earlier.replaced + [vote]
    else => saved.replaced == earlier.replaced
  }

  is_kept
    and saved.own?.account_id == account_id
    and (saved.visits, saved.struck_out) == (earlier.visits, earlier.struck_out)
}

// Whether this ballot's vote has been struck out in favor of any that it replaced, and nothing else
// has changed.
pub spec fn has_lost_vote(db: State, was: State, question_id: Text, person_id: Text) -> Bool {
  (saved, earlier) = (ballot_of(db, question_id, person_id), ballot_of(was, question_id, person_id))
  saved.own == earlier.replaced.last()
    and saved.replaced == earlier.replaced[..max(0, earlier.replaced.size - 1)]
    and saved.visits == earlier.visits
    and saved.struck_out == earlier.struck_out + 1
    and changes_only(db, was, question_id, person_id)
}

// The account that cast this ballot's own vote, if that sign-in has since been taken away.
pub spec fn stray_account(db: State, saved: Ballot) -> Text? {
  if saved.own is some(vote) and db.sign_ins.row(vote.account_id) is none {
    vote.account_id
  } else {
    none
  }
}

// ## Rounds

// The ids of the helpers who have this member's places.
pub spec fn helper_ids_of(db: State, member_id: Text) -> [Text] {
  db.places.row(member_id)?.helper_ids else []
}

pub spec fn has_no_place(db: State, helper_id: Text) -> Bool {
  every member_id: Text { not helper_ids_of(db, member_id).has(helper_id) }
}

pub spec fn may_plan_for(db: State, user: User, helper_id: Text) -> Bool {
  is_secretary(db, user) or (is_helper(db, user) and person_of(db, user) == helper_id)
}

// Whether this is a voter who wants help, or still needs a second visit.
pub spec fn needs_helpers(db: State, now: Moment, member_id: Text) -> Bool {
  awaits_visit = any question_id: Text {
    is_open(db, question_id, now) and awaits_second_visit(db, question_id, member_id)
  }

  has_vote(db, member_id) and (db.people.row(member_id)?.wants_help == true or awaits_visit)
}

pub spec fn awaits_second_visit(db: State, question_id: Text, member_id: Text) -> Bool {
  saved = ballot_of(db, question_id, member_id)
  saved.own is none and saved.entries().size == 1
}

// The members on the Rounds list who have this helper.
pub spec fn round_of(db: State, now: Moment, helper_id: Text) -> List<Text> {
  db.people.entries()
    .filter(((id, _)) => needs_helpers(db, now, id))
    .map(((id, _)) => id)
    .filter(id => helper_ids_of(db, id).has(helper_id))
}

pub spec fn changes_only_places(db: State, was: State) -> Bool {
  identical(db, State { ..was, places: db.places })
}

// ## When a request is valid, from someone who has the role for it

pub spec fn can_answer(
  db: State,
  now: Moment,
  question_id: Text,
  member_id: Text,
  position: Int,
) -> Bool {
  has_vote(db, member_id)
    and is_open(db, question_id, now)
    and db.questions.row(question_id) is some(asked)
    and 0 <= position < asked.wording.choices.size
}

// A first visit is for a member who wants help, and a second is for any other helper to make.
pub spec fn is_due_a_visit(db: State, question_id: Text, member_id: Text, helper_id: Text) -> Bool {
  saved = ballot_of(db, question_id, member_id)
  helper_id != member_id and saved.own is none and match saved.visits {
    :unvisited => db.people.row(member_id)?.wants_help == true
    :once(first) => first.helper_id != helper_id
    :twice(_) => false
  }
}

// For someone who is a helper.
pub spec fn can_have_place(db: State, now: Moment, member_id: Text, helper_id: Text) -> Bool {
  needs_helpers(db, now, member_id)
    and helper_id != member_id
    and helper_ids_of(db, member_id).size < 2
    and not helper_ids_of(db, member_id).has(helper_id)
}

// To someone who is a helper.
pub spec fn can_hand_over(db: State, now: Moment, from_id: Text, to_id: Text) -> Bool {
  db.people.row(from_id) is not none and to_id != from_id and round_of(db, now, from_id).size > 0
}

pub spec fn can_take_back(
  db: State,
  now: Moment,
  question_id: Text,
  member_id: Text,
  helper_id: Text,
) -> Bool {
  is_open(db, question_id, now)
    and ballot_of(db, question_id, member_id).visits is :once(first)
    and first.helper_id == helper_id
}

pub spec fn can_start_again(db: State, now: Moment, question_id: Text, member_id: Text) -> Bool {
  saved = ballot_of(db, question_id, member_id)
  is_open(db, question_id, now) and saved.own is none and saved.visits is not :unvisited
}

pub spec fn can_strike_out(
  db: State,
  now: Moment,
  question_id: Text,
  member_id: Text,
  account_id: Text,
) -> Bool {
  is_open(db, question_id, now)
    and stray_account(db, ballot_of(db, question_id, member_id)) == account_id
}
