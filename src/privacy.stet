// Proves that no reply or refusal tells anyone more about a ballot than they may know. Each
// function makes one call on two states that differ in any secrets at all, and claims that the two
// replies are the same. Nothing calls them. main.stet imports this file so that they're proved, and
// lists the exports that may open a ballot. Each of those needs a function here.
import calls { Seen }
import server/backend { Now, Tx, User }
import ./access { Duty }
import ./ballot { Ballot, Entry, OwnVote, Pair }
import ./ballot_box { Progress }
import ./follow_up { QuestionProgress }
import ./question { Question }
import ./results { Outcome }
import ./rounds
import ./state { State }
import ./terms { ballot_of }
import ./visits { Visit }
import ./voting

// ## What's secret

// Whether two states differ only in what this user mustn't learn while they do this duty. Anyone
// may know a closed question's totals.
spec fn seem_same(one: State, other: State, user: User, duty: Duty) -> Bool {
  hide_same(one, other, user, duty) and every id: Text {
    every position: Int {
      if terms.is_closed(one, id) {
        terms.votes_for(one, id, position) == terms.votes_for(other, id, position)
          and terms.struck_out_of(one, id) == terms.struck_out_of(other, id)
      }
    }
  }
}

spec fn hide_same(one: State, other: State, user: User, duty: Duty) -> Bool {
  identical(
    (one.people, one.sign_ins, one.questions),
    (other.people, other.sign_ins, other.questions),
  )
    and identical((one.places, one.missed_calls), (other.places, other.missed_calls))
    and every key: (Text, Text) {
      look_alike(ballot_of(one, key.0, key.1), ballot_of(other, key.0, key.1), one, user, duty)
    }
}

// Every choice is secret, apart from a vote that was cast from this very sign-in.
spec fn look_alike(one: Ballot, other: Ballot, db: State, user: User, duty: Duty) -> Bool {
  has_same_votes = one.own?.account_id == other.own?.account_id
    and (one.own?.account_id != user.id or one.own == other.own)
    and one.struck_out == other.struck_out
    and one.replaced.size == other.replaced.size
    and every i, vote in one.replaced { is_same_vote(vote, other.replaced[i], user) }
  has_same_votes and match (one.visits, other.visits) {
    (:unvisited, :unvisited) => true
    (:once(a), :once(b)) => is_same_visit(a, b)
    (:twice(a), :twice(b)) => is_same_visit(a.first, b.first)
      and is_same_visit(a.second, b.second)
      and (agrees(a) == agrees(b) or one.own is not none or not may_compare(db, user, duty, a))
    else => false
  }
}

spec fn is_same_vote(a: OwnVote, b: OwnVote, user: User) -> Bool {
  a.account_id == b.account_id and (a.account_id != user.id or a.choice == b.choice)
}

spec fn is_same_visit(a: Entry, b: Entry) -> Bool { a.helper_id == b.helper_id and a.at == b.at }

spec fn agrees(pair: Pair) -> Bool { pair.first.choice == pair.second.choice }

// Only a secretary may know whether two entries agree, and not if they made one of them. Nobody may
// as a voter, since a helper is often the one who reads that screen.
spec fn may_compare(db: State, user: User, duty: Duty, pair: Pair) -> Bool {
  viewer_id = terms.person_of(db, user)
  duty is :organize
    and terms.is_secretary(db, user)
    and viewer_id != pair.first.helper_id
    and viewer_id != pair.second.helper_id
}

// The definitions above hide all that the brief asks them to. To a helper or a voter, two ballots
// look alike whatever others chose in them, and whether or not their entries agree.
pub proof fn every_choice_is_hidden_from_helpers_and_voters(
  one: Ballot,
  other: Ballot,
  db: State,
  user: User,
  duty: Duty,
) {
  require terms.is_helper(db, user) or duty is :vote
  require one.own?.account_id == other.own?.account_id and one.own?.account_id != user.id
  require one.replaced.map(it => it.account_id) == other.replaced.map(it => it.account_id)
  require one.replaced.all(it => it.account_id != user.id) and one.struck_out == other.struck_out
  require one.entries().map(it => (it.helper_id, it.at))
    == other.entries().map(it => (it.helper_id, it.at))
  claim look_alike(one, other, db, user, duty)
}

type Reply<T, E> = replied(T) | refused(E)

fn reply<T, E>(call: fn() -> T fails E) -> Reply<T, E> {
  :replied(call() catch refusal { return :refused(refusal) })
}

// ## Queries

// Here and wherever there's an `outsider`, that can be anyone at all. So the reply doesn't depend
// even on what the caller may know, such as their own vote or, for a secretary, who disagreed.
pub fn visits_list(
  one: State,
  other: State,
  user: User,
  outsider: User,
  now: Now,
) -> ProofOnly<Bool> fails nothing {
  proved require hide_same(one, other, outsider, :visit)
  claim result

  a = reply(() => visits.list(user, one, now))
  b = reply(() => visits.list(user, other, now))
  if a is :replied(x) and b is :replied(y) {
    helper = access.viewer(one, user) catch _ { return proof_only(false) }
    open = access.open_questions(one, helper, now)
    proof same_visits(x, y, one, other, outsider, helper.person_id, now, open)
  }

  proof_only(identical(a, b))
}

pub fn visits_one(one: State, other: State, user: User, now: Now, id: Text) -> ProofOnly<Bool>
    fails nothing {
  proved require seem_same(one, other, user, :visit)
  claim result

  a = reply(() => visits.one(user, one, now, id))
  b = reply(() => visits.one(user, other, now, id))
  if reply(() => access.viewer(one, user)) is :replied(helper) {
    open = access.open_questions(one, helper, now)
    proof same_to_ask(one, other, user, helper.person_id, id, open)
  }

  proof_only(identical(a, b))
}

pub fn sheet(
  one: State,
  other: State,
  user: User,
  outsider: User,
  now: Now,
  helper_id: Text,
) -> ProofOnly<Bool> fails nothing {
  proved require hide_same(one, other, outsider, :visit)
  claim result

  a = reply(() => visits.sheet(user, one, now, helper_id))
  b = reply(() => visits.sheet(user, other, now, helper_id))
  if a is :replied(_) and b is :replied(_) {
    planner = access.viewer(one, user) catch _ { return proof_only(false) }
    x = visits.visits_for(one, planner, helper_id, now) catch _ { return proof_only(false) }
    y = visits.visits_for(other, planner, helper_id, now) catch _ { return proof_only(false) }
    open = access.open_questions(one, planner, now)
    proof same_visits(x, y, one, other, outsider, helper_id, now, open)
  }

  proof_only(identical(a, b))
}

pub fn rounds_list(
  one: State,
  other: State,
  user: User,
  outsider: User,
  now: Now,
) -> ProofOnly<Bool> fails nothing {
  proved require hide_same(one, other, outsider, :visit)
  claim result

  proof same_needs(one, other, outsider, :visit, now)
  a = reply(() => rounds.list(user, one, now))
  b = reply(() => rounds.list(user, other, now))
  proof_only(identical(a, b))
}

pub fn voting_list(one: State, other: State, user: User, now: Now) -> ProofOnly<Bool>
    fails nothing {
  proved require seem_same(one, other, user, :vote)
  claim result

  a = reply(() => voting.list(user, one, now))
  b = reply(() => voting.list(user, other, now))
  proof_only(identical(a, b))
}

pub fn voting_one(one: State, other: State, user: User, now: Now, id: Text) -> ProofOnly<Bool>
    fails nothing {
  proved require seem_same(one, other, user, :vote)
  claim result

  a = reply(() => voting.one(user, one, now, id))
  b = reply(() => voting.one(user, other, now, id))
  proof_only(identical(a, b))
}

pub fn follow_up_list(one: State, other: State, user: User, now: Now) -> ProofOnly<Bool>
    fails nothing {
  proved require seem_same(one, other, user, :organize)
  claim result

  a = reply(() => follow_up.open_questions(user, one, now))
  b = reply(() => follow_up.open_questions(user, other, now))
  if a is :replied(x) and b is :replied(y) {
    viewer = access.viewer(one, user) catch _ { return proof_only(false) }
    (c, d) = (access.open_questions(one, viewer, now), access.open_questions(other, viewer, now))
    prove identical(c, d)
    prove x.size == y.size and every i in 0..x.size { x[i].id == y[i].id }
    prove every i in 0..x.size { identical(x[i], y[i]) } by {
      same_progress(x[i], y[i], one, other, user, now)
    }
  }

  proof_only(identical(a, b))
}

pub fn follow_up_one(one: State, other: State, user: User, now: Now, id: Text) -> ProofOnly<Bool>
    fails nothing {
  proved require seem_same(one, other, user, :organize)
  claim result

  a = reply(() => follow_up.one(user, one, now, id))
  b = reply(() => follow_up.one(user, other, now, id))
  if a is :replied(x) and b is :replied(y) {
    proof same_progress(x, y, one, other, user, now)
  }

  proof_only(identical(a, b))
}

pub fn open_votes(
  one: State,
  other: State,
  user: User,
  now: Now,
  member_id: Text,
  account_id: Text,
) -> ProofOnly<Bool> fails nothing {
  proved require seem_same(one, other, user, :organize)
  claim result

  a = reply(() => follow_up.open_votes(user, one, now, member_id, account_id))
  b = reply(() => follow_up.open_votes(user, other, now, member_id, account_id))
  proof_only(identical(a, b))
}

pub fn results_list(one: State, other: State, user: User, page: u16) -> ProofOnly<Bool>
    fails nothing {
  proved require seem_same(one, other, user, :vote)
  claim result

  a = reply(() => results.list(user, one, page))
  b = reply(() => results.list(user, other, page))
  if a is :replied(x) and b is :replied(y) {
    viewer = access.viewer(one, user) catch _ { return proof_only(false) }
    (c, d) = (access.closed_questions(one, viewer), access.closed_questions(other, viewer))
    prove identical(c, d)
    prove x.has_older == y.has_older and x.outcomes.size == y.outcomes.size
    prove every i in 0..x.outcomes.size { x.outcomes[i].id == y.outcomes[i].id }
    prove every i in 0..x.outcomes.size { identical(x.outcomes[i], y.outcomes[i]) } by {
      same_outcome(x.outcomes[i], y.outcomes[i], one, other, user)
    }
  }

  proof_only(identical(a, b))
}

pub fn results_one(one: State, other: State, user: User, id: Text) -> ProofOnly<Bool>
    fails nothing {
  proved require seem_same(one, other, user, :vote)
  claim result

  a = reply(() => results.one(user, one, id))
  b = reply(() => results.one(user, other, id))
  proof_only(identical(a, b))
}

// ## Mutations
// What they save is no easier to tell apart, so a series of calls learns no more than one.

pub fn cast(
  edit one: State,
  edit other: State,
  user: User,
  edit tx: Tx,
  question_id: Text,
  choice: Int,
  duty: Duty,
) -> ProofOnly<Bool> fails nothing {
  proved require hide_same(one, other, user, duty)
  claim result

  a = reply(() => voting.cast(user, edit one, edit tx, question_id, choice))
  b = reply(() => voting.cast(user, edit other, edit tx, question_id, choice))
  prove identical(a, b)
  prove if terms.person_of(one, user) is some(id) {
    look_alike(ballot_of(one, question_id, id), ballot_of(other, question_id, id), one, user, duty)
  }

  proof_only(identical(a, b) and hide_same(one, other, user, duty))
}

pub fn enter(
  edit one: State,
  edit other: State,
  user: User,
  edit tx: Tx,
  question_id: Text,
  member_id: Text,
  choice: Int,
  duty: Duty,
) -> ProofOnly<Bool> fails nothing {
  proved require hide_same(one, other, user, duty)
  claim result

  a = reply(() => visits.enter(user, edit one, edit tx, question_id, member_id, choice))
  b = reply(() => visits.enter(user, edit other, edit tx, question_id, member_id, choice))
  prove identical(a, b)
  prove look_alike(
    ballot_of(one, question_id, member_id),
    ballot_of(other, question_id, member_id),
    one,
    user,
    duty,
  )
  proof_only(identical(a, b) and hide_same(one, other, user, duty))
}

pub fn take_back(
  edit one: State,
  edit other: State,
  user: User,
  edit tx: Tx,
  question_id: Text,
  member_id: Text,
  duty: Duty,
) -> ProofOnly<Bool> fails nothing {
  proved require hide_same(one, other, user, duty)
  claim result

  a = reply(() => visits.take_back(user, edit one, edit tx, question_id, member_id))
  b = reply(() => visits.take_back(user, edit other, edit tx, question_id, member_id))
  proof_only(identical(a, b) and hide_same(one, other, user, duty))
}

pub fn start_again(
  edit one: State,
  edit other: State,
  user: User,
  edit tx: Tx,
  question_id: Text,
  member_id: Text,
  seen: Seen<Progress>,
) -> ProofOnly<Bool> fails nothing {
  proved require hide_same(one, other, user, :organize)
  claim result

  a = reply(() => follow_up.start_again(user, edit one, edit tx, question_id, member_id, seen))
  b = reply(() => follow_up.start_again(user, edit other, edit tx, question_id, member_id, seen))
  proof_only(identical(a, b) and hide_same(one, other, user, :organize))
}

// The helpers' entries then stand, so a secretary who made neither is told whether they agree.
pub fn strike_out(
  edit one: State,
  edit other: State,
  user: User,
  edit tx: Tx,
  question_id: Text,
  member_id: Text,
  account_id: Text,
  duty: Duty,
) -> ProofOnly<Bool> fails nothing {
  proved require hide_same(one, other, user, duty)
  claim result

  spec is_told_apart = ballot_of(one, question_id, member_id).visits is :twice(x)
    and ballot_of(other, question_id, member_id).visits is :twice(y)
    and agrees(x) != agrees(y)
    and may_compare(one, user, duty, x)

  a = reply(() => follow_up.strike_out(user, edit one, edit tx, question_id, member_id, account_id))
  b = reply(
    () => follow_up.strike_out(user, edit other, edit tx, question_id, member_id, account_id)
  )
  proof_only(
    identical(a, b) and (hide_same(one, other, user, duty) or (a is :replied(_) and is_told_apart))
  )
}

pub fn fill(
  edit one: State,
  edit other: State,
  user: User,
  outsider: User,
  edit tx: Tx,
  member_id: Text,
  helper_id: Text,
  duty: Duty,
) -> ProofOnly<Bool> fails nothing {
  proved require hide_same(one, other, outsider, duty)
  claim result

  proof same_needs(one, other, outsider, duty, tx.now)
  a = reply(() => rounds.fill(user, edit one, edit tx, member_id, helper_id))
  b = reply(() => rounds.fill(user, edit other, edit tx, member_id, helper_id))
  proof_only(identical(a, b) and hide_same(one, other, outsider, duty))
}

pub fn share_out(
  edit one: State,
  edit other: State,
  user: User,
  outsider: User,
  edit tx: Tx,
  helper_ids: List<Text>,
  duty: Duty,
) -> ProofOnly<Bool> fails nothing {
  proved require hide_same(one, other, outsider, duty)
  claim result

  proof same_needs(one, other, outsider, duty, tx.now)
  a = reply(() => rounds.share_out(user, edit one, edit tx, helper_ids))
  b = reply(() => rounds.share_out(user, edit other, edit tx, helper_ids))
  proof_only(identical(a, b) and hide_same(one, other, outsider, duty))
}

pub fn hand_over(
  edit one: State,
  edit other: State,
  user: User,
  outsider: User,
  edit tx: Tx,
  from_id: Text,
  to_id: Text,
  duty: Duty,
) -> ProofOnly<Bool> fails nothing {
  proved require hide_same(one, other, outsider, duty)
  claim result

  proof same_needs(one, other, outsider, duty, tx.now)
  a = reply(() => rounds.hand_over(user, edit one, edit tx, from_id, to_id))
  b = reply(() => rounds.hand_over(user, edit other, edit tx, from_id, to_id))
  proof_only(identical(a, b) and hide_same(one, other, outsider, duty))
}

pub fn not_at_home(
  edit one: State,
  edit other: State,
  user: User,
  outsider: User,
  edit tx: Tx,
  member_id: Text,
  duty: Duty,
) -> ProofOnly<Bool> fails nothing {
  proved require hide_same(one, other, outsider, duty)
  claim result

  prove every id: Text {
    every helper_id: Text {
      terms.is_due_a_visit(one, id, member_id, helper_id)
        == terms.is_due_a_visit(other, id, member_id, helper_id)
    }
  }

  a = reply(() => visits.not_at_home(user, edit one, edit tx, member_id))
  b = reply(() => visits.not_at_home(user, edit other, edit tx, member_id))
  prove (a is :replied(_)) == (b is :replied(_))
  prove identical(a, b)
  prove identical(one.missed_calls, other.missed_calls)
  proof_only(identical(a, b) and hide_same(one, other, outsider, duty))
}

// A round is only a plan. Whoever has the places, and whoever has called, an entry gets the same
// reply and leaves the same ballots.
pub fn entry_ignores_the_plan(
  edit one: State,
  edit other: State,
  user: User,
  edit tx: Tx,
  question_id: Text,
  member_id: Text,
  choice: Int,
) -> ProofOnly<Bool> fails nothing {
  proved require identical(other, State {
    ..one,
    places: other.places,
    missed_calls: other.missed_calls,
  })

  claim result

  a = reply(() => visits.enter(user, edit one, edit tx, question_id, member_id, choice))
  b = reply(() => visits.enter(user, edit other, edit tx, question_id, member_id, choice))
  proof_only(identical(a, b) and identical(one.ballots, other.ballots))
}

// ## Lemmas

proof fn same_needs(one: State, other: State, user: User, duty: Duty, now: Moment) {
  require hide_same(one, other, user, duty)
  claim every id: Text {
    terms.needs_helpers(one, now, id) == terms.needs_helpers(other, now, id)
  }

  claim identical(
    one.people.entries().filter(((id, _)) => terms.needs_helpers(one, now, id)),
    other.people.entries().filter(((id, _)) => terms.needs_helpers(other, now, id)),
  )

  prove every id: Text {
    every question_id: Text {
      terms.awaits_second_visit(one, question_id, id)
        == terms.awaits_second_visit(other, question_id, id)
    }
  }
}

proof fn same_to_ask(
  one: State,
  other: State,
  user: User,
  helper_id: Text,
  member_id: Text,
  open: [(Text, Question)],
) {
  require hide_same(one, other, user, :visit)
  claim identical(
    visits.to_ask(one, helper_id, member_id, open),
    visits.to_ask(other, helper_id, member_id, open),
  )

  map_same(
    open,
    asked => visits.line_for(one, helper_id, member_id, asked),
    asked => visits.line_for(other, helper_id, member_id, asked),
  )
}

proof fn same_visits(
  x: [Visit],
  y: [Visit],
  one: State,
  other: State,
  user: User,
  helper_id: Text,
  now: Moment,
  open: [(Text, Question)],
) {
  require hide_same(one, other, user, :visit)
  require visits.is_right_list(x, one, helper_id, now, open)
    and visits.is_right_list(y, other, helper_id, now, open)
  claim identical(x, y)

  prove every id: Text {
    identical(visits.to_ask(one, helper_id, id, open), visits.to_ask(other, helper_id, id, open))
  } by {
    same_to_ask(one, other, user, helper_id, id, open)
  }

  filter_same(
    one.people.entries(),
    ((id, _)) => visits.belongs(one, helper_id, id, open),
    ((id, _)) => visits.belongs(other, helper_id, id, open),
  )
  prove x.map(shown => shown.member_id) == y.map(shown => shown.member_id)
  prove every i in 0..x.size { x[i].member_id == y[i].member_id }
}

proof fn same_progress(
  x: QuestionProgress,
  y: QuestionProgress,
  one: State,
  other: State,
  user: User,
  now: Moment,
) {
  require hide_same(one, other, user, :organize) and terms.is_secretary(one, user) and x.id == y.id
  require follow_up.is_complete(x, one, now) and follow_up.is_complete(y, other, now)
  require terms.person_of(one, user) is some(viewer_id)
    and follow_up.is_accurate(x, one, viewer_id)
    and follow_up.is_accurate(y, other, viewer_id)
  claim identical(x, y)

  filter_same(
    one.people.entries().map(((id, _)) => id),
    id => follow_up.belongs(one, x.id, id, now),
    id => follow_up.belongs(other, x.id, id, now),
  )
  prove x.members.map(line => line.id) == y.members.map(line => line.id)
  prove every i in 0..x.members.size { x.members[i].id == y.members[i].id }
  prove every i in 0..x.members.size { identical(x.members[i].progress, y.members[i].progress) }
}

proof fn same_outcome(x: Outcome, y: Outcome, one: State, other: State, user: User) {
  require seem_same(one, other, user, :vote) and x.id == y.id
  require results.is_true_outcome(x, one) and results.is_true_outcome(y, other)
  claim identical(x, y)
}
