// The only way to the saved ballots. Each function tests who is asking, and gives out no more than
// they may know. None returns a whole ballot.
import calls
import server/private_rows { Private }
import ../share/limits { max_choices }
import ../share/need { Need }
import ./access { Viewer }
import ./ballot { Ballot, Choice, Entry, OwnStanding, OwnVote, Standing }
import ./person { Person }
import ./question { Question }
import ./state { State }
import ./terms { ballot_of, changes_only, is_cleared }

// main.stet claims that no other query or mutation can look inside a ballot.
fn unseal(db: State, question_id: Str, voter_id: Str) -> Ballot {
  stored = db.ballots.get((question_id, voter_id)) else return Ballot {}
  stored.read(private_rows.read_as(voter_id)) else Ballot {}
}

fn seal(edit db: State, question_id: Str, voter_id: Str, take changed: Ballot) {
  db.ballots.put((question_id, voter_id), Private(voter_id, changed))
}

fn choice_on(question: Question, position: Int) -> Choice {
  claim if succeeds {
    result == position and position < question.wording.choices.size
  }

  if not (0 <= position < question.wording.choices.size) {
    fail calls.invalid("That isn't one of the choices.")
  }

  position
}

// ## For a member

// `choice` is only ever one that they made themselves. A helper may be holding their screen.
pub data OwnBallot { standing: OwnStanding, choice: Choice? }

pub spec fn is_own(shown: OwnBallot, saved: Ballot, account_id: Text) -> Bool {
  shown.standing == saved.own_standing() and match saved.own {
    some(vote) if vote.account_id == account_id => shown.choice == vote.choice
    else => shown.choice is none
  }
}

pub fn own_ballot(db: State, voter: Viewer, question_id: Str) -> OwnBallot {
  claim is_own(result, ballot_of(db, question_id, voter.person_id), voter.account_id)

  saved = unseal(db, question_id, voter.person_id)
  is_theirs = saved.own?.account_id == voter.account_id
  OwnBallot {
    standing: saved.own_standing(),
    choice: if is_theirs { saved.own?.choice } else { none },
  }
}

pub fn cast(edit db: State, voter: Viewer, now: Moment, question_id: Str, position: Int) {
  // A member can always vote on an open question, whatever helpers have entered, and then that's
  // what counts.
  claim succeeds
    == (voter.person.has_vote
      and (old db).questions.row(question_id) is some(asked)
      and asked.phase(now) is :open
      and 0 <= position < asked.wording.choices.size)
  claim if succeeds {
    unseal(db, question_id, voter.person_id).counted() == position
  }

  claim if succeeds {
    terms.has_new_vote(db, old db, question_id, voter.person_id, voter.account_id)
  }

  claim if fails { identical(db, old db) }
  claim changes_only(db, old db, question_id, voter.person_id)
  claim never panics

  voter.check_may(:vote)
  choice = choice_on(access.open_question(db, voter, question_id, now), position)
  var changed = unseal(db, question_id, voter.person_id)
  changed.cast(OwnVote { account_id: voter.account_id, choice })
  seal(edit db, question_id, voter.person_id, changed)
}

// ## For a helper

// Helpers only start on a member who wants them to, but they finish what's been started.
fn is_for_helpers(member: Person, saved: Ballot) -> Bool {
  member.wants_help or saved.visits is not :unvisited
}

// Returns none if this ballot is no business of a helper's. The secretary may ask on a helper's
// behalf, to print their sheet.
pub fn need(db: State, planner: Viewer, helper_id: Str, question_id: Str, member_id: Str) -> Need? {
  member = access.member_to_plan_for(db, planner, helper_id, member_id)
  saved = unseal(db, question_id, member_id)
  if is_for_helpers(member, saved) { saved.need(helper_id) } else { none }
}

pub fn enter(
  edit db: State,
  helper: Viewer,
  now: Moment,
  question_id: Str,
  member_id: Str,
  position: Int,
) {
  // A helper can always make a visit that's due.
  claim succeeds
    == (helper.role is :helper
      and terms.can_answer(old db, now, question_id, member_id, position)
      and terms.is_due_a_visit(old db, question_id, member_id, helper.person_id))
  claim changes_only(db, old db, question_id, member_id)
  claim never panics

  // What's saved is what this helper said that they heard.
  claim if succeeds {
    unseal(db, question_id, member_id).entries().last() is some(saved)
      and saved.helper_id == helper.person_id
      and saved.choice == position
      and saved.at == now
  }

  member = access.member_to_help(db, helper, member_id)
  choice = choice_on(access.open_question(db, helper, question_id, now), position)
  var changed = unseal(db, question_id, member_id)
  if not is_for_helpers(member, changed) { fail calls.invalid("They haven't asked for a helper.") }
  changed.enter(Entry { helper_id: helper.person_id, choice, at: now })
  seal(edit db, question_id, member_id, changed)
}

pub fn take_back(edit db: State, helper: Viewer, now: Moment, question_id: Str, member_id: Str) {
  claim succeeds
    == (helper.role is :helper
      and terms.can_take_back(old db, now, question_id, member_id, helper.person_id))
  claim if succeeds { is_cleared(db, old db, question_id, member_id) }
  claim never panics

  helper.check_may(:visit)
  _ = access.open_question(db, helper, question_id, now)
  var changed = unseal(db, question_id, member_id)
  changed.take_back(helper.person_id)
  seal(edit db, question_id, member_id, changed)
}

// ## For whoever plans a round

pub fn awaits_second_visit(db: State, planner: Viewer, question_id: Str, member_id: Str) -> Bool {
  claim succeeds == (planner.role is not :member)
  claim if succeeds {
    result == terms.awaits_second_visit(db, question_id, member_id)
  }

  planner.check_may_plan_for(planner.person_id)
  saved = unseal(db, question_id, member_id)
  saved.own is none and saved.visits is :once(_)
}

// ## For the secretary

pub data VisitMade { helper: Text, at: Moment }

// A member's own vote whose sign-in has been taken away, so that it may be struck out.
pub data StrayVote { account_id: Text, has_replaced_another: Bool }

pub data Progress { standing: Standing, visits: List<VisitMade>, stray_vote: StrayVote? }

// Whether `shown` has this ballot's standing and any stray vote, and who made each visit, and when.
pub spec fn describes(shown: Progress, db: State, saved: Ballot, viewer_id: Text) -> Bool {
  shown.standing == saved.standing(viewer_id)
    and shown.stray_vote?.account_id == terms.stray_account(db, saved)
    and (shown.stray_vote is none
      or shown.stray_vote?.has_replaced_another == (saved.replaced.size > 0))
    and shown.visits.size == saved.entries().size
    and every i, entry in saved.entries() {
      shown.visits[i].at == entry.at
        and db.people.row(entry.helper_id)?.name == shown.visits[i].helper
    }
}

pub fn progress(db: State, secretary: Viewer, question_id: Str, member_id: Str) -> Progress {
  spec saved_ballot = ballot_of(db, question_id, member_id)
  claim succeeds == (secretary.role is :secretary)
  claim if succeeds { describes(result, db, saved_ballot, secretary.person_id) }

  secretary.check_may(:organize)
  saved = unseal(db, question_id, member_id)
  Progress {
    standing: saved.standing(secretary.person_id),
    visits: saved.entries().map(entry => VisitMade {
      helper: db.people.get(entry.helper_id)?.name else panic("nobody is deleted"),
      at: entry.at,
    }),
    stray_vote: stray_vote(db, saved),
  }
}

fn stray_vote(db: State, saved: Ballot) -> StrayVote? {
  vote = try saved.own
  if db.sign_ins.has(vote.account_id) { return none }
  StrayVote { account_id: vote.account_id, has_replaced_another: not saved.replaced.is_empty() }
}

// Whether this member's ballot counts for a vote that this account cast.
pub fn has_vote_from(
  db: State,
  secretary: Viewer,
  question_id: Str,
  member_id: Str,
  account_id: Str,
) -> Bool {
  secretary.check_may(:organize)
  unseal(db, question_id, member_id).own?.account_id == account_id
}

pub fn start_again(
  edit db: State,
  secretary: Viewer,
  now: Moment,
  question_id: Str,
  member_id: Str,
) {
  claim succeeds
    == (secretary.role is :secretary and terms.can_start_again(old db, now, question_id, member_id))
  claim if succeeds { is_cleared(db, old db, question_id, member_id) }
  claim never panics

  secretary.check_may(:organize)
  _ = access.open_question(db, secretary, question_id, now)
  var changed = unseal(db, question_id, member_id)
  changed.start_again()
  seal(edit db, question_id, member_id, changed)
}

pub fn strike_out(
  edit db: State,
  secretary: Viewer,
  now: Moment,
  question_id: Str,
  member_id: Str,
  account_id: Str,
) {
  claim succeeds
    == (secretary.role is :secretary
      and terms.can_strike_out(old db, now, question_id, member_id, account_id))
  claim if succeeds { terms.has_lost_vote(db, old db, question_id, member_id) }
  claim if fails { identical(db, old db) }

  secretary.check_may(:organize)
  _ = access.open_question(db, secretary, question_id, now)
  var changed = unseal(db, question_id, member_id)
  if changed.own?.account_id != account_id {
    fail calls.invalid("That vote is no longer there. It has been replaced, or already struck out.")
  }

  if db.sign_ins.has(account_id) {
    fail calls.invalid("A vote can't be struck out while the sign-in that cast it is in place.")
  }

  changed.strike_out()
  seal(edit db, question_id, member_id, changed)
}

// ## For everyone

// `votes` has a number for each choice.
pub data Tally { votes: List<Int>, struck_out: Int }

// A running total would show how each member voted as it changed.
pub fn tally(db: State, _viewer: Viewer, question_id: Str) -> Tally {
  claim succeeds == terms.is_closed(db, question_id)

  // Each of this question's ballots is counted for what it holds, and there's one for each member.
  claim if succeeds {
    result.votes.size == max_choices and every choice in 0..max_choices {
      result.votes[choice] == terms.votes_for(db, question_id, choice)
    }
  }

  claim if succeeds {
    result.votes.sum() <= db.ballots.count_in(:under(question_id))
  }

  claim if succeeds { result.struck_out == terms.struck_out_of(db, question_id) }

  if db.questions.get(question_id)?.stage is not some(:closed(_)) {
    fail calls.forbidden("The totals are shown when the voting has closed.")
  }

  keys = db.ballots.all().under(question_id).keys()

  // The walk gives just this question's keys, once each, since both lists are in order.
  spec wanted = terms.ballot_keys(db, question_id)
  prove every key in keys { key.0 == question_id and db.ballots.row(key) is not none }
  prove every key in wanted { key.0 == question_id and db.ballots.row(key) is not none }
  prove every key in keys { wanted.has(key) }
  prove every key in wanted { keys.has(key) }
  spec all_keys = db.ballots.entries().map(((key, _)) => key)
  prove all_keys.strictly_sorted((a, b) => a < b)
  prove wanted.strictly_sorted((a, b) => a < b)
  proof same_members_sorted(keys, wanted, (a, b) => a < b)
  ballots = keys.map(((_, voter_id)) => unseal(db, question_id, voter_id))
  Tally { votes: ballot.totals(ballots), struck_out: ballots.sum(saved => Int(saved.struck_out)) }
}
