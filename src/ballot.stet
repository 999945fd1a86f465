// One member's ballot on one question: what it holds, what it counts for, and what each person may
// be told about it. Nothing here knows about the store or who is calling.
import calls
import ../share/limits { max_choices }
import ../share/need { Need }

// A position in the question's list of choices.
pub type Choice = Int where 0 <= it < max_choices

// Only the account that cast a vote is shown it. Otherwise a secretary could read a member's vote
// by giving them a new sign-in at an address of the secretary's own.
pub data OwnVote { account_id: Text, choice: Choice }

// What one helper heard.
pub data Entry { helper_id: Text, choice: Choice, at: Moment }

pub data Pair { first: Entry, second: Entry } where first.helper_id != second.helper_id

pub type Visits = unvisited | once(Entry) | twice(Pair)

pub data Ballot {
  own: OwnVote? = none,
  visits: Visits = :unvisited,
  replaced: List<OwnVote> = [],  // Earlier sign-ins' votes, oldest first. None of them counts.
  struck_out: Size = 0,          // The number of votes that a secretary has struck out.
}

// ## Counting

// The choice that this ballot counts for, if any.
pub fn Ballot.counted(self) -> Choice? {
  // A member's own vote always replaces an assisted one.
  claim if @own is some(vote) { result == vote.choice }

  // Without one, a choice counts exactly when two different helpers entered it.
  claim every choice: Choice {
    if @own is none {
      (result == choice)
        == (@visits is :twice(pair)
          and pair.first.helper_id != pair.second.helper_id
          and pair.first.choice == choice
          and pair.second.choice == choice)
    }
  }

  if @own is some(vote) { return vote.choice }
  :twice(pair) = @visits else return none
  if pair.first.choice == pair.second.choice { pair.first.choice } else { none }
}

// The number of votes for each choice.
pub fn totals(ballots: [Ballot]) -> List<Int> {
  claim result.size == max_choices
  claim every choice in 0..max_choices {
    result[choice] == ballots.count(ballot => ballot.counted() == choice)
  }

  // Nobody is counted twice, and no ballot that counts is left out.
  claim result.sum() == ballots.count(ballot => ballot.counted() is not none)

  var votes = List.filled(max_choices, 0)
  for ballot in ballots {
    if ballot.counted() is some(choice) { votes[choice] += 1 }
  }

  votes
}

// ## Own votes

// Another sign-in's vote is kept, in case this one turns out to be in the wrong name.
pub fn Ballot.cast(edit self, vote: OwnVote) {
  if @own is some(earlier) and earlier.account_id != vote.account_id { @replaced.push(earlier) }
  @own = vote
}

pub fn Ballot.strike_out(edit self) {
  proved require @own is not none

  @own = @replaced.pop()
  @struck_out += 1
}

// However often a sign-in votes, striking its vote out leaves the ballot as if it never had.
// Nothing calls this. It's here for its claim.
pub fn striking_out_undoes_a_vote(earlier: Ballot, vote: OwnVote, new_choice: Choice) -> Ballot {
  proved require earlier.own?.account_id != vote.account_id
  proved require earlier.own is not none or earlier.replaced.is_empty()
  claim result == Ballot { ..earlier, struck_out: result.struck_out }
  claim result.struck_out == earlier.struck_out + 1

  var ballot = earlier
  ballot.cast(vote)
  ballot.cast(OwnVote { ..vote, choice: new_choice })
  ballot.strike_out()
  ballot
}

// ## Visits

pub fn Ballot.need(self, helper_id: Str) -> Need {
  spec helpers = @entries().map(entry => entry.helper_id)
  claim (result is :voted_themselves) == (@own is not none)
  claim if @own is none {
    (result is :first_visit) == (helpers.size == 0)
      and (result is :second_visit) == (helpers.size == 1 and helpers[0] != helper_id)
      and (result is :had_both_visits) == (helpers.size == 2)
  }

  if @own is not none { return :voted_themselves }
  match @visits {
    :unvisited => :first_visit
    :once(first) if first.helper_id == helper_id => :another_helper
    :once(_) => :second_visit
    :twice(_) => :had_both_visits
  }
}

pub fn Ballot.enter(edit self, entry: Entry) {
  claim succeeds == ((old self).need(entry.helper_id) is :first_visit | :second_visit)
  claim self == Ballot { ..old self, visits: @visits }
  claim if fails { @visits == old @visits }
  claim if succeeds { @entries() == (old self).entries() + [entry] }

  // No helper can make a vote count by themselves, however often they try.
  claim if @counted() != (old self).counted() {
    (old @visits) is :once(first)
      and first.helper_id != entry.helper_id
      and @counted() == entry.choice
  }

  if @own is not none {
    fail calls.invalid("They've voted for themselves, so there's nothing to enter.")
  }

  @visits = match @visits {
    :unvisited => :once(entry)
    :once(first) if first.helper_id != entry.helper_id => :twice(Pair { first, second: entry })
    :once(_) => fail calls.invalid(
      "You've already entered their answer. A different helper has to ask them next."
    )
    :twice(_) => fail calls.invalid("They've already had both visits.")
  }
}

// A helper who could take back a second entry could try each choice in turn.
pub fn Ballot.take_back(edit self, helper_id: Str) {
  if not (@visits is :once(first) and first.helper_id == helper_id) {
    fail calls.invalid("That can't be taken back now. If it was wrong, please tell the secretary.")
  }

  @visits = :unvisited
}

pub fn Ballot.start_again(edit self) {
  if @own is not none {
    fail calls.invalid("They've voted for themselves, so they need no visits.")
  }

  if @visits is :unvisited { fail calls.invalid("They've had no visits yet.") }
  @visits = :unvisited
}

// In the order that they were made.
pub fn Ballot.entries(self) -> List<Entry> {
  // The other claims call this, so only this one would notice a mistake in it.
  claim match @visits {
    :unvisited => result.is_empty()
    :once(first) => result.size == 1 and result[0] == first
    :twice(pair) => result.size == 2 and result[0] == pair.first and result[1] == pair.second
  }

  match @visits {
    :unvisited => []
    :once(first) => [first]
    :twice(pair) => [pair.first, pair.second]
  }
}

// ## Progress

// What a member is told of their own ballot. A helper is often the one who reads it, so it has no
// case for whether two entries agree.
pub type OwnStanding = no_answer | needs_second_visit | had_both_visits | voted_themselves

pub fn Ballot.own_standing(self) -> OwnStanding {
  claim (result is :voted_themselves) == (@own is not none)
  claim if @own is none {
    (result is :no_answer) == (@entries().size == 0)
      and (result is :had_both_visits) == (@entries().size == 2)
  }

  if @own is not none { return :voted_themselves }
  match @visits {
    :unvisited => :no_answer
    :once(_) => :needs_second_visit
    :twice(_) => :had_both_visits
  }
}

// How far a ballot has got, without its choice. This is only for the secretary.
pub type Standing =
  | no_answer
  | needs_second_visit
  | disagreed
  | confirmed
  | voted_themselves
  | sealed  // Both visits are made, and the person who is asking made one of them.

// A helper who knew that two entries agreed would know the other's. That still holds after they've
// become the secretary.
pub fn Ballot.standing(self, viewer_id: Str) -> Standing {
  claim if result is not :sealed {
    (result is :confirmed | :voted_themselves) == (@counted() is not none)
  }

  // Each standing is given to just the ballots that it describes.
  spec entries = @entries()
  spec is_assisted = @own is none
  spec is_theirs = entries.any(entry => entry.helper_id == viewer_id)
  spec may_compare = is_assisted and entries.size == 2 and not is_theirs
  claim (result is :voted_themselves) == (not is_assisted)
  claim (result is :no_answer) == (is_assisted and entries.size == 0)
  claim (result is :needs_second_visit) == (is_assisted and entries.size == 1)
  claim (result is :sealed) == (is_assisted and entries.size == 2 and is_theirs)
  claim (result is :confirmed) == (may_compare and entries[0].choice == entries[1].choice)
  claim (result is :disagreed) == (may_compare and entries[0].choice != entries[1].choice)

  if @own is not none { return :voted_themselves }
  match @visits {
    :unvisited => :no_answer
    :once(_) => :needs_second_visit
    :twice(pair) if pair.first.helper_id == viewer_id or pair.second.helper_id == viewer_id =>
      :sealed
    :twice(pair) if pair.first.choice == pair.second.choice => :confirmed
    :twice(_) => :disagreed
  }
}

// Whatever choices were entered, each helper is told the same about the ballot.
pub proof fn helpers_learn_no_choice(one: Ballot, other: Ballot, helper_id: Str) {
  require (one.own is none) == (other.own is none)
  require one.entries().map(it => it.helper_id) == other.entries().map(it => it.helper_id)
  claim one.need(helper_id) == other.need(helper_id)
  claim if one.entries().any(it => it.helper_id == helper_id) {
    one.standing(helper_id) == other.standing(helper_id)
  }
}
