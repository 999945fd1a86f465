// How a saved ballot may change, and by whom. `State.rules` holds every mutation to these. They're
// written apart from the code that changes ballots, so that one slip can't change both.
import server/private_rows { Private, Reader }
import ../share/roles { Role }
import ./ballot { Ballot }

// Who is making a change. `person_id` is none if they aren't on the club's list.
pub data Author { account_id: Text, person_id: Text?, role: Role }

pub data Change { voter_id: Text, before: Ballot, after: Ballot }

// A ballot that isn't saved is a blank one.
pub fn Change.new(voter: Reader, before: Private<Ballot>?, after: Private<Ballot>?) -> Change {
  Change { voter_id: voter.owner, before: contents(before, voter), after: contents(after, voter) }
}

fn contents(stored: Private<Ballot>?, voter: Reader) -> Ballot {
  row = stored else return Ballot {}
  row.read(voter) else Ballot {}
}

// `is_in_place` says whether the sign-in that cast the earlier vote is still in place.
pub fn Change.respects_own_vote(self, author: Author, is_in_place: Bool) -> Bool {
  @after == Ballot { ..@before, visits: @after.visits }
    or @is_vote_by(author)
    or (@is_strike() and author.role is :secretary and not is_in_place)
}

// A sign-in may change its own vote, but it has to keep any other's.
fn Change.is_vote_by(self, author: Author) -> Bool {
  kept = match @before.own {
    some(vote) if vote.account_id != author.account_id => @before.replaced + [vote]
    else => @before.replaced
  }

  author.person_id == @voter_id
    and @after.own?.account_id == author.account_id
    and @after.replaced == kept
    and @after.struck_out == @before.struck_out
}

// Whether this drops one vote, counts it as struck out, and puts back the one that it replaced.
fn Change.is_strike(self) -> Bool {
  @before.own is not none and @after.struck_out - 1 == @before.struck_out and match @after.own {
    some(vote) => @after.replaced + [vote] == @before.replaced
    none => @after.replaced.is_empty() and @before.replaced.is_empty()
  }
}

pub fn Change.respects_entries(self, author: Author) -> Bool {
  if @after.visits == @before.visits { return true }

  is_helper = author.role is :helper and author.person_id != @voter_id
  match (@before.visits, @after.visits) {
    (:unvisited, :once(entry)) => is_helper and author.person_id == entry.helper_id
    (:once(first), :twice(pair)) =>
      is_helper and pair.first == first and author.person_id == pair.second.helper_id
    (:once(first), :unvisited) => author.person_id == first.helper_id or author.role is :secretary
    (:twice(_), :unvisited) => author.role is :secretary
    else => false
  }
}

// Whether each answer that this adds is one of the question's, and is from someone who has a vote.
pub fn Change.adds_only_valid_answers(self, has_vote: Bool, choice_count: Int) -> Bool {
  is_vote_valid = @after.own == @before.own
    or @is_strike()
    or (has_vote and @after.own is some(vote) and vote.choice < choice_count)
  is_entry_valid = @after.visits == @before.visits or match @after.visits {
    :unvisited => true
    :once(entry) => has_vote and entry.choice < choice_count
    :twice(pair) => has_vote and pair.second.choice < choice_count
  }

  is_vote_valid and is_entry_valid
}
