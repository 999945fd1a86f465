fn entry(helper_id: Str, choice: Choice) -> Entry {
  Entry { helper_id, choice, at: Moment.epoch() }
}

fn visited(heard: [(Str, Choice)]) -> Ballot {
  var ballot = Ballot {}
  for (helper_id, choice) in heard { ballot.enter(entry(helper_id, choice)) }
  ballot
}

fn with_own_vote(ballot: Ballot, choice: Choice) -> Ballot {
  Ballot { ..ballot, own: OwnVote { account_id: "edith", choice } }
}

expect visited([]).counted() is none
expect visited([("hugh", 1)]).counted() is none
expect visited([("hugh", 1), ("ida", 1)]).counted() == 1
expect visited([("hugh", 1), ("ida", 0)]).counted() is none
expect with_own_vote(visited([("hugh", 1), ("ida", 1)]), 0).counted() == 0

expect visited([("hugh", 1), ("hugh", 1)]) fails e and e.message.contains("A different helper")
expect visited([("hugh", 1), ("ida", 0), ("jo", 0)]) fails e and e.message.contains("both visits")

expect visited([("hugh", 1), ("ida", 0)]).standing("sue") is :disagreed
expect visited([("hugh", 1), ("ida", 0)]).standing("ida") is :sealed

test "only a lone entry can be taken back, and only by its helper" {
  var lone = visited([("hugh", 1)]), pair = visited([("hugh", 1), ("ida", 1)])
  expect lone.take_back("ida") fails _
  expect pair.take_back(each("hugh", "ida")) fails _
  lone.take_back("hugh")
  expect lone == Ballot {}
}

test "the totals have own votes and matching pairs, and nothing else" {
  agreed = visited([("hugh", 2), ("ida", 2)])
  ballots = [
    copy agreed,
    with_own_vote(agreed, 0),
    with_own_vote(visited([]), 2),
    visited([("hugh", 1)]),
    visited([("hugh", 1), ("ida", 0)]),
  ]

  expect totals(ballots) == [1, 0, 2, 0, 0, 0]
}

test "striking out a vote leaves the ballot as it was before that sign-in first voted" {
  unvoted = visited([("hugh", 1), ("ida", 1)])
  earlier = each(copy unvoted, with_own_vote(unvoted, 2))
  var ballot = copy earlier
  for choice in [Choice(2), 0] { ballot.cast(OwnVote { account_id: "gus", choice }) }
  expect ballot.counted() == 0
  ballot.strike_out()
  expect ballot == Ballot { ..earlier, struck_out: 1 }
}
