// Generated votes and visits, sent to the real server and compared with a paper tally.
import calls { Seen }
import concurrency_check
import tasks
import server/scenarios { TestClient, set_disk_fault, wait }
import ./follow_up
import ./main { play }
import ./questions
import ./results
import ./support/setup {
  Someone, account_id_of, added, cast_stray_vote, final_votes, give_sign_in, invited, opened,
  progress_on, signed_in, struck_out_of, take_away_sign_in, votes_on,
}
import ./visits
import ./voting

with scenarios

// Each of the three is a helper, and a member who wants help.
const names: List<Text> = ["Hugh", "Ida", "Jo"]
type Who = Int where 0 <= it < 3
type Answer = Int where 0 <= it < 2

type Step =
  | vote(member: Who, answer: Answer)
  | enter(helper: Who, member: Who, answer: Answer)
  | take_back(helper: Who, member: Who)
  | start_again(member: Who)
  | new_sign_in(member: Who)
  | strike_out(member: Who)

// One member's line on the paper. `cast` has every vote, after the number of the sign-in that cast
// it. `heard` has each helper, and what they were told.
data Line {
  sign_in: Int = 0,
  cast: List<(Int, Int)> = [],
  heard: List<(Int, Int)> = [],
  strikes: Int = 0,
}

fn Line.own(self) -> Int? { @cast.last().map(it => it.1) }

// Returns whether the step is allowed.
fn write_down(edit paper: List<Line>, step: Step) -> Bool {
  match step {
    :vote(member, answer) => paper[member].cast.push((paper[member].sign_in, answer))
    :enter(helper, member, answer) => {
      edit line = paper[member]
      if helper == member or line.own() is not none or line.heard.size == 2 { return false }
      if line.heard.any(it => it.0 == helper) { return false }
      line.heard.push((helper, answer))
    }
    :take_back(helper, member) => {
      if paper[member].heard.size != 1 or paper[member].heard[0].0 != helper { return false }
      paper[member].heard.clear()
    }
    :start_again(member) => {
      if paper[member].own() is not none or paper[member].heard.is_empty() { return false }
      paper[member].heard.clear()
    }
    :new_sign_in(member) => paper[member].sign_in += 1
    :strike_out(member) => {
      edit line = paper[member]
      sign_in = line.cast.last().map(it => it.0) else return false
      if sign_in == line.sign_in { return false }
      line.cast.retain(it => it.0 != sign_in)
      line.strikes += 1
    }
  }

  true
}

fn votes_on_paper(paper: [Line], answer: Int) -> Int {
  paper.count(line => {
    line.own() == answer or (line.own() is none and line.heard.count(it => it.1 == answer) == 2)
  })
}

// Returns the status of the server's reply.
fn send(secretary: TestClient, edit club: List<Someone>, id: Str, step: Step) -> Int {
  reply = match step {
    :vote(member, answer) => club[member].client.post_call(Server.voting.cast(id, answer))
    :enter(helper, member, answer) =>
      club[helper].client.post_call(Server.visits.enter(id, club[member].id, answer))
    :take_back(helper, member) =>
      club[helper].client.post_call(Server.visits.take_back(id, club[member].id))
    :start_again(member) => {
      seen = progress_on(id, club[member].id)
      secretary.post_call(Server.follow_up.start_again(id, club[member].id, Seen.of(seen)))
    }
    :new_sign_in(member) => {
      _ = take_away_sign_in(club[member].id)
      club[member].client = give_sign_in(club[member].id, names[member], :helper)
      return 200
    }
    :strike_out(member) => {
      member_id = club[member].id
      account_id = progress_on(id, member_id).stray_vote?.account_id else account_id_of(member_id)
      secretary.post_call(Server.follow_up.strike_out(id, member_id, account_id))
    }
  }

  reply.status()
}

fn three_helpers() -> List<Someone> {
  club = names.map(name => invited(name, :helper))
  for member in club { member.client.send(Server.voting.set_wants_help(true)) }
  club
}

test "the server's totals match a paper tally" (steps: List<Step>) {
  set_time_limit(5m)
  play(() => {
    id = opened()
    var club = three_helpers()
    var paper = List.filled(3, Line {})
    for step in steps {
      // A new sign-in takes several of the secretary's 20 sessions, so an old one may have ended.
      status = send(signed_in("secretary"), edit club, id, step)
      expect if write_down(edit paper, step) { status == 200 } else { status is 400 | 403 }
    }

    expect final_votes(id) == [votes_on_paper(paper, 0), votes_on_paper(paper, 1), 0]
    expect struck_out_of(id) == paper.sum(line => line.strikes)
  })
}

// ## At the same time

// These are all about the first member's ballot, so any two of them can clash.
type Move = vote(Answer) | enter(Helper, Answer) | take_back(Helper) | close
type Helper = Int where 1 <= it < 3
type Moves = List<Move> where 1 <= it.size <= 4

data Sheet { paper: List<Line> = List.filled(3, Line {}), is_closed: Bool = false }

// Returns whether the move is allowed.
fn Sheet.note(edit self, move: Move) -> Bool {
  if @is_closed { return false }
  match move {
    :vote(answer) => write_down(edit @paper, :vote(0, answer))
    :enter(helper, answer) => write_down(edit @paper, :enter(helper, 0, answer))
    :take_back(helper) => write_down(edit @paper, :take_back(helper, 0))
    :close => {
      @is_closed = true
      true
    }
  }
}

fn Sheet.votes(self) -> List<Int> { List.filled_by(3, answer => votes_on_paper(@paper, answer)) }

// Returns whether the server took the move.
fn make(secretary: TestClient, take club: List<Someone>, id: Str, move: Move) -> Bool {
  status = match move {
    :vote(answer) => send(secretary, edit club, id, :vote(0, answer))
    :enter(helper, answer) => send(secretary, edit club, id, :enter(helper, 0, answer))
    :take_back(helper) => send(secretary, edit club, id, :take_back(helper, 0))
    :close => secretary.post_call(Server.questions.close_now(id)).status()
  }

  expect status is 200 | 400 | 403
  status == 200
}

fn orders_of(moves: [Move]) -> List<List<Move>> {
  if moves.is_empty() { return [[]] }
  var orders = List<List<Move>>()
  for i, first in moves {
    for rest in orders_of(moves[..i] + moves[i + 1..]) { orders.push([first] + rest) }
  }

  orders
}

// The disk is slow, so each move arrives while those before it are still being saved.
test "two entries, a take-back, a vote and the close overlap in each of their 120 orders" {
  set_time_limit(5m)
  play(() => {
    (secretary, club) = (signed_in("secretary"), three_helpers())
    for moves in orders_of([:enter(1, 0), :enter(2, 0), :take_back(1), :vote(1), :close]) {
      id = opened()
      set_disk_fault(:slow(200ms))
      were_taken = tasks.map_index(moves.size, i => {
        wait(20ms * i)
        make(secretary, club, id, moves[i])
      })

      set_disk_fault(:ok)
      var sheet = Sheet {}
      for i, move in moves { expect were_taken[i] == sheet.note(move) }
      expect votes_on(id) == sheet.votes()
    }
  })
}

test "whatever three callers do at once, the replies and the totals fit one order of their moves" (
  a: Moves,
  b: Moves,
  c: Moves,
) {
  set_time_limit(5m)
  play(() => {
    (secretary, club, id) = (signed_in("secretary"), three_helpers(), opened())
    made = tasks.map([a, b, c], moves => moves.map(move => {
      concurrency_check.call(move, concurrency_check.Timing {}, it => make(secretary, club, id, it))
    }))

    // The totals are known only once it has closed, and the close that's taken has to explain them.
    last = concurrency_check.call(
      Move.close,
      concurrency_check.Timing {},
      it => make(secretary, club, id, it),
    )
    votes = votes_on(id)
    history = concurrency_check.merge(made + [[last]])
    expect history.all(call => call.result is not none)
    expect concurrency_check.find_violation(Sheet {}, history, (edit sheet, call) => {
      call.result == sheet.note(call.request) and (not sheet.is_closed or sheet.votes() == votes)
    }) is none
  })
}

// The races below set up just the people they need, since a shorter run is tried in more orders.
test "a member who votes at the same moment as both helpers is counted once, for their own choice" {
  play(() => {
    (id, edith_id) = (opened(), added("Edith"))
    (hugh, ida) = (invited("Hugh", :helper).client, invited("Ida", :helper).client)
    edith = give_sign_in(edith_id, "Edith")
    simulate(only: [], () => {
      _ = tasks.map_index(3, i => match i {
        0 => hugh.post_call(Server.visits.enter(id, edith_id, 0))
        1 => ida.post_call(Server.visits.enter(id, edith_id, 0))
        else => edith.post_call(Server.voting.cast(id, 2))
      })
    })

    expect final_votes(id) == [0, 0, 1]
  })
}

test "a second entry that races the close counts just if its helper was told that it's saved" {
  play(() => {
    (secretary, id, edith_id) = (signed_in("secretary"), opened(), added("Edith"))
    (hugh, ida) = (invited("Hugh", :helper).client, invited("Ida", :helper).client)
    hugh.send(Server.visits.enter(id, edith_id, 1))
    replies = simulate(only: [], () => tasks.map_index(2, i => match i {
      0 => ida.post_call(Server.visits.enter(id, edith_id, 1))
      else => secretary.post_call(Server.questions.close_now(id))
    }))

    outcome = secretary.send(Server.results.one(id)) else panic("it has closed")
    expect outcome.totals[1].votes == if replies[0].status() == 200 { 1 } else { 0 }
  })
}

test "two strikes, the member's own vote and the close at once leave a result that fits the replies" {
  play(() => {
    (id, frank_id) = (opened(), added("Frank"))
    strike = Server.follow_up.strike_out(id, frank_id, cast_stray_vote(id, frank_id, "Gus"))
    (secretary, sue) = (signed_in("secretary"), invited("Sue", :secretary).client)
    frank = give_sign_in(frank_id, "Frank")
    statuses = simulate(only: [], () => tasks.map_index(4, i => match i {
      0 => secretary.post_call(strike).status()
      1 => sue.post_call(strike).status()
      2 => frank.post_call(Server.voting.cast(id, 2)).status()
      else => sue.post_call(Server.questions.close_now(id)).status()
    }))

    expect statuses.all(status => status is 200 | 400 | 403)
    strikes = statuses[..2].count(status => status == 200)
    expect strikes <= 1 and struck_out_of(id) == strikes
    expect votes_on(id) == if statuses[2] == 200 { [0, 0, 1] } else { [1 - strikes, 0, 0] }
  })
}
