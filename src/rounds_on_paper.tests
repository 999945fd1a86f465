// Generated changes to the rounds, sent to the real server and compared with a list on paper.
import server/scenarios { wait }
import ../share/roles { Role }
import ./main { play }
import ./questions
import ./rounds
import ./support/setup { Someone, change_role, invited, opened, signed_in }
import ./visits
import ./voting

with scenarios

// Each of the four starts out as a helper, and as a member who wants help.
const names: List<Text> = ["Hugh", "Ida", "Jo", "Kay"]
type Who = Int where 0 <= it < 4

type Step =
  | fill(member: Who, helper: Who, is_by_secretary: Bool)
  | free(member: Who, helper: Who)
  | share_out(first: Who, second: Who, third: Who)
  | hand_over(from: Who, to: Who)
  | set_role(helper: Who, is_helper: Bool)
  | set_wish(member: Who, wants_help: Bool)
  | enter(member: Who, helper: Who)
  | not_at_home(member: Who, helper: Who)
  | three_days_pass

// `missed` has who called, and how many days ago.
data Line {
  is_helper: Bool = true,
  wants_help: Bool = true,
  helpers: List<Int> = [],
  visitors: List<Int> = [],
  missed: (Int, Int)? = none,
}

fn Line.is_listed(self) -> Bool { @wants_help or @visitors.size == 1 }

fn may_have(paper: [Line], member: Int, helper: Int) -> Bool {
  line = paper[member]
  paper[helper].is_helper
    and helper != member
    and line.is_listed()
    and line.helpers.size < 2
    and not line.helpers.has(helper)
}

fn is_due(paper: [Line], member: Int, helper: Int) -> Bool {
  line = paper[member]
  paper[helper].is_helper
    and helper != member
    and line.is_listed()
    and line.visitors.size < 2
    and not line.visitors.has(helper)
}

fn share_on_paper(edit paper: List<Line>, ticked: [Int]) {
  for member in 0..4 {
    for _ in 0..2 {
      fewest = [0, 1, 2, 3]
        .filter(helper => ticked.has(helper) and may_have(paper, member, helper))
        .min_by(helper => paper.count(line => line.is_listed() and line.helpers.has(helper)))
      if fewest is some(helper) { paper[member].helpers.push(helper) }
    }
  }
}

// Returns whether the step is allowed.
fn write_down(edit paper: List<Line>, step: Step) -> Bool {
  match step {
    :fill(member, helper, _) => {
      if not may_have(paper, member, helper) { return false }
      paper[member].helpers.push(helper)
    }
    :free(member, helper) => paper[member].helpers.retain(it => it != helper)
    :share_out(a, b, c) => {
      if not [a, b, c].all(helper => paper[helper].is_helper) { return false }
      share_on_paper(edit paper, [a, b, c])
    }
    :hand_over(from, to) => {
      has_members = paper.any(line => line.is_listed() and line.helpers.has(from))
      if from == to or not has_members or not paper[to].is_helper { return false }
      for member in 0..4 {
        if not paper[member].helpers.has(from) { continue }
        paper[member].helpers.retain(it => it != from)
        if member != to and not paper[member].helpers.has(to) { paper[member].helpers.push(to) }
      }
    }
    :set_role(helper, is_helper) => {
      paper[helper].is_helper = is_helper
      for edit line in paper { line.helpers.retain(it => is_helper or it != helper) }
    }
    :set_wish(member, wants_help) => paper[member].wants_help = wants_help
    :enter(member, helper) => {
      if not is_due(paper, member, helper) { return false }
      paper[member].visitors.push(helper)
      paper[member].missed = none
    }
    :not_at_home(member, helper) => {
      if not is_due(paper, member, helper) { return false }
      paper[member].missed = (helper, 0)
    }
    :three_days_pass => {
      for edit line in paper {
        line.missed = line.missed.map(((who, days)) => (who, days + 3))
      }
    }
  }

  true
}

// Returns the status of the server's reply. The caller signs in afresh, since that lasts only a
// year.
fn send(club: [Someone], question_id: Str, step: Step) -> Int {
  secretary = signed_in("secretary")
  reply = match step {
    :fill(member, helper, is_by_secretary) => {
      caller = if is_by_secretary { secretary } else { signed_in(names[helper]) }
      caller.post_call(Server.rounds.fill(club[member].id, club[helper].id))
    }
    :free(member, helper) =>
      secretary.post_call(Server.rounds.free(club[member].id, club[helper].id))
    :share_out(a, b, c) =>
      secretary.post_call(Server.rounds.share_out([a, b, c].map(it => club[it].id)))
    :hand_over(from, to) => secretary.post_call(Server.rounds.hand_over(club[from].id, club[to].id))
    :set_role(helper, is_helper) => {
      change_role(club[helper].id, if is_helper { Role.helper } else { Role.member })
      return 200
    }
    :set_wish(member, wants_help) =>
      signed_in(names[member]).post_call(Server.voting.set_wants_help(wants_help))
    :enter(member, helper) =>
      signed_in(names[helper]).post_call(Server.visits.enter(question_id, club[member].id, 0))
    :not_at_home(member, helper) =>
      signed_in(names[helper]).post_call(Server.visits.not_at_home(club[member].id))
    :three_days_pass => {
      wait(72h)
      return 200
    }
  }

  reply.status()
}

test "the server's rounds match a list on paper" (steps: List<Step>) {
  set_time_limit(5m)
  compare_with_paper(steps)
}

test "the rounds still match after more than a year" {
  set_time_limit(2m)
  var steps: List<Step> = [:share_out(0, 1, 2)]
  for _ in 0..124 { steps.push(:three_days_pass) }
  compare_with_paper(steps + [Step.set_wish(2, false), Step.hand_over(0, 3), Step.enter(1, 3)])
}

fn compare_with_paper(steps: [Step]) {
  play(() => {
    (id, club) = (opened(), names.map(name => invited(name, :helper)))
    for member in club { member.client.send(Server.voting.set_wants_help(true)) }
    var paper = List.filled(4, Line {})
    for step in steps {
      secretary = signed_in("secretary")
      secretary.send(Server.questions.reschedule(id, Clock.now() + 168h))
      status = send(club, id, step)
      expect if write_down(edit paper, step) { status == 200 } else { status is 400 | 403 | 404 }

      listed = [0, 1, 2, 3].filter(member => paper[member].is_listed())
      shown = signed_in("secretary").send(Server.rounds.list())
      expect shown.map(it => it.name) == listed.map(member => names[member])
      for i, member in listed {
        (plan, line) = (shown[i].plan, paper[member])
        expect plan.helpers.map(it => it.name) == line.helpers.map(helper => names[helper])
        expect plan.not_at_home?.caller
          == if line.missed is some((helper, days)) and days < 7 { names[helper] } else { none }
      }
    }
  })
}
