// These tests break each rule in `State.rules` and `State.invariants` on purpose. The mutations
// never do, so nothing else would notice if a rule were weakened or removed.

import ./ballot { Choice, Entry, OwnVote, Pair }
import ./question { Stage }
import ./support/setup { outing }

fn voter(name: Str) -> Person {
  Person { name, contact: "", has_vote: true, wants_help: true }
}

fn question_at(stage: Stage) -> Question { Question { wording: outing(), stage } }

const now = Moment.epoch() + 1h

// Each of these people's accounts is their id in capitals.
fn sample_state() -> State {
  var club = State {}
  for id in ["edith", "hugh", "ida", "sue"] {
    club.people.insert(id, voter(id))
    club.sign_ins.insert(id.upper_ascii(), SignIn { person_id: id })
  }

  club.questions.insert("draft", question_at(:draft))
  club.questions.insert("open", question_at(:opened(now + 1ms)))
  club.questions.insert("closed", question_at(:opened(now)))
  club.questions.insert("counted", question_at(:closed(now + 1h)))  // The clock was then set back.
  club.questions.insert("withdrawn", question_at(:withdrawn))
  club
}

table role_of(id: Str) -> Role {
  "sue"           => :secretary
  "hugh" or "ida" => :helper
  else            => :member
}

// Returns whether the rules let this person make this edit.
fn is_allowed(id: Str, before: State = sample_state(), make_edit: fn(edit State)) -> Bool {
  var after = copy before
  var tx = saved_state.fake_tx(id.upper_ascii(), now, role_of(id).rank)
  make_edit(edit after)
  saved_state.run_rules(before, after, edit tx)
  tx.broken_rule is none
}

test "only the secretary keeps the list" {
  id = each("sue", "hugh", "edith")
  expect is_allowed(id, club => club.people.put("new", voter("New"))) == (id == "sue")
  expect is_allowed(id, club => club.people.put("edith", voter("Edie"))) == (id == "sue")
  expect is_allowed(id, club => club.sign_ins.remove("EDITH")) == (id == "sue")
}

test "a member can say whether they want help, but nobody else's wish, and nothing more" {
  id = each("edith", "hugh")
  independent = Person { ..voter("edith"), wants_help: false }
  expect is_allowed(id, club => club.people.put("edith", independent)) == (id == "edith")
  expect not is_allowed(id, club => club.people.put("edith", Person {
    ..independent,
    has_vote: false,
  }))
}

test "nobody is deleted" {
  expect not is_allowed("sue", club => club.people.remove("edith"))
}

test "nobody's name is on the list twice" {
  (id, name) = (each("new", "hugh"), each("EDITH ", "Edie"))
  expect is_allowed("sue", club => club.people.put(id, voter(name))) == (name == "Edie")
}

test "nobody is given a name like someone else's, but a pair that's already listed keeps theirs" {
  var before = sample_state()
  before.people.put("twin", voter("ed ith"))
  (id, name) = (each("new", "hugh", "twin"), each("ed ith", "e dith", "Edie"))
  details = Person { ..voter(name), has_vote: false }
  expect is_allowed("sue", before: before, club => club.people.put(id, details))
    == (name == "Edie" or (id, name) == ("twin", "ed ith"))
}

test "a sign-in is the only one of someone on the list, and never passes to another person" {
  var before = sample_state()
  before.people.put("frank", voter("frank"))
  (account_id, person_id) = (each("NEW", "HUGH"), each("frank", "edith", "nobody"))
  expect is_allowed("sue", before: before, club => club.sign_ins.put(account_id, SignIn {
    person_id,
  })) == (account_id == "NEW" and person_id == "frank")
}

test "only the secretary changes a question" {
  (id, question_id) = (each("sue", "hugh", "edith"), each("new", "draft", "open"))
  changed = question_at(:opened(now + 1h))
  expect is_allowed(id, club => club.questions.put(question_id, changed)) == (id == "sue")
}

test "an opened question's words never change" {
  reworded = Question { wording: outing(title: "Where to?"), stage: :opened(now + 1ms) }
  expect is_allowed("sue", club => club.questions.put("draft", reworded))
  expect not is_allowed("sue", club => club.questions.put("open", reworded))
  expect not is_allowed("sue", club => club.questions.put("open", question_at(:draft)))
  expect not is_allowed("sue", club => club.questions.remove("open"))
}

test "a question that has ended never changes" {
  reopened = question_at(:opened(now + 1h))
  expect not is_allowed(
    "sue",
    club => club.questions.put(each("closed", "counted", "withdrawn"), reopened),
  )
}

test "anyone may save that a closing time has passed, and no more" {
  id = each("", "hugh", "sue")
  expect is_allowed(id, club => club.questions.put("closed", question_at(:closed(now))))
  for (question_id, later) in [
    ("closed", question_at(:closed(now - 1m))),
    ("closed", question_at(:withdrawn)),
    ("closed", Question { wording: outing(title: "Where to?"), stage: :closed(now) }),
    ("withdrawn", question_at(:closed(now))),
  ] {
    expect not is_allowed(id, club => club.questions.put(question_id, later))
  }

  early = question_at(:closed(now + 1ms))
  expect is_allowed(id, club => club.questions.put("open", early)) == (id == "sue")
}

// ## Ballots

// Returns whether this person may turn one of Edith's ballots into another.
fn may_turn(id: Str, earlier: Ballot, later: Ballot, question_id: Str = "open") -> Bool {
  var before = sample_state()
  before.ballots.put((question_id, "edith"), Private("edith", earlier))
  is_allowed(
    id,
    before: before,
    club => club.ballots.put((question_id, "edith"), Private("edith", later)),
  )
}

fn voted(account_id: Str) -> Ballot { Ballot { own: OwnVote { account_id, choice: 1 } } }

fn entry(helper_id: Str, choice: Choice) -> Entry { Entry { helper_id, choice, at: now } }

fn once(helper_id: Str, choice: Choice = 0) -> Ballot {
  Ballot { visits: :once(entry(helper_id, choice)) }
}

fn twice(choice: Choice) -> Ballot {
  Ballot { visits: :twice(Pair { first: entry("hugh", choice), second: entry("ida", choice) }) }
}

test "a ballot belongs to someone on the list" {
  id = each("edith", "nobody")
  expect is_allowed("hugh", club => club.ballots.put(("open", id), Private(id, Ballot {})))
    == (id == "edith")
}

test "a ballot changes only while its question is open" {
  question_id = each("open", "draft", "closed", "counted", "withdrawn", "missing")
  expect may_turn("edith", Ballot {}, voted("EDITH"), question_id: question_id)
    == (question_id == "open")
}

test "only a member casts their vote, and it stays" {
  expect not may_turn(each("hugh", "sue"), Ballot {}, voted(each("EDITH", "HUGH", "SUE")))
  expect not may_turn("edith", Ballot {}, voted("SUE"))
  expect not may_turn(each("edith", "hugh", "sue"), voted("EDITH"), Ballot {})
}

// These sign-ins have been taken away.
const franks = OwnVote { account_id: "FRANK", choice: 0 }
const guss = OwnVote { account_id: "GUS", choice: 2 }

test "only a secretary strikes out a vote, on an open question, once its sign-in has gone" {
  (id, account_id) = (each("sue", "hugh", "edith"), each("GUS", "EDITH"))
  question_id = each("open", "closed", "counted", "withdrawn")
  expect may_turn(id, voted(account_id), Ballot { struck_out: 1 }, question_id: question_id)
    == (id == "sue" and account_id == "GUS" and question_id == "open")
}

test "the number that are struck out goes up by one with each, and at no other time" {
  (earlier, struck_out) = (Ballot { own: guss, struck_out: 1 }, Size(each(0, 1, 2, 3)))
  expect may_turn("sue", earlier, Ballot { struck_out }) == (struck_out == 2)
  expect may_turn("sue", earlier, Ballot { ..earlier, struck_out }) == (struck_out == 1)
  expect may_turn("sue", Ballot { struck_out: 1 }, Ballot { struck_out }) == (struck_out == 1)
  expect may_turn("edith", Ballot { struck_out: 1 }, Ballot { ..voted("EDITH"), struck_out })
    == (struck_out == 1)
}

test "a vote that another sign-in replaces is kept, and only a strike puts it back" {
  expect may_turn("edith", Ballot { own: guss }, Ballot { ..voted("EDITH"), replaced: [guss] })
  expect not may_turn("edith", Ballot { own: guss }, voted("EDITH"))

  earlier = Ballot { own: guss, replaced: [franks] }
  expect may_turn("sue", earlier, Ballot { own: franks, struck_out: 1 })
  for later in [
    Ballot { own: franks },
    Ballot { own: guss },
    Ballot { struck_out: 1 },
    Ballot { own: OwnVote { ..franks, choice: 1 }, struck_out: 1 },
    Ballot { own: franks, replaced: [guss], struck_out: 1 },
  ] {
    expect not may_turn("sue", earlier, later)
  }
}

test "a helper makes only their own entry" {
  id = each("hugh", "ida", "sue", "edith")
  expect may_turn(id, Ballot {}, once("hugh")) == (id == "hugh")
  expect may_turn(id, Ballot {}, once(id)) == (role_of(id) is :helper)
  expect may_turn(id, once("hugh"), twice(0)) == (id == "ida")
  expect not may_turn(id, Ballot {}, twice(0))
}

test "a helper makes no entry for themselves" {
  expect not is_allowed(
    "hugh",
    club => club.ballots.put(("open", "hugh"), Private("hugh", once("hugh"))),
  )
}

test "nobody alters an entry, though its helper or the secretary can clear it" {
  id = each("hugh", "ida", "sue", "edith")
  expect not may_turn(id, once("hugh"), once("hugh", choice: 1))
  expect not may_turn(id, once("hugh"), twice(1))
  expect not may_turn(id, twice(0), twice(1))
  expect not may_turn(id, twice(0), once("hugh"))
  expect may_turn(id, once("hugh"), Ballot {}) == (id == "hugh" or id == "sue")
  expect may_turn(id, twice(0), Ballot {}) == (id == "sue")
}

test "an answer is a voter's, and is one of the choices" {
  (has_vote, choice) = (each(true, false), Choice(each(2, 3)))
  var before = sample_state()
  before.people.put("edith", Person { ..voter("edith"), has_vote })
  second = Ballot { visits: :twice(Pair { first: entry("hugh", 0), second: entry("ida", choice) }) }
  for (id, earlier, later) in [
    ("edith", Ballot {}, Ballot { own: OwnVote { account_id: "EDITH", choice } }),
    ("hugh", Ballot {}, once("hugh", choice: choice)),
    ("ida", once("hugh"), second),
  ] {
    before.ballots.put(("open", "edith"), Private("edith", earlier))
    expect is_allowed(
      id,
      before: before,
      club => club.ballots.put(("open", "edith"), Private("edith", later)),
    ) == (has_vote and choice == 2)
  }
}

// ## Places

fn places_of(helper_ids: List<Text>) -> Places { Places { helper_ids } }

// Gives this person a real account, with this role, as part of the change.
fn give_account(edit club: State, edit tx: saved_state.Tx, id: Str, role: Role) -> Text {
  account = members.add_account(edit tx, "{id}@example.com", members.no_password(), database)
  members.set_role(edit tx, account.id, role.rank, members.allowed_by_app(), database)
  club.sign_ins.remove(id.upper_ascii())
  club.sign_ins.put(account.id, SignIn { person_id: id })
  account.id
}

// Returns whether this person may turn one member's places into others, while Jo has `jos_role`.
fn may_move(
  id: Str,
  earlier: List<Text>,
  later: List<Text>,
  member_id: Str = "edith",
  jos_role: Role = :helper,
) -> Bool {
  var before = sample_state()
  var tx = saved_state.fake_tx("", now, if id == "jo" { jos_role.rank } else { role_of(id).rank })
  before.people.put("jo", voter("jo"))
  jos_account = give_account(edit before, edit tx, "jo", jos_role)
  saved_state.act_as(edit tx, if id == "jo" { jos_account } else { id.upper_ascii() })
  before.places.put(member_id, places_of(earlier))
  var after = copy before
  after.places.put(member_id, places_of(later))
  saved_state.run_rules(before, after, edit tx)
  tx.broken_rule is none
}

test "only the secretary moves someone else's place" {
  id = each("sue", "jo", "hugh", "edith")
  expect may_move(id, ["ida"], ["ida", "jo"]) == (id == "sue" or id == "jo")
  expect may_move(id, ["jo", "ida"], ["ida"]) == (id == "sue" or id == "jo")
  expect may_move(id, ["ida"], ["jo"]) == (id == "sue")
}

test "a place is given only to a helper" {
  role = each(Role.all)
  expect may_move("sue", [], ["jo"], jos_role: role) == (role is :helper)
  expect not may_move("sue", [], ["nobody"])
}

test "nobody is their own helper" {
  expect not may_move(each("sue", "jo"), [], ["jo"], member_id: "jo")
}

test "someone who is given another role loses their places" {
  (role, later) = (each(Role.all), each(places_of(["ida", "hugh"]), places_of(["ida"])))
  var before = sample_state()
  var tx = saved_state.fake_tx("SUE", now, Role.secretary.rank)
  before.places.put("edith", places_of(["ida", "hugh"]))
  _ = give_account(edit before, edit tx, "hugh", role)
  var after = copy before
  after.places.put("edith", later)
  saved_state.run_rules(before, after, edit tx)
  expect (tx.broken_rule is none) == (role is :helper or not later.has("hugh"))
}

test "someone who loses their sign-in loses their places" {
  later = each(places_of(["ida", "hugh"]), places_of(["ida"]))
  var before = sample_state()
  before.places.put("edith", places_of(["ida", "hugh"]))
  expect is_allowed("sue", before: before, club => {
    club.sign_ins.remove("HUGH")
    club.places.put("edith", later)
  }) == (not later.has("hugh"))
}

test "a helper notes only their own missed call" {
  (id, helper_id, at) = (each("hugh", "sue", "edith"), each("hugh", "sue"), each(now, now + 1h))
  expect is_allowed(id, club => club.missed_calls.put("edith", MissedCall { helper_id, at }))
    == (id == "hugh" and helper_id == "hugh" and at == now)
}

test "planning a visit changes no ballot" {
  (hands_back, calls, enters) = (each(true, false), each(true, false), each(true, false))
  var before = sample_state()
  before.places.put("edith", places_of(["hugh"]))
  expect is_allowed("hugh", before: before, club => {
    if hands_back { club.places.remove("edith") }
    if calls {
      club.missed_calls.put("edith", MissedCall { helper_id: "hugh", at: now })
    }

    if enters {
      club.ballots.put(("open", "edith"), Private("edith", once("hugh")))
    }
  }) == (not ((hands_back or calls) and enters))
}
