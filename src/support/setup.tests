// Requests that set a scene, or read back what the server has. Most are the secretary's.
import calls { Edit, Seen }
import server/scenarios {
  Checkpoint, TestClient, anonymous, as_user, becomes_true, checkpoint, last_as_reply,
}
import ../../share/roles { Role }
import ../account
import ../ballot_box { OwnBallot, Progress }
import ../follow_up
import ../people { Details }
import ../person { Contact }
import ../question { Wording }
import ../questions
import ../reset
import ../results
import ../rounds
import ../sign_ins
import ../voting

// ## People

pub fn voter(name: Str, wants_help: Bool = true) -> Details {
  Details { name, contact: "", has_vote: true, wants_help }
}

// Adds a member who has no sign-in, and returns their id.
pub fn added(name: Str, wants_help: Bool = true) -> Text {
  signed_in("secretary").send(Server.people.add(voter(name, wants_help: wants_help)))
}

// `change` is given their saved details, and returns the new ones.
pub fn edit_person(id: Str, change: fn(Details) -> Details) {
  secretary = signed_in("secretary")
  saved = secretary.send(Server.people.one(id)).details
  _ = secretary.send(Server.people.update(id, Edit.of(saved, change(saved))))
}

pub fn set_contact(id: Str, contact: Contact) { edit_person(id, it => Details { ..it, contact }) }

pub fn take_away_vote(id: Str) { edit_person(id, it => Details { ..it, has_vote: false }) }

// ## Sign-ins

// The settings in `play` add the first secretary, who is `signed_in("secretary")`.
pub fn signed_in(name: Str) -> TestClient {
  signing_in = Server.account.sign_in("{name.lower_ascii()}@example.com", "a-password")
  as_user(name).with_login(anonymous().post_call(signing_in))
}

// Returns the code in the newest mail to them, which starts with a link that ends in it.
pub fn mailed_code(name: Str, since: Checkpoint) -> Text {
  to_them: Text = "MAIL {name.lower_ascii()}@example.com"
  expect becomes_true(20s, () => not since.outgoing_calls(to_them).is_empty())
  line = copy last_as_reply(since.outgoing_calls(to_them)).body.lines()[0]
  Text(line.cut('#').1 else line)
}

// Someone who is signed in, and their id on the club's list.
pub data Someone { client: TestClient, id: Text }

// Adds someone who has a vote, and gives them a sign-in.
pub fn invited(name: Str, role: Role = :member) -> Someone {
  id = added(name, wants_help: false)
  Someone { client: give_sign_in(id, name, role), id }
}

// Invites them at NAME@example.com, and has them accept.
pub fn give_sign_in(person_id: Str, name: Str, role: Role = :member) -> TestClient {
  (secretary, since) = (signed_in("secretary"), checkpoint())
  secretary.send(Server.sign_ins.invite(person_id, "{name.lower_ascii()}@example.com", role))
  anonymous().send(Server.reset.set_password(mailed_code(name, since), "a-password"))
  signed_in(name)
}

pub fn account_id_of(person_id: Str) -> Text {
  signed_in("secretary").send(Server.people.one(person_id)).account?.id else panic("no sign-in")
}

// Returns the id that its account had.
pub fn take_away_sign_in(person_id: Str) -> Text {
  account_id = account_id_of(person_id)
  signed_in("secretary").send(Server.sign_ins.remove(account_id))
  account_id
}

// Gives them this role, or with none takes away their sign-in.
pub fn change_role(person_id: Str, role: Role?) {
  match role {
    some(other) =>
      signed_in("secretary").send(Server.sign_ins.set_role(account_id_of(person_id), other))
    none => _ = take_away_sign_in(person_id)
  }
}

// ## Questions

pub fn outing(title: Str = "Where shall we go?") -> Wording {
  Wording { title, background: "", choices: ["The seaside", "The gardens", "A concert"] }
}

pub fn lunch() -> Wording {
  Wording { title: "Shall we have lunch?", background: "It costs $12.", choices: ["Yes", "No"] }
}

// Opens a question for a week, and returns its id.
pub fn opened(wording: Wording = outing()) -> Text {
  secretary = signed_in("secretary")
  id = secretary.send(Server.questions.add(wording))
  secretary.send(Server.questions.open(id, Seen.of(wording), Clock.now() + 168h))
  id
}

// ## Ballots and results

// Has a stranger vote for the first choice on this member's line, and then takes that sign-in away.
// Returns the id that its account had.
pub fn cast_stray_vote(question_id: Str, member_id: Str, stranger: Str) -> Text {
  give_sign_in(member_id, stranger).send(Server.voting.cast(question_id, 0))
  take_away_sign_in(member_id)
}

pub fn ballot_of(member: TestClient, question_id: Str) -> OwnBallot {
  member.send(Server.voting.one(question_id)).ballot
}

pub fn progress_on(question_id: Str, member_id: Str) -> Progress {
  members = signed_in("secretary").send(Server.follow_up.one(question_id)).members
  members.first_where(member => member.id == member_id)?.progress else panic("not listed")
}

// Closes the question, and returns the votes for each choice.
pub fn final_votes(question_id: Str) -> List<Int> {
  signed_in("secretary").send(Server.questions.close_now(question_id))
  votes_on(question_id)
}

pub fn votes_on(question_id: Str) -> List<Int> {
  closed = signed_in("secretary").send(Server.results.one(question_id)) else panic("no totals")
  closed.totals.map(total => total.votes)
}

pub fn struck_out_of(question_id: Str) -> Int {
  signed_in("secretary").send(Server.results.one(question_id))?.struck_out else panic("no totals")
}

// ## Rounds

// Returns the number of members who still need a helper.
pub fn share_among(helpers: [Someone]) -> Int {
  signed_in("secretary").send(Server.rounds.share_out(helpers.map(helper => helper.id)))
}

// Each listed member and their helpers, as in "Edith: Hugh Ida".
pub fn places_listed() -> List<Text> {
  signed_in("secretary").send(Server.rounds.list()).map(member => {
    "{member.name}:{member.plan.helpers.map(helper => " {helper.name}").sorted().join("")}"
  })
}
