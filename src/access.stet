// Who may see and do what. Queries and mutations get their rows from these functions, and don't
// test the caller themselves. Ballots have a keeper of their own, in ballot_box.stet.
import calls
import server/backend { User }
import server/members { Members }
import ../share/roles { Role }
import ./person { Person, SignIn }
import ./question { Question }
import ./state { State }
import ./terms

// Who is calling. Only `viewer` can make one, so nobody can ask as someone else.
pub check Viewer {
  pub readonly account_id: Text,
  pub readonly person_id: Text,
  pub readonly person: Person,
  pub readonly role: Role,
}

pub fn viewer(db: State, user: User) -> Viewer {
  claim succeeds == (terms.person_of(db, user) is not none)
  claim if succeeds {
    result.account_id == user.id
      and terms.person_of(db, user) == result.person_id
      and db.people.row(result.person_id) == result.person
      and (result.role is :helper) == terms.is_helper(db, user)
      and (result.role is :secretary) == terms.is_secretary(db, user)
  }

  sign_in = db.sign_ins.get(user.id) else fail calls.forbidden("You aren't on the club's list.")
  person = db.people.get(sign_in.person_id) else panic("nobody is deleted")
  Viewer {
    account_id: user.id,
    person_id: sign_in.person_id,
    person,
    role: roles.with_rank(user.role),
  }
}

pub type Duty = vote | visit | organize

// The secretary is told whether two helpers agreed, so mustn't be one of them.
table refusal(duty: Duty, role: Role, has_vote: Bool) -> Str? {
  :vote     | _          | true  => none
  :vote     | _          | false => "You aren't on the list of voters. Please ask the secretary."
  :visit    | :helper    | _     => none
  :visit    | _          | _     => "Only a helper can do that."
  :organize | :secretary | _     => none
  :organize | _          | _     => "Only the secretary can do that."
}

pub fn Viewer.may(self, duty: Duty) -> Bool { refusal(duty, @role, @person.has_vote) is none }

// The page shows the reason if they may not.
pub fn Viewer.check_may(self, duty: Duty) {
  if refusal(duty, @role, @person.has_vote) is some(reason) { fail calls.forbidden(reason) }
}

// Returns the caller, if they may do `duty`.
pub fn permit(db: State, user: User, duty: Duty) -> Viewer {
  caller = viewer(db, user)
  caller.check_may(duty)
  caller
}

// ## People

// The whole list, by id.
pub fn everyone(db: State, secretary: Viewer) -> List<(Text, Person)> {
  secretary.check_may(:organize)
  db.people.all().to_list()
}

pub fn person_to_manage(db: State, user: User, id: Str) -> Person {
  _ = permit(db, user, :organize)
  db.people.get(id) else fail calls.not_found("That person isn't on the club's list.")
}

// Everyone whom this helper could be asked to visit, by id.
pub fn members_to_help(db: State, planner: Viewer, helper_id: Str) -> List<(Text, Person)> {
  planner.check_may_plan_for(helper_id)
  db.people.all().to_list().filter(((id, member)) => member.has_vote and id != helper_id)
}

pub fn member_to_help(db: State, helper: Viewer, id: Str) -> Person {
  helper.check_may(:visit)
  member_to_plan_for(db, helper, helper.person_id, id)
}

pub fn member_to_plan_for(db: State, planner: Viewer, helper_id: Str, id: Str) -> Person {
  planner.check_may_plan_for(helper_id)
  if id == helper_id { fail calls.forbidden("You can't be your own helper.") }
  if db.people.get(id) is some(member) and member.has_vote { return member }
  fail calls.not_found("They aren't on the list of voters.")
}

// Secretaries can change each other's accounts but not their own, so one of them is always left.
pub fn account_to_change(db: State, user: User, account_id: Str) -> SignIn {
  if permit(db, user, :organize).account_id == account_id {
    fail calls.forbidden("Only another secretary can change your own sign-in.")
  }

  db.sign_ins.get(account_id) else fail calls.not_found("That sign-in has been taken away.")
}

// ## Rounds

// A helper looks after their own round, and the secretary after everyone's.
pub fn Viewer.check_may_plan_for(self, helper_id: Str) {
  if @may(:organize) { return }
  @check_may(:visit)
  if helper_id != @person_id { fail calls.forbidden("That's another helper's round.") }
}

// A role is saved with the account. Someone who has only been invited already has theirs.
pub fn is_helper(db: State, accounts: Members, person_id: Str) -> Bool {
  (account_id, _) = db.sign_ins.find(it => it.person, person_id) else return false
  account = accounts.get(account_id) else return false
  db.people.has(person_id) and roles.with_rank(account.role) is :helper
}

// ## Questions

// By id, oldest first. Only the secretary sees drafts.
pub fn all_questions(db: State, user: User) -> List<(Text, Question)> {
  _ = permit(db, user, :organize)
  db.questions.all().to_list()
}

pub fn question_to_manage(db: State, user: User, id: Str) -> Question {
  _ = permit(db, user, :organize)
  db.questions.get(id) else fail no_such_question()
}

// By id. Those that close soonest come first.
pub fn open_questions(db: State, _viewer: Viewer, now: Moment) -> List<(Text, Question)> {
  claim is_permutation(result, db.questions.entries().filter(((_, it)) => it.phase(now) is :open))
  claim every (id, question) in result {
    db.questions.row(id) == question and terms.is_open(db, id, now)
  }

  claim every id: Text {
    if terms.is_open(db, id, now) {
      any (listed, _) in result { listed == id }
    }
  }

  open = db.questions.all().to_list().filter(((_, question)) => question.phase(now) is :open)
  open.sorted_by(((_, question)) => question.closes_at() else now)
}

// By id. Those that closed last come first.
pub fn closed_questions(db: State, _viewer: Viewer) -> List<(Text, Question)> {
  claim is_permutation(result, db.questions.entries().filter(((_, it)) => it.stage is :closed(_)))
  claim every (id, question) in result {
    db.questions.row(id) == question and terms.is_closed(db, id)
  }

  claim every id: Text {
    if terms.is_closed(db, id) {
      any (listed, _) in result { listed == id }
    }
  }

  closed = db.questions.all().to_list().filter(((_, question)) => question.stage is :closed(_))
  closed.sorted_by(((_, question)) => question.closes_at() else Moment.epoch()).reversed()
}

// Returns a question that's taking answers. Otherwise the page shows why it isn't.
pub fn open_question(db: State, _viewer: Viewer, id: Str, now: Moment) -> Question {
  question = db.questions.get(id) else fail no_such_question()
  match question.phase(now) {
    :open => question
    :draft => fail no_such_question()
    :closed => fail calls.forbidden("Voting on this question has closed.")
    :withdrawn => fail calls.forbidden("The secretary has withdrawn this question.")
  }
}

fn no_such_question() -> calls.CallError { calls.not_found("There's no such question.") }
