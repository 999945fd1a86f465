// What the server saves, and the rules that every change has to follow. Rows are held in memory,
// and each change is synced to a log on disk before the reply is sent.
import server/members
import server/private_rows { Private }
import server/saved_state
import server/store
import ../share/roles { Role }
import ./ballot { Ballot }
import ./ballot_rules { Author, Change }
import ./missed_calls { MissedCall, MissedCallIndexes }
import ./person { Person, PersonIndexes, SignIn, SignInIndexes }
import ./places { Places }
import ./plan_rules
import ./question { Question, QuestionIndexes }
import ./spelling

pub type State {
  pub people: store.Table<Text, Person, store.InMemory, PersonIndexes> = store.Table(),  // by id

  // By account id.
  pub sign_ins: store.Table<Text, SignIn, store.InMemory, SignInIndexes> = store.Table(),

  // By id.
  pub questions: store.Table<Text, Question, store.InMemory, QuestionIndexes> = store.Table(),

  // By question and person, so each member has room for just one ballot on each question.
  pub ballots: store.Table<(Text, Text), Private<Ballot>> = store.Table(),

  // By member. Someone who has no row has both places free.
  pub places: store.Table<Text, Places> = store.Table(),

  // Each member's latest.
  pub missed_calls: store.Table<Text, MissedCall, store.InMemory, MissedCallIndexes> =
    store.Table(),
}

pub State is store.Tables

pub const database = saved_state.Database<State>.new()

// People sign in with an email address that they've shown is theirs. Their session is in a cookie.
pub const store_options: saved_state.Options = saved_state.Options {
  members: members.Options {
    token_transport: :cookie,
    names: :confirmed_emails,

    // Typing a password is hard with failing sight, and months can pass between votes.
    lifetime: 24h * 365,
    idle_timeout: 24h * 365,

    top_role: Role.secretary.rank,  // So that a secretary who leaves can be removed by another.
  },
}

pub State is saved_state.Stored {
  keeps_members = true
  keeps_jobs = true
  staff_role = Role.secretary.rank  // An export that takes `Staff` is only for a secretary.

  // This runs after every change, and nothing is saved if a rule is broken. Each `proved require`
  // has `stet prove` show that no mutation can break that rule. state.tests breaks each on purpose.
  fn rules(before: State, after: State, edit tx: saved_state.Tx) {
    // A new table won't compile until it's listed here.
    State { people: _, sign_ins: _, questions: _, ballots, places, missed_calls } = after
    author = Author {
      account_id: tx.user_id,
      person_id: before.sign_ins.get(tx.user_id)?.person_id,
      role: roles.with_rank(tx.role),
    }

    rules_on_people(before, after, author, edit tx)
    rules_on_questions(before, after, author, edit tx)
    rules_on_ballots(before, after, author, edit tx)
    rules_on_rounds(before, after, author, edit tx)

    // This one is about both rounds and ballots. An entry does take a missed call away.
    is_plan_kept = places.all_changes(before.places, (_, _, _) => false)
      and missed_calls.all_changes(before.missed_calls, (_, _, later) => later is none)
    are_ballots_kept = ballots.all_changes(before.ballots, (_, _, _) => false)
    kept_apart =
      tx.keeps_rule("planning a visit changes no ballot", is_plan_kept or are_ballots_kept)
    proved require kept_apart
  }

  // These are true of all the rows, so a start tests any that another release saved. Ballots go by
  // the person, so together they leave nobody a way to be counted twice.
  fn invariants(before: State, after: State, edit checks: saved_state.Checks) {
    State { people, sign_ins, ballots, places, .. } = after

    names_differ = people.all_new_values(
      before.people,
      it => spelling.saved_index_key(it.name),
      key => people.count_by(it => it.name, key) == 1,
    )
    kept_names = checks.keeps_rule("nobody's name is on the list twice", names_differ)
    proved require kept_names

    have_one_each = sign_ins.all_new_values(
      before.sign_ins,
      it => it.person_id,
      id => people.has(id) and sign_ins.count_by(it => it.person, id) == 1,
    )
    kept_sign_ins =
      checks.keeps_rule("a sign-in is the only one of someone on the list", have_one_each)
    proved require kept_sign_ins

    are_listed = ballots.all_changes(
      before.ballots,
      (key, earlier, _) => earlier is not none or people.has(key.1),
    )
    kept_ballots = checks.keeps_rule("a ballot belongs to someone on the list", are_listed)
    proved require kept_ballots

    are_others = places.all_changes(before.places, (member_id, earlier, later) => {
      plan_rules.only_in(later, earlier).all(id => id != member_id and people.has(id))
    })

    kept_others = checks.keeps_rule("a member's helper is someone else on the list", are_others)
    proved require kept_others
  }
}

// ## People and sign-ins

fn rules_on_people(before: State, after: State, author: Author, edit tx: saved_state.Tx) {
  State { people, sign_ins, .. } = after
  is_secretary = author.role is :secretary

  // Anyone else can only say whether they themselves want help.
  only_own_wish = people.all_changes(before.people, (id, earlier, later) => {
    (some(was), some(now)) = (earlier, later) else return false
    author.person_id == id and now == Person { ..was, wants_help: now.wants_help }
  })

  list_is_kept = only_own_wish and sign_ins.all_changes(before.sign_ins, (_, _, _) => false)
  kept_list = tx.keeps_rule("only the secretary keeps the list", is_secretary or list_is_kept)
  proved require kept_list

  // Someone who was deleted and added again could be counted twice.
  nobody_is_deleted = people.all_changes(before.people, (_, _, person) => person is not none)
  kept_people = tx.keeps_rule("nobody is deleted", nobody_is_deleted)
  proved require kept_people

  // This isn't an invariant, since a list from an earlier release may already have such a pair.
  names_are_free = people.all_changes(before.people, (id, earlier, later) => {
    name = later?.name else return true
    key = spelling.comparison_key(name)
    earlier?.name == name
      or people.all().to_list().all(it => it.0 == id or spelling.comparison_key(it.1.name) != key)
  })

  kept_new_names = tx.keeps_rule("nobody is given a name like someone else's", names_are_free)
  proved require kept_new_names

  // A sign-in that had voted for one person could then vote for another.
  stay_put = sign_ins.all_changes(before.sign_ins, (_, earlier, later) => {
    earlier is none or later is none or earlier?.person_id == later?.person_id
  })

  kept_holders = tx.keeps_rule("a sign-in never passes to another person", stay_put)
  proved require kept_holders
}

// ## Questions

fn rules_on_questions(before: State, after: State, author: Author, edit tx: saved_state.Tx) {
  State { questions, .. } = after
  is_secretary = author.role is :secretary

  kept_questions = tx.keeps_rule(
    "only the secretary changes a question",
    questions.all_changes(
      before.questions,
      (_, earlier, later) => is_secretary or only_saves_close(earlier, later, tx.now),
    ),
  )
  proved require kept_questions

  words_are_fixed = questions.all_changes(before.questions, (_, earlier, later) => {
    question = earlier else return true
    question.stage is :draft or (later?.wording == question.wording and later?.stage != :draft)
  })

  kept_words = tx.keeps_rule("an opened question's words never change", words_are_fixed)
  proved require kept_words

  // Totals from two closings would show how those in between had voted.
  ends_are_final = questions.all_changes(before.questions, (_, earlier, later) => {
    question = earlier else return true
    question.phase(tx.now) is :draft | :open or only_saves_close(earlier, later, tx.now)
  })

  kept_ends = tx.keeps_rule("a question that has ended never changes", ends_are_final)
  proved require kept_ends
}

// Whether a change does no more than write down that a question's closing time has passed.
fn only_saves_close(earlier: Question?, later: Question?, now: Moment) -> Bool {
  was = earlier else return false
  was.stage is :opened(at) and at <= now and later == Question { ..was, stage: :closed(at) }
}

// ## Ballots

fn rules_on_ballots(before: State, after: State, author: Author, edit tx: saved_state.Tx) {
  State { ballots, .. } = after

  is_in_time = ballots.all_changes(before.ballots, (key, _, _) => {
    before.questions.get(key.0) is some(question) and question.phase(tx.now) is :open
  })

  kept_time = tx.keeps_rule("a ballot changes only while its question is open", is_in_time)
  proved require kept_time

  votes_are_own = ballots.all_changes(before.ballots, (key, earlier, later) => {
    change = Change(private_rows.read_as(key.1), earlier, later)
    is_in_place = change.before.own is some(vote) and before.sign_ins.has(vote.account_id)
    change.respects_own_vote(author, is_in_place)
  })

  kept_votes = tx.keeps_rule(
    "only a member casts their vote, and it stays unless it's struck out",
    votes_are_own,
  )
  proved require kept_votes

  entries_are_own = ballots.all_changes(before.ballots, (key, earlier, later) => {
    Change(private_rows.read_as(key.1), earlier, later).respects_entries(author)
  })

  kept_entries =
    tx.keeps_rule("a helper makes only their own entry, and nobody alters it", entries_are_own)
  proved require kept_entries

  answers_are_valid = ballots.all_changes(before.ballots, (key, earlier, later) => {
    question = before.questions.get(key.0) else return false
    has_vote = before.people.get(key.1)?.has_vote == true
    change = Change(private_rows.read_as(key.1), earlier, later)
    change.adds_only_valid_answers(has_vote, question.wording.choices.size)
  })

  kept_answers =
    tx.keeps_rule("an answer is a voter's, and is one of the choices", answers_are_valid)
  proved require kept_answers
}

// ## Rounds

fn rules_on_rounds(before: State, after: State, author: Author, edit tx: saved_state.Tx) {
  State { sign_ins, places, missed_calls, .. } = after

  moves_are_own = places.all_changes(before.places, (_, earlier, later) => {
    plan_rules.moves_only_own_place(author, earlier, later)
  })

  kept_places = tx.keeps_rule("only the secretary moves someone else's place", moves_are_own)
  proved require kept_places

  go_to_helpers = places.all_changes(before.places, (_, earlier, later) => {
    plan_rules.only_in(later, earlier).all(id => plan_rules.is_helper(after, tx.members, id))
  })

  kept_helpers = tx.keeps_rule("a place is given only to a helper", go_to_helpers)
  proved require kept_helpers

  go_with_role = tx.members.new_roles().all(given => {
    sign_in = sign_ins.get(given.id) else return true
    given.role == Role.helper.rank or plan_rules.has_no_place(after, sign_in.person_id)
  })

  // This is only checked, since a proof can't tell that the other mutations give no role. The two
  // in sign_ins.stet that do give one claim it for themselves.
  tx.guard_rule("someone who is given another role loses their places", go_with_role)

  go_with_sign_in = sign_ins.all_changes(before.sign_ins, (_, earlier, later) => {
    (some(sign_in), none) = (earlier, later) else return true
    plan_rules.has_no_place(after, sign_in.person_id)
  })

  kept_leavers =
    tx.keeps_rule("someone who loses their sign-in loses their places", go_with_sign_in)
  proved require kept_leavers

  calls_are_own = missed_calls.all_changes(before.missed_calls, (_, _, later) => {
    call = later else return true
    author.role is :helper and author.person_id == call.helper_id and call.at == tx.now
  })

  kept_calls = tx.keeps_rule("a helper notes only their own missed call", calls_are_own)
  proved require kept_calls
}
