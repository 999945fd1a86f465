// Every route, tried by every kind of caller, with a request that works for whoever may send it.
import calls { Edit, Seen }
import server/scenarios { Call, TestClient, anonymous, served_routes, stored_rows }
import ./account
import ./follow_up
import ./main { play }
import ./people
import ./questions
import ./sign_ins
import ./support/sample { sample_club }
import ./support/setup {
  Someone, account_id_of, added, cast_stray_vote, give_sign_in, invited, lunch, opened, outing,
  progress_on, signed_in, take_away_vote, voter,
}
import ./visits
import ./voting

with scenarios

// These are the rows of "Who may see and do what" in NOTES.md.
// Planners are helpers, for their own rounds, and secretaries, for anyone's.
type Audience = signed_in | voters | helpers | secretaries | planners

type Caller =
  | visitor
  | removed
  | member
  | voteless_member
  | helper
  | voteless_helper
  | secretary
  | voteless_secretary

table is_in(audience: Audience, caller: Caller) -> Bool {
  _            | :visitor or :removed              => false
  :signed_in   | _                                 => true
  :voters      | :member or :helper or :secretary  => true
  :helpers     | :helper or :voteless_helper       => true
  :secretaries | :secretary or :voteless_secretary => true
  :planners    | :helper or :voteless_helper or :secretary or :voteless_secretary => true
  _            | _                                 => false
}

// These are for signing in and out, and have nothing of the club's in them.
const account_routes: [Str] = [
  "/_calls/account/change_password", "/_calls/account/sign_in", "/_calls/live",
  "/_calls/reset/send_link", "/_calls/reset/set_password", "/_calls/session", "/_calls/sign_out",
]

test "each route serves just those whom it's for, and saves nothing for anyone else" {
  caller = each(Caller.all)
  play(() => {
    requests = requests_from(caller)
    for (audience, request) in requests {
      earlier = club_rows()
      status = request.send().status()
      if is_in(audience, caller) {
        expect (request.path, status) == (request.path, 200)
      } else {
        expect (request.path, status)
          == (request.path, if caller is :visitor | :removed { 401 } else { 403 })
        expect club_rows() == earlier
      }
    }

    // A new export fails here until it's listed below.
    for (method, path) in served_routes() {
      expect method == "GET" or account_routes.has(path) or requests.any(it => it.1.path == path)
    }
  })
}

fn club_rows() -> List<scenarios.StoredRow> {
  ["people", "sign_ins", "questions", "ballots", "places", "missed_calls"].flat_map(
    table => stored_rows(table: table)
  )
}

// Pat has been a helper and a secretary on this same session, so a role that lingers is noticed.
fn become(pat: Someone, caller: Caller) -> TestClient {
  (secretary, account_id) = (signed_in("secretary"), account_id_of(pat.id))
  secretary.send(Server.sign_ins.set_role(account_id, :secretary))
  match caller {
    :visitor => return anonymous()
    :removed => secretary.send(Server.sign_ins.remove(account_id))
    :member | :voteless_member => secretary.send(Server.sign_ins.set_role(account_id, :member))
    :helper | :voteless_helper => secretary.send(Server.sign_ins.set_role(account_id, :helper))
    :secretary | :voteless_secretary => {}
  }

  if caller is :voteless_member | :voteless_helper | :voteless_secretary { take_away_vote(pat.id) }
  pat.client
}

fn requests_from(caller: Caller) -> List<(Audience, Call)> {
  (club, pat) = (sample_club(), invited("Pat", :helper))
  (id, edith, walter, olive) = (club.question_id, club.edith_id, added("Walter"), added("Olive"))
  pat.client.send(Server.visits.enter(id, walter, 0))
  club.hugh.client.send(Server.visits.enter(id, olive, 0))
  olives_progress = Seen.of(progress_on(id, olive))
  alma = added("Alma")
  strays_account = cast_stray_vote(id, alma, "Stranger")
  drafts = List.filled_by(3, _ => club.secretary.send(Server.questions.add(outing())))
  called_off = opened()
  _ = give_sign_in(club.frank_id, "Frank")
  franks_account = account_id_of(club.frank_id)
  tomorrow = Clock.now() + 24h

  client = become(pat, caller)
  planned = if caller is :secretary | :voteless_secretary { copy club.hugh.id } else { pat.id }
  [
    (:signed_in, client.new_call(Server.account.me())),
    (:signed_in, client.new_call(Server.results.list(0))),
    (:signed_in, client.new_call(Server.results.one(id))),
    (:voters, client.new_call(Server.voting.list())),
    (:voters, client.new_call(Server.voting.one(id))),
    (:voters, client.new_call(Server.voting.cast(id, 1))),
    (:voters, client.new_call(Server.voting.set_wants_help(true))),
    (:helpers, client.new_call(Server.visits.list())),
    (:helpers, client.new_call(Server.visits.one(edith))),
    (:planners, client.new_call(Server.rounds.fill(edith, planned))),
    (:planners, client.new_call(Server.visits.sheet(planned))),
    (:planners, client.new_call(Server.rounds.free(edith, planned))),
    (:helpers, client.new_call(Server.visits.not_at_home(edith))),
    (:helpers, client.new_call(club.entering(1))),
    (:helpers, client.new_call(Server.visits.take_back(id, walter))),
    (:secretaries, client.new_call(Server.follow_up.open_questions())),
    (:secretaries, client.new_call(Server.follow_up.one(id))),
    (:secretaries, client.new_call(Server.follow_up.open_votes(alma, strays_account))),
    (:secretaries, client.new_call(Server.follow_up.start_again(id, olive, olives_progress))),
    (:secretaries, client.new_call(Server.follow_up.strike_out(id, alma, strays_account))),
    (:secretaries, client.new_call(Server.rounds.list())),
    (:secretaries, client.new_call(Server.rounds.helpers())),
    (:secretaries, client.new_call(Server.rounds.share_out([copy club.hugh.id]))),
    (:secretaries, client.new_call(Server.rounds.hand_over(club.hugh.id, club.ida.id))),
    (:secretaries, client.new_call(Server.people.list())),
    (:secretaries, client.new_call(Server.people.one(edith))),
    (:secretaries, client.new_call(Server.people.add(voter("Gus")))),
    (
      :secretaries,
      client.new_call(Server.people.update(edith, Edit.of(voter("Edith"), voter("Edie")))),
    ),
    (:secretaries, client.new_call(Server.sign_ins.invite(edith, "edith@example.com", :member))),
    (:secretaries, client.new_call(Server.sign_ins.set_role(franks_account, :helper))),
    (:secretaries, client.new_call(Server.sign_ins.remove(franks_account))),
    (:secretaries, client.new_call(Server.questions.list())),
    (:secretaries, client.new_call(Server.questions.one(drafts[0]))),
    (:secretaries, client.new_call(Server.questions.add(lunch()))),
    (:secretaries, client.new_call(Server.questions.reword(drafts[0], Edit.of(outing(), lunch())))),
    (:secretaries, client.new_call(Server.questions.delete(drafts[1], Seen.of(outing())))),
    (:secretaries, client.new_call(Server.questions.reschedule(id, tomorrow))),
    (:secretaries, client.new_call(Server.questions.open(drafts[2], Seen.of(outing()), tomorrow))),
    (:secretaries, client.new_call(Server.questions.withdraw(called_off))),
    (:secretaries, client.new_call(Server.questions.close_now(id))),
  ]
}
