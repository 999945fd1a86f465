import calls { Edit, Seen }
import server/access_test { Customer }
import server/request_search
import server/scenarios { TestClient, anonymous }
import server/two_worlds
import ./account
import ./ballot { Standing }
import ./ballot_box { Progress }
import ./follow_up
import ./main { play }
import ./people
import ./questions
import ./rounds
import ./sign_ins
import ./support/sample { Club, sample_club }
import ./support/setup {
  account_id_of, added, cast_stray_vote, change_role, give_sign_in, invited, lunch, opened, outing,
  progress_on, signed_in, voter,
}
import ./visits
import ./voting

// This fails if a member can see or change what's another's, or use what's only for the secretary.
// It finds each export by itself.
test "each route keeps members apart" with scenarios {
  set_time_limit(5m)
  access_test.run(play, set_up_member, [
    :shared("/_calls/reset/*"),

    // The whole club votes on the same questions.
    :shared_input("/_calls/voting/cast", "question_id"),
    :shared_input("/_calls/voting/one", "id"),
    :shared_reply("/_calls/voting/list"),
    :shared("/_calls/results/*"),
  ])
}

// This sends thousands of made-up requests, and fails if one breaks a rule or panics.
test "no request breaks a rule" (seed: request_search.Seed) with scenarios {
  set_time_limit(10m)
  request_search.run(play, seed, set_up_member)
}

// This is called for each of two members, on one server. It sends the requests that the test
// couldn't make up by itself.
fn set_up_member(name: Str) -> Customer {
  (member, signed_out) = (invited(name).client, invited("old-{name}").client)
  (secretary, helper) = (signed_in("secretary"), invited("helper-{name}", :helper).client)
  leaver = invited("left-{name}", :secretary)
  removal = secretary.new_call(Server.sign_ins.remove(account_id_of(leaver.id)))
  expect signed_out.post("/_calls/sign_out", "").status() == 204

  (question_id, housebound) = (opened(), added("new-{name}"))
  spare = invited("spare-{name}")
  member.send(Server.voting.cast(question_id, 1))
  spare.client.send(Server.voting.cast(question_id, 2))
  helper.send(Server.visits.enter(question_id, added("waiting-{name}"), 1))
  helper.send(Server.visits.not_at_home(housebound))
  helper.send(Server.visits.enter(question_id, housebound, 0))
  helper.send(Server.visits.take_back(question_id, housebound))
  helper.send(Server.visits.enter(question_id, housebound, 1))

  helper_id = helper.send(Server.account.me()).id
  secretary.send(Server.rounds.fill(housebound, helper_id))
  helper.send(Server.rounds.free(housebound, helper_id))
  helper.send(Server.rounds.fill(housebound, helper_id))
  _ = secretary.send(Server.rounds.share_out([copy helper_id]))
  _ = helper.send(Server.visits.sheet(helper_id))
  friend = invited("friend-{name}", :helper)
  _ = secretary.send(Server.rounds.hand_over(helper_id, friend.id))
  _ = secretary.send(Server.rounds.hand_over(friend.id, helper_id))

  // These work only once, so they come after the helper's last request.
  seen = Seen.of(progress_on(question_id, housebound))
  secretary.send(Server.follow_up.start_again(question_id, housebound, seen))
  spare_account = account_id_of(spare.id)
  secretary.send(Server.sign_ins.remove(spare_account))
  secretary.send(Server.follow_up.strike_out(question_id, spare.id, spare_account))
  _ = secretary.send(
    Server.people.update(housebound, Edit.of(voter("new-{name}"), voter("newer-{name}")))
  )
  secretary.send(Server.sign_ins.invite(housebound, "new-{name}@example.com", :member))
  draft_id = secretary.send(Server.questions.add(outing()))
  _ = secretary.send(Server.questions.reword(draft_id, Edit.of(outing(), lunch())))
  secretary.send(Server.questions.delete(draft_id, Seen.of(lunch())))

  Customer {
    people: [member],
    staff: [copy secretary, copy helper],
    staff_only: [
      "/_calls/follow_up/*", "/_calls/people/*", "/_calls/questions/*", "/_calls/sign_ins/*",
      "/_calls/rounds/*", "/_calls/visits/*",
    ],
    refused: [
      (signed_out, "/_calls/account/me"),
      (helper, "/_calls/follow_up/* /_calls/people/* /_calls/questions/* /_calls/sign_ins/*"),
      (helper, "/_calls/rounds/* except /_calls/rounds/fill /_calls/rounds/free"),
      (secretary, "/_calls/visits/* except /_calls/visits/sheet"),
    ],
    leavers: [(copy leaver.client, removal)],
  }
}

// This plays a scene twice, changing only a secret, and fails if any route then sends an outsider
// something different.
test "only the secretary can tell what a member's email address is" with scenarios {
  set_time_limit(5m)
  two_worlds.run(play, worlds => {
    club = sample_club()
    edith = club.edith_id
    outsiders = [copy club.hugh.client, give_sign_in(club.frank_id, "Frank"), anonymous()]
    _ = worlds.secretly_either(
      owner: club.secretary,
      outsiders: outsiders,
      () => club.secretary.post_call(Server.sign_ins.invite(edith, "edith@example.com", :member)),
      () => club.secretary.post_call(Server.sign_ins.invite(edith, "edie1@example.com", :member)),
    )

    probe(outsiders, club)
  })
}

// Edith's vote matches an entry in one world and not in the other, whichever visits she has had.
test "nobody else can tell how a member voted, or whether it's what she told her helpers"
    with scenarios {
  set_time_limit(5m)
  heard: List<Int> = each([], [0], [0, 0], [0, 2])
  two_worlds.run(play, worlds => {
    club = sample_club()
    edith = give_sign_in(club.edith_id, "Edith")
    helpers = [copy club.hugh.client, copy club.ida.client]
    for i, choice in heard { helpers[i].send(club.entering(choice)) }
    outsiders = [
      signed_in("secretary"),
      copy club.hugh.client,
      copy club.ida.client,
      give_sign_in(club.frank_id, "Frank"),
    ]
    _ = worlds.secretly_either(
      owner: edith,
      outsiders: outsiders,
      () => edith.post_call(Server.voting.cast(club.question_id, 0)),
      () => edith.post_call(Server.voting.cast(club.question_id, 1)),
    )

    probe(outsiders, club)
  })
}

// Only Ida's entry differs, so the secretary is told that they agreed in just one of the worlds.
test "a helper can't tell what the other entered, at any time, even on the member's own device"
    with scenarios {
  set_time_limit(5m)
  is_hugh_first = each(true, false)
  two_worlds.run(play, worlds => {
    club = sample_club()
    edith = give_sign_in(club.edith_id, "Edith")
    if is_hugh_first { club.hugh.client.send(club.entering(0)) }
    outsiders = [copy club.hugh.client, club.jo.client, give_sign_in(club.frank_id, "Frank"), edith]
    _ = worlds.secretly_either(
      owner: signed_in("secretary"),
      outsiders: outsiders,
      () => club.ida.client.post_call(club.entering(0)),
      () => club.ida.client.post_call(club.entering(1)),
    )

    _ = club.hugh.client.send(Server.visits.list())
    _ = club.hugh.client.send(Server.visits.one(club.edith_id))
    _ = club.hugh.client.post_call(club.entering(0))
    _ = club.hugh.client.post_call(Server.visits.take_back(club.question_id, club.edith_id))
    probe(outsiders, club)
  })
}

test "a helper who becomes secretary still can't tell what the other entered" with scenarios {
  set_time_limit(5m)
  two_worlds.run(play, worlds => {
    club = sample_club()
    club.hugh.client.send(club.entering(0))
    _ = worlds.secretly_either(
      owner: club.secretary,
      outsiders: [copy club.hugh.client],
      () => club.ida.client.post_call(club.entering(0)),
      () => club.ida.client.post_call(club.entering(1)),
    )

    change_role(club.hugh.id, Role.secretary)
    _ = club.hugh.client.send(Server.follow_up.open_questions())

    // Nor does a refusal tell him whether he has guessed right.
    guess = Seen.of(Progress {
      ..progress_on(club.question_id, club.edith_id),
      standing: Standing.confirmed,
    })

    _ = club.hugh.client.post_call(
      Server.follow_up.start_again(club.question_id, club.edith_id, guess)
    )
    probe([copy club.hugh.client], club)
  })
}

// Has each outsider send the writes that two_worlds can't make up, since their inputs have to
// agree. Those for Walter and Alma work for a secretary, and leave Edith's ballot as it is.
fn probe(outsiders: [TestClient], club: Club) {
  (secretary, walter) = (signed_in("secretary"), added("Walter"))
  club.ida.client.send(Server.visits.enter(club.question_id, walter, 0))
  restarts = [copy club.edith_id, walter].map(id => {
    Server.follow_up.start_again(club.question_id, id, Seen.of(progress_on(club.question_id, id)))
  })

  alma = added("Alma")
  strike = Server.follow_up.strike_out(
    club.question_id,
    alma,
    cast_stray_vote(club.question_id, alma, "Gus"),
  )
  draft_id = secretary.send(Server.questions.add(outing()))
  for outsider in outsiders {
    _ = outsider.post_call(Server.rounds.fill(club.edith_id, club.hugh.id))
    _ = outsider.post_call(Server.rounds.share_out([copy club.hugh.id]))
    _ = outsider.post_call(Server.visits.sheet(club.hugh.id))
    _ = outsider.post_call(Server.rounds.hand_over(club.hugh.id, club.ida.id))
    _ = outsider.post_call(Server.visits.not_at_home(club.edith_id))
    _ = outsider.post_call(strike)
    for call in restarts { _ = outsider.post_call(call) }
    _ = outsider.post_call(Server.questions.add(outing()))
    _ = outsider.post_call(Server.questions.reword(draft_id, Edit.of(outing(), lunch())))
    _ = outsider.post_call(Server.questions.delete(draft_id, Seen.of(lunch())))
    other_id = secretary.send(Server.questions.add(lunch()))
    _ = outsider.post_call(Server.questions.open(other_id, Seen.of(lunch()), Clock.now() + 1h))
  }
}
