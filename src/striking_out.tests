// Putting right a vote that was cast in the wrong name.
import test_tabs { BrowserTab, css }
import server/scenarios { kill, start, stored_rows, wait }
import ../site/src/voice { Voice }
import ./follow_up
import ./main { play }
import ./questions
import ./support/pages { FakeVoice, last_said }
import ./support/sample { sample_club }
import ./support/setup {
  account_id_of, added, cast_stray_vote, final_votes, give_sign_in, invited, opened, signed_in,
  struck_out_of, take_away_sign_in, take_away_vote,
}
import ./visits
import ./voting

with scenarios

// Returns what the secretary is told before they confirm.
fn take_away_by_page(person_id: Str) -> Text {
  tab = signed_in("secretary").open_tab("/people/{person_id}")
  tab.click("Take away their sign-in")
  warning = tab.texts(css("dialog p")).join(" ")
  tab.click("Take it away")
  warning
}

fn strike_out_by_page(question_id: Str, name: Str) -> BrowserTab {
  tab = signed_in("secretary").open_tab("/questions/{question_id}")
  tab.click("Strike out the vote in {name}'s name")
  tab.click("Yes, strike it out")
  tab
}

test "Gus, who voted on Frank's line and then on his own, is counted once, and so is Frank"
    with test_tabs, Voice = FakeVoice {} {
  play(() => {
    (id, frank) = (opened(), added("Frank"))
    for helper in ["Hugh", "Ida"] {
      invited(helper, :helper).client.send(Server.visits.enter(id, frank, 1))
    }

    give_sign_in(frank, "Gus").send(Server.voting.cast(id, 0))
    expect take_away_by_page(frank).contains("1 vote on an open question")
    invited("Gus").client.send(Server.voting.cast(id, 0))

    tab = strike_out_by_page(id, "Frank")
    expect tab.is_visible("Confirmed by two helpers")
    kill()
    start([])
    expect final_votes(id) == [1, 1, 0]

    results = signed_in("Gus").open_tab("/results")
    results.click("Read aloud to me")
    expect results.is_visible("1 vote was struck out by the secretary.")
    expect last_said()
      == "Where shall we go? It's a tie between “The seaside” and “The gardens”. The seaside: 1 vote. The gardens: 1 vote. A concert: 0 votes. 1 vote was struck out by the secretary."
  })
}

test "a member who changes her address keeps her vote" with test_tabs {
  play(() => {
    (id, edith) = (opened(), invited("Edith"))
    edith.client.send(Server.voting.cast(id, 2))
    _ = take_away_by_page(edith.id)
    renewed = give_sign_in(edith.id, "Edie")
    expect final_votes(id) == [0, 0, 1]
    tab = renewed.open_tab("/results")
    expect tab.is_visible("A concert: 1 vote") and not tab.has_text(css("main"), "struck out")
  })
}

test "taking away a sign-in warns of just the votes that it cast on open questions" with test_tabs {
  (open_votes, warning) = each(
    (0, ""),
    (1, " This sign-in cast 1 vote on an open question, which counts unless you strike it out."),
    (2, " This sign-in cast 2 votes on open questions, which count unless you strike them out."),
  )
  play(() => {
    (secretary, frank) = (signed_in("secretary"), added("Frank"))
    (earlier, closed, withdrawn) = (opened(), opened(), opened())
    _ = cast_stray_vote(earlier, frank, "Pat")
    gus = give_sign_in(frank, "Gus")
    for id in [copy closed, copy withdrawn] + List.filled_by(open_votes, _ => opened()) {
      for choice in [0, 1] { gus.send(Server.voting.cast(id, choice)) }
    }

    secretary.send(Server.questions.close_now(closed))
    secretary.send(Server.questions.withdraw(withdrawn))
    expect take_away_by_page(frank)
      == "They stay on the list, and their answers still count. You can invite them again.{warning}"
  })
}

// Two questions get the same answers, apart from the votes that are struck out of the first.
test "once wrong votes are struck out, everyone sees what they would have without them"
    with test_tabs {
  set_time_limit(2m)
  heard: List<Int> = each([], [1], [1, 1], [1, 2])
  had_voted = each(false, true)
  strangers: List<Text> = each(["Gus"], ["Gus", "Pat"])
  play(() => {
    (mistaken, twin, frank) = (opened(), opened(), added("Frank"))
    both = [copy mistaken, copy twin]
    helpers = ["Hugh", "Ida"].map(name => invited(name, :helper).client)
    for i, choice in heard {
      for id in both { helpers[i].send(Server.visits.enter(id, frank, choice)) }
    }

    if had_voted {
      old_address = give_sign_in(frank, "Frankie")
      for id in both { old_address.send(Server.voting.cast(id, 2)) }
      _ = take_away_sign_in(frank)
    }

    for name in strangers {
      stranger = give_sign_in(frank, name)
      for choice in [1, 0] { stranger.send(Server.voting.cast(mistaken, choice)) }
      _ = take_away_sign_in(frank)
    }

    for _ in strangers { strike_out_by_page(mistaken, "Frank").close() }

    office = both.map(id => signed_in("secretary").open_tab("/questions/{id}"))
    expect office[0].texts(css(".turnout p, td")) == office[1].texts(css(".turnout p, td"))
    for helper in helpers {
      needs = helper.send(Server.visits.one(frank)).questions.map(question => question.need)
      expect needs[0] == needs[1]
    }

    franks_own = give_sign_in(frank, "Frank").send(Server.voting.list())
    expect franks_own[0].ballot == franks_own[1].ballot
    expect final_votes(mistaken) == final_votes(twin)
    expect (struck_out_of(mistaken), struck_out_of(twin)) == (strangers.size, 0)
  })
}

test "after a strike, the member is on the lists for the visits that they still need"
    with test_tabs {
  has_had_visit = each(true, false)
  play(() => {
    club = sample_club()
    club.leave_only_edith_waiting()
    if has_had_visit { club.hugh.client.send(club.entering(1)) }
    _ = cast_stray_vote(club.question_id, club.edith_id, "Gus")
    office = strike_out_by_page(club.question_id, "Edith")

    due: List<Text> = ["Need a {if has_had_visit { "second" } else { "first" }} visit (1)", "Edith"]
    office.click("Follow-up")
    expect office.texts(css(".group h3, .group strong")) == due
    line: List<Text> = [
      "Need a helper (1)",
      "Edith",
      "{if has_had_visit { "Second" } else { "First" }} visit",
    ]
    expect club.ida.client.open_tab("/visits").texts(css("h2, .tiles a, .tiles a + p")) == line
    expect club.hugh.client.open_tab("/visits")
        .texts(css("h2, .tiles a, .tiles a + p, .rows strong"))
      == if has_had_visit { ["Waiting for another helper", "Edith"] } else { line }
  })
}

test "Strike out is offered just for a vote whose sign-in has gone, and only until the close"
    with test_tabs {
  play(() => {
    club = sample_club()
    (id, frank, olive) = (club.question_id, club.frank_id, added("Olive"))
    club.hugh.client.send(club.entering(1))
    club.hugh.client.send(Server.voting.cast(id, 1))
    _ = cast_stray_vote(id, frank, "Gus")
    _ = give_sign_in(frank, "Frank")  // His own sign-in hasn't voted.
    _ = cast_stray_vote(id, olive, "Pat")
    give_sign_in(olive, "Olive").send(Server.voting.cast(id, 2))

    tab = signed_in("secretary").open_tab("/questions/{id}")
    expect tab.texts(css("tbody button")) == ["Start again", "Strike out"]
    tab.click("Strike out the vote in Frank's name")
    expect tab.texts(css("dialog h2, dialog p")) == [
      "Strike out the vote in Frank's name?",
      "The sign-in that cast it has been taken away. Anything that helpers have entered stands. This can't be undone.",
    ]
    tab.click("Cancel")
    expect final_votes(id) == [1, 1, 1]
    wait(5s)
    expect tab.count(css("tbody button")) == 0
  })
}

test "the secretary is told if a strike will bring back an earlier vote" with test_tabs {
  play(() => {
    (id, frank) = (opened(), added("Frank"))
    for name in ["Frank", "Gus"] { _ = cast_stray_vote(id, frank, name) }
    tab = signed_in("secretary").open_tab("/questions/{id}")
    tab.click("Strike out the vote in Frank's name")
    expect tab.has_text(css("dialog"), "a vote from an earlier sign-in, which will count again.")
  })
}

test "a vote can be struck out after its member has left" {
  play(() => {
    (id, frank) = (opened(), added("Frank"))
    accounts = ["Frank", "Gus"].map(name => cast_stray_vote(id, frank, name))
    take_away_vote(frank)
    for account_id in reverse accounts {
      signed_in("secretary").send(Server.follow_up.strike_out(id, frank, account_id))
    }

    expect final_votes(id) == [0, 0, 0]
  })
}

test "a result counts the strikes on every line, even one that has since been voted on"
    with test_tabs {
  play(() => {
    (id, frank, olive) = (opened(), added("Frank"), added("Olive"))
    for (member_id, stranger) in [(copy frank, "Gus"), (copy frank, "Pat"), (olive, "Jo")] {
      account_id = cast_stray_vote(id, member_id, stranger)
      signed_in("secretary").send(Server.follow_up.strike_out(id, member_id, account_id))
    }

    give_sign_in(frank, "Frank").send(Server.voting.cast(id, 2))
    expect final_votes(id) == [0, 0, 1]
    tab = signed_in("secretary").open_tab("/questions/{id}")
    expect tab.is_visible("3 votes were struck out by the secretary.")
  })
}

type Obstacle = in_place | only_entries | by_helper | by_member | closed | withdrawn | struck_out

table reason(obstacle: Obstacle) -> Str {
  :in_place                    => "while the sign-in that cast it is in place"
  :only_entries or :struck_out => "That vote is no longer there."
  :by_helper or :by_member     => "Only the secretary can do that."
  :closed                      => "has closed"
  :withdrawn                   => "has withdrawn"
}

test "a strike that isn't allowed is refused, and changes nothing" {
  obstacle = each(Obstacle.all)
  play(() => {
    club = sample_club()
    (secretary, frank) = (club.secretary, club.frank_id)
    (id, edith) = (club.question_id, give_sign_in(club.edith_id, "Edith"))
    for helper in [copy club.hugh.client, copy club.ida.client] { helper.send(club.entering(1)) }
    guss_account = cast_stray_vote(id, frank, "Gus")
    var caller = secretary, strike = Server.follow_up.strike_out(id, frank, guss_account)
    match obstacle {
      :in_place => {
        edith.send(Server.voting.cast(id, 2))
        strike = Server.follow_up.strike_out(id, club.edith_id, account_id_of(club.edith_id))
      }
      :only_entries => strike = Server.follow_up.strike_out(id, club.edith_id, guss_account)
      :by_helper => caller = club.hugh.client
      :by_member => caller = edith
      :closed => secretary.send(Server.questions.close_now(id))
      :withdrawn => secretary.send(Server.questions.withdraw(id))
      :struck_out => secretary.send(strike)
    }

    earlier = stored_rows(table: "ballots")
    expect caller.send(strike) fails e and e.message.contains(reason(obstacle))
    expect stored_rows(table: "ballots") == earlier
    if obstacle is :struck_out {
      expect (final_votes(id), struck_out_of(id)) == ([0, 1, 0], 1)
    }
  })
}

test "a secretary who confirms after the member has voted is refused, and told why" with test_tabs {
  is_taken_away_again = each(false, true)
  play(() => {
    (id, frank) = (opened(), added("Frank"))
    _ = cast_stray_vote(id, frank, "Gus")
    tab = signed_in("secretary").open_tab("/questions/{id}")
    tab.click("Strike out the vote in Frank's name")

    give_sign_in(frank, "Frank").send(Server.voting.cast(id, 2))
    if is_taken_away_again { _ = take_away_sign_in(frank) }
    wait(5s)
    tab.click("Yes, strike it out")
    expect tab.has_text(css("body"), "That vote is no longer there.")
    expect final_votes(id) == [0, 0, 1]
    tab.visit("/results")
    expect tab.is_visible("A concert: 1 vote") and not tab.has_text(css("main"), "struck out")
  })
}
