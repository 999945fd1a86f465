import calls { Seen }
import tasks
import test_tabs { css }
import server/scenarios { TestClient, becomes_true, kill, start, wait }
import ../site/src/voice { Voice }
import ./follow_up
import ./main { play }
import ./support/pages { FakeVoice, answer, last_said }
import ./support/sample { Club, sample_club }
import ./support/setup {
  added, ballot_of, final_votes, give_sign_in, invited, lunch, opened, outing, progress_on,
  set_contact, signed_in, take_away_sign_in, take_away_vote,
}
import ./voting

with scenarios

fn Club.need_from(self, helper: TestClient) -> Need {
  helper.send(Server.visits.one(@edith_id)).questions[0].need
}

test "an answer is confirmed only by a different helper who hears the same" {
  play(() => {
    (club, heard) = (sample_club(), each(0, 1))
    edith = give_sign_in(club.edith_id, "Edith")
    club.hugh.client.send(club.entering(1))
    expect club.hugh.client.send(club.entering(1)) fails e
      and e.message.contains("A different helper")
    expect ballot_of(edith, club.question_id).standing is :needs_second_visit

    club.ida.client.send(club.entering(heard))
    expect progress_on(club.question_id, club.edith_id).standing
      == if heard == 1 { :confirmed } else { :disagreed }
    ballot = ballot_of(edith, club.question_id)
    expect ballot.standing is :had_both_visits
    expect ballot.choice is none
  })
}

test "a helper with a new sign-in is still the same helper" {
  play(() => {
    club = sample_club()
    club.hugh.client.send(club.entering(1))
    _ = take_away_sign_in(club.hugh.id)
    expect give_sign_in(club.hugh.id, "hughie", :helper).send(club.entering(1)) fails e
      and e.message.contains("A different helper")
  })
}

test "a first entry can be taken back by its helper, until the second visit" {
  play(() => {
    club = sample_club()
    taking_back = Server.visits.take_back(club.question_id, club.edith_id)
    club.hugh.client.send(club.entering(1))
    expect club.ida.client.send(taking_back) fails e and e.message.contains("can't be taken back")
    club.hugh.client.send(taking_back)
    expect club.need_from(club.ida.client) is :first_visit

    club.hugh.client.send(club.entering(2))
    club.ida.client.send(club.entering(0))
    expect club.hugh.client.send(taking_back) fails e and e.message.contains("can't be taken back")
    expect club.ida.client.send(taking_back) fails e and e.message.contains("can't be taken back")
  })
}

test "a second visit can follow a first, even if the member no longer wants help" {
  play(() => {
    club = sample_club()
    club.hugh.client.send(club.entering(1))
    give_sign_in(club.edith_id, "Edith").send(Server.voting.set_wants_help(false))
    expect club.need_from(club.ida.client) is :second_visit
    club.ida.client.send(club.entering(1))
  })
}

test "a helper can't enter an answer for themselves, or for a member who hasn't asked or has left" {
  play(() => {
    club = sample_club()
    club.leave_only_edith_waiting()
    take_away_vote(club.edith_id)
    for (id, reason) in [
      (copy club.hugh.id, "You can't be your own helper."),
      (copy club.frank_id, "They haven't asked for a helper."),
      (copy club.edith_id, "They aren't on the list of voters."),
    ] {
      expect club.hugh.client.send(Server.visits.enter(club.question_id, id, 0)) fails e
        and e.message == reason
    }

    expect club.hugh.client.send(Server.visits.list()).is_empty()
    expect club.hugh.client.send(Server.visits.one(club.frank_id)) fails e and e.kind is :not_found
  })
}

test "neither a member nor the secretary can act as a helper" {
  play(() => {
    club = sample_club()
    for other in [give_sign_in(club.frank_id, "Frank"), copy club.secretary] {
      expect other.send(club.entering(0)) fails e and e.message == "Only a helper can do that."
      expect other.send(Server.visits.list()) fails e and e.kind is :forbidden
      expect other.send(Server.visits.one(club.edith_id)) fails e and e.kind is :forbidden
    }
  })
}

test "an entry is refused if it isn't a choice, if the member has voted, or after the close" {
  play(() => {
    club = sample_club()
    expect club.hugh.client.send(club.entering(3)) fails e
      and e.message.contains("isn't one of the")
    club.hugh.client.send(club.entering(0))
    give_sign_in(club.edith_id, "Edith").send(Server.voting.cast(club.question_id, 1))
    expect club.ida.client.send(club.entering(0)) fails e
      and e.message.contains("voted for themselves")
    wait(168h)
    for call in [club.entering(0), Server.visits.take_back(club.question_id, club.edith_id)] {
      expect club.hugh.client.send(call) fails e
        and e.message == "Voting on this question has closed."
    }
  })
}

test "of three helpers who each send an entry twice at once, two different ones are taken" {
  play(() => {
    // This is less than the sample club, since a shorter run is tried in more orders.
    entry = Server.visits.enter(opened(), added("Edith"), 1)
    helpers = ["Hugh", "Ida", "Jo"].map(name => invited(name, :helper).client)
    simulate(only: [], () => {
      is_taken = tasks.map_index(6, i => helpers[i % 3].post_call(entry).status() == 200)
      expect is_taken.count(it => it) == 2
      expect not [0, 1, 2].any(i => is_taken[i] and is_taken[i + 3])
    })
  })
}

test "an entry is saved once, and kept, even if the server crashes or its disk fails" {
  play(() => {
    club = sample_club()
    same_call = club.hugh.client.with_header("idempotency-key", "first-visit")
    _ = simulate(() => same_call.post_call(club.entering(1)))
    same_call.send(club.entering(1))
    kill()
    start([])
    expect club.need_from(club.hugh.client) is :another_helper
    expect club.need_from(club.ida.client) is :second_visit
  })
}

// ## Through the page

const both_visits_made = "Both visits have been made. Your answer counts if both helpers heard the same. If not, the secretary is told."

test "a helper's list says which visit each member needs, and then has their own entries"
    with test_tabs {
  play(() => {
    (club, lunch_id) = (sample_club(), opened(wording: lunch()))
    club.leave_only_edith_waiting()
    (walter, alma) = (added("Walter"), added("Alma"))
    club.ida.client.send(Server.visits.enter(club.question_id, walter, 0))
    club.hugh.client.send(Server.visits.enter(lunch_id, alma, 0))
    set_contact(walter, "555-0177")

    // Olive wants help, but has already voted on both.
    olive = give_sign_in(added("Olive"), "Olive")
    for id in [copy club.question_id, copy lunch_id] { olive.send(Server.voting.cast(id, 0)) }

    tab = club.hugh.client.open_tab("/")
    expect tab.texts(css("dt, dd")) == ["Your round", "0", "Need a helper", "3"]
    tab.click("See who to visit")
    expect tab.texts(css("h2, .tiles a, .tiles p, .rows div > *")) == [
      "Need a helper (3)",
      "Alma",
      "First visit",
      "1 question, by Monday, Mar 8 at 9:00 AM",
      "No helpers yet",
      "Edith",
      "First visit",
      "2 questions, by Monday, Mar 8 at 9:00 AM",
      "No helpers yet",
      "Walter",
      "555-0177",
      "Second visit for 1 question, and first for 1",
      "2 questions, by Monday, Mar 8 at 9:00 AM",
      "No helpers yet",
      "Waiting for another helper",
      "Alma",
      "Shall we have lunch?",
    ]

    tab.type("Find a member", "al")
    tab.click("Take back your entry for Alma: Shall we have lunch?")
    expect tab.texts(css(".tiles a")) == ["Alma", "Walter"]
    expect tab.count(css(".rows li")) == 0
  })
}

test "two helpers take a member through every question" with test_tabs {
  play(() => {
    (club, lunch_id) = (sample_club(), opened(wording: lunch()))
    club.leave_only_edith_waiting()
    for (helper, visit, reply) in [
      (copy club.hugh.client, "First", "Yes"),
      (copy club.ida.client, "Second", "No"),
    ] {
      tab = helper.open_tab("/visits")
      tab.click("Edith")
      expect tab.is_visible("{visit} visit to Edith.")
      answer(tab, "The gardens")
      expect tab.is_visible("Edith's answer is saved.")
      tab.click("Next question for Edith")
      answer(tab, reply)
      tab.click("Finish this visit")
      expect tab.is_visible("Nobody is waiting for a visit from you. Thank you.")
    }

    expect progress_on(club.question_id, club.edith_id).standing is :confirmed
    expect progress_on(lunch_id, club.edith_id).standing is :disagreed
    edith = give_sign_in(club.edith_id, "Edith").open_tab("/")
    expect edith.is_visible("You've answered every question. Thank you.")
    expect edith.texts(css(".marked")) == [both_visits_made, both_visits_made]

    edith.click("Where shall we go?")
    expect edith.texts(css(".note"))
      == ["{both_visits_made} If you vote now, only this vote will count."]
    answer(edith, "The seaside")
    expect edith.is_visible("You voted for “The seaside”.")
  })
}

test "a member is shown and told the same whether or not their helpers agreed"
    with test_tabs, Voice = FakeVoice {} {
  (idas_entry, secretary_sees) = each((1, "Confirmed by two helpers"), (0, "Helpers disagreed"))
  play(() => {
    club = sample_club()
    club.hugh.client.send(club.entering(1))
    club.ida.client.send(club.entering(idas_entry))
    office = signed_in("secretary").open_tab("/questions/{club.question_id}")
    expect office.is_visible(secretary_sees)

    tab = give_sign_in(club.edith_id, "Edith").open_tab("/")
    tab.click("Read aloud to me")
    expect tab.texts(css(".lead, .marked, a.primary"))
      == ["You've answered every question. Thank you.", both_visits_made]
    expect last_said() == "Hello, Edith. You've answered every question. Thank you."

    tab.click("Where shall we go?")
    reminder = "{both_visits_made} If you vote now, only this vote will count."
    expect tab.texts(css(".note")) == [reminder]
    expect last_said().starts_with("{reminder} Where shall we go? Number 1:")
    answer(tab, "A concert")
    expect final_votes(club.question_id) == [0, 0, 1]
  })
}

test "a member who won't answer one question can still be asked the next" with test_tabs {
  play(() => {
    (club, lunch_id) = (sample_club(), opened(wording: lunch()))
    for helper in [copy club.hugh.client, copy club.ida.client] {
      tab = helper.open_tab("/visits")
      tab.click("Edith")
      tab.click("Skip this question")
      answer(tab, "No")
      tab.click("Finish this visit")
    }

    expect (final_votes(club.question_id), final_votes(lunch_id)) == ([0, 0, 0], [0, 1])
  })
}

test "a helper can finish a visit after the secretary has started it again" with test_tabs {
  play(() => {
    club = sample_club()
    club.leave_only_edith_waiting()
    club.hugh.client.send(club.entering(0))
    tab = club.ida.client.open_tab("/visits/{club.edith_id}/{club.question_id}")
    answer(tab, "A concert")
    seen = Seen.of(progress_on(club.question_id, club.edith_id))
    signed_in("secretary").send(Server.follow_up.start_again(club.question_id, club.edith_id, seen))
    wait(5s)
    tab.click("Finish this visit")
    expect tab.texts(css("h2, .tiles a, .tiles a + p"))
      == ["Need a helper (1)", "Edith", "First visit"]
  })
}

type Turn = answers | declines | was_asked_before

test "a visit comes to each question that's due once, and saves just the answers that are given"
    with test_tabs {
  set_time_limit(2m)
  turns = [each(Turn.all), each(Turn.all), each(Turn.all)]
  play(() => {
    (hugh, edith) = (invited("Hugh", :helper).client, added("Edith"))
    for i, turn in turns {
      id = opened(wording: outing(title: "Outing {i}"))
      if turn is :was_asked_before { hugh.send(Server.visits.enter(id, edith, 0)) }
    }

    tab = hugh.open_tab("/visits")
    last_due = turns.find_last_where(turn => turn is not :was_asked_before)
    if last_due is not none { tab.click(css(".tiles a")) }
    for i, turn in turns {
      if turn is :was_asked_before { continue }
      expect tab.texts(css("h1")) == ["Outing {i}"]
      if turn is :declines {
        tab.click("Skip this question")
      } else {
        answer(tab, "A concert")
        tab.click(if last_due == i { "Finish this visit" } else { "Next question for Edith" })
      }
    }

    expect tab.address() == "/visits"
    expect hugh.send(Server.visits.one(edith)).questions.map(it => it.need is :first_visit)
      == turns.map(turn => turn is :declines)
  })
}

test "a member asks for a helper, and changes their mind" with test_tabs {
  play(() => {
    club = sample_club()
    club.leave_only_edith_waiting()
    tab = give_sign_in(club.frank_id, "Frank").open_tab("/")
    tab.click("Ask for a helper")
    expect club.hugh.client.send(Server.visits.list()).map(visit => visit.name)
      == ["Edith", "Frank"]
    tab.click("I no longer need a helper")
    expect club.hugh.client.send(Server.visits.list()).map(visit => visit.name) == ["Edith"]
  })
}

test "a helper is stopped if the member votes for themselves meanwhile" with test_tabs {
  play(() => {
    club = sample_club()
    edith = give_sign_in(club.edith_id, "Edith")
    tab = club.hugh.client.open_tab("/visits/{club.edith_id}/{club.question_id}")
    tab.click("A concert")
    edith.send(Server.voting.cast(club.question_id, 0))
    expect becomes_true(5s, () => tab.is_visible("Edith has voted on this without a helper."))
  })
}

test "a helper's entry is saved once, whatever the network does" with test_tabs {
  play(() => {
    club = sample_club()
    tab = club.hugh.client.open_tab("/visits/{club.edith_id}/{club.question_id}")
    tab.set_network(each(:lost_request(1), :lost_reply(1), :repeat(5s)))
    answer(tab, "A concert")
    wait(45s)
    expect tab.texts(css("h1")) == ["Edith's answer is saved."]
    expect club.need_from(club.ida.client) is :second_visit
  })
}
