import test_tabs { css }
import server/scenarios { anonymous, becomes_true, wait }
import ./main { play }
import ./questions
import ./support/pages { answer, sign_in_by_form }
import ./support/sample { sample_club }
import ./support/setup {
  ballot_of, give_sign_in, invited, lunch, opened, outing, signed_in, take_away_sign_in,
  take_away_vote,
}

with scenarios

test "a member can change their vote until the question closes" {
  play(() => {
    (edith, id) = (invited("Edith").client, opened())
    edith.send(Server.voting.cast(id, 0))
    edith.send(Server.voting.cast(id, 2))
    expect ballot_of(edith, id) == OwnBallot { standing: :voted_themselves, choice: 2 }
    wait(168h)
    expect edith.send(Server.voting.cast(id, 1)) fails e
      and e.message == "Voting on this question has closed."
    expect edith.send(Server.voting.list()).is_empty()
  })
}

test "a vote has to be for one of the choices" {
  play(() => {
    expect invited("Edith").client.send(Server.voting.cast(opened(), each(-1, 3, 6))) fails e
      and e.message == "That isn't one of the choices."
  })
}

test "a draft or a withdrawn question isn't shown, and takes no votes" {
  play(() => {
    (secretary, edith, withdrawn) = (signed_in("secretary"), invited("Edith").client, opened())
    draft = secretary.send(Server.questions.add(outing()))
    secretary.send(Server.questions.withdraw(withdrawn))
    expect edith.send(Server.voting.list()).is_empty()
    expect edith.send(Server.voting.one(draft)) fails e and e.kind is :not_found
    expect edith.send(Server.voting.cast(draft, 0)) fails e and e.kind is :not_found
    expect edith.send(Server.voting.cast(withdrawn, 0)) fails e and e.message.contains("withdrawn")
  })
}

test "a stranger can't vote, and nor can someone who has no vote" {
  play(() => {
    (edith, id) = (invited("Edith"), opened())
    take_away_vote(edith.id)
    expect anonymous().send(Server.voting.cast(id, 0)) fails e and e.kind is :signed_out
    expect edith.client.send(Server.voting.cast(id, 0)) fails e
      and e.message.starts_with("You aren't on the list of voters.")
  })
}

test "a new sign-in has the same ballot, and isn't shown its choice" {
  play(() => {
    (edith, id) = (invited("Edith"), opened())
    edith.client.send(Server.voting.cast(id, 1))
    _ = take_away_sign_in(edith.id)
    renewed = give_sign_in(edith.id, "edie")
    expect ballot_of(renewed, id) == OwnBallot { standing: :voted_themselves, choice: none }
  })
}

// ## Through the page

test "a member is taken through the questions one at a time, soonest first" with test_tabs {
  play(() => {
    tab = invited("Edith").client.open_tab("/")
    expect tab.is_visible("There's nothing to vote on just now.")
    (_, lunch_id) = (opened(), opened(wording: lunch()))
    signed_in("secretary").send(Server.questions.reschedule(lunch_id, Clock.now() + 3h))
    tab.reload()
    expect tab.is_visible("2 questions are waiting for your vote.")

    tab.click("Start voting")
    expect tab.texts(css("h1, .background")) == ["Shall we have lunch?", "It costs $12."]
    answer(tab, "No")
    expect tab.is_visible("You voted for “No”.")
    tab.click("Next question")
    answer(tab, "The gardens")
    tab.click("Finish")
    expect tab.is_visible("You've answered every question. Thank you.")
    expect tab.texts(css(".tiles li > *")) == [
      "Shall we have lunch?",
      "You voted for “No”.",
      "Closes Monday, Mar 1 at 12:00 PM",
      "Where shall we go?",
      "You voted for “The gardens”.",
      "Closes Monday, Mar 8 at 9:00 AM",
    ]
  })
}

test "a member's first screen says that one helper has asked, or that an earlier sign-in voted"
    with test_tabs {
  play(() => {
    club = sample_club()
    club.hugh.client.send(club.entering(0))
    tab = give_sign_in(club.edith_id, "Edith").open_tab("/")
    expect tab.texts(css(".lead, .marked")) == [
      "1 question is waiting for your vote.",
      "One helper has your answer. It counts once a second confirms it.",
    ]

    tab.click("Start voting")
    answer(tab, "The gardens")
    _ = take_away_sign_in(club.edith_id)
    renewed = give_sign_in(club.edith_id, "Edie").open_tab("/")
    expect renewed.texts(css(".marked"))
      == ["You voted with an earlier sign-in, and that vote counts."]
    expect not renewed.has_text(css("body"), "The gardens")
  })
}

test "a member at the read-back is told, with no press, that the question has been withdrawn"
    with test_tabs {
  play(() => {
    (secretary, edith, id) = (signed_in("secretary"), invited("Edith").client, opened())
    tab = edith.open_tab("/vote/{id}")
    tab.click("The gardens")
    secretary.send(Server.questions.withdraw(id))
    wait(5s)
    expect tab.texts(css("main h1, main a"))
      == ["The secretary has withdrawn this question.", "Back to the start"]
    expect secretary.open_tab("/questions").texts(css(".tiles li > *"))
      == ["Where shall we go?", "Withdrawn, and not counted"]
    tab.click("Results")
    expect tab.is_visible("Results appear here when the voting on a question has closed.")
  })
}

test "a member whose vote arrives after the close is told so, and isn't thanked" with test_tabs {
  play(() => {
    (edith, id) = (invited("Edith").client, opened())
    tab = edith.open_tab("/vote/{id}")
    tab.click("A concert")
    wait(1s)
    tab.set_network(:late_request(2s))
    tab.click("Yes, that's right")
    signed_in("secretary").send(Server.questions.close_now(id))
    wait(10s)
    expect tab.texts(css("h1")) == ["Voting on this question has closed."]
  })
}

test "a member who is offline is told, and can try again" with test_tabs {
  play(() => {
    tab = invited("Edith").client.open_tab("/vote/{opened()}")
    tab.set_network(:offline)
    answer(tab, "A concert")
    wait(1m)
    expect tab.has_text(css("body"), "The server can't be reached")
    tab.set_network(:ok)
    tab.click("Yes, that's right")
    expect becomes_true(10s, () => tab.is_visible("You voted for “A concert”."))
  })
}

test "a member whose session ends as they confirm signs in, and isn't asked to again"
    with test_tabs {
  play(() => {
    edith = invited("Edith").client
    tab = edith.open_tab("/vote/{opened()}")
    tab.click("A concert")
    wait(1s)
    expect edith.post("/_calls/sign_out", "").status() == 204
    tab.click("Yes, that's right")
    sign_in_by_form(tab, "edith", "a-password")
    wait(5s)
    expect not tab.has_text(css("body"), "Please sign in.")
    tab.click("Yes, that's right")
    expect tab.is_visible("You voted for “A concert”.")
  })
}
