import calls
import test_tabs { css }
import server/scenarios { anonymous, becomes_true, wait }
import ../site/src/voice { Voice }
import ./main { play }
import ./questions
import ./support/pages { FakeVoice, answer, last_said, sign_in_by_form, use_largest_text_on_phone }
import ./support/setup {
  added, ballot_of, give_sign_in, invited, lunch, opened, outing, progress_on, signed_in,
  take_away_sign_in, take_away_vote,
}
import ./visits

with scenarios

test "a member can change their vote until the question closes" {
  play(() => {
    (edith, id) = (invited("Edith").client, opened())
    edith.send(Server.voting.cast(id, 0))
    edith.send(Server.voting.cast(id, 2))
    expect ballot_of(edith, id) == OwnBallot { standing: :voted_themselves, choice: 2 }
    wait(168h)
    expect edith.send(Server.voting.cast(id, 1)) fails e
      and e.message == "Voting on this question has closed."
    expect edith.send(Server.voting.list()).is_empty()
  })
}

test "a vote has to be for one of the choices" {
  play(() => {
    expect invited("Edith").client.send(Server.voting.cast(opened(), each(-1, 3, 6))) fails e
      and e.message == "That isn't one of the choices."
  })
}

test "a draft or a withdrawn question isn't shown, and takes no votes" {
  play(() => {
    (secretary, edith, withdrawn) = (signed_in("secretary"), invited("Edith").client, opened())
    draft = secretary.send(Server.questions.add(outing()))
    secretary.send(Server.questions.withdraw(withdrawn))
    expect edith.send(Server.voting.list()).is_empty()
    expect edith.send(Server.voting.one(draft)) fails e and e.kind is :not_found
    expect edith.send(Server.voting.cast(draft, 0)) fails e and e.kind is :not_found
    expect edith.send(Server.voting.cast(withdrawn, 0)) fails e and e.message.contains("withdrawn")
  })
}

test "a stranger can't vote, and nor can someone who has no vote" {
  play(() => {
    (edith, id) = (invited("Edith"), opened())
    take_away_vote(edith.id)
    expect anonymous().send(Server.voting.cast(id, 0)) fails e and e.kind is :signed_out
    expect edith.client.send(Server.voting.cast(id, 0)) fails e
      and e.message.starts_with("You aren't on the list of voters.")
  })
}

test "a new sign-in has the same ballot, and isn't shown its choice" {
  play(() => {
    (edith, id) = (invited("Edith"), opened())
    edith.client.send(Server.voting.cast(id, 1))
    _ = take_away_sign_in(edith.id)
    renewed = give_sign_in(edith.id, "edie")
    expect ballot_of(renewed, id) == OwnBallot { standing: :voted_themselves, choice: none }
  })
}

// ## Through the page

test "a member is taken through the questions one at a time, soonest first" with test_tabs {
  play(() => {
    tab = invited("Edith").client.open_tab("/")
    expect tab.is_visible("There's nothing to vote on just now.")
    (_, lunch_id) = (opened(), opened(wording: lunch()))
    signed_in("secretary").send(Server.questions.reschedule(lunch_id, Clock.now() + 3h))
    tab.reload()
    expect tab.is_visible("2 questions are waiting for your vote.")

    tab.click("Start voting")
    expect tab.texts(css("h1, .background")) == ["Shall we have lunch?", "It costs $12."]
    answer(tab, "No")
    expect tab.is_visible("You voted for “No”.")
    tab.click("Next question")
    answer(tab, "The gardens")
    tab.click("Finish")
    expect tab.is_visible("You've answered every question. Thank you.")
    expect tab.texts(css(".tiles li > *")) == [
      "Shall we have lunch?",
      "You voted for “No”.",
      "Closes Monday, Mar 1 at 12:00 PM",
      "Where shall we go?",
      "You voted for “The gardens”.",
      "Closes Monday, Mar 8 at 9:00 AM",
    ]
  })
}

test "nothing is saved until the member agrees with what's read back" with test_tabs {
  play(() => {
    (edith, id) = (invited("Edith").client, opened())
    tab = edith.open_tab("/vote/{id}")
    tab.click("A concert")
    expect tab.is_focused(css("h1"))
    tab.click("No, go back")
    expect ballot_of(edith, id).standing is :no_answer
    answer(tab, "The seaside")
    expect ballot_of(edith, id).choice == 0
  })
}

test "a double click on a choice doesn't confirm it" with test_tabs {
  play(() => {
    (edith, id) = (invited("Edith").client, opened())
    tab = edith.open_tab("/vote/{id}")
    _ = tab.bounding_box("A concert")  // This takes a real browser, which puts Yes in its place.
    tab.double_click("A concert")
    expect tab.texts(css(".chosen")) == ["A concert"]
    expect ballot_of(edith, id).choice is none
  })
}

test "the longest question fits across a phone, in the largest text" with test_tabs {
  play(() => {
    long = Wording {
      title: "W".repeat(120),
      background: "W".repeat(400),
      choices: ["W".repeat(60), "No"],
    }

    tab = invited("Edith").client.open_tab("/vote/{opened(wording: long)}")
    use_largest_text_on_phone(tab)
    for label in ["W".repeat(60), "Yes, that's right", "Finish", "Results"] {
      tab.click(label)
      wait(1s)
      expect not tab.overflows_horizontally(css("html"))
    }
  })
}

test "a member whose vote arrives after the close is told so, and isn't thanked" with test_tabs {
  play(() => {
    (edith, id) = (invited("Edith").client, opened())
    tab = edith.open_tab("/vote/{id}")
    tab.click("A concert")
    wait(1s)
    tab.set_network(:late_request(2s))
    tab.click("Yes, that's right")
    signed_in("secretary").send(Server.questions.close_now(id))
    wait(10s)
    expect tab.texts(css("h1")) == ["Voting on this question has closed."]
  })
}

test "a member who is offline is told, and can try again" with test_tabs {
  play(() => {
    tab = invited("Edith").client.open_tab("/vote/{opened()}")
    tab.set_network(:offline)
    answer(tab, "A concert")
    wait(1m)
    expect tab.has_text(css("body"), "The server can't be reached")
    tab.set_network(:ok)
    tab.click("Yes, that's right")
    expect becomes_true(10s, () => tab.is_visible("You voted for “A concert”."))
  })
}

test "a member whose session ends as they confirm signs in, and isn't asked to again"
    with test_tabs {
  play(() => {
    edith = invited("Edith").client
    tab = edith.open_tab("/vote/{opened()}")
    tab.click("A concert")
    wait(1s)
    expect edith.post("/_calls/sign_out", "").status() == 204
    tab.click("Yes, that's right")
    sign_in_by_form(tab, "edith", "a-password")
    wait(5s)
    expect not tab.has_text(css("body"), "Please sign in.")
    tab.click("Yes, that's right")
    expect tab.is_visible("You voted for “A concert”.")
  })
}

// ## By ear

test "a member votes by ear and by keys alone" with test_tabs, Voice = FakeVoice {} {
  play(() => {
    (edith, id) = (invited("Edith").client, opened(wording: lunch()))
    tab = edith.open_tab("/")
    expect last_said() == ""
    tab.click("Read aloud to me")
    expect last_said() == "Hello, Edith. 1 question is waiting for your vote. Press Start voting."

    tab.click("Start voting")
    expect last_said()
      == "Shall we have lunch? It costs $12. Number 1: Yes. Number 2: No. Press your choice, or its number key."
    for key in ["3", "1", "escape", "2", "1"] { tab.press(key) }
    expect last_said().starts_with("This is Edith's vote. You chose: No. Is that right?")
    expect ballot_of(edith, id).choice is none
    tab.press("enter")
    expect last_said()
      == "Thank you. Your vote is in. You voted for “No”. That was the last question."
    expect ballot_of(edith, id).choice == 1

    hushes = Voice.hush.calls.size
    tab.click("Stop reading aloud")
    expect Voice.hush.calls.size == hushes + 1
  })
}

test "Enter confirms a choice, as the voice says, just after reading aloud is turned on"
    with test_tabs, Voice = FakeVoice {} {
  play(() => {
    (edith, id) = (invited("Edith").client, opened())
    tab = edith.open_tab("/vote/{id}")
    tab.click("The gardens")
    tab.click("Read aloud to me")
    expect last_said().contains("Press Yes, or the Enter key.")
    tab.press("enter")
    expect ballot_of(edith, id).choice == 1
  })
}

test "the keys that the voice names work after a click on any aid to seeing or hearing"
    with test_tabs, Voice = FakeVoice {} {
  aid = each(
    "Larger text",
    "Smaller text",
    "Colors: change to Light on dark",
    "Read it again",
    "Stop reading aloud",
  )
  step = each(0..4)
  play(() => {
    (edith, id) = (invited("Edith").client, opened())
    tab = edith.open_tab("/vote/{id}")
    tab.click("Read aloud to me")
    for i, key in ["1", "escape", "2", "enter"] {
      if i == step { tab.click(aid) }
      tab.press(key)
      wait(1s)
    }

    expect ballot_of(edith, id).choice == 1
  })
}

test "an Enter key that's held down doesn't skip the read-back" with test_tabs {
  play(() => {
    (edith, id) = (invited("Edith").client, opened())
    tab = edith.open_tab("/vote/{id}")
    tab.focus("The gardens")
    tab.key_down("enter")
    wait(2s)
    tab.key_repeat("enter")
    tab.key_up("enter")
    expect tab.texts(css(".chosen")) == ["The gardens"]
    expect ballot_of(edith, id).choice is none
  })
}

test "a member who is listening is told if their vote wasn't saved"
    with test_tabs, Voice = FakeVoice {} {
  play(() => {
    tab = invited("Edith").client.open_tab("/vote/{opened()}")
    tab.click("Read aloud to me")
    tab.set_network(:offline)
    answer(tab, "A concert")
    wait(1m)
    expect last_said().contains("The server can't be reached")
  })
}

test "a member who chooses again after a failed save hears their new choice, and that it's in"
    with test_tabs, Voice = FakeVoice {} {
  play(() => {
    tab = invited("Edith").client.open_tab("/vote/{opened()}")
    tab.click("Read aloud to me")
    tab.set_network(:offline)
    answer(tab, "A concert")
    wait(1m)
    tab.set_network(:ok)
    for key in ["escape", "1"] { tab.press(key) }
    expect last_said().contains("You chose: The seaside. Is that right?")
    tab.press("enter")
    expect last_said().starts_with("Thank you. Your vote is in. You voted for “The seaside”.")
    expect not tab.has_text(css("body"), "The server can't be reached")
  })
}

type Trouble = calm | offline | lost_replies

test "whatever went wrong before, a listener hears each choice read back, and how its save ended"
    with test_tabs, Voice = FakeVoice {} {
  set_time_limit(2m)
  attempts = [(0, each(Trouble.all)), (each(0, 1), each(Trouble.all)), (2, Trouble.calm)]
  play(() => {
    tab = invited("Edith").client.open_tab("/vote/{opened()}")
    tab.click("Read aloud to me")
    for (position, trouble) in attempts {
      label = outing().choices[position]
      expect last_said().contains("Number {position + 1}: {label}.")
      tab.press("{position + 1}")
      expect last_said().contains("You chose: {label}. Is that right?")

      tab.set_network(match trouble {
        :calm => :ok
        :offline => :offline
        :lost_replies => :lost_reply(1000)
      })

      tab.press("enter")
      wait(1m)
      tab.set_network(:ok)
      wait(10s)
      said = last_said()
      expect match trouble {
        :calm => said.starts_with("Thank you. Your vote is in. You voted for “{label}”.")
        :offline => said.contains(
          "server can't be reached. Please try again. This is Edith's vote. You chose: {label}."
        )
        :lost_replies => said.starts_with("This may or may not have been saved.")
      }

      if trouble is :calm { tab.reload() } else { tab.press("escape") }
    }
  })
}

test "a failure on an earlier screen doesn't keep a question from being read out"
    with test_tabs, Voice = FakeVoice {} {
  play(() => {
    _ = opened()
    tab = invited("Edith").client.open_tab("/")
    tab.click("Read aloud to me")
    tab.set_network(:offline)
    tab.click("Ask for a helper")
    wait(1m)
    expect last_said().starts_with("The server can't be reached.")
    tab.set_network(:ok)
    tab.click("Start voting")
    expect last_said().contains("Where shall we go? Number 1: The seaside.")
  })
}

test "the results are read aloud too" with test_tabs, Voice = FakeVoice {} {
  play(() => {
    (edith, id) = (invited("Edith").client, opened(wording: lunch()))
    edith.send(Server.voting.cast(id, 1))
    signed_in("secretary").send(Server.questions.close_now(id))
    edith.open_tab("/results").click("Read aloud to me")
    expect last_said() == "Shall we have lunch? The club chose “No”. Yes: 0 votes. No: 1 vote."
  })
}

// ## Whose answer it is

test "a member is greeted by name, and hears whose vote it is before it's saved"
    with test_tabs, Voice = FakeVoice {} {
  play(() => {
    (edith, id) = (invited("Edith").client, opened())
    tab = edith.open_tab("/")
    tab.click("Read aloud to me")
    expect last_said().starts_with("Hello, Edith. ")
    tab.click("Start voting")
    tab.press("2")
    expect tab.texts(css(".whose, .chosen")) == ["This is Edith's vote", "The gardens"]
    expect last_said().starts_with("This is Edith's vote. You chose: The gardens.")
    expect ballot_of(edith, id).standing is :no_answer
  })
}

// The ways in which a tablet that Edith was using comes to take an answer from Frank.
type Handover = signs_out | session_ends | first_visit | second_visit

test "the read-back shows and says the name on the ballot that it then changes"
    with test_tabs, Voice = FakeVoice {} {
  handover = each(Handover.all)
  play(() => {
    (id, edith, frank_id) = (opened(), invited("Edith", :helper).client, added("Frank"))
    _ = give_sign_in(frank_id, "Frank")
    if handover is :second_visit {
      invited("Ida", :helper).client.send(Server.visits.enter(id, frank_id, 1))
    }

    tab = edith.open_tab("/vote/{id}")
    match handover {
      :signs_out => {
        tab.click("Sign out")
        sign_in_by_form(tab, "frank", "a-password")
        tab.click("Start voting")
      }
      :session_ends => {
        expect edith.post("/_calls/sign_out", "").status() == 204
        answer(tab, "A concert")
        sign_in_by_form(tab, "frank", "a-password")
        wait(5s)
      }
      :first_visit | :second_visit => {
        tab.click("Visits")
        tab.click("Frank")
      }
    }

    earlier = progress_on(id, frank_id)
    tab.click("Read aloud to me")
    tab.click("The gardens")
    whose =
      "This is Frank's {if handover is :signs_out | :session_ends { "vote" } else { "answer" }}"
    expect tab.texts(css(".whose")) == [whose]
    expect last_said().starts_with("{whose}. You chose: The gardens.")
    expect progress_on(id, frank_id) == earlier
    tab.click("Yes, that's right")
    expect progress_on(id, frank_id) != earlier
    expect ballot_of(signed_in("Edith"), id).standing is :no_answer
  })
}

test "a name of 60 letters fits across a phone in each read-back, in the largest text"
    with test_tabs {
  (name, is_visit) = ("W".repeat(60), each(false, true))
  play(() => {
    (id, member_id) = (opened(), added(name))
    tab = if is_visit {
      invited("Hugh", :helper).client.open_tab("/visits/{member_id}/{id}")
    } else {
      give_sign_in(member_id, "Edith").open_tab("/")
    }

    use_largest_text_on_phone(tab)
    expect not tab.overflows_horizontally(css("html"))
    if not is_visit { tab.click("Start voting") }
    tab.click("The gardens")
    expect tab.has_text(css("main"), "This is {name}'s")
    expect not tab.overflows_horizontally(css("html"))
  })
}
