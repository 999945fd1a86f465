// What a read-back says, and what it takes to confirm it.
import test_tabs { BrowserTab, css }
import server/scenarios { becomes_true, wait }
import ../site/src/voice { Voice }
import ./main { play }
import ./support/asking { Asker, expect_saved, four_outings, yes }
import ./support/pages { FakeVoice, answer, last_said, sign_in_by_form }
import ./support/sample { sample_club }
import ./support/setup {
  added, ballot_of, final_votes, give_sign_in, invited, opened, progress_on, signed_in,
}
import ./visits

with scenarios

test "nothing is saved until the member agrees with what's read back" with test_tabs {
  play(() => {
    (edith, id) = (invited("Edith").client, opened())
    tab = edith.open_tab("/vote/{id}")
    tab.click("A concert")
    expect tab.is_focused(css("h1"))
    tab.click("No, go back")
    expect ballot_of(edith, id).standing is :no_answer
    answer(tab, "The seaside")
    expect ballot_of(edith, id).choice == 0
  })
}

// ## The first second

test "a double click on a choice doesn't confirm it" with test_tabs {
  play(() => {
    (edith, id) = (invited("Edith").client, opened())
    tab = edith.open_tab("/vote/{id}")
    _ = tab.bounding_box("A concert")  // This takes a real browser, which puts Yes in its place.
    tab.double_click("A concert")
    expect tab.texts(css(".chosen")) == ["A concert"]
    expect ballot_of(edith, id).choice is none
  })
}

test "an Enter key that's held down doesn't skip the read-back" with test_tabs {
  play(() => {
    (edith, id) = (invited("Edith").client, opened())
    tab = edith.open_tab("/vote/{id}")
    tab.focus("The gardens")
    tab.key_down("enter")
    wait(2s)
    tab.key_repeat("enter")
    tab.key_up("enter")
    expect tab.texts(css(".chosen")) == ["The gardens"]
    expect ballot_of(edith, id).choice is none
  })
}

test "a double press of Enter waits at the read-back" with test_tabs, Voice = FakeVoice {} {
  (gap, goes_back) = (each(60ms, 150ms, 900ms), each(false, true))
  play(() => {
    (edith, id) = (invited("Edith").client, opened(wording: four_outings()))
    tab = edith.open_tab("/vote/{id}")
    tab.click("Read aloud to me")
    tab.press_in("The gardens", "enter")
    wait(gap)
    tab.press("enter")
    wait(5s)
    expect ballot_of(edith, id).choice is none
    expect tab.texts(css(".chosen")) == ["The gardens"]
    expect last_said().starts_with("This is Edith's vote. You chose: The gardens. Is that right?")

    if goes_back {
      tab.press("escape")
      tab.press_in("The zoo", "enter")
      wait(150ms)
    }

    tab.press("enter")
    wait(5s)
    expect ballot_of(edith, id).choice == if goes_back { none } else { some(1) }
  })
}

test "a helper's slow double tap doesn't confirm a second entry" with test_tabs {
  play(() => {
    club = sample_club()
    club.hugh.client.send(Server.visits.enter(club.question_id, club.frank_id, 2))
    tab = club.ida.client.open_tab("/visits/{club.frank_id}/{club.question_id}")
    tab.resize(390, 800)
    tab.tap("A concert")
    wait(500ms)
    tab.tap(yes)
    wait(2s)
    expect progress_on(club.question_id, club.frank_id).standing is :needs_second_visit
    tab.tap(yes)
    expect progress_on(club.question_id, club.frank_id).standing is :confirmed
  })
}

test "going back from a read-back works at once" with test_tabs {
  by_key = each(true, false)
  play(() => {
    club = sample_club()
    tab = club.ida.client.open_tab("/visits/{club.gwen_id}/{club.question_id}")
    tab.click("A concert")
    wait(200ms)
    if by_key { tab.press("escape") } else { tab.click("No, go back") }
    expect tab.texts(css("h1")) == ["Where shall we go?"]
  })
}

test "a read-back that the sign-in form had hidden has its first second again" with test_tabs {
  play(() => {
    (edith, id) = (invited("Edith").client, opened())
    tab = edith.open_tab("/vote/{id}")
    tab.click("The gardens")
    wait(2s)
    expect edith.post("/_calls/sign_out", "").status() == 204
    tab.click(yes)
    wait(5s)
    sign_in_by_form(tab, "edith", "a-password")
    expect becomes_true(5s, () => tab.is_visible(yes))
    wait(900ms)
    tab.press_in(yes, "enter")
    wait(5s)
    expect tab.texts(css(".chosen")) == ["The gardens"]
    tab.press("enter")
    expect final_votes(id) == [0, 1, 0]
  })
}

table Pause | length: Duration {
  blink     | 60ms
  half      | 500ms
  nearly    | 999ms
  whole     | 1s
}

type Press = enter | enter_on_yes | space_on_yes | pointer_on_yes

fn Press.hold(self, tab: BrowserTab, length: Duration) {
  if self is :pointer_on_yes {
    tab.hover(yes)
    tab.pointer_down()
    wait(length)
    tab.pointer_up()
    return
  }

  key = if self is :space_on_yes { "space" } else { "enter" }
  if self is not :enter { tab.focus(yes) }
  tab.key_down(key)
  wait(length)
  tab.key_repeat(key)
  tab.key_up(key)
}

type Step = pause(Pause) | press(Press, Pause) | choose_again

// Returns whether any of these steps ought to have confirmed the answer, and stops at that one.
fn take_steps(tab: BrowserTab, steps: [Step]) -> Bool {
  tab.press("2")
  var shown_for = 0s
  for step in steps {
    match step {
      :pause(pause) => {
        wait(pause.length)
        shown_for += pause.length
      }
      :press(press, pause) => {
        press.hold(tab, pause.length)
        if shown_for >= 1s { return true }
        shown_for += pause.length
      }
      :choose_again => {
        for key in ["escape", "2"] { tab.press(key) }
        shown_for = 0s
      }
    }

    expect tab.texts(css(".chosen")) == ["The gardens"]
  }

  false
}

type Steps = List<Step> where it.size <= 8

test "an answer is saved exactly by a press that begins once its read-back is a second old" (
  asker: Asker,
  steps: Steps,
) with test_tabs {
  set_time_limit(2m)
  play(() => {
    (tab, id) = asker.arrive()
    expect_saved(tab, id, take_steps(tab, steps))
  })
}

test "each way to confirm works from the end of the first second, even after one that straddled it"
    with test_tabs {
  (press, tries_again) = (each(Press.all), each(false, true))
  play(() => {
    (tab, id) = Asker.member.arrive()
    var steps: List<Step> = [:pause(:nearly), :press(press, :half)]
    if tries_again { steps.push(:press(press, :blink)) }
    expect_saved(tab, id, take_steps(tab, steps))
  })
}

// ## Whose answer it is

test "a member is greeted by name, and hears whose vote it is before it's saved"
    with test_tabs, Voice = FakeVoice {} {
  play(() => {
    (edith, id) = (invited("Edith").client, opened())
    tab = edith.open_tab("/")
    tab.click("Read aloud to me")
    expect last_said().starts_with("Hello, Edith. ")
    tab.click("Start voting")
    tab.press("2")
    expect tab.texts(css(".whose, .chosen")) == ["This is Edith's vote", "The gardens"]
    expect last_said().starts_with("This is Edith's vote. You chose: The gardens.")
    expect ballot_of(edith, id).standing is :no_answer
  })
}

// The ways in which a tablet that Edith was using comes to take an answer from Frank.
type Handover = signs_out | session_ends | first_visit | second_visit

test "the read-back shows and says the name on the ballot that it then changes"
    with test_tabs, Voice = FakeVoice {} {
  handover = each(Handover.all)
  play(() => {
    (id, edith, frank_id) = (opened(), invited("Edith", :helper).client, added("Frank"))
    _ = give_sign_in(frank_id, "Frank")
    if handover is :second_visit {
      invited("Ida", :helper).client.send(Server.visits.enter(id, frank_id, 1))
    }

    tab = edith.open_tab("/vote/{id}")
    match handover {
      :signs_out => {
        tab.click("Sign out")
        sign_in_by_form(tab, "frank", "a-password")
        tab.click("Start voting")
      }
      :session_ends => {
        expect edith.post("/_calls/sign_out", "").status() == 204
        answer(tab, "A concert")
        sign_in_by_form(tab, "frank", "a-password")
        wait(5s)
      }
      :first_visit | :second_visit => {
        tab.click("Visits")
        tab.click("Frank")
      }
    }

    earlier = progress_on(id, frank_id)
    tab.click("Read aloud to me")
    tab.click("The gardens")
    whose =
      "This is Frank's {if handover is :signs_out | :session_ends { "vote" } else { "answer" }}"
    expect tab.texts(css(".whose")) == [whose]
    expect last_said().starts_with("{whose}. You chose: The gardens.")
    expect progress_on(id, frank_id) == earlier
    tab.click("Yes, that's right")
    expect progress_on(id, frank_id) != earlier
    expect ballot_of(signed_in("Edith"), id).standing is :no_answer
  })
}
