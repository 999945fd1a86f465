// What it takes to confirm an answer that has been read back.
import test_tabs { css }
import server/scenarios { wait }
import ../site/src/voice { Voice }
import ./follow_up { progress_on }
import ./main { play }
import ./question { Wording }
import ./questions { opened, outing }
import ./rounds { team }
import ./sign_ins { invited }
import ./voting { FakeVoice, ballot_of, last_said }
import ./visits

with scenarios

const yes = "Yes, that's right"

fn four_outings() -> Wording {
  Wording { ..outing(), choices: ["The seaside", "The gardens", "A concert", "The zoo"] }
}

// ## The first second

test "a double press of Enter waits at the read-back" with test_tabs, Voice = FakeVoice {} {
  (gap, goes_back) = (each(60ms, 150ms, 900ms), each(false, true))
  play(() => {
    (edith, id) = (invited("Edith").client, opened(wording: four_outings()))
    tab = edith.open_tab("/vote/{id}")
    tab.click("Read aloud to me")
    tab.press_in("The gardens", "enter")
    wait(gap)
    tab.press("enter")
    wait(5s)
    expect ballot_of(edith, id).choice is none
    expect tab.texts(css(".chosen")) == ["The gardens"]
    expect last_said().starts_with("This is Edith's vote. You chose: The gardens. Is that right?")

    if goes_back {
      tab.press("escape")
      tab.press_in("The zoo", "enter")
      wait(150ms)
    }

    tab.press("enter")
    wait(5s)
    expect ballot_of(edith, id).choice == if goes_back { none } else { some(1) }
  })
}

test "a helper's slow double tap doesn't confirm a second entry" with test_tabs {
  play(() => {
    club = team()
    club.hugh.client.send(Server.visits.enter(club.question_id, club.frank, 2))
    tab = club.ida.client.open_tab("/visits/{club.frank}/{club.question_id}")
    tab.resize(390, 800)
    tab.tap("A concert")
    wait(500ms)
    tab.tap(yes)
    wait(2s)
    expect progress_on(club.question_id, club.frank).standing is :needs_second_visit
    tab.tap(yes)
    expect progress_on(club.question_id, club.frank).standing is :confirmed
  })
}

test "going back from a read-back works at once" with test_tabs {
  by_key = each(true, false)
  play(() => {
    club = team()
    tab = club.ida.client.open_tab("/visits/{club.gwen}/{club.question_id}")
    tab.click("A concert")
    wait(200ms)
    if by_key { tab.press("escape") } else { tab.click("No, go back") }
    expect tab.texts(css("h1")) == ["Where shall we go?"]
  })
}
