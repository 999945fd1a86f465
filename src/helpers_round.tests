// What a helper sees of the rounds.
import calls { Seen }
import test_tabs { css }
import server/scenarios { TestClient, wait }
import ./follow_up
import ./main { play }
import ./questions
import ./rounds
import ./support/pages { headings_and_names }
import ./support/sample { Club, sample_club }
import ./support/setup {
  added, final_votes, give_sign_in, lunch, opened, places_listed, progress_on, share_among,
}
import ./visits
import ./voting

with scenarios

// The heading that Edith is under and the visit that she needs, on Hugh's list and then on Ida's.
fn Club.ediths_lines(self) -> List<Text> {
  [copy @hugh, copy @ida].map(helper => {
    tab = helper.client.open_tab("/visits?search=Edith")
    line = tab.texts(css("section:has(.tiles) h2, .tiles a + p")).join(" ")
    tab.close()
    line
  })
}

const first_visit = "Your round (1) First visit"
const second_visit = "Your round (1) Second visit"

test "a helper takes a free place, and hands it back" with test_tabs {
  play(() => {
    club = sample_club()
    club.jo.client.send(Server.voting.set_wants_help(true))
    _ = (share_among([club.hugh]), share_among([club.jo]))
    tab = club.ida.client.open_tab("/visits")
    others: List<Text> = ["On other rounds (3)", "Edith", "Frank", "Gwen"]
    expect headings_and_names(tab) == ["Need a helper (1)", "Jo"] + others
    expect tab.is_visible("Helper: Hugh") and tab.count(css("p", text: "Helpers: Hugh and Jo")) == 3
    expect tab.count(css("button", text: "I'll visit")) == 1
    expect tab.count(css("button", text: "Hand back")) == 0

    tab.click("I'll visit Jo")
    expect headings_and_names(tab) == ["Your round (1)", "Jo"] + others
    expect tab.is_visible("Helpers: Hugh and Ida")
    tab.click("Hand back Jo")
    expect headings_and_names(tab) == ["Need a helper (1)", "Jo"] + others
    expect places_listed()[0] == "Jo: Hugh"
  })
}

test "a helper who is too late for the last place is told that it's taken" with test_tabs {
  play(() => {
    club = sample_club()
    club.give(club.frank_id, [club.ida])
    tab = club.hugh.client.open_tab("/visits")

    // His screen moves Frank to another heading while his own request is still on its way.
    tab.set_network(:late_request(5s))
    tab.click("I'll visit Frank")
    club.jo.client.send(Server.rounds.fill(club.frank_id, club.jo.id))
    wait(10s)
    expect tab.has_text(css("body"), "That place is taken. Frank already has two helpers.")
    expect headings_and_names(tab)[3..] == ["On other rounds (1)", "Frank"]
  })
}

test "a member is on both rounds for just as long as they need a visit from that helper"
    with test_tabs {
  play(() => {
    club = sample_club()
    club.give(club.edith_id, [club.hugh, club.ida])
    expect club.ediths_lines() == [first_visit, first_visit]
    club.ida.client.send(club.gardens_for(club.edith_id))
    expect club.ediths_lines() == [second_visit, ""]
    club.hugh.client.send(club.gardens_for(club.edith_id))
    expect club.ediths_lines() == ["", ""]

    seen = Seen.of(progress_on(club.question_id, club.edith_id))
    club.secretary.send(Server.follow_up.start_again(club.question_id, club.edith_id, seen))
    expect club.ediths_lines() == [first_visit, first_visit]
    give_sign_in(club.edith_id, "Edith").send(Server.voting.cast(club.question_id, 0))
    expect club.ediths_lines() == ["", ""]
    _ = opened(wording: lunch())
    expect club.ediths_lines() == [first_visit, first_visit]
  })
}

test "a helper who has no place can still enter an answer, as at a meeting" with test_tabs {
  play(() => {
    club = sample_club()
    club.give(club.edith_id, [club.hugh, club.ida])
    club.jo.client.send(club.gardens_for(club.edith_id))
    expect club.ediths_lines() == [second_visit, second_visit]
    club.ida.client.send(club.gardens_for(club.edith_id))
    expect club.ediths_lines() == ["", ""]
    expect places_listed()[0] == "Edith: Hugh Ida"
    expect final_votes(club.question_id) == [0, 1, 0]
  })
}

test "a round goes by the soonest question that this helper has to ask, and then by name"
    with test_tabs {
  play(() => {
    (club, lunch_id, alma) = (sample_club(), opened(wording: lunch()), added("alma"))
    club.secretary.send(Server.questions.reschedule(lunch_id, Clock.now() + 3h))
    _ = share_among([club.hugh])
    club.hugh.client.send(Server.visits.enter(lunch_id, club.edith_id, 0))
    club.ida.client.send(Server.visits.enter(lunch_id, club.gwen_id, 0))
    give_sign_in(alma, "Alma").send(Server.voting.cast(lunch_id, 0))
    expect headings_and_names(club.hugh.client.open_tab("/visits"))
      == ["Your round (4)", "Frank", "Gwen", "alma", "Edith"]
  })
}

test "a helper's first screen has the numbers under the first two headings" with test_tabs {
  play(() => {
    (club, alma, walter) = (sample_club(), added("Alma"), added("Walter"))
    for id in [copy club.edith_id, copy club.frank_id, copy alma] { club.give(id, [club.hugh]) }
    club.give(walter, [club.ida, club.jo])
    club.hugh.client.send(club.gardens_for(alma))
    tab = club.hugh.client.open_tab("/")
    expect tab.texts(css("dt, dd")) == ["Your round", "2", "Need a helper", "1"]
    tab.click("See who to visit")
    expect headings_and_names(tab) == [
      "Your round (2)",
      "Edith",
      "Frank",
      "Need a helper (1)",
      "Gwen",
      "On other rounds (1)",
      "Walter",
    ]
  })
}

// Leaves out the first line, which has the address. Each club has ids of its own.
fn screen_at(client: TestClient, address: Str) -> Text {
  tab = client.open_tab(address)
  shown = tab.screen().lines()[1..].join("\n")
  tab.close()
  shown
}

test "every round, every sheet and the Rounds screen are the same whatever was entered"
    with test_tabs {
  set_time_limit(2m)
  is_frank_helped = each(true, false)
  var clubs = List<List<Text>>()
  for (first, second) in [(1, 1), (1, 0), (2, 2)] {
    play(() => {
      (club, _) = (sample_club(), opened(wording: lunch()))
      _ = share_among([club.hugh, club.ida])
      club.hugh.client.send(Server.visits.enter(club.question_id, club.frank_id, first))
      club.ida.client.send(Server.visits.enter(club.question_id, club.frank_id, second))
      club.jo.client.send(Server.visits.enter(club.question_id, club.edith_id, second))
      give_sign_in(club.gwen_id, "Gwen").send(Server.voting.cast(club.question_id, first))
      give_sign_in(club.frank_id, "Frank").send(Server.voting.set_wants_help(is_frank_helped))

      var screens: List<Text> = [screen_at(club.secretary, "/rounds")]
      for helper in [copy club.hugh, copy club.ida, copy club.jo] {
        for address in ["/", "/visits", "/rounds/{helper.id}"] {
          screens.push(screen_at(helper.client, address))
        }

        screens.push(screen_at(club.secretary, "/rounds/{helper.id}"))
      }

      clubs.push(screens)
    })
  }

  expect clubs[0] == clubs[1] and clubs[0] == clubs[2]
}

test "a double click hands back one member, and not the next as well" with test_tabs {
  play(() => {
    club = sample_club()
    _ = share_among([club.hugh])
    tab = club.hugh.client.open_tab("/visits")
    tab.double_click("Hand back Edith")
    wait(5s)
    expect places_listed() == ["Edith:", "Frank: Hugh", "Gwen: Hugh"]
  })
}
