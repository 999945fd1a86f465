// The sheet that a helper carries.
import test_tabs { BrowserTab, css }
import server/scenarios { wait }
import ./main { play }
import ./support/sample { sample_club }
import ./support/setup { added, give_sign_in, lunch, opened, set_contact, share_among }
import ./visits

with scenarios

fn sheet_shown(tab: BrowserTab) -> List<Text> { tab.texts(css("main h1, main h2, main p")) }

test "a sheet has what's still to ask, whoever prints it and whether or not the helpers agreed"
    with test_tabs {
  idas_entry = each(0, 1)
  play(() => {
    (club, _) = (sample_club(), opened(wording: lunch()))
    set_contact(club.frank_id, "12 Mill Lane")
    club.give(club.frank_id, [club.hugh, club.ida])
    club.give(club.gwen_id, [club.ida])
    club.hugh.client.send(club.gardens_for(club.frank_id))
    club.ida.client.send(Server.visits.enter(club.question_id, club.frank_id, idas_entry))
    wait(24h)

    (hugh, office) = (club.hugh.client.open_tab("/visits"), club.secretary.open_tab("/rounds"))
    hugh.click("Print my round")
    office.click("Hugh's sheet")
    for tab in [hugh, office] {
      expect sheet_shown(tab) == [
        "Hugh's round",
        "Tuesday, March 2, 2027",
        "Frank",
        "12 Mill Lane",
        "Shall we have lunch?",
        "Closes Monday, Mar 8 at 9:00 AM",
      ]
    }
  })
}

test "a sheet has the same members as the round, in the same order" with test_tabs {
  play(() => {
    club = sample_club()
    tab = club.secretary.open_tab("/rounds/{club.hugh.id}")
    expect sheet_shown(tab)[2..] == ["Nobody on this round needs a visit just now."]

    _ = added("Alma")
    _ = share_among([club.hugh])
    club.hugh.client.send(club.gardens_for(club.frank_id))
    club.ida.client.send(club.gardens_for(club.gwen_id))
    club.ida.client.send(Server.visits.not_at_home(club.edith_id))
    tab.reload()
    expect tab.texts(css("main h2")) == ["Alma", "Gwen", "Edith"]
    expect club.hugh.client.open_tab("/visits").texts(css(".tiles a")) == ["Alma", "Gwen", "Edith"]
  })
}

test "a sheet is refused to another helper, and to a member" {
  play(() => {
    club = sample_club()
    expect club.hugh.client.send(Server.visits.sheet(club.ida.id)) fails e
      and e.message == "That's another helper's round."
    edith = give_sign_in(club.edith_id, "Edith")
    for id in [copy club.ida.id, copy club.edith_id] {
      expect edith.send(Server.visits.sheet(id)) fails e and e.kind is :forbidden
    }

    expect club.secretary.send(Server.visits.sheet("nobody")) fails e and e.kind is :not_found
  })
}

test "a printed sheet is in large print, with no menus or buttons" with test_tabs {
  play(() => {
    club = sample_club()
    club.give(club.frank_id, [club.hugh])
    tab = club.hugh.client.open_tab("/rounds/{club.hugh.id}")
    tab.click("Smaller text")
    tab.set_printing(true)

    // That's a line of 18-point type, which is 24 pixels.
    expect tab.bounding_box(css("p", text: "Where shall we go?")).height >= 24.0 * 1.35
    expect tab.texts(css("a, button, nav, footer")) == []
    expect sheet_shown(tab).size == 5
  })
}
