// Filling the free places all at once.
import tasks
import test_tabs { css }
import server/scenarios { kill, start, stored_rows }
import ./main { play }
import ./support/pages { loads_shown, rows_shown }
import ./support/sample { sample_club }
import ./support/setup {
  added, change_role, final_votes, give_sign_in, invited, opened, places_listed, share_among,
}
import ./visits
import ./voting

with scenarios

test "three helpers get two members each, and neither sharing again nor a restart moves anyone" {
  play(() => {
    club = sample_club()
    expect share_among([club.jo, club.hugh, club.ida]) == 0
    expect places_listed() == ["Edith: Hugh Ida", "Frank: Hugh Jo", "Gwen: Ida Jo"]

    earlier = stored_rows(table: "places")
    expect share_among([club.hugh, club.ida, club.jo]) == 0
    kill()
    start([])
    expect stored_rows(table: "places") == earlier
    expect places_listed() == ["Edith: Hugh Ida", "Frank: Hugh Jo", "Gwen: Ida Jo"]
  })
}

test "four helpers who each visit just their own 15 members get all 30 counted" {
  play(() => {
    id = opened()
    helpers = ["Hugh", "Ida", "Jo", "Kay"].map(name => invited(name, :helper))
    for number in 0..30 { _ = added("Member {number}") }
    expect share_among(helpers) == 0
    for helper in helpers {
      listed = helper.client.send(Server.visits.list())
      round = listed.filter(visit => visit.plan.helpers.any(it => it.id == helper.id))
      expect round.size == 15
      for visit in round {
        helper.client.send(Server.visits.enter(id, visit.member_id, 1))
      }
    }

    expect final_votes(id) == [0, 30, 0]
  })
}

test "nobody is given both of a member's places, or one of their own" {
  play(() => {
    club = sample_club()
    club.jo.client.send(Server.voting.set_wants_help(true))
    expect share_among([club.hugh, club.hugh]) == 4
    expect places_listed() == ["Jo: Hugh", "Edith: Hugh", "Frank: Hugh", "Gwen: Hugh"]
    expect share_among([club.jo]) == 1
    expect places_listed() == ["Jo: Hugh", "Edith: Hugh Jo", "Frank: Hugh Jo", "Gwen: Hugh Jo"]
  })
}

test "a helper's members count toward their share, but not while they're off the list" {
  is_gwen_listed = each(true, false)
  play(() => {
    club = sample_club()
    club.give(club.edith_id, [club.jo])
    club.give(club.frank_id, [club.hugh, club.ida])
    club.give(club.gwen_id, [club.hugh])
    give_sign_in(club.gwen_id, "Gwen").send(Server.voting.set_wants_help(is_gwen_listed))
    expect share_among([club.hugh, club.ida]) == 0
    expect places_listed()[0] == if is_gwen_listed { "Edith: Ida Jo" } else { "Edith: Hugh Jo" }
  })
}

test "only the secretary shares out, and only among helpers" {
  play(() => {
    club = sample_club()
    for other in [copy club.hugh.client, give_sign_in(club.edith_id, "Edith")] {
      expect other.send(Server.rounds.share_out([copy club.hugh.id])) fails e
        and e.kind is :forbidden
    }

    change_role(club.jo.id, none)
    expect share_among([club.hugh, club.jo]) fails e
      and e.message == "Only a helper can have a place."
    expect share_among([]) fails e and e.message == "First tick the helpers to share out among."
    expect stored_rows(table: "places").is_empty()
  })
}

test "a helper who takes a place while it's being shared out has it just if they're told so" {
  play(() => {
    club = sample_club()
    statuses = simulate(only: [], () => tasks.map_index(3, i => match i {
      0 => club.jo.client.post_call(Server.rounds.fill(club.edith_id, club.jo.id)).status()
      else =>
        club.secretary.post_call(Server.rounds.share_out([club.hugh.id, club.ida.id])).status()
    }))

    expect statuses[0] is 200 | 400 and statuses[1..] == [200, 200]
    expect places_listed() == [
      if statuses[0] == 200 { "Edith: Hugh Jo" } else { "Edith: Hugh Ida" },
      "Frank: Hugh Ida",
      "Gwen: Hugh Ida",
    ]
  })
}

// ## Through the page

test "Share out goes by the ticks, and says how many members still need a helper" with test_tabs {
  play(() => {
    club = sample_club()
    club.jo.client.send(Server.voting.set_wants_help(true))
    tab = club.secretary.open_tab("/rounds")
    tab.click("Share out")
    expect tab.has_text(css("body"), "First tick the helpers to share out among.")
    tab.click(css("label", text: "Hugh"))
    tab.click("Share out")
    expect tab.is_visible("4 members still need a helper.")
    expect loads_shown(tab) == ["Hugh: 4 members", "Ida: 0 members", "Jo: 0 members"]

    for name in ["Hugh", "Jo"] { tab.click(css("label", text: name)) }
    tab.click("Share out")
    expect tab.is_visible("1 member still needs a helper.")
    expect rows_shown(tab)
      == ["Jo | Hugh | Nobody yet", "Edith | Hugh | Jo", "Frank | Hugh | Jo", "Gwen | Hugh | Jo"]

    tab.click("Remove Jo from Gwen's helpers")
    expect not tab.is_visible("1 member still needs a helper.")
  })
}
