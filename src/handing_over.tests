// Giving one helper's whole round to another.
import tasks
import test_tabs { BrowserTab, css }
import server/scenarios { kill, start, stored_rows, wait }
import ../share/roles { Role }
import ./main { play }
import ./sign_ins
import ./support/pages { headings_and_names, loads_shown, rows_shown }
import ./support/sample { Club, sample_club }
import ./support/setup {
  Someone, account_id_of, added, change_role, final_votes, give_sign_in, invited, places_listed,
  progress_on, share_among, signed_in, take_away_vote,
}
import ./visits
import ./voting
import ./questions

with scenarios

// Returns a club whose places are `at_first`, and Kit, a fourth helper who has no members.
fn club_and_kit() -> (Club, Someone) {
  club = sample_club()
  club.give(club.edith_id, [club.hugh, club.ida])
  club.give(club.frank_id, [club.hugh, club.ida])
  club.give(club.gwen_id, [club.ida, club.jo])
  (club, invited("Kit", :helper))
}

const at_first: List<Text> = ["Edith: Hugh Ida", "Frank: Hugh Ida", "Gwen: Ida Jo"]

fn pass_round(from: Someone, to: Someone) -> HandedOver {
  signed_in("secretary").send(Server.rounds.hand_over(from.id, to.id))
}

test "a helper who takes over a round has it as well as their own, even after a restart" {
  play(() => {
    (club, _) = club_and_kit()
    expect pass_round(club.hugh, club.jo) == HandedOver { gained: 2, left_free: 0 }
    kill()
    start([])
    expect places_listed() == ["Edith: Ida Jo", "Frank: Ida Jo", "Gwen: Ida Jo"]
  })
}

test "a place is left free if the new helper has the other one, or is that member" {
  is_jo_listed = each(true, false)
  play(() => {
    (club, kit) = club_and_kit()
    club.jo.client.send(Server.voting.set_wants_help(true))
    club.give(club.jo.id, [club.ida, kit])
    club.jo.client.send(Server.voting.set_wants_help(is_jo_listed))
    expect pass_round(club.ida, club.jo)
      == HandedOver { gained: 2, left_free: if is_jo_listed { 2 } else { 1 } }
    club.jo.client.send(Server.voting.set_wants_help(true))
    expect places_listed() == ["Jo: Kit", "Edith: Hugh Jo", "Frank: Hugh Jo", "Gwen: Jo"]
  })
}

test "a helper who takes over a member whom they've already asked can't ask again" {
  play(() => {
    (club, kit) = club_and_kit()
    kit.client.send(club.gardens_for(club.edith_id))
    expect pass_round(club.hugh, kit).gained == 2
    expect kit.client.send(Server.visits.sheet(kit.id)).visits.map(it => it.name) == ["Frank"]
    expect kit.client.send(club.gardens_for(club.edith_id)) fails e and e.kind is :invalid
  })
}

test "only the secretary hands over, and only a round that has members, to another helper" {
  play(() => {
    (club, kit) = club_and_kit()
    earlier = stored_rows(table: "places")
    for other in [copy club.hugh.client, copy kit.client, give_sign_in(club.edith_id, "Edith")] {
      expect other.send(Server.rounds.hand_over(club.hugh.id, kit.id)) fails e
        and e.kind is :forbidden
    }

    expect pass_round(club.hugh, club.hugh) fails e
      and e.message == "Choose another helper to take over."
    expect pass_round(kit, club.jo) fails e and e.message == "Kit has no members to hand over."
    stranger = Someone { ..kit, id: "nobody" }
    expect pass_round(stranger, club.jo) fails e and e.kind is :not_found
    expect pass_round(club.hugh, stranger) fails e and e.kind is :not_found
    for role in [some(Role.member), some(Role.secretary), none] {
      change_role(kit.id, role)
      expect pass_round(club.hugh, kit) fails e and e.message == "Kit is no longer a helper."
    }

    // Jo's only place is now for someone who is off the list.
    take_away_vote(club.gwen_id)
    expect pass_round(club.jo, club.hugh) fails e and e.message == "Jo has no members to hand over."
    expect stored_rows(table: "places") == earlier
  })
}

test "of two secretaries who hand over one round at once, one moves it all and the other is told" {
  play(() => {
    (club, kit) = club_and_kit()
    attempts = [(copy club.secretary, copy club.jo.id), (invited("Sue", :secretary).client, kit.id)]
    answers = simulate(only: [], () => tasks.map(attempts, ((secretary, to_id)) => {
      handed = secretary.send(Server.rounds.hand_over(club.hugh.id, to_id)) catch e {
        return e.message
      }

      "gained {handed.gained}"
    }))

    expect answers.sorted() == ["Hugh has no members to hand over.", "gained 2"]
    taker = if answers[0] == "gained 2" { "Jo" } else { "Kit" }
    expect places_listed() == ["Edith: Ida {taker}", "Frank: Ida {taker}", "Gwen: Ida Jo"]
  })
}

test "a helper who is handed a round just as they stop being one is left with no places" {
  play(() => {
    (club, kit) = club_and_kit()
    account_id = account_id_of(kit.id)
    statuses = simulate(only: [], () => tasks.map_index(2, i => match i {
      0 => club.secretary.post_call(Server.rounds.hand_over(club.hugh.id, kit.id)).status()
      else => club.secretary.post_call(Server.sign_ins.set_role(account_id, :member)).status()
    }))

    expect statuses[0] is 200 | 400 and statuses[1] == 200
    freed: List<Text> = ["Edith: Ida", "Frank: Ida", "Gwen: Ida Jo"]
    expect places_listed() == if statuses[0] == 200 { freed } else { at_first }
  })
}

// ## Through the page

// Goes as far as being asked.
fn choose(tab: BrowserTab, from: Str, to: Str) {
  tab.click("Hand over {from}'s round")
  offered = tab.texts(css("dialog button"))
  tab.click(offered.first_where(it => it.starts_with("{to} (")) else panic("not offered"))
}

fn hand_over_in(tab: BrowserTab, from: Str, to: Str) {
  choose(tab, from, to)
  tab.click("Yes, hand over")
}

fn asked(tab: BrowserTab) -> List<Text> { tab.texts(css("dialog h2, dialog p")) }

fn outcome_shown(tab: BrowserTab) -> Text { tab.texts(css(".note")).join("") }

fn names_on_sheet(helper: Someone) -> List<Text> {
  helper.client.open_tab("/rounds/{helper.id}").texts(css("main h2"))
}

test "the secretary is asked first, and then everyone's screen follows the hand-over"
    with test_tabs {
  play(() => {
    (club, _) = club_and_kit()
    tab = club.secretary.open_tab("/rounds")
    expect tab.count(css(".helpers button")) == 3 and not tab.is_visible("Hand over Kit's round")
    tab.click("Hand over Hugh's round")
    expect tab.texts(css("dialog button"))
      == ["Ida (3 members)", "Jo (1 member)", "Kit (0 members)", "Cancel"]
    tab.click("Cancel")
    choose(tab, "Hugh", "Jo")
    expect asked(tab) == ["Hand Hugh's 2 members over to Jo?", "Hugh will still be a helper."]
    tab.click("Cancel")
    expect asked(tab) == [] and places_listed() == at_first

    hand_over_in(tab, "Hugh", "Jo")
    expect outcome_shown(tab) == "Jo has taken over 2 members from Hugh."
    expect tab.is_focused(css(".note")) and not tab.is_visible("Hand over Hugh's round")
    expect rows_shown(tab) == ["Edith | Ida | Jo", "Frank | Ida | Jo", "Gwen | Ida | Jo"]
    expect give_sign_in(club.edith_id, "Edith")
      .open_tab("/")
      .is_visible("Your helpers are Ida and Jo")
    expect names_on_sheet(club.jo) == ["Edith", "Frank", "Gwen"]
    expect names_on_sheet(club.hugh) == []
    expect headings_and_names(club.hugh.client.open_tab("/visits"))
      == ["On other rounds (3)", "Edith", "Frank", "Gwen"]
  })
}

test "entries stay in their helpers' names, and the new helper makes the second visits"
    with test_tabs {
  play(() => {
    (club, kit) = club_and_kit()
    club.hugh.client.send(club.gardens_for(club.edith_id))
    club.ida.client.send(club.gardens_for(club.frank_id))
    _ = pass_round(club.hugh, kit)
    tab = kit.client.open_tab("/visits")
    expect headings_and_names(tab)[..3] == ["Your round (2)", "Edith", "Frank"]
    expect tab.texts(css(".tiles a + p"))[..2] == ["Second visit", "Second visit"]
    expect club.hugh.client.open_tab("/visits").texts(css("section:has(.rows) h2, .rows strong"))
      == ["Waiting for another helper", "Edith"]

    for id in [copy club.edith_id, copy club.frank_id] { kit.client.send(club.gardens_for(id)) }
    expect progress_on(club.question_id, club.edith_id).visits.map(it => it.helper)
      == ["Hugh", "Kit"]
    expect final_votes(club.question_id) == [0, 2, 0]
  })
}

test "a missed call stays in its helper's name, and a round can be handed back again"
    with test_tabs {
  play(() => {
    (club, kit) = club_and_kit()
    club.hugh.client.send(Server.visits.not_at_home(club.edith_id))
    office = club.secretary.open_tab("/rounds")
    hand_over_in(office, "Hugh", "Kit")
    tab = kit.client.open_tab("/visits")
    expect headings_and_names(tab)[..3] == ["Your round (2)", "Frank", "Edith"]
    expect tab.texts(css(".marked"))
      == ["Not at home when Hugh called, on Monday, Mar 1 at 9:00 AM"]

    hand_over_in(office, "Kit", "Hugh")
    expect outcome_shown(office) == "Hugh has taken over 2 members from Kit."
    expect office.is_focused(css(".note")) and places_listed() == at_first
  })
}

test "a place that's kept for someone off the list is handed over, but isn't counted"
    with test_tabs {
  play(() => {
    (club, _) = club_and_kit()
    club.secretary.send(Server.questions.close_now(club.question_id))
    frank = give_sign_in(club.frank_id, "Frank")
    frank.send(Server.voting.set_wants_help(false))
    tab = club.secretary.open_tab("/rounds")
    choose(tab, "Hugh", "Kit")
    expect asked(tab)[0] == "Hand Hugh's 1 member over to Kit?"
    tab.click("Yes, hand over")
    expect outcome_shown(tab) == "Kit has taken over 1 member from Hugh."
    frank.send(Server.voting.set_wants_help(true))
    expect places_listed() == ["Edith: Ida Kit", "Frank: Ida Kit", "Gwen: Ida Jo"]
  })
}

test "the secretary is told, before and after, of the places that are left free" with test_tabs {
  play(() => {
    (club, kit) = club_and_kit()
    club.jo.client.send(Server.voting.set_wants_help(true))
    club.give(club.jo.id, [club.ida, kit])
    club.give(added("Alma"), [club.ida, kit])
    tab = club.secretary.open_tab("/rounds")
    choose(tab, "Ida", "Jo")
    expect asked(tab) == [
      "Hand Ida's 5 members over to Jo?",
      "2 members will be left with a free place, since Jo can't be both of a member's helpers, or their own helper. Ida will still be a helper.",
    ]
    tab.click("Yes, hand over")
    expect outcome_shown(tab)
      == "Jo has taken over 3 members from Ida. 2 members are left with a free place."
    expect rows_shown(tab)[..2] == ["Gwen | Jo | Nobody yet", "Jo | Kit | Nobody yet"]
  })
}

test "a secretary whose question has gone out of date is told why it's refused" with test_tabs {
  is_kit_stood_down = each(true, false)
  play(() => {
    (club, kit) = club_and_kit()
    tab = club.secretary.open_tab("/rounds")
    choose(tab, "Hugh", "Kit")
    if is_kit_stood_down {
      change_role(kit.id, Role.member)
    } else {
      _ = pass_round(club.hugh, club.jo)
    }

    earlier = stored_rows(table: "places")
    wait(5s)
    tab.click("Yes, hand over")
    reason = if is_kit_stood_down {
      "Kit is no longer a helper."
    } else {
      "Hugh has no members to hand over."
    }

    expect tab.has_text(css("body"), reason) and outcome_shown(tab) == ""
    expect stored_rows(table: "places") == earlier
  })
}

test "a hand-over whose reply is lost still says what was gained" with test_tabs {
  play(() => {
    (club, _) = club_and_kit()
    tab = club.secretary.open_tab("/rounds")
    choose(tab, "Hugh", "Kit")
    tab.set_network(:lost_reply(1))
    tab.click("Yes, hand over")
    wait(30s)
    expect outcome_shown(tab) == "Kit has taken over 2 members from Hugh."
  })
}

test "a helper who has only just been invited takes over 15 members, and no other round changes"
    with test_tabs {
  play(() => {
    helpers = ["Hugh", "Ida", "Jo", "Kit"].map(name => invited(name, :helper))
    for number in 0..30 { _ = added("Member {number}") }
    _ = share_among(helpers)
    secretary = signed_in("secretary")
    secretary.send(
      Server.sign_ins.invite(added("Lena", wants_help: false), "lena@example.com", :helper)
    )
    tab = secretary.open_tab("/rounds")
    hand_over_in(tab, "Hugh", "Lena")
    expect outcome_shown(tab) == "Lena has taken over 15 members from Hugh."
    expect loads_shown(tab) == [
      "Hugh: 0 members", "Ida: 15 members", "Jo: 15 members", "Kit: 15 members", "Lena: 15 members",
    ]
  })
}
