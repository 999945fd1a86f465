// Giving one helper's whole round to another.
import tasks
import server/scenarios { kill, start, stored_rows }
import ../share/roles { Role }
import ./account { signed_in }
import ./main { play }
import ./rounds { HandedOver, Team, places_listed, stand_down, team }
import ./sign_ins { Someone, account_id_of, give_sign_in, invited }
import ./visits
import ./voting { take_away_vote }

with scenarios

// Returns a team whose places are `at_first`, and Kit, a fourth helper who has no members.
fn team_and_kit() -> (Team, Someone) {
  club = team()
  club.give(club.edith, [club.hugh, club.ida])
  club.give(club.frank, [club.hugh, club.ida])
  club.give(club.gwen, [club.ida, club.jo])
  (club, invited("Kit", :helper))
}

const at_first: List<Text> = ["Edith: Hugh Ida", "Frank: Hugh Ida", "Gwen: Ida Jo"]

fn hand_over(from: Someone, to: Someone) -> HandedOver {
  signed_in("secretary").send(Server.rounds.hand_over(from.id, to.id))
}

test "a helper who takes over a round has it as well as their own, even after a restart" {
  play(() => {
    (club, _) = team_and_kit()
    expect hand_over(club.hugh, club.jo) == HandedOver { gained: 2, left_free: 0 }
    kill()
    start([])
    expect places_listed() == ["Edith: Ida Jo", "Frank: Ida Jo", "Gwen: Ida Jo"]
  })
}

test "a place is left free if the new helper has the other one, or is that member" {
  is_jo_listed = each(true, false)
  play(() => {
    (club, kit) = team_and_kit()
    club.jo.client.send(Server.voting.set_wants_help(true))
    club.give(club.jo.id, [club.ida, kit])
    club.jo.client.send(Server.voting.set_wants_help(is_jo_listed))
    expect hand_over(club.ida, club.jo)
      == HandedOver { gained: 2, left_free: if is_jo_listed { 2 } else { 1 } }
    club.jo.client.send(Server.voting.set_wants_help(true))
    expect places_listed() == ["Jo: Kit", "Edith: Hugh Jo", "Frank: Hugh Jo", "Gwen: Jo"]
  })
}

test "a helper who takes over a member whom they've already asked can't ask again" {
  play(() => {
    (club, kit) = team_and_kit()
    kit.client.send(club.gardens_for(club.edith))
    expect hand_over(club.hugh, kit).gained == 2
    expect kit.client.send(Server.visits.sheet(kit.id)).visits.map(it => it.name) == ["Frank"]
    expect kit.client.send(club.gardens_for(club.edith)) fails e and e.kind is :invalid
  })
}

test "only the secretary hands over, and only a round that has members, to another helper" {
  play(() => {
    (club, kit) = team_and_kit()
    earlier = stored_rows(table: "places")
    for other in [copy club.hugh.client, copy kit.client, give_sign_in(club.edith, "Edith")] {
      expect other.send(Server.rounds.hand_over(club.hugh.id, kit.id)) fails e
        and e.kind is :forbidden
    }

    expect hand_over(club.hugh, club.hugh) fails e
      and e.message == "Choose another helper to take over."
    expect hand_over(kit, club.jo) fails e and e.message == "Kit has no members to hand over."
    stranger = Someone { ..kit, id: "nobody" }
    expect hand_over(stranger, club.jo) fails e and e.kind is :not_found
    expect hand_over(club.hugh, stranger) fails e and e.kind is :not_found
    for role in [some(Role.member), some(Role.secretary), none] {
      stand_down(kit.id, role)
      expect hand_over(club.hugh, kit) fails e and e.message == "Kit is no longer a helper."
    }

    // Jo's only place is now for someone who is off the list.
    take_away_vote(club.gwen)
    expect hand_over(club.jo, club.hugh) fails e and e.message == "Jo has no members to hand over."
    expect stored_rows(table: "places") == earlier
  })
}

test "of two secretaries who hand over one round at once, one moves it all and the other is told" {
  play(() => {
    (club, kit) = team_and_kit()
    attempts = [(copy club.secretary, copy club.jo.id), (invited("Sue", :secretary).client, kit.id)]
    answers = simulate(only: [], () => tasks.map(attempts, ((secretary, to_id)) => {
      handed = secretary.send(Server.rounds.hand_over(club.hugh.id, to_id)) catch e {
        return e.message
      }

      "gained {handed.gained}"
    }))

    expect answers.sorted() == ["Hugh has no members to hand over.", "gained 2"]
    taker = if answers[0] == "gained 2" { "Jo" } else { "Kit" }
    expect places_listed() == ["Edith: Ida {taker}", "Frank: Ida {taker}", "Gwen: Ida Jo"]
  })
}

test "a helper who is handed a round just as they stop being one is left with no places" {
  play(() => {
    (club, kit) = team_and_kit()
    account_id = account_id_of(kit.id)
    statuses = simulate(only: [], () => tasks.map_index(2, i => match i {
      0 => club.secretary.post_call(Server.rounds.hand_over(club.hugh.id, kit.id)).status()
      else => club.secretary.post_call(Server.sign_ins.set_role(account_id, :member)).status()
    }))

    expect statuses[0] is 200 | 400 and statuses[1] == 200
    freed: List<Text> = ["Edith: Ida", "Frank: Ida", "Gwen: Ida Jo"]
    expect places_listed() == if statuses[0] == 200 { freed } else { at_first }
  })
}
