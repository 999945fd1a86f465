import tasks
import test_tabs { css }
import server/scenarios { kill, start, stored_rows, wait }
import ../share/roles { Role }
import ../site/src/voice { Voice }
import ./account
import ./main { play }
import ./sign_ins
import ./support/pages { FakeVoice, last_said, loads_shown, rows_shown }
import ./support/sample { sample_club }
import ./support/setup {
  account_id_of, added, change_role, final_votes, give_sign_in, places_listed, signed_in,
  take_away_vote,
}
import ./voting

with scenarios

test "the secretary fills and frees any place, and a helper their own" {
  play(() => {
    club = sample_club()
    club.give(club.edith_id, [club.hugh, club.ida])
    club.jo.client.send(Server.rounds.fill(club.frank_id, club.jo.id))
    expect places_listed() == ["Edith: Hugh Ida", "Frank: Jo", "Gwen:"]

    club.secretary.send(Server.rounds.free(club.frank_id, club.jo.id))
    club.hugh.client.send(Server.rounds.free(club.edith_id, club.hugh.id))
    club.jo.client.send(Server.rounds.free(club.edith_id, club.jo.id))
    kill()
    start([])
    expect places_listed() == ["Edith: Ida", "Frank:", "Gwen:"]
  })
}

test "a member is listed while they want help or need a second visit, and keeps their places" {
  ending = each("second visit", "own vote", "close", "no vote")
  play(() => {
    club = sample_club()
    edith = give_sign_in(club.edith_id, "Edith")
    club.give(club.edith_id, [club.hugh])
    club.hugh.client.send(club.gardens_for(club.edith_id))
    edith.send(Server.voting.set_wants_help(false))
    expect places_listed() == ["Edith: Hugh", "Frank:", "Gwen:"]

    match ending {
      "second visit" => club.ida.client.send(club.gardens_for(club.edith_id))
      "own vote" => edith.send(Server.voting.cast(club.question_id, 0))
      "close" => wait(168h)
      else => take_away_vote(club.edith_id)
    }

    expect places_listed() == ["Frank:", "Gwen:"]
    expect club.secretary.send(Server.rounds.fill(club.edith_id, club.ida.id)) fails e
      and e.message == "They don't need a helper just now."
    if ending == "no vote" { return }
    edith.send(Server.voting.set_wants_help(true))
    expect places_listed() == ["Edith: Hugh", "Frank:", "Gwen:"]
  })
}

test "a place is refused to anyone who may not have it or give it, and nothing changes" {
  play(() => {
    club = sample_club()
    (secretary, hugh, edith) =
      (club.secretary, club.hugh.client, give_sign_in(club.edith_id, "Edith"))
    secretary_id = secretary.send(Server.account.me()).id
    club.jo.client.send(Server.voting.set_wants_help(true))
    club.give(club.edith_id, [club.hugh, club.ida])
    club.give(club.frank_id, [club.hugh])
    earlier = stored_rows(table: "places")
    for (member_id, helper_id, reason) in [
      (copy club.edith_id, copy club.jo.id, "That place is taken. Edith already has two helpers."),
      (copy club.frank_id, copy club.hugh.id, "Frank is already on Hugh's round."),
      (copy club.jo.id, copy club.jo.id, "Nobody can be their own helper."),
      (copy club.frank_id, copy club.gwen_id, "Only a helper can have a place."),
      (copy club.frank_id, copy club.edith_id, "Only a helper can have a place."),
      (copy club.frank_id, secretary_id, "Only a helper can have a place."),
      ("nobody", copy club.hugh.id, "They don't need a helper just now."),
    ] {
      expect secretary.send(Server.rounds.fill(member_id, helper_id)) fails e
        and e.message == reason
      expect edith.send(Server.rounds.fill(member_id, helper_id)) fails e and e.kind is :forbidden
    }

    for call in [
      Server.rounds.fill(club.frank_id, club.ida.id),
      Server.rounds.free(club.edith_id, club.ida.id),
    ] {
      expect hugh.send(call) fails e and e.message == "That's another helper's round."
      expect edith.send(call) fails e and e.kind is :forbidden
    }

    expect stored_rows(table: "places") == earlier
  })
}

test "of two helpers who ask for the last place at once, one gets it and the other is told" {
  play(() => {
    club = sample_club()
    club.give(club.frank_id, [club.ida])
    answers = simulate(only: [], () => tasks.map([copy club.hugh, copy club.jo], helper => {
      helper.client.send(Server.rounds.fill(club.frank_id, helper.id)) catch e { return e.message }
      "got it"
    }))

    expect answers.sorted() == ["That place is taken. Frank already has two helpers.", "got it"]
    expect places_listed()[1]
      == if answers[0] == "got it" { "Frank: Hugh Ida" } else { "Frank: Ida Jo" }
  })
}

// ## Someone who stops being a helper

test "someone who stops being a helper loses their places for good, and their entry stands" {
  role: Role? = each(some(Role.member), some(Role.secretary), none)
  play(() => {
    club = sample_club()
    gwen = give_sign_in(club.gwen_id, "Gwen")
    for id in [copy club.edith_id, copy club.gwen_id] { club.give(id, [club.hugh, club.ida]) }
    gwen.send(Server.voting.set_wants_help(false))
    club.hugh.client.send(club.gardens_for(club.edith_id))
    change_role(club.hugh.id, role)
    expect places_listed() == ["Edith: Ida", "Frank:"]
    expect signed_in("secretary").send(Server.rounds.helpers()).map(it => it.name) == ["Ida", "Jo"]

    club.ida.client.send(club.gardens_for(club.edith_id))
    if role is none {
      _ = give_sign_in(club.hugh.id, "Hugh", :helper)
    } else {
      change_role(club.hugh.id, Role.helper)
    }

    gwen.send(Server.voting.set_wants_help(true))
    expect places_listed() == ["Edith: Ida", "Frank:", "Gwen: Ida"]
    expect final_votes(club.question_id) == [0, 1, 0]
  })
}

test "a helper who is invited again keeps their places only if it's as a helper" {
  role = each(Role.all)
  play(() => {
    (secretary, edith, kay) =
      (signed_in("secretary"), added("Edith"), added("Kay", wants_help: false))
    secretary.send(Server.sign_ins.invite(kay, "kay@example.com", :helper))
    secretary.send(Server.rounds.fill(edith, kay))
    secretary.send(Server.sign_ins.invite(kay, "kay@example.com", role))
    expect places_listed() == [if role is :helper { "Edith: Kay" } else { "Edith:" }]
  })
}

test "a helper who is given places just as they stop being one is left with none" {
  is_removal = each(true, false)
  play(() => {
    club = sample_club()
    account_id = account_id_of(club.hugh.id)
    statuses = simulate(only: [], () => tasks.map_index(3, i => match i {
      0 => club.hugh.client.post_call(Server.rounds.fill(club.edith_id, club.hugh.id)).status()
      1 => club.secretary.post_call(Server.rounds.fill(club.frank_id, club.hugh.id)).status()
      _ if is_removal => club.secretary.post_call(Server.sign_ins.remove(account_id)).status()
      else => club.secretary.post_call(Server.sign_ins.set_role(account_id, :member)).status()
    }))

    expect statuses[0] is 200 | 401 | 403 and statuses[1] is 200 | 400 and statuses[2] == 200
    expect places_listed() == ["Edith:", "Frank:", "Gwen:"]
  })
}

// ## Through the page

test "the Rounds screen has free places first, and each helper's number of members" with test_tabs {
  play(() => {
    tab = signed_in("secretary").open_tab("/")
    tab.click("Rounds")
    expect tab.is_visible("Nobody needs a helper just now.")

    club = sample_club()
    _ = (added("Alma"), added("Walter", wants_help: false))
    club.give(club.edith_id, [club.ida, club.hugh])
    club.give(club.frank_id, [club.ida])
    club.give(club.gwen_id, [club.jo])
    take_away_vote(club.gwen_id)
    tab.reload()
    expect tab.is_visible("3 members, 2 with a free place")
    expect loads_shown(tab) == ["Hugh: 1 member", "Ida: 2 members", "Jo: 0 members"]
    expect rows_shown(tab)
      == ["Alma | Nobody yet | Nobody yet", "Frank | Ida | Nobody yet", "Edith | Hugh | Ida"]
  })
}

test "the secretary fills a place from those who may have it, and frees another" with test_tabs {
  play(() => {
    club = sample_club()
    club.jo.client.send(Server.voting.set_wants_help(true))
    club.give(club.jo.id, [club.ida])
    club.give(club.edith_id, [club.hugh, club.ida])
    tab = club.secretary.open_tab("/rounds")
    tab.click("Choose helper 2 for Jo")
    expect tab.texts(css("dialog h2, dialog button"))
      == ["Who will visit Jo?", "Hugh (1 member)", "Cancel"]
    tab.click("Hugh (1 member)")
    tab.click("Remove Ida from Edith's helpers")
    expect places_listed() == ["Jo: Hugh Ida", "Edith: Hugh", "Frank:", "Gwen:"]
    expect rows_shown(tab)[0] == "Edith | Hugh | Nobody yet"

    // Someone else gets there while the secretary is choosing.
    tab.click("Choose helper 2 for Edith")
    club.jo.client.send(Server.rounds.fill(club.edith_id, club.jo.id))
    wait(5s)
    tab.click("Ida (1 member)")
    expect tab.has_text(css("body"), "That place is taken. Edith already has two helpers.")
  })
}

test "a member who wants help sees and hears who will call" with test_tabs, Voice = FakeVoice {} {
  role: Role? = each(some(Role.member), some(Role.secretary), none)
  play(() => {
    club = sample_club()
    tab = give_sign_in(club.edith_id, "Edith").open_tab("/")
    tab.click("Read aloud to me")
    waiting = "1 question is waiting for your vote."
    club.give(club.frank_id, [club.jo])
    expect tab.texts(css(".lead")) == [waiting]

    club.give(club.edith_id, [club.ida, club.hugh])
    wait(5s)
    expect tab.texts(css(".lead")) == ["Your helpers are Hugh and Ida", waiting]
    expect last_said()
      == "Hello, Edith. Your helpers are Hugh and Ida. {waiting} Press Start voting."

    change_role(club.hugh.id, role)
    wait(5s)
    expect tab.texts(css(".lead")) == ["Your helper is Ida", waiting]
    expect last_said().starts_with("Hello, Edith. Your helper is Ida. ")

    tab.click("I no longer need a helper")
    expect tab.texts(css(".lead")) == [waiting]
    expect last_said() == "Hello, Edith. {waiting} Press Start voting."
    tab.click("Ask for a helper")
    expect tab.is_visible("Your helper is Ida")
  })
}
