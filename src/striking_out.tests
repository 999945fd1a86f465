// Putting right a vote that was cast in the wrong name.
import test_tabs { BrowserTab, css }
import server/scenarios
import ./account { signed_in }
import ./main { play }
import ./people { added }
import ./questions { opened }
import ./results { final_votes }
import ./sign_ins { account_id_of, give_sign_in, invited }
import ./visits
import ./voting

with scenarios

// Returns the id that its account had.
pub fn take_away_sign_in(person_id: Str) -> Text {
  account_id = account_id_of(person_id)
  signed_in("secretary").send(Server.sign_ins.remove(account_id))
  account_id
}

fn strike_out_by_page(question_id: Str, name: Str) -> BrowserTab {
  tab = signed_in("secretary").open_tab("/questions/{question_id}")
  tab.click("Strike out the vote in {name}'s name")
  tab.click("Yes, strike it out")
  tab
}

test "Gus, who voted on Frank's line and then on his own, is counted once, and so is Frank"
    with test_tabs {
  play(() => {
    (id, frank) = (opened(), added("Frank"))
    for helper in ["Hugh", "Ida"] {
      invited(helper, :helper).client.send(Server.visits.enter(id, frank, 1))
    }

    give_sign_in(frank, "Gus").send(Server.voting.cast(id, 0))
    _ = take_away_sign_in(frank)
    invited("Gus").client.send(Server.voting.cast(id, 0))

    tab = strike_out_by_page(id, "Frank")
    expect tab.is_visible("Confirmed by two helpers")
    expect final_votes(id) == [1, 1, 0]
  })
}

// Two questions get the same answers, apart from the votes that are struck out of the first.
test "once wrong votes are struck out, everyone sees what they would have without them"
    with test_tabs {
  set_time_limit(2m)
  heard: List<Int> = each([], [1], [1, 1], [1, 2])
  had_voted = each(false, true)
  strangers: List<Text> = each(["Gus"], ["Gus", "Pat"])
  play(() => {
    (mistaken, twin, frank) = (opened(), opened(), added("Frank"))
    both = [copy mistaken, copy twin]
    helpers = ["Hugh", "Ida"].map(name => invited(name, :helper).client)
    for i, choice in heard {
      for id in both { helpers[i].send(Server.visits.enter(id, frank, choice)) }
    }

    if had_voted {
      old_address = give_sign_in(frank, "Frankie")
      for id in both { old_address.send(Server.voting.cast(id, 2)) }
      _ = take_away_sign_in(frank)
    }

    for name in strangers {
      stranger = give_sign_in(frank, name)
      for choice in [1, 0] { stranger.send(Server.voting.cast(mistaken, choice)) }
      _ = take_away_sign_in(frank)
    }

    for _ in strangers { strike_out_by_page(mistaken, "Frank").close() }

    office = both.map(id => signed_in("secretary").open_tab("/questions/{id}"))
    expect office[0].texts(css(".turnout p, td")) == office[1].texts(css(".turnout p, td"))
    for helper in helpers {
      needs = helper.send(Server.visits.one(frank)).questions.map(question => question.need)
      expect needs[0] == needs[1]
    }

    franks_own = give_sign_in(frank, "Frank").send(Server.voting.list())
    expect franks_own[0].ballot == franks_own[1].ballot
    expect final_votes(mistaken) == final_votes(twin)
  })
}
