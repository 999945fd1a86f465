// Putting right a vote that was cast in the wrong name.
import test_tabs { BrowserTab, css }
import server/scenarios
import ./account { signed_in }
import ./main { play }
import ./people { added }
import ./questions { opened }
import ./results { final_votes }
import ./sign_ins { account_id_of, give_sign_in, invited }
import ./visits
import ./voting

with scenarios

// Returns the id that its account had.
pub fn take_away_sign_in(person_id: Str) -> Text {
  account_id = account_id_of(person_id)
  signed_in("secretary").send(Server.sign_ins.remove(account_id))
  account_id
}

fn strike_out_by_page(question_id: Str, name: Str) -> BrowserTab {
  tab = signed_in("secretary").open_tab("/questions/{question_id}")
  tab.click("Strike out the vote in {name}'s name")
  tab.click("Yes, strike it out")
  tab
}

test "Gus, who voted on Frank's line and then on his own, is counted once, and so is Frank"
    with test_tabs {
  play(() => {
    (id, frank) = (opened(), added("Frank"))
    for helper in ["Hugh", "Ida"] {
      invited(helper, :helper).client.send(Server.visits.enter(id, frank, 1))
    }

    give_sign_in(frank, "Gus").send(Server.voting.cast(id, 0))
    _ = take_away_sign_in(frank)
    invited("Gus").client.send(Server.voting.cast(id, 0))

    tab = strike_out_by_page(id, "Frank")
    expect tab.is_visible("Confirmed by two helpers")
    expect final_votes(id) == [1, 1, 0]
  })
}
