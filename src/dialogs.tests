// What the secretary's dialogs about strikes and rounds have in common.
import test_tabs { css }
import server/scenarios { stored_rows, wait }
import ./main { play }
import ./support/sample { sample_club }
import ./support/setup { cast_stray_vote }

with scenarios

table Asked | heading: Str                           | is_alert: Bool {
  strike    | "Strike out the vote in Edith's name?" | true
  visitor   | "Who will visit Gwen?"                 | false
  successor | "Who will take over Hugh's round?"     | false
  hand_over | "Hand Hugh's 1 member over to Ida?"    | true
}

test "a dialog opens at its heading, where Enter does nothing and Escape closes it" with test_tabs {
  asked = each(Asked.all)
  play(() => {
    club = sample_club()
    club.give(club.frank_id, [club.hugh])
    _ = cast_stray_vote(club.question_id, club.edith_id, "Edith")
    earlier = (stored_rows(table: "ballots"), stored_rows(table: "places"))

    tab = club.secretary.open_tab(
      if asked is :strike { "/questions/{club.question_id}" } else { "/rounds" }
    )
    match asked {
      :strike => tab.click("Strike out the vote in Edith's name")
      :visitor => tab.click("Choose helper 1 for Gwen")
      :successor | :hand_over => tab.click("Hand over Hugh's round")
    }

    if asked is :hand_over { tab.click("Ida (0 members)") }
    expect tab.is_focused(css("dialog h2", text: asked.heading))
    expect tab.name_of(css("dialog")) == asked.heading
    expect (tab.attribute(css("dialog"), "role") == "alertdialog") == asked.is_alert

    tab.press("enter")
    expect tab.texts(css("dialog h2")) == [asked.heading]
    tab.press("escape")
    wait(5s)
    expect tab.count(css("dialog")) == 0
    expect (stored_rows(table: "ballots"), stored_rows(table: "places")) == earlier
  })
}
