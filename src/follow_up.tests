import test_tabs { css }
import server/scenarios { becomes_true, wait }
import ../share/roles { Role }
import ./main { play }
import ./people { Details }
import ./support/sample { Club, busy_club, disagreeing_club, sample_club }
import ./support/setup {
  added, change_role, edit_person, give_sign_in, lunch, opened, progress_on, set_contact, signed_in,
  voter, votes_on,
}
import ./visits
import ./voting

with scenarios

fn ediths_progress(club: Club) -> Progress { progress_on(club.question_id, club.edith_id) }

fn starting_again(club: Club) -> calls.ExportCall<()> {
  Server.follow_up.start_again(club.question_id, club.edith_id, Seen.of(ediths_progress(club)))
}

test "after a disagreement, it takes two new entries to confirm an answer" {
  play(() => {
    club = disagreeing_club()
    expect ediths_progress(club).standing is :disagreed
    late = starting_again(club)
    club.secretary.send(late)
    club.ida.client.send(club.entering(0))
    expect ediths_progress(club).standing is :needs_second_visit
    club.hugh.client.send(club.entering(0))

    expect club.secretary.send(late) fails e and e.code == "changed_elsewhere"
    expect ediths_progress(club).standing is :confirmed
    expect ediths_progress(club).visits.map(visit => visit.helper) == ["Ida", "Hugh"]
  })
}

test "starting again is refused with no visits, once the member has voted, and after the close" {
  play(() => {
    club = sample_club()
    expect club.secretary.send(starting_again(club)) fails e and e.message.contains("no visits")
    club.hugh.client.send(club.entering(0))
    give_sign_in(club.edith_id, "Edith").send(Server.voting.cast(club.question_id, 2))
    expect club.secretary.send(starting_again(club)) fails e
      and e.message.contains("for themselves")
    wait(168h)
    expect club.secretary.send(starting_again(club)) fails e and e.message.contains("has closed")
  })
}

test "a helper can't see who disagreed, or start their visits again" {
  play(() => {
    club = disagreeing_club()
    for other in [copy club.hugh.client, give_sign_in(club.frank_id, "Frank")] {
      expect other.send(Server.follow_up.open_questions()) fails e and e.kind is :forbidden
      expect other.send(Server.follow_up.one(club.question_id)) fails e and e.kind is :forbidden
      expect other.send(starting_again(club)) fails e and e.kind is :forbidden
    }
  })
}

// ## Through the page

test "the secretary's list has who disagreed, and who needs which visit" with test_tabs {
  play(() => {
    club = busy_club()
    set_contact(club.edith_id, "Flat 4")
    for helper in [copy club.hugh.client, copy club.ida.client] {
      helper.send(Server.voting.cast(club.question_id, 0))
    }

    pat = added("Pat")
    for helper in [copy club.hugh.client, copy club.ida.client] {
      helper.send(Server.visits.enter(club.question_id, pat, 1))
    }

    tab = signed_in("secretary").open_tab("/follow-up")
    expect tab.texts(css(".turnout p"))
      == ["5 of 11 counted. 3 voted themselves, and 2 through helpers."]
    expect tab.is_visible("Closes Monday, Mar 8 at 9:00 AM")
    expect tab.attribute(css(".bar > div"), "style")?.contains("45%") == true
    expect tab.texts(css(".group h3, .group li p")) == [
      "Answers disagreed (1)",
      "Edith · Flat 4",
      "Hugh asked on Monday, Mar 1 at 9:00 AM",
      "Ida asked on Monday, Mar 1 at 10:30 AM",
      "Need a second visit (2)",
      "Bea",
      "Ida asked on Monday, Mar 1 at 10:30 AM",
      "Walter",
      "Ida asked on Monday, Mar 1 at 10:30 AM",
      "Need a first visit (1)",
      "Gwen",
    ]

    tab.click("Start again for Edith")
    tab.click("Yes, start again")
    expect tab.texts(css(".group h3, .group strong"))
      == ["Need a second visit (2)", "Bea", "Walter", "Need a first visit (2)", "Edith", "Gwen"]
  })
}

test "the secretary's first screen counts each member once, and follows the helpers"
    with test_tabs {
  play(() => {
    (club, _) = (busy_club(), opened(wording: lunch()))
    tab = signed_in("secretary").open_tab("/")
    expect tab.texts(css("dt, dd"))
      == ["Answers disagreed", "1", "Need a second visit", "2", "Need a first visit", "6"]
    club.hugh.client.send(Server.visits.enter(club.question_id, added("Pat"), 0))
    expect becomes_true(5s, () => tab.texts(css("dd")) == ["1", "3", "7"])
  })
}

test "a question lists every voter while it's open, and then only those who answered"
    with test_tabs {
  play(() => {
    tab = signed_in("secretary").open_tab("/questions/{busy_club().question_id}")
    expect tab.texts(css("tbody td:first-child")).join(" ")
      == "Alma Bea Edith Frank Gus Gwen Hugh Ida Jo Walter"
    expect tab.count(css("tbody button")) == 5
    tab.click("Close now")
    expect tab.has_text(css("dialog"), "4 members have answers that two helpers haven't confirmed")
    tab.click("Close it")
    expect tab.count(css("tbody button")) == 0
    expect tab.texts(css("tbody td")).chunks(3).map(cells => cells.join(" | ")) == [
      "Alma | Confirmed by two helpers | Ida, then Hugh",
      "Bea | One visit only | Ida",
      "Edith | Helpers disagreed | Hugh, then Ida",
      "Frank | Voted themselves | Ida",
      "Gus | One visit only | Ida",
      "Walter | One visit only | Ida",
    ]
  })
}

test "a helper who has become secretary is sent to another secretary" with test_tabs {
  play(() => {
    club = disagreeing_club()
    club.leave_only_edith_waiting()
    change_role(club.hugh.id, Role.secretary)
    expect club.hugh.client.open_tab("/follow-up").texts(css(".group h3, .group strong"))
      == ["Ask another secretary, as you were one of the helpers (1)", "Edith"]
  })
}

test "a helper who has become secretary is warned of answers that may not count" with test_tabs {
  play(() => {
    club = disagreeing_club()
    change_role(club.hugh.id, Role.secretary)
    tab = club.hugh.client.open_tab("/questions/{club.question_id}")
    tab.click("Close now")
    expect tab.has_text(
      css("dialog"),
      "1 member has an answer that's hidden from you, which counts only if both helpers agreed.",
    )
  })
}

test "whoever the secretary is, no figure is wrong and no answer is lost without a warning"
    with test_tabs {
  heard: List<Int> = each([0], [0, 0], [0, 1])
  was_helper = each(false, true)
  play(() => {
    club = sample_club()
    club.leave_only_edith_waiting()
    for i, choice in heard {
      [copy club.hugh.client, copy club.ida.client][i].send(club.entering(choice))
    }

    if was_helper { change_role(club.hugh.id, Role.secretary) }

    tab = (if was_helper { club.hugh.client } else { signed_in("secretary") }).open_tab("/")
    is_flagged = tab.texts(css("dd")).any(figure => figure != "0")

    tab.visit("/questions/{club.question_id}")
    turnout = tab.texts(css(".turnout strong"))[0]
    tab.click("Close now")
    is_warned = tab.has_text(css("dialog"), "1 member has an answer")
    tab.click("Close it")

    counted = votes_on(club.question_id).sum()
    is_hidden = was_helper and heard.size == 2
    expect turnout == if is_hidden { "At least 0 of 6 counted." } else { "{counted} of 6 counted." }
    expect is_flagged == (is_hidden or counted == 0)
    expect is_warned == (is_hidden or counted == 0)
  })
}

test "the secretary is told if starting again would bring no helper" with test_tabs {
  play(() => {
    club = disagreeing_club()
    give_sign_in(club.edith_id, "Edith").send(Server.voting.set_wants_help(false))
    tab = signed_in("secretary").open_tab("/follow-up")
    tab.click("Start again for Edith")
    expect tab.has_text(css("dialog"), "No helper will visit, since Edith isn't down for visits.")
  })
}

test "starting again promises new visits just when helpers will be sent the member" with test_tabs {
  details = Details { ..voter("Edith", wants_help: each(true, false)), has_vote: each(true, false) }
  heard: List<Int> = each([0], [0, 0], [0, 1])
  play(() => {
    club = sample_club()
    for i, choice in heard {
      [copy club.hugh.client, copy club.ida.client][i].send(club.entering(choice))
    }

    edit_person(club.edith_id, _ => details)

    tab = club.secretary.open_tab("/questions/{club.question_id}")
    tab.click("Start again for Edith")
    is_promised = tab.has_text(css("dialog"), "two new visits")
    is_warned = tab.has_text(css("dialog"), "No helper will visit")
    tab.click("Yes, start again")
    is_listed = club.hugh.client.send(Server.visits.list()).any(it => it.name == "Edith")
    expect (is_promised, is_warned) == (is_listed, not is_listed)
  })
}
