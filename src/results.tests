import tasks
import test_tabs { css }
import server/scenarios { anonymous, kill, move_clock, set_disk_fault, start, wait }
import ./main { play }
import ./questions
import ./support/sample { busy_club, sample_club }
import ./support/setup {
  final_votes, give_sign_in, invited, lunch, opened, outing, signed_in, take_away_vote, votes_on,
}
import ./voting

with scenarios

test "a member's own vote replaces a confirmed one, and is counted once" {
  play(() => {
    (club, choice) = (sample_club(), each(0, 1))
    club.hugh.client.send(club.entering(0))
    club.ida.client.send(club.entering(0))
    give_sign_in(club.edith_id, "Edith").send(Server.voting.cast(club.question_id, choice))
    expect final_votes(club.question_id) == if choice == 0 { [1, 0, 0] } else { [0, 1, 0] }
  })
}

test "a confirmed answer still counts after its member has left, and after a restart" {
  play(() => {
    club = sample_club()
    club.hugh.client.send(club.entering(1))
    club.ida.client.send(club.entering(1))
    take_away_vote(club.edith_id)
    kill()
    start([])
    expect final_votes(club.question_id) == [0, 1, 0]
  })
}

test "nobody sees totals before the close, or ever for a withdrawn question" {
  play(() => {
    (secretary, open, withdrawn) = (signed_in("secretary"), opened(), opened())
    secretary.send(Server.questions.withdraw(withdrawn))
    expect secretary.send(Server.results.list(0)).outcomes.is_empty()
    expect secretary.send(Server.results.one(open)) is none
    wait(168h)
    expect secretary.send(Server.results.list(0)).outcomes.map(it => it.id) == [open]
    expect secretary.send(Server.results.one(withdrawn)) is none
    expect anonymous().send(Server.results.list(0)) fails e and e.kind is :signed_out
  })
}

// Otherwise the secretary, who sees who has voted, could tell what the last member chose.
test "totals aren't shown while a vote from before the close is still being saved" {
  play(() => {
    (edith, id, secretary) = (invited("Edith").client, opened(), signed_in("secretary"))
    secretary.send(Server.questions.reschedule(id, Clock.now() + 10s))
    wait(9s)
    set_disk_fault(:slow(2s))
    (_, early) = tasks.all(
      () => edith.send(Server.voting.cast(id, 0)),
      () => {
        wait(1500ms)
        secretary.send(Server.results.one(id))
      },
    )

    expect early is none
    set_disk_fault(:ok)
    wait(10s)
    expect votes_on(id) == [1, 0, 0]
  })
}

test "a closed question stays closed, with the same totals, if the clock is set back" {
  play(() => {
    (edith, id, secretary) = (invited("Edith").client, opened(), signed_in("secretary"))
    edith.send(Server.voting.cast(id, 1))
    if each(true, false) { secretary.send(Server.questions.close_now(id)) } else { wait(169h) }
    move_clock(-3h)
    expect edith.send(Server.voting.cast(id, 0)) fails e
      and e.message == "Voting on this question has closed."
    expect secretary.send(Server.questions.reschedule(id, Clock.now() + 24h)) fails e
      and e.kind is :forbidden
    expect votes_on(id) == [0, 1, 0]
  })
}

test "a question whose time passes while the server is down is counted once it's back" {
  play(() => {
    (edith, id) = (invited("Edith").client, opened())
    edith.send(Server.voting.cast(id, 2))
    kill()
    wait(200h)
    start([])
    wait(2s)
    expect votes_on(id) == [0, 0, 1]
  })
}

// ## Through the page

test "the results count own votes and matching pairs, and leave out the rest" with test_tabs {
  play(() => {
    (club, lunch_id) = (busy_club(), opened(wording: lunch()))
    club.hugh.client.send(Server.voting.cast(club.question_id, 2))
    club.ida.client.send(Server.voting.cast(lunch_id, 1))
    _ = final_votes(club.question_id)

    tab = club.hugh.client.open_tab("/results")
    expect tab.texts(css("h2, section p")) == [
      "Where shall we go?",
      "The club chose “A concert”.",
      "The seaside: 1 vote",
      "The gardens: 0 votes",
      "A concert: 2 votes",
      "3 votes counted. Closed March 1, 2027.",
    ]
    for (row, width) in [(1, "33%"), (2, " 0%"), (3, "66%")] {
      expect tab.attribute(css("li:nth-child({row}) .bar > div"), "style")?.contains(width) == true
    }

    office = signed_in("secretary").open_tab("/questions/{club.question_id}")
    expect office.texts(css(".totals p")) == tab.texts(css(".totals p"))
  })
}

test "a tie, and a question that nobody answered, name no winner" with test_tabs {
  play(() => {
    (club, lunch_id) = (sample_club(), opened(wording: lunch()))
    club.hugh.client.send(Server.voting.cast(club.question_id, 2))
    club.ida.client.send(Server.voting.cast(club.question_id, 0))
    _ = (final_votes(lunch_id), final_votes(club.question_id))
    expect club.hugh.client.open_tab("/results").texts(css(".verdict"))
      == ["It's a tie between “The seaside” and “A concert”.", "No votes were counted."]
  })
}

test "older results are on later pages" with test_tabs {
  play(() => {
    for number in 1..=6 { _ = final_votes(opened(wording: outing(title: "{number}"))) }
    tab = invited("Edith").client.open_tab("/results")
    expect tab.texts(css("h2")) == ["6", "5", "4", "3", "2"]
    tab.click("Older results")
    expect tab.texts(css("h2, main > .row a")) == ["1", "Newer results"]
  })
}

test "the totals appear on an open screen when the time comes" with test_tabs {
  play(() => {
    (edith, id) = (invited("Edith").client, opened(wording: lunch()))
    edith.send(Server.voting.cast(id, 1))
    signed_in("secretary").send(Server.questions.reschedule(id, Clock.now() + 1m))
    tab = edith.open_tab("/results")
    expect tab.count(css(".totals")) == 0
    wait(65s)
    expect tab.texts(css(".totals p")) == ["Yes: 0 votes", "No: 1 vote"]
  })
}
