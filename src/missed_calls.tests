import test_tabs { BrowserTab, css }
import server/scenarios { kill, start, stored_rows, wait }
import ./main { play }
import ./questions
import ./rounds
import ./support/pages { headings_and_names }
import ./support/sample { Club, sample_club }
import ./support/setup { added, give_sign_in, lunch, opened, share_among }
import ./visits
import ./voting

with scenarios

fn notes_shown(tab: BrowserTab) -> List<Text> { tab.texts(css(".marked")) }

// Each member who has a note, and who called.
fn Club.notes(self) -> List<Text> {
  @secretary.send(Server.rounds.list())
    .filter_map(member => "{member.name}: {try member.plan.not_at_home?.caller}")
}

test "a member who wasn't at home goes last, with a note, until a helper enters an answer"
    with test_tabs {
  play(() => {
    club = sample_club()
    _ = share_among([club.hugh])
    wait(90m)
    hugh = club.hugh.client.open_tab("/visits")
    expect headings_and_names(hugh) == ["Your round (3)", "Edith", "Frank", "Gwen"]
    hugh.click("Not at home: Edith")
    expect headings_and_names(hugh) == ["Your round (3)", "Frank", "Gwen", "Edith"]
    expect hugh.texts(css(".tiles a + p")) == ["First visit", "First visit", "First visit"]
    expect stored_rows(table: "ballots").is_empty()

    (ida, office) = (club.ida.client.open_tab("/visits"), club.secretary.open_tab("/rounds"))
    expect headings_and_names(ida) == ["Need a helper (3)", "Frank", "Gwen", "Edith"]
    for tab in [hugh, ida, office] {
      expect notes_shown(tab) == ["Not at home when Hugh called, on Monday, Mar 1 at 10:30 AM"]
    }

    club.ida.client.send(club.gardens_for(club.edith_id))
    wait(5s)
    expect notes_shown(hugh) + notes_shown(office) == []
    expect headings_and_names(hugh) == ["Your round (3)", "Edith", "Frank", "Gwen"]
  })
}

test "only the latest call is shown, and it puts that member last whatever closes first"
    with test_tabs {
  play(() => {
    (club, lunch_id) = (sample_club(), opened(wording: lunch()))
    club.secretary.send(Server.questions.reschedule(lunch_id, Clock.now() + 3h))
    club.hugh.client.send(Server.visits.enter(lunch_id, club.gwen_id, 0))
    for (helper, member_id) in [
      (copy club.hugh, copy club.edith_id),
      (copy club.hugh, copy club.frank_id),
      (copy club.ida, copy club.edith_id),
    ] {
      wait(1m)
      helper.client.send(Server.visits.not_at_home(member_id))
    }

    expect club.notes() == ["Edith: Ida", "Frank: Hugh"]
    expect headings_and_names(club.hugh.client.open_tab("/visits"))[..4]
      == ["Need a helper (3)", "Gwen", "Frank", "Edith"]
  })
}

test "a note lasts for seven days, whether or not the server has been running" {
  is_stopped = each(true, false)
  play(() => {
    club = sample_club()
    club.secretary.send(Server.questions.reschedule(club.question_id, Clock.now() + 24h * 30))
    club.hugh.client.send(Server.visits.not_at_home(club.frank_id))
    wait(24h * 6)
    expect club.notes() == ["Frank: Hugh"]
    wait(24h - 1m)
    expect club.notes() == ["Frank: Hugh"]

    if is_stopped { kill() }
    wait(2m)
    if is_stopped { start([]) }
    expect club.notes() == []
    wait(24h)
    visit = club.hugh.client.send(Server.visits.one(club.frank_id))
    expect visit.plan.not_at_home is none and visit.questions[0].need is :first_visit
    expect stored_rows(table: "missed_calls").is_empty()
  })
}

test "a note outlasts a refused entry and another member's, and a take-back doesn't bring it back" {
  play(() => {
    club = sample_club()
    hugh = club.hugh.client
    hugh.send(Server.visits.not_at_home(club.edith_id))
    expect hugh.send(Server.visits.enter(club.question_id, club.edith_id, 5)) fails _
    hugh.send(club.gardens_for(club.frank_id))
    expect club.notes() == ["Edith: Hugh"]
    hugh.send(club.gardens_for(club.edith_id))
    hugh.send(Server.visits.take_back(club.question_id, club.edith_id))
    expect club.notes() == []
  })
}

test "Not at home is only for a member who needs a visit from that helper" {
  play(() => {
    club = sample_club()
    (hugh, walter) = (club.hugh.client, added("Walter", wants_help: false))
    hugh.send(club.gardens_for(club.edith_id))
    give_sign_in(club.frank_id, "Frank").send(Server.voting.cast(club.question_id, 0))
    for id in [copy club.edith_id, copy club.frank_id, walter] {
      expect hugh.send(Server.visits.not_at_home(id)) fails e
        and e.message.ends_with(" doesn't need a visit from you just now.")
    }

    expect hugh.send(Server.visits.not_at_home(club.hugh.id)) fails e and e.kind is :forbidden
    club.ida.client.send(Server.visits.not_at_home(club.edith_id))
    club.secretary.send(Server.questions.close_now(club.question_id))
    expect hugh.send(Server.visits.not_at_home(club.gwen_id)) fails e and e.kind is :invalid
    expect club.notes() == ["Edith: Ida"]
  })
}
