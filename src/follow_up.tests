import server/scenarios { wait }
import ./account { signed_in }
import ./main { play }
import ./sign_ins { account_id_of, give_sign_in, invited }
import ./visits { Club, small_club }
import ./voting

with scenarios

fn ediths_progress(club: Club) -> Progress {
  members = signed_in("secretary").send(Server.follow_up.one(club.question_id)).members
  members.first_where(member => member.id == club.edith_id)?.progress else panic("not listed")
}

fn disagreeing_club() -> Club {
  club = small_club()
  club.hugh.send(club.entering(0))
  club.ida.send(club.entering(1))
  club
}

fn starting_again(club: Club) -> calls.ExportCall<()> {
  Server.follow_up.start_again(club.question_id, club.edith_id, Seen.of(ediths_progress(club)))
}

test "after a disagreement, it takes two new entries to confirm an answer" {
  play(() => {
    (secretary, club) = (signed_in("secretary"), disagreeing_club())
    expect ediths_progress(club).standing is :disagreed
    late = starting_again(club)
    secretary.send(late)
    club.ida.send(club.entering(0))
    expect ediths_progress(club).standing is :needs_second_visit
    club.hugh.send(club.entering(0))

    expect secretary.send(late) fails e and e.code == "changed_elsewhere"
    expect ediths_progress(club).standing is :confirmed
    expect ediths_progress(club).visits.map(visit => visit.helper) == ["Ida", "Hugh"]
  })
}

test "starting again is refused with no visits, once the member has voted, and after the close" {
  play(() => {
    (secretary, club) = (signed_in("secretary"), small_club())
    expect secretary.send(starting_again(club)) fails e and e.message.contains("no visits")
    club.hugh.send(club.entering(0))
    give_sign_in(club.edith_id, "Edith").send(Server.voting.cast(club.question_id, 2))
    expect secretary.send(starting_again(club)) fails e and e.message.contains("for themselves")
    wait(168h)
    expect secretary.send(starting_again(club)) fails e and e.message.contains("has closed")
  })
}

test "a helper can't see who disagreed, or start their visits again" {
  play(() => {
    club = disagreeing_club()
    for other in [copy club.hugh, invited("Frank").client] {
      expect other.send(Server.follow_up.open_questions()) fails e and e.kind is :forbidden
      expect other.send(Server.follow_up.one(club.question_id)) fails e and e.kind is :forbidden
      expect other.send(starting_again(club)) fails e and e.kind is :forbidden
    }
  })
}
