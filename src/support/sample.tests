// The club that most scenes start from.
import calls { ExportCall }
import server/scenarios { TestClient, wait }
import ../people { Details }
import ../rounds
import ../visits
import ../voting
import ./setup {
  Someone, added, edit_person, give_sign_in, invited, opened, signed_in, take_away_vote,
}

// An open question, three helpers who have a vote, and three members who want help and have no
// sign-in.
pub data Club {
  secretary: TestClient,
  question_id: Text,
  hugh: Someone,
  ida: Someone,
  jo: Someone,
  edith_id: Text,
  frank_id: Text,
  gwen_id: Text,
}

pub fn sample_club() -> Club {
  Club {
    question_id: opened(),
    hugh: invited("Hugh", :helper),
    ida: invited("Ida", :helper),
    jo: invited("Jo", :helper),
    edith_id: added("Edith"),
    frank_id: added("Frank"),
    gwen_id: added("Gwen"),
    secretary: signed_in("secretary"),
  }
}

// Frank and Gwen stop wanting help.
pub fn Club.leave_only_edith_waiting(self) {
  for id in [copy @frank_id, copy @gwen_id] {
    edit_person(id, it => Details { ..it, wants_help: false })
  }
}

pub fn Club.give(self, member_id: Str, helpers: [Someone]) {
  for helper in helpers { @secretary.send(Server.rounds.fill(member_id, helper.id)) }
}

// The call that enters an answer for Edith.
pub fn Club.entering(self, choice: Int) -> ExportCall<()> {
  Server.visits.enter(@question_id, @edith_id, choice)
}

// The call that enters "The gardens" for this member.
pub fn Club.gardens_for(self, member_id: Str) -> ExportCall<()> {
  Server.visits.enter(@question_id, member_id, 1)
}

pub fn disagreeing_club() -> Club {
  club = sample_club()
  club.hugh.client.send(club.entering(0))
  wait(90m)
  club.ida.client.send(club.entering(1))
  club
}

// Edith's helpers disagreed. Alma is confirmed, Walter and Bea have had one visit, and Gwen none.
// Frank voted after one visit, Gus left after one, and no helper has voted.
pub fn busy_club() -> Club {
  club = disagreeing_club()
  (walter, bea, alma, gus) = (added("Walter"), added("Bea"), added("Alma"), added("Gus"))
  for id in [copy walter, copy bea, copy alma, copy club.frank_id, copy gus] {
    club.ida.client.send(Server.visits.enter(club.question_id, id, 2))
  }

  club.hugh.client.send(Server.visits.enter(club.question_id, alma, 2))
  give_sign_in(club.frank_id, "Frank").send(Server.voting.cast(club.question_id, 0))
  take_away_vote(gus)
  club
}
