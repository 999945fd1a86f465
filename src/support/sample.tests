// The club that most scenes start from.
import calls { ExportCall }
import server/scenarios { TestClient, wait }
import ../rounds
import ../visits
import ../voting
import ./setup { Someone, added, give_sign_in, invited, opened, signed_in, take_away_vote }

// An open question, two helpers, and a member who wants their help.
pub data Club { question_id: Text, hugh: TestClient, ida: TestClient, edith_id: Text }

pub fn small_club() -> Club {
  Club {
    question_id: opened(),
    hugh: invited("Hugh", :helper).client,
    ida: invited("Ida", :helper).client,
    edith_id: added("Edith"),
  }
}

// The call that enters an answer for Edith.
pub fn Club.entering(self, choice: Int) -> ExportCall<()> {
  Server.visits.enter(@question_id, @edith_id, choice)
}

// An open question, three helpers, and the ids of three members who want help.
pub data Team {
  secretary: TestClient,
  question_id: Text,
  hugh: Someone,
  ida: Someone,
  jo: Someone,
  edith: Text,
  frank: Text,
  gwen: Text,
}

pub fn team() -> Team {
  Team {
    question_id: opened(),
    hugh: invited("Hugh", :helper),
    ida: invited("Ida", :helper),
    jo: invited("Jo", :helper),
    edith: added("Edith"),
    frank: added("Frank"),
    gwen: added("Gwen"),
    secretary: signed_in("secretary"),
  }
}

pub fn Team.give(self, member_id: Str, helpers: [Someone]) {
  for helper in helpers { @secretary.send(Server.rounds.fill(member_id, helper.id)) }
}

// The call that enters "The gardens" for this member.
pub fn Team.gardens_for(self, member_id: Str) -> ExportCall<()> {
  Server.visits.enter(@question_id, member_id, 1)
}

pub fn disagreeing_club() -> Club {
  club = small_club()
  club.hugh.send(club.entering(0))
  wait(90m)
  club.ida.send(club.entering(1))
  club
}

// Edith's helpers disagreed. Alma is confirmed, Walter and Bea have had one visit, and Olive none.
// Frank voted after one visit, Gus left after one, and neither helper has voted.
pub fn busy_club() -> Club {
  club = disagreeing_club()
  (walter, bea, alma, frank, gus) =
    (added("Walter"), added("Bea"), added("Alma"), added("Frank"), added("Gus"))
  _ = added("Olive")
  for id in [copy walter, copy bea, copy alma, copy frank, copy gus] {
    club.ida.send(Server.visits.enter(club.question_id, id, 2))
  }

  club.hugh.send(Server.visits.enter(club.question_id, alma, 2))
  give_sign_in(frank, "Frank").send(Server.voting.cast(club.question_id, 0))
  take_away_vote(gus)
  club
}
