import calls { Edit, Seen }
import server/scenarios { TestClient, anonymous, wait }
import ./account { signed_in }
import ./main { play }
import ./people { Details, voter }
import ./questions { opened, outing }
import ./sign_ins { account_id_of, give_sign_in, invited }

with scenarios

pub fn ballot_of(member: TestClient, question_id: Str) -> OwnBallot {
  member.send(Server.voting.one(question_id)).ballot
}

pub fn take_away_vote(id: Str) {
  secretary = signed_in("secretary")
  details = secretary.send(Server.people.one(id)).details
  _ = secretary.send(Server.people.update(id, Edit.of(details, Details {
    ..details,
    has_vote: false,
  })))
}

test "a member can change their vote until the question closes" {
  play(() => {
    (edith, id) = (invited("Edith").client, opened())
    edith.send(Server.voting.cast(id, 0))
    edith.send(Server.voting.cast(id, 2))
    expect ballot_of(edith, id) == OwnBallot { standing: :voted_themselves, choice: 2 }
    wait(168h)
    expect edith.send(Server.voting.cast(id, 1)) fails e
      and e.message == "Voting on this question has closed."
    expect edith.send(Server.voting.list()).is_empty()
  })
}

test "a vote has to be for one of the choices" {
  play(() => {
    expect invited("Edith").client.send(Server.voting.cast(opened(), each(-1, 3, 6))) fails e
      and e.message == "That isn't one of the choices."
  })
}

test "a draft or a withdrawn question isn't shown, and takes no votes" {
  play(() => {
    (secretary, edith, withdrawn) = (signed_in("secretary"), invited("Edith").client, opened())
    draft = secretary.send(Server.questions.add(outing()))
    secretary.send(Server.questions.withdraw(withdrawn))
    expect edith.send(Server.voting.list()).is_empty()
    expect edith.send(Server.voting.one(draft)) fails e and e.kind is :not_found
    expect edith.send(Server.voting.cast(draft, 0)) fails e and e.kind is :not_found
    expect edith.send(Server.voting.cast(withdrawn, 0)) fails e and e.message.contains("withdrawn")
  })
}

test "a stranger can't vote, and nor can someone who has no vote" {
  play(() => {
    (edith, id) = (invited("Edith"), opened())
    take_away_vote(edith.id)
    expect anonymous().send(Server.voting.cast(id, 0)) fails e and e.kind is :signed_out
    expect edith.client.send(Server.voting.cast(id, 0)) fails e
      and e.message.starts_with("You aren't on the list of voters.")
  })
}

test "a new sign-in has the same ballot, and isn't shown its choice" {
  play(() => {
    (edith, id) = (invited("Edith"), opened())
    edith.client.send(Server.voting.cast(id, 1))
    signed_in("secretary").send(Server.sign_ins.remove(account_id_of(edith.id)))
    renewed = give_sign_in(edith.id, "edie")
    expect ballot_of(renewed, id) == OwnBallot { standing: :voted_themselves, choice: none }
  })
}
