import server/scenarios { TestClient, anonymous, checkpoint }
import ./account { mailed_code, signed_in }
import ./main { play }
import ./people { added }
import ./reset

with scenarios

// Someone who is signed in, and their id on the club's list.
pub data Someone { client: TestClient, id: Text }

// Adds someone who has a vote, and gives them a sign-in.
pub fn invited(name: Str, role: Role = :member) -> Someone {
  id = added(name, wants_help: false)
  Someone { client: give_sign_in(id, name, role), id }
}

// Invites them at NAME@example.com, and has them accept.
pub fn give_sign_in(person_id: Str, name: Str, role: Role = :member) -> TestClient {
  (secretary, since) = (signed_in("secretary"), checkpoint())
  secretary.send(Server.sign_ins.invite(person_id, "{name.lower_ascii()}@example.com", role))
  anonymous().send(Server.reset.set_password(mailed_code(name, since), "a-password"))
  signed_in(name)
}

test "a person has one sign-in, and a sign-in is for one person" {
  play(() => {
    (secretary, edith, frank) = (signed_in("secretary"), added("Edith"), added("Frank"))
    secretary.send(Server.sign_ins.invite(edith, "edith@example.com", :member))
    expect secretary.send(Server.sign_ins.invite(edith, "spare@example.com", :member)) fails e
      and e.message == "Edith already has a sign-in."
    expect secretary.send(Server.sign_ins.invite(frank, "edith@example.com", :member)) fails e
      and e.message == "Someone else has been invited at that address."
  })
}
