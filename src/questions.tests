import server/scenarios { wait }
import ../share/roles { Role }
import ./account { signed_in }
import ./main { play }
import ./sign_ins { invited }

with scenarios

pub fn outing(title: Str = "Where shall we go?") -> Wording {
  Wording { title, background: "", choices: ["The seaside", "The gardens", "A concert"] }
}

// Opens a question for a week, and returns its id.
pub fn opened(wording: Wording = outing()) -> Text {
  secretary = signed_in("secretary")
  id = secretary.send(Server.questions.add(wording))
  secretary.send(Server.questions.open(id, Seen.of(wording), Clock.now() + 168h))
  id
}

fn phase_of(id: Str) -> Phase { signed_in("secretary").send(Server.questions.one(id)).phase }

test "a question's choices have to differ" {
  play(() => {
    wording = Wording { ..outing(), choices: ["Yes", "No", "yes "] }
    expect signed_in("secretary").send(Server.questions.add(wording)) fails e
      and e.message == "Two of the choices are the same."
  })
}

test "a draft isn't opened or deleted if its words have changed, or opened for a bad time" {
  play(() => {
    secretary = signed_in("secretary")
    id = secretary.send(Server.questions.add(outing()))
    _ = secretary.send(Server.questions.reword(id, Edit.of(outing(), outing(title: "Where to?"))))
    (stale, fresh) = (Seen.of(outing()), Seen.of(outing(title: "Where to?")))
    expect secretary.send(Server.questions.open(id, stale, Clock.now() + 1h)) fails e
      and e.code == "changed_elsewhere"
    expect secretary.send(Server.questions.delete(id, stale)) fails e
      and e.code == "changed_elsewhere"
    expect secretary.send(Server.questions.open(id, fresh, Clock.now() - 1m)) fails e
      and e.message == "That time has already passed."
    expect secretary.send(Server.questions.open(id, fresh, Clock.now() + 24h * 400)) fails e
      and e.message == "Choose a time within the next year."
    expect phase_of(id) is :draft
  })
}

test "an open question can't be reworded or deleted" {
  play(() => {
    (secretary, id) = (signed_in("secretary"), opened())
    rewording = Server.questions.reword(id, Edit.of(outing(), outing(title: "Where to?")))
    expect secretary.send(rewording) fails e and e.message.contains("no longer a draft")
    expect secretary.send(Server.questions.delete(id, Seen.of(outing()))) fails e
      and e.message.contains("no longer a draft")
  })
}

test "a question closes at its time, which can be moved until then" {
  play(() => {
    (secretary, id) = (signed_in("secretary"), opened())
    secretary.send(Server.questions.reschedule(id, Clock.now() + 2h))
    wait(119m)
    expect phase_of(id) is :open
    wait(1m)
    expect phase_of(id) is :closed
    for call in [Server.questions.reschedule(id, Clock.now() + 1h), Server.questions.withdraw(id)] {
      expect secretary.send(call) fails e and e.message == "Voting on this question has closed."
    }
  })
}

test "only the secretary sees drafts, or changes a question" {
  play(() => {
    (other, id) = (invited("Hugh", each(Role.member, Role.helper)).client, opened())
    expect other.send(Server.questions.list()) fails e and e.kind is :forbidden
    expect other.send(Server.questions.one(id)) fails e and e.kind is :forbidden
    expect other.send(Server.questions.add(outing())) fails e and e.kind is :forbidden
    for call in [
      Server.questions.close_now(id),
      Server.questions.withdraw(id),
      Server.questions.reschedule(id, Clock.now() + 1h),
    ] {
      expect other.send(call) fails e and e.kind is :forbidden
    }
  })
}
