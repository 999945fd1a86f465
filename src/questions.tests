import test_tabs { css, open_blank_tab }
import time
import server/scenarios { wait }
import ../share/roles { Role }
import ./main { play }
import ./support/pages { sign_in_by_form }
import ./support/setup { invited, opened, outing, signed_in }

with scenarios

fn phase_of(id: Str) -> Phase { signed_in("secretary").send(Server.questions.one(id)).phase }

test "a draft isn't opened or deleted if its words have changed, or opened for a bad time" {
  play(() => {
    secretary = signed_in("secretary")
    id = secretary.send(Server.questions.add(outing()))
    _ = secretary.send(Server.questions.reword(id, Edit.of(outing(), outing(title: "Where to?"))))
    (stale, fresh) = (Seen.of(outing()), Seen.of(outing(title: "Where to?")))
    expect secretary.send(Server.questions.open(id, stale, Clock.now() + 1h)) fails e
      and e.code == "changed_elsewhere"
    expect secretary.send(Server.questions.delete(id, stale)) fails e
      and e.code == "changed_elsewhere"
    expect secretary.send(Server.questions.open(id, fresh, Clock.now() - 1m)) fails e
      and e.message == "That time has already passed."
    expect secretary.send(Server.questions.open(id, fresh, Clock.now() + 24h * 400)) fails e
      and e.message == "Choose a time within the next year."
    expect phase_of(id) is :draft
  })
}

test "an open question can't be reworded or deleted" {
  play(() => {
    (secretary, id) = (signed_in("secretary"), opened())
    rewording = Server.questions.reword(id, Edit.of(outing(), outing(title: "Where to?")))
    expect secretary.send(rewording) fails e and e.message.contains("no longer a draft")
    expect secretary.send(Server.questions.delete(id, Seen.of(outing()))) fails e
      and e.message.contains("no longer a draft")
  })
}

test "a question closes at its time, which can be moved until then" {
  play(() => {
    (secretary, id) = (signed_in("secretary"), opened())
    secretary.send(Server.questions.reschedule(id, Clock.now() + 2h))
    wait(119m)
    expect phase_of(id) is :open
    wait(1m)
    expect phase_of(id) is :closed
    for call in [Server.questions.reschedule(id, Clock.now() + 1h), Server.questions.withdraw(id)] {
      expect secretary.send(call) fails e and e.message == "Voting on this question has closed."
    }
  })
}

test "only the secretary sees drafts, or changes a question" {
  play(() => {
    (other, id) = (invited("Hugh", each(Role.member, Role.helper)).client, opened())
    expect other.send(Server.questions.list()) fails e and e.kind is :forbidden
    expect other.send(Server.questions.one(id)) fails e and e.kind is :forbidden
    expect other.send(Server.questions.add(outing())) fails e and e.kind is :forbidden
    for call in [
      Server.questions.close_now(id),
      Server.questions.withdraw(id),
      Server.questions.reschedule(id, Clock.now() + 1h),
    ] {
      expect other.send(call) fails e and e.kind is :forbidden
    }
  })
}

// ## Through the page

test "the secretary writes a question, corrects it, and opens it until a time in their own zone"
    with test_tabs {
  play(() => {
    tab = open_blank_tab()
    tab.set_time_zone("America/Chicago")
    tab.visit("/questions")
    sign_in_by_form(tab, "secretary", "a-password")
    tab.click("Write a question")
    tab.type("The question", "Tea or cofee?")
    tab.type("Choice 1", "Tea")
    tab.type("Choice 2", "Coffee")
    tab.click("Add a choice")
    tab.type("Choice 3", "Cocoa")
    tab.click("Save the draft")
    expect tab.texts(css("ol li")) == ["Tea", "Coffee", "Cocoa"]

    tab.click("Change the words")
    tab.type("The question", "Tea or coffee?")
    tab.click("Remove the last choice")
    tab.click("Save the draft")
    expect tab.texts(css("ol li")) == ["Tea", "Coffee"]

    tab.type("Voting closes", "2027-02-05T17:00")
    tab.click("Open for voting")
    expect tab.is_visible("That time has already passed.")
    tab.type("Voting closes", "2027-03-05T17:00")
    tab.click("Open for voting")
    tab.click("Questions")
    expect tab.texts(css(".tiles li > *")) == ["Tea or coffee?", "Closes Friday, Mar 5 at 5:00 PM"]
    saved = signed_in("secretary").send(Server.questions.list())
    expect saved[0].closes_at == time.parse("2027-03-05T23:00:00Z")
  })
}

test "the secretary moves, closes, withdraws and deletes questions" with test_tabs {
  play(() => {
    secretary = signed_in("secretary")
    tab = secretary.open_tab("/questions/{opened(wording: outing(title: "Moved"))}")
    tab.type("New closing time", "2027-03-02T12:00")
    tab.click("Move it")
    expect tab.is_visible("Closes Tuesday, Mar 2 at 12:00 PM")

    tab.visit("/questions/{opened(wording: outing(title: "Shut"))}")
    tab.click("Close now")
    tab.click("Close it")
    tab.visit("/questions/{opened(wording: outing(title: "Called off"))}")
    tab.click("Withdraw")
    tab.click("Withdraw it")
    tab.visit("/questions/{secretary.send(Server.questions.add(outing()))}")
    tab.click("Delete the draft")
    tab.click("Delete it")
    expect tab.texts(css("h2, .tiles a"))
      == ["Open for voting", "Moved", "Closed", "Shut", "Withdrawn", "Called off"]
  })
}
