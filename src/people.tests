import test_tabs { css }
import server/scenarios
import ./main { play }
import ./question { Wording }
import ./questions
import ./support/setup { added, invited, outing, signed_in, voter }

with scenarios

test "the list shows how each person votes and signs in" with test_tabs {
  play(() => {
    _ = (invited("Hugh", :helper), added("Edith"))
    tab = signed_in("secretary").open_tab("/people")
    expect tab.is_visible("3 on the list, 2 with a vote")
    expect tab.texts(css("tbody td")).chunks(3).map(cells => cells.join(" | ")) == [
      "Edith | With helpers | None",
      "Hugh | By themselves | Helper",
      "Secretary | No vote | Secretary",
    ]
  })
}

test "nobody is listed twice" {
  play(() => {
    _ = added("Edith Park")

    // A name that's pasted from a spreadsheet or a web page can have any of these in it.
    again = each(
      "edith  park ",
      "Edith\tPark",
      "Edith\u{a0}Park",
      "Edith \u{200b}Park",
      "E\u{ad}dith Park",
    )
    expect signed_in("secretary").send(Server.people.add(voter(again))) fails e
      and e.message.starts_with("Edith Park is already on the list.")
  })
}

test "nobody is listed again with a phone's curly apostrophe" {
  play(() => {
    _ = added("Mary O'Brien")
    expect signed_in("secretary").send(Server.people.add(voter("Mary O’Brien"))) fails e
      and e.message.starts_with("Mary O'Brien is already on the list.")
  })
}

test "two names, or two choices, are the same whichever apostrophe or hyphen they're typed with" {
  marks: List<Text> = each(
    ["'", "’", "‘", "‛", "ʼ", "ʻ", "ʽ", "ʹ", "′", "`", "´", "ꞌ", "＇"],
    ["-", "‐", "‑", "‒", "–", "—", "―", "−", "﹣", "－"],
  )
  play(() => {
    (secretary, frank) = (signed_in("secretary"), added("Frank"))
    for i, first in marks {
      name = "Ann{first}Marie {i}"
      _ = added(name)
      for second in marks {
        again = "ann{second}marie {i}"
        renaming = Server.people.update(frank, Edit.of(voter("Frank"), voter(again)))
        asking = Server.questions.add(Wording { ..outing(), choices: [name, again] })
        expect secretary.send(Server.people.add(voter(again))) fails e
          and e.message.starts_with(name)
        expect secretary.send(renaming) fails e and e.message.starts_with(name)
        expect secretary.send(asking) fails e and e.message == "Two of the choices are the same."
      }
    }

    // A name can be retyped with another mark, and one with no mark is someone else's.
    retyped = voter("Fran{marks[1]}k")
    _ = secretary.send(Server.people.update(frank, Edit.of(voter("Frank"), retyped)))
    _ = secretary.send(Server.people.update(frank, Edit.of(retyped, voter("Fran{marks[0]}k"))))
    _ = added("Frank")
  })
}

test "only the secretary sees the list, or adds to it" {
  play(() => {
    other = invited("Hugh", each(Role.member, Role.helper)).client
    expect other.send(Server.people.list()) fails e
      and e.message == "Only the secretary can do that."
    expect other.send(Server.people.add(voter("Edith"))) fails e and e.kind is :forbidden
  })
}

test "the secretary adds someone, and corrects their details" with test_tabs {
  play(() => {
    tab = signed_in("secretary").open_tab("/people")
    tab.click("Add someone")
    tab.type("Name", "secretary")
    tab.click("Add to the list")
    expect tab.has_text(css("form"), "Secretary is already on the list.")
    tab.type("Name", "Edith Prak")
    tab.click("Would like helpers to visit")
    tab.click("Add to the list")
    expect tab.texts(css("h1")) == ["Edith Prak"]

    tab.type("Name", "Edith Park")
    tab.click("Save")
    expect tab.is_visible("Saved.")
    tab.click("People")
    expect tab.texts(css("tbody td"))[..3] == ["Edith Park", "With helpers", "None"]
  })
}

test "nobody can be renamed to someone else's name" {
  play(() => {
    (_, frank) = (added("Edith"), added("Frank"))
    renaming = Server.people.update(frank, Edit.of(voter("Frank"), voter("EDITH")))
    expect signed_in("secretary").send(renaming) fails e
      and e.message.starts_with("Edith is already on the list.")
  })
}
