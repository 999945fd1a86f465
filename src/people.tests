import test_tabs { css }
import server/scenarios
import ./main { play }
import ./support/setup { added, invited, signed_in, voter }

with scenarios

test "the list shows how each person votes and signs in" with test_tabs {
  play(() => {
    _ = (invited("Hugh", :helper), added("Edith"))
    tab = signed_in("secretary").open_tab("/people")
    expect tab.is_visible("3 on the list, 2 with a vote")
    expect tab.texts(css("tbody td")).chunks(3).map(cells => cells.join(" | ")) == [
      "Edith | With helpers | None",
      "Hugh | By themselves | Helper",
      "Secretary | No vote | Secretary",
    ]
  })
}

test "only the secretary sees the list, or adds to it" {
  play(() => {
    other = invited("Hugh", each(Role.member, Role.helper)).client
    expect other.send(Server.people.list()) fails e
      and e.message == "Only the secretary can do that."
    expect other.send(Server.people.add(voter("Edith"))) fails e and e.kind is :forbidden
  })
}

test "the secretary adds someone, and corrects their details" with test_tabs {
  play(() => {
    tab = signed_in("secretary").open_tab("/people")
    tab.click("Add someone")
    tab.type("Name", "secretary")
    tab.click("Add to the list")
    expect tab.has_text(css("form"), "Secretary is already on the list.")
    tab.type("Name", "Edith Prak")
    tab.click("Would like helpers to visit")
    tab.click("Add to the list")
    expect tab.texts(css("h1")) == ["Edith Prak"]

    tab.type("Name", "Edith Park")
    tab.click("Save")
    expect tab.is_visible("Saved.")
    tab.click("People")
    expect tab.texts(css("tbody td"))[..3] == ["Edith Park", "With helpers", "None"]
  })
}

test "a name has up to 60 letters, and a way to reach someone up to 200 characters" with test_tabs {
  bad_name = "Enter a name of up to 60 characters."
  (name, contact, refusal): (Text, Text, Text?) = each(
    ("é".repeat(60), "é".repeat(200), none),
    ("é".repeat(61), "", bad_name),
    ("   ", "", bad_name),
    ("Alma", "x".repeat(201), "Keep this to 200 characters."),
  )
  play(() => {
    secretary = signed_in("secretary")
    tab = secretary.open_tab("/people/new")
    tab.type("Name", name)
    tab.type("How a helper can reach them", contact)
    tab.click("Add to the list")
    listed = secretary.send(Server.people.list()).map(it => (it.details.name, it.details.contact))
    match refusal {
      some(reason) => expect tab.has_text(css("form"), reason) and listed.size == 1
      none => expect listed[1..] == [(name, contact)]
    }
  })
}
