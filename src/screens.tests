// What has to be true of every screen.
import test_tabs { BrowserTab, css }
import server/scenarios { TestClient, anonymous, wait }
import ./main { play }
import ./question { Wording }
import ./questions
import ./rounds
import ./support/pages { use_largest_text_on_phone }
import ./support/sample { sample_club }
import ./support/setup {
  Someone, added, cast_stray_vote, change_role, final_votes, give_sign_in, invited, lunch, opened,
  outing, set_contact, share_among, signed_in,
}
import ./visits

with scenarios

test "Home leads back to the first screen" with test_tabs {
  play(() => {
    tab = invited("Edith").client.open_tab("/results")
    tab.click("Home")
    expect tab.texts(css("h1")) == ["Hello, Edith"]
  })
}

type Reader = visitor | member | helper | secretary

// Opens the first screen, in a club that has something to show on each of the others.
fn Reader.arrive(self) -> BrowserTab {
  club = sample_club()
  club.ida.client.send(club.entering(0))
  _ = final_votes(opened(wording: lunch()))
  _ = signed_in("secretary").send(Server.questions.add(outing(title: "And in June?")))
  client = match self {
    :visitor => anonymous()
    :member => give_sign_in(club.frank_id, "Frank")
    :helper => club.hugh.client
    :secretary => signed_in("secretary")
  }

  client.open_tab("/")
}

// Follows every link from the first screen on, so a screen that's added later is found too.
fn tour(tab: BrowserTab, look: fn(Str)) {
  var addresses: List<Text> = ["/"], visited = 0
  while visited < addresses.size {
    tab.visit(addresses[visited])
    look(addresses[visited])
    visited += 1
    for label in tab.texts(css("a[href]")) {
      address = tab.attribute(css("a", text: label), "href") else panic("it has one")
      if not addresses.has(address) { addresses.push(address) }
    }
  }
}

test "every link that someone is shown leads to a screen that they may use" with test_tabs {
  reader = each(Reader.all)
  play(() => {
    tab = reader.arrive()
    tour(tab, address => {
      expect (address, tab.texts(css("a:not([href])"))) == (address, [])
      expect tab.count(css("h1")) == 1 and not tab.is_visible("Back to the start")
    })
  })
}

// ## On a phone

test "every screen fits across a phone, in the largest text" with test_tabs {
  set_time_limit(5m)
  reader = each(Reader.all)
  play(() => {
    tab = reader.arrive()
    use_largest_text_on_phone(tab)
    var too_wide = List<Text>()
    tour(tab, _ => {
      if tab.overflows_horizontally(css("html")) { too_wide.push(tab.title()) }
    })

    expect too_wide == []
  })
}

test "the longest question fits across a phone, in the largest text" with test_tabs {
  play(() => {
    long = Wording {
      title: "W".repeat(120),
      background: "W".repeat(400),
      choices: ["W".repeat(60), "No"],
    }

    tab = invited("Edith").client.open_tab("/vote/{opened(wording: long)}")
    use_largest_text_on_phone(tab)
    for label in ["W".repeat(60), "Yes, that's right", "Finish", "Results"] {
      tab.click(label)
      wait(1s)
      expect not tab.overflows_horizontally(css("html"))
    }
  })
}

test "a name of 60 letters fits across a phone in each read-back, in the largest text"
    with test_tabs {
  (name, is_visit) = ("W".repeat(60), each(false, true))
  play(() => {
    (id, member_id) = (opened(), added(name))
    tab = if is_visit {
      invited("Hugh", :helper).client.open_tab("/visits/{member_id}/{id}")
    } else {
      give_sign_in(member_id, "Edith").open_tab("/")
    }

    use_largest_text_on_phone(tab)
    expect not tab.overflows_horizontally(css("html"))
    if not is_visit { tab.click("Start voting") }
    tab.click("The gardens")
    expect tab.has_text(css("main"), "This is {name}'s")
    expect not tab.overflows_horizontally(css("html"))
  })
}

test "the question about a strike fits across a phone, with the longest name in the largest text"
    with test_tabs {
  play(() => {
    (id, name) = (opened(), "W".repeat(60))
    _ = cast_stray_vote(id, added(name), "Gus")
    tab = signed_in("secretary").open_tab("/questions/{id}")
    use_largest_text_on_phone(tab)
    expect not tab.overflows_horizontally(css("html"))
    tab.click("Strike out the vote in {name}'s name")
    expect not tab.overflows_horizontally(css("dialog"))
  })
}

test "a confirmation has room for whole words on a phone, in the largest text" with test_tabs {
  set_time_limit(2m)
  play(() => {
    club = sample_club()
    club.hugh.client.send(club.entering(0))
    _ = cast_stray_vote(club.question_id, club.frank_id, "Gus")
    tab = signed_in("secretary").open_tab("/questions/{club.question_id}")
    use_largest_text_on_phone(tab)
    var cramped = List<Text>()
    for label in [
      "Strike out the vote in Frank's name",
      "Start again for Edith",
      "Close now",
      "Withdraw",
    ] {
      tab.click(label)
      cancel = tab.bounding_box("Cancel")
      if cancel.height > cancel.width { cramped.push(label) }
      tab.click("Cancel")
    }

    expect cramped == []
  })
}

test "with names of 60 letters, the screens about rounds fit a phone in the largest text"
    with test_tabs {
  set_time_limit(5m)
  reader = each(Reader.member, Reader.helper, Reader.secretary)
  play(() => {
    _ = opened(wording: outing(title: "Q".repeat(120)))
    [edith, _, hugh, ida] =
      ["E", "F", "H", "W"].map(letter => added(letter.repeat(60))) else panic("there are four")
    (member, helper) = (give_sign_in(edith, "Edith"), give_sign_in(hugh, "Hugh", :helper))
    _ = give_sign_in(ida, "Ida", :helper)
    secretary = signed_in("secretary")
    set_contact(edith, "M".repeat(200))
    for id in [copy hugh, ida] { secretary.send(Server.rounds.fill(edith, id)) }
    helper.send(Server.visits.not_at_home(edith))

    (client, addresses): (TestClient, List<Text>) = match reader {
      :member => (member, ["/"])
      :helper => (helper, ["/", "/visits", "/rounds/{hugh}"])
      else => (secretary, ["/rounds/{hugh}", "/rounds"])
    }

    tab = client.open_tab("/")
    use_largest_text_on_phone(tab)
    for address in addresses {
      tab.visit(address)
      expect (address, tab.overflows_horizontally(css("html"))) == (address, false)
    }

    if reader is :secretary {
      expect not tab.overflows_horizontally(css(".data-table"))
      tab.click("Choose helper 1 for {"F".repeat(60)}")
      expect not tab.overflows_horizontally(css("dialog"))
    }
  })
}

fn helper_with_long_name(letter: Str) -> Someone {
  id = added(letter.repeat(60), wants_help: false)
  Someone { client: give_sign_in(id, letter, :helper), id }
}

test "with names of 60 letters, each step of handing over fits a phone in the largest text"
    with test_tabs {
  set_time_limit(5m)
  play(() => {
    (hugh, wanda) = (helper_with_long_name("H"), helper_with_long_name("W"))
    _ = (added("Edith"), share_among([hugh, wanda]))
    _ = (added("Frank"), share_among([hugh]))
    tab = signed_in("secretary").open_tab("/rounds")
    use_largest_text_on_phone(tab)
    labels: List<Text> = ["Hand over {"H".repeat(60)}'s round", "{"W".repeat(60)} (1 member)"]
    for label in labels {
      expect not tab.overflows_horizontally(css("html"))
      tab.click(label)
      box = tab.bounding_box(css("dialog"))
      expect box.x >= 0.0 and box.x + box.width <= 360.0
      expect not tab.overflows_horizontally(css("dialog"))
    }

    tab.click("Yes, hand over")
    expect not tab.overflows_horizontally(css("html"))

    // The outcome is in sight, though the button that was pressed was far below it.
    outcome = tab.bounding_box(css(".note"))
    expect outcome.y < 700.0 and outcome.y + outcome.height > 0.0
  })
}

test "a refusal has room for whole words on a phone, in the largest text" with test_tabs {
  set_time_limit(2m)
  play(() => {
    club = sample_club()
    club.give(club.edith_id, [club.hugh])
    tab = club.secretary.open_tab("/rounds")
    use_largest_text_on_phone(tab)
    tab.click("Hand over Hugh's round")
    tab.click("Jo (0 members)")
    change_role(club.jo.id, none)
    tab.click("Yes, hand over")
    reason = tab.bounding_box(css("#notices > * > *", text: "Jo is no longer a helper."))
    expect reason.width > reason.height and not tab.overflows_horizontally(css("#notices"))
  })
}

// ## On a wide screen

test "the helpers' numbers line up on a wide screen, in any size of text" with test_tabs {
  set_time_limit(5m)
  play(() => {
    helpers = [invited("Jo", :helper), invited("Wilhelmina", :helper), helper_with_long_name("W")]
    for number in 0..14 { _ = added("Member {number}") }
    _ = (share_among(helpers), invited("Kit", :helper))
    tab = signed_in("secretary").open_tab("/rounds")
    tab.resize(1280, 800)
    expect tab.texts(css(".helpers p")) == ["10 members", "0 members", "9 members", "9 members"]
    for press in ["Smaller text", "Larger text", "Larger text", "Larger text"] {
      tab.click(press)
      (names, numbers) =
        (tab.bounding_boxes(css(".helpers label")), tab.bounding_boxes(css(".helpers p")))
      expect numbers.all(number => number.x == numbers[0].x)

      // The columns don't squeeze Wilhelmina on to more lines than Jo.
      expect names[2].height == names[0].height
    }
  })
}
