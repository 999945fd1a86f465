// Which control gets Enter, Escape and the number keys. site/src/keys.stet says how that works.
import test_tabs { BoundingBox, BrowserTab, css }
import server/scenarios { becomes_true, wait }
import ../site/src/voice { Voice }
import ./main { play }
import ./question { Wording }
import ./support/asking { Asker, expect_saved, four_outings, yes }
import ./support/pages { FakeVoice, last_said }
import ./support/setup { ballot_of, final_votes, invited, opened, outing, signed_in }

with scenarios

// ## After a click that misses

type Miss = above_yes | on_words | margin | largest

fn Miss.make(self, tab: BrowserTab) {
  match self {
    :above_yes => {
      (box, ask) = (tab.bounding_box(yes), tab.bounding_box(css(".ask")))
      click_at(tab, css(".ask"), 40.0, box.y - ask.y - 6.0)
    }
    :on_words => tab.click(css("h2"))
    :margin => click_at(tab, css("main"), 4.0, 4.0)
    :largest => {
      // A test can't aim at a disabled button, so this aims at the same spot in its group.
      (box, group) = (tab.bounding_box("Larger text"), tab.bounding_box(css(".display-controls")))
      for _ in 0..3 {
        click_at(tab, css(".display-controls"), box.x - group.x + 20.0, 20.0)
      }

      expect tab.is_disabled("Larger text")
    }
  }
}

fn click_at(tab: BrowserTab, target: Str, x: F64, y: F64) {
  tab.point_at(target, x, y)
  tab.pointer_down()
  tab.pointer_up()
}

test "Enter saves and Escape goes back, after a click that misses" with test_tabs {
  set_time_limit(5m)
  (asker, miss) = (each(Asker.all), each(Miss.all))
  play(() => {
    (tab, id) = asker.arrive()
    for key in ["escape", "enter"] {
      expect tab.texts(css("h1")) == ["Where shall we go?"]
      tab.click("The gardens")
      wait(2s)
      miss.make(tab)
      tab.press(key)
    }

    expect_saved(tab, id, true)
  })
}

test "a number picks its choice after a click in the margin" with test_tabs {
  set_time_limit(2m)
  asker = each(Asker.all)
  play(() => {
    (tab, _) = asker.arrive()
    Miss.margin.make(tab)
    tab.press("2")
    expect tab.texts(css(".chosen")) == ["The gardens"]
  })
}

test "every key does what the voice says, after a click on any part of the page but a control"
    with test_tabs {
  set_time_limit(5m)
  play(() => {
    (tab, _) = Asker.member.arrive()
    tab.resize(1280, 1400)
    parts = ["header", "nav", "main", "footer", "footer p", ".note", ".ask", "h1", ".choices"]
    for part in parts {
      for key in ["1", "escape", "2", "enter"] {
        click_beside_controls(tab, css(part))
        tab.press(key)
        wait(1s)
      }

      expect (part, tab.is_visible("You voted for “The gardens”.")) == (part, true)
      tab.reload()
    }
  })
}

// Clicks the highest point down the target's left edge that isn't on a button or a link.
fn click_beside_controls(tab: BrowserTab, target: Str) {
  (box, controls) = (tab.bounding_box(target), tab.bounding_boxes(css("a, button")))
  var y = 2.0
  while controls.any(it => it.overlaps(BoundingBox {
    x: box.x + 1.0,
    y: box.y + y - 1.0,
    width: 2.0,
    height: 2.0,
  })) {
    y += 2.0
  }

  click_at(tab, target, 2.0, y)
}

// ## After a click on a control

test "Enter confirms a choice, as the voice says, just after reading aloud is turned on"
    with test_tabs, Voice = FakeVoice {} {
  play(() => {
    (edith, id) = (invited("Edith").client, opened())
    tab = edith.open_tab("/vote/{id}")
    tab.click("The gardens")
    tab.click("Read aloud to me")
    expect last_said().contains("Press Yes, or the Enter key.")
    tab.press("enter")
    expect ballot_of(edith, id).choice == 1
  })
}

test "the keys that the voice names work after a click on any aid to seeing or hearing"
    with test_tabs, Voice = FakeVoice {} {
  aid = each(
    "Larger text",
    "Smaller text",
    "Colors: change to Light on dark",
    "Read it again",
    "Stop reading aloud",
  )
  step = each(0..4)
  play(() => {
    (edith, id) = (invited("Edith").client, opened())
    tab = edith.open_tab("/vote/{id}")
    tab.click("Read aloud to me")
    for i, key in ["1", "escape", "2", "enter"] {
      if i == step { tab.click(aid) }
      tab.press(key)
      wait(1s)
    }

    expect ballot_of(edith, id).choice == 1
  })
}

test "Enter saves after a double click on a choice, whatever came under the pointer"
    with test_tabs {
  set_time_limit(5m)
  choices = four_outings().choices + ["A castle", "A farm"]
  (asker, label) = (each(Asker.all), each(choices))
  play(() => {
    (tab, _) = asker.arrive(wording: Wording { ..outing(), choices })
    _ = tab.bounding_box(label)  // This takes a real browser, which has a layout.
    tab.double_click(label)
    wait(2s)
    tab.press("enter")
    expect tab.is_visible(css(".saved-mark"))
  })
}

// ## While a control has the focus

test "Enter presses the button or the link that has been tabbed to, and saves nothing"
    with test_tabs, Voice = FakeVoice {} {
  set_time_limit(2m)
  (control, then_shown) = each(
    ("No, go back", css("h1", text: "Where shall we go?")),
    ("Skip this question", css("h1", text: "Members to visit")),
    ("Home", css("h1", text: "Hello, Ida")),
    ("Your account", css("input[type=password][autocomplete=new-password]")),
    ("Read aloud to me", css("button", text: "Stop reading aloud")),
    ("Colors: change to Light on dark", css(".colors-night")),
  )
  play(() => {
    (tab, id) = Asker.helper.arrive()
    tab.click("The gardens")
    wait(2s)
    tab.press_in(control, "enter")
    expect tab.is_visible(then_shown)
    expect_saved(tab, id, false)
  })
}

test "Enter stays with Larger or Smaller, when that has gone as far as it can" with test_tabs {
  set_time_limit(2m)
  control = each("Larger text", "Smaller text")
  play(() => {
    (tab, id) = Asker.member.arrive()
    _ = tab.bounding_box(control)  // A real browser takes the focus from a disabled button.
    tab.click("The gardens")
    tab.focus(control)
    for _ in 0..4 {
      wait(1s)
      tab.press("enter")
    }

    expect tab.is_disabled(control)
    expect_saved(tab, id, false)
  })
}

test "keys that are typed into the sign-in form never reach the ballot behind it" with test_tabs {
  set_time_limit(2m)
  has_chosen = each(true, false)
  play(() => {
    (edith, id) = (invited("Edith").client, opened())
    tab = edith.open_tab("/vote/{id}")
    if has_chosen { tab.click("The gardens") }
    wait(2s)
    expect edith.post("/_calls/sign_out", "").status() == 204
    tab.hide()
    tab.show()
    expect becomes_true(5s, () => tab.is_visible("Your session has ended."))
    for target in [Text("Email"), css("dialog h1")] {
      click_at(tab, target, 10.0, 10.0)
      for key in ["escape", "escape", "1", "enter"] { tab.press(key) }
    }

    tab.type("Email", "edith@example.com")
    tab.type("Password", "a-password")
    tab.press("enter")
    wait(5s)
    expect tab.texts(css(".chosen")) == if has_chosen { ["The gardens"] } else { [] }
    expect ballot_of(signed_in("Edith"), id).choice is none

    tab.press("2")
    wait(1s)
    tab.press("enter")
    expect final_votes(id) == [0, 1, 0]
  })
}
