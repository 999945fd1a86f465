// What it takes to confirm an answer that has been read back.
import test_tabs { BoundingBox, BrowserTab, css }
import server/scenarios { becomes_true, wait }
import ../site/src/voice { Voice }
import ./main { play }
import ./question { Wording }
import ./support/pages { FakeVoice, last_said, sign_in_by_form }
import ./support/sample { sample_club }
import ./support/setup {
  added, ballot_of, final_votes, give_sign_in, invited, opened, outing, progress_on, signed_in,
}
import ./visits

with scenarios

const yes = "Yes, that's right"

fn four_outings() -> Wording {
  Wording { ..outing(), choices: ["The seaside", "The gardens", "A concert", "The zoo"] }
}

type Asker = member | helper

// Opens a tab that asks for Edith's answer, and returns it with the question's id. Hugh has already
// entered "The gardens", so that choice is counted whoever saves it.
fn Asker.arrive(self, wording: Wording = four_outings()) -> (BrowserTab, Text) {
  (id, edith) = (opened(wording: wording), added("Edith"))
  invited("Hugh", :helper).client.send(Server.visits.enter(id, edith, 1))
  tab = match self {
    :member => give_sign_in(edith, "Edith").open_tab("/vote/{id}")
    :helper => invited("Ida", :helper).client.open_tab("/visits/{edith}/{id}")
  }

  (tab, id)
}

// ## The first second

test "a double press of Enter waits at the read-back" with test_tabs, Voice = FakeVoice {} {
  (gap, goes_back) = (each(60ms, 150ms, 900ms), each(false, true))
  play(() => {
    (edith, id) = (invited("Edith").client, opened(wording: four_outings()))
    tab = edith.open_tab("/vote/{id}")
    tab.click("Read aloud to me")
    tab.press_in("The gardens", "enter")
    wait(gap)
    tab.press("enter")
    wait(5s)
    expect ballot_of(edith, id).choice is none
    expect tab.texts(css(".chosen")) == ["The gardens"]
    expect last_said().starts_with("This is Edith's vote. You chose: The gardens. Is that right?")

    if goes_back {
      tab.press("escape")
      tab.press_in("The zoo", "enter")
      wait(150ms)
    }

    tab.press("enter")
    wait(5s)
    expect ballot_of(edith, id).choice == if goes_back { none } else { some(1) }
  })
}

test "a helper's slow double tap doesn't confirm a second entry" with test_tabs {
  play(() => {
    club = sample_club()
    club.hugh.client.send(Server.visits.enter(club.question_id, club.frank_id, 2))
    tab = club.ida.client.open_tab("/visits/{club.frank_id}/{club.question_id}")
    tab.resize(390, 800)
    tab.tap("A concert")
    wait(500ms)
    tab.tap(yes)
    wait(2s)
    expect progress_on(club.question_id, club.frank_id).standing is :needs_second_visit
    tab.tap(yes)
    expect progress_on(club.question_id, club.frank_id).standing is :confirmed
  })
}

test "going back from a read-back works at once" with test_tabs {
  by_key = each(true, false)
  play(() => {
    club = sample_club()
    tab = club.ida.client.open_tab("/visits/{club.gwen_id}/{club.question_id}")
    tab.click("A concert")
    wait(200ms)
    if by_key { tab.press("escape") } else { tab.click("No, go back") }
    expect tab.texts(css("h1")) == ["Where shall we go?"]
  })
}

test "a read-back that the sign-in form had hidden has its first second again" with test_tabs {
  play(() => {
    (edith, id) = (invited("Edith").client, opened())
    tab = edith.open_tab("/vote/{id}")
    tab.click("The gardens")
    wait(2s)
    expect edith.post("/_calls/sign_out", "").status() == 204
    tab.click(yes)
    wait(5s)
    sign_in_by_form(tab, "edith", "a-password")
    expect becomes_true(5s, () => tab.is_visible(yes))
    wait(900ms)
    tab.press_in(yes, "enter")
    wait(5s)
    expect tab.texts(css(".chosen")) == ["The gardens"]
    tab.press("enter")
    expect final_votes(id) == [0, 1, 0]
  })
}

table Pause | length: Duration {
  blink     | 60ms
  half      | 500ms
  nearly    | 999ms
  whole     | 1s
}

type Press = enter | enter_on_yes | space_on_yes | pointer_on_yes

fn Press.hold(self, tab: BrowserTab, length: Duration) {
  if self is :pointer_on_yes {
    tab.hover(yes)
    tab.pointer_down()
    wait(length)
    tab.pointer_up()
    return
  }

  key = if self is :space_on_yes { "space" } else { "enter" }
  if self is not :enter { tab.focus(yes) }
  tab.key_down(key)
  wait(length)
  tab.key_repeat(key)
  tab.key_up(key)
}

type Step = pause(Pause) | press(Press, Pause) | choose_again

// Returns whether any of these steps ought to have confirmed the answer, and stops at that one.
fn take_steps(tab: BrowserTab, steps: [Step]) -> Bool {
  tab.press("2")
  var shown_for = 0s
  for step in steps {
    match step {
      :pause(pause) => {
        wait(pause.length)
        shown_for += pause.length
      }
      :press(press, pause) => {
        press.hold(tab, pause.length)
        if shown_for >= 1s { return true }
        shown_for += pause.length
      }
      :choose_again => {
        for key in ["escape", "2"] { tab.press(key) }
        shown_for = 0s
      }
    }

    expect tab.texts(css(".chosen")) == ["The gardens"]
  }

  false
}

fn expect_saved(tab: BrowserTab, id: Str, is_saved: Bool) {
  wait(5s)
  expect tab.is_visible(css(".saved-mark")) == is_saved
  expect final_votes(id) == [0, if is_saved { 1 } else { 0 }, 0, 0]
}

type Steps = List<Step> where it.size <= 8

test "an answer is saved exactly by a press that begins once its read-back is a second old" (
  asker: Asker,
  steps: Steps,
) with test_tabs {
  set_time_limit(2m)
  play(() => {
    (tab, id) = asker.arrive()
    expect_saved(tab, id, take_steps(tab, steps))
  })
}

test "each way to confirm works from the end of the first second, even after one that straddled it"
    with test_tabs {
  (press, tries_again) = (each(Press.all), each(false, true))
  play(() => {
    (tab, id) = Asker.member.arrive()
    var steps: List<Step> = [:pause(:nearly), :press(press, :half)]
    if tries_again { steps.push(:press(press, :blink)) }
    expect_saved(tab, id, take_steps(tab, steps))
  })
}

// ## After a click that misses

type Miss = above_yes | on_words | margin | largest

fn Miss.make(self, tab: BrowserTab) {
  match self {
    :above_yes => {
      (box, ask) = (tab.bounding_box(yes), tab.bounding_box(css(".ask")))
      click_at(tab, css(".ask"), 40.0, box.y - ask.y - 6.0)
    }
    :on_words => tab.click(css("h2"))
    :margin => click_at(tab, css("main"), 4.0, 4.0)
    :largest => {
      // A test can't aim at a disabled button, so this aims at the same spot in its group.
      (box, group) = (tab.bounding_box("Larger text"), tab.bounding_box(css(".display-controls")))
      for _ in 0..3 {
        click_at(tab, css(".display-controls"), box.x - group.x + 20.0, 20.0)
      }

      expect tab.is_disabled("Larger text")
    }
  }
}

fn click_at(tab: BrowserTab, target: Str, x: F64, y: F64) {
  tab.point_at(target, x, y)
  tab.pointer_down()
  tab.pointer_up()
}

test "Enter saves and Escape goes back, after a click that misses" with test_tabs {
  set_time_limit(5m)
  (asker, miss) = (each(Asker.all), each(Miss.all))
  play(() => {
    (tab, id) = asker.arrive()
    for key in ["escape", "enter"] {
      expect tab.texts(css("h1")) == ["Where shall we go?"]
      tab.click("The gardens")
      wait(2s)
      miss.make(tab)
      tab.press(key)
    }

    expect_saved(tab, id, true)
  })
}

test "a number picks its choice after a click in the margin" with test_tabs {
  set_time_limit(2m)
  asker = each(Asker.all)
  play(() => {
    (tab, _) = asker.arrive()
    Miss.margin.make(tab)
    tab.press("2")
    expect tab.texts(css(".chosen")) == ["The gardens"]
  })
}

test "every key does what the voice says, after a click on any part of the page but a control"
    with test_tabs {
  set_time_limit(5m)
  play(() => {
    (tab, _) = Asker.member.arrive()
    tab.resize(1280, 1400)
    parts = ["header", "nav", "main", "footer", "footer p", ".note", ".ask", "h1", ".choices"]
    for part in parts {
      for key in ["1", "escape", "2", "enter"] {
        click_beside_controls(tab, css(part))
        tab.press(key)
        wait(1s)
      }

      expect (part, tab.is_visible("You voted for “The gardens”.")) == (part, true)
      tab.reload()
    }
  })
}

// Clicks the highest point down the target's left edge that isn't on a button or a link.
fn click_beside_controls(tab: BrowserTab, target: Str) {
  (box, controls) = (tab.bounding_box(target), tab.bounding_boxes(css("a, button")))
  var y = 2.0
  while controls.any(it => it.overlaps(BoundingBox {
    x: box.x + 1.0,
    y: box.y + y - 1.0,
    width: 2.0,
    height: 2.0,
  })) {
    y += 2.0
  }

  click_at(tab, target, 2.0, y)
}

test "Enter saves after a double click on a choice, whatever came under the pointer"
    with test_tabs {
  set_time_limit(5m)
  choices = four_outings().choices + ["A castle", "A farm"]
  (asker, label) = (each(Asker.all), each(choices))
  play(() => {
    (tab, _) = asker.arrive(wording: Wording { ..outing(), choices })
    _ = tab.bounding_box(label)  // This takes a real browser, which has a layout.
    tab.double_click(label)
    wait(2s)
    tab.press("enter")
    expect tab.is_visible(css(".saved-mark"))
  })
}

test "Enter presses the button or the link that has been tabbed to, and saves nothing"
    with test_tabs, Voice = FakeVoice {} {
  set_time_limit(2m)
  (control, then_shown) = each(
    ("No, go back", css("h1", text: "Where shall we go?")),
    ("Skip this question", css("h1", text: "Members to visit")),
    ("Home", css("h1", text: "Hello, Ida")),
    ("Your account", css("input[type=password][autocomplete=new-password]")),
    ("Read aloud to me", css("button", text: "Stop reading aloud")),
    ("Colors: change to Light on dark", css(".colors-night")),
  )
  play(() => {
    (tab, id) = Asker.helper.arrive()
    tab.click("The gardens")
    wait(2s)
    tab.press_in(control, "enter")
    expect tab.is_visible(then_shown)
    expect_saved(tab, id, false)
  })
}

test "Enter stays with Larger or Smaller, when that has gone as far as it can" with test_tabs {
  set_time_limit(2m)
  control = each("Larger text", "Smaller text")
  play(() => {
    (tab, id) = Asker.member.arrive()
    _ = tab.bounding_box(control)  // A real browser takes the focus from a disabled button.
    tab.click("The gardens")
    tab.focus(control)
    for _ in 0..4 {
      wait(1s)
      tab.press("enter")
    }

    expect tab.is_disabled(control)
    expect_saved(tab, id, false)
  })
}

test "keys that are typed into the sign-in form never reach the ballot behind it" with test_tabs {
  set_time_limit(2m)
  has_chosen = each(true, false)
  play(() => {
    (edith, id) = (invited("Edith").client, opened())
    tab = edith.open_tab("/vote/{id}")
    if has_chosen { tab.click("The gardens") }
    wait(2s)
    expect edith.post("/_calls/sign_out", "").status() == 204
    tab.hide()
    tab.show()
    expect becomes_true(5s, () => tab.is_visible("Your session has ended."))
    for target in [Text("Email"), css("dialog h1")] {
      click_at(tab, target, 10.0, 10.0)
      for key in ["escape", "escape", "1", "enter"] { tab.press(key) }
    }

    tab.type("Email", "edith@example.com")
    tab.type("Password", "a-password")
    tab.press("enter")
    wait(5s)
    expect tab.texts(css(".chosen")) == if has_chosen { ["The gardens"] } else { [] }
    expect ballot_of(signed_in("Edith"), id).choice is none

    tab.press("2")
    wait(1s)
    tab.press("enter")
    expect final_votes(id) == [0, 1, 0]
  })
}
