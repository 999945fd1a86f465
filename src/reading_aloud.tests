// What the page says aloud, and when.
import test_tabs { BrowserTab, css }
import server/scenarios { TestClient, wait }
import ../site/src/voice { Voice }
import ./main { play }
import ./questions
import ./support/pages { FakeVoice, answer, last_said, use_largest_text_on_phone }
import ./support/setup { added, ballot_of, final_votes, invited, lunch, opened, outing, signed_in }
import ./voting

with scenarios

test "a member votes by ear and by keys alone" with test_tabs, Voice = FakeVoice {} {
  play(() => {
    (edith, id) = (invited("Edith").client, opened(wording: lunch()))
    tab = edith.open_tab("/")
    expect last_said() == ""
    tab.click("Read aloud to me")
    expect last_said() == "Hello, Edith. 1 question is waiting for your vote. Press Start voting."

    tab.click("Start voting")
    expect last_said()
      == "Shall we have lunch? It costs $12. Number 1: Yes. Number 2: No. Press your choice, or its number key."
    for key in ["3", "1", "escape", "2", "1"] { tab.press(key) }
    expect last_said().starts_with("This is Edith's vote. You chose: No. Is that right?")
    expect ballot_of(edith, id).choice is none
    tab.press("enter")
    expect last_said()
      == "Thank you. Your vote is in. You voted for “No”. That was the last question."
    expect ballot_of(edith, id).choice == 1

    hushes = Voice.hush.calls.size
    tab.click("Stop reading aloud")
    expect Voice.hush.calls.size == hushes + 1
  })
}

test "the results are read aloud too" with test_tabs, Voice = FakeVoice {} {
  play(() => {
    (edith, id) = (invited("Edith").client, opened(wording: lunch()))
    edith.send(Server.voting.cast(id, 1))
    signed_in("secretary").send(Server.questions.close_now(id))
    edith.open_tab("/results").click("Read aloud to me")
    expect last_said() == "Shall we have lunch? The club chose “No”. Yes: 0 votes. No: 1 vote."
  })
}

// ## When something has gone wrong

test "a member who is listening is told if their vote wasn't saved"
    with test_tabs, Voice = FakeVoice {} {
  play(() => {
    tab = invited("Edith").client.open_tab("/vote/{opened()}")
    tab.click("Read aloud to me")
    tab.set_network(:offline)
    answer(tab, "A concert")
    wait(1m)
    expect last_said().contains("The server can't be reached")
  })
}

test "a member who chooses again after a failed save hears their new choice, and that it's in"
    with test_tabs, Voice = FakeVoice {} {
  play(() => {
    tab = invited("Edith").client.open_tab("/vote/{opened()}")
    tab.click("Read aloud to me")
    tab.set_network(:offline)
    answer(tab, "A concert")
    wait(1m)
    tab.set_network(:ok)
    for key in ["escape", "1"] { tab.press(key) }
    expect last_said().contains("You chose: The seaside. Is that right?")
    tab.press("enter")
    expect last_said().starts_with("Thank you. Your vote is in. You voted for “The seaside”.")
    expect not tab.has_text(css("body"), "The server can't be reached")
  })
}

type Trouble = calm | offline | lost_replies

test "whatever went wrong before, a listener hears each choice read back, and how its save ended"
    with test_tabs, Voice = FakeVoice {} {
  set_time_limit(2m)
  attempts = [(0, each(Trouble.all)), (each(0, 1), each(Trouble.all)), (2, Trouble.calm)]
  play(() => {
    tab = invited("Edith").client.open_tab("/vote/{opened()}")
    tab.click("Read aloud to me")
    for (position, trouble) in attempts {
      label = outing().choices[position]
      expect last_said().contains("Number {position + 1}: {label}.")
      tab.press("{position + 1}")
      expect last_said().contains("You chose: {label}. Is that right?")

      tab.set_network(match trouble {
        :calm => :ok
        :offline => :offline
        :lost_replies => :lost_reply(1000)
      })

      tab.press("enter")
      wait(1m)
      tab.set_network(:ok)
      wait(10s)
      said = last_said()
      expect match trouble {
        :calm => said.starts_with("Thank you. Your vote is in. You voted for “{label}”.")
        :offline => said.contains(
          "server can't be reached. Please try again. This is Edith's vote. You chose: {label}."
        )
        :lost_replies => said.starts_with("This may or may not have been saved.")
      }

      if trouble is :calm { tab.reload() } else { tab.press("escape") }
    }
  })
}

test "a failure on an earlier screen doesn't keep a question from being read out"
    with test_tabs, Voice = FakeVoice {} {
  play(() => {
    _ = opened()
    tab = invited("Edith").client.open_tab("/")
    tab.click("Read aloud to me")
    tab.set_network(:offline)
    tab.click("Ask for a helper")
    wait(1m)
    expect last_said().starts_with("The server can't be reached.")
    tab.set_network(:ok)
    tab.click("Start voting")
    expect last_said().contains("Where shall we go? Number 1: The seaside.")
  })
}

// ## In a browser that won't speak until the page has been pressed

const prompt = "Tap the screen or press the space bar to hear this"

fn leave_reading_on(member: TestClient) {
  tab = member.open_tab("/")
  tab.click("Read aloud to me")
  tab.close()
}

// This has no fake voice, so the refusal is Chromium's own.
test "a member who comes back is asked for a press, which the browser then accepts" with test_tabs {
  set_time_limit(2m)
  by_key = each(false, true)
  play(() => {
    (edith, _) = (invited("Edith").client, opened())
    leave_reading_on(edith)
    tab = edith.open_tab("/")
    wait(1s)
    expect tab.is_visible(prompt)
    if by_key { tab.press("space") } else { tab.click(css("h1")) }
    wait(5s)
    expect not tab.is_visible(prompt) and tab.is_visible("Stop reading aloud")
  })
}

// Opens a new tab, whose browser refuses the first thing that it's asked to say.
fn come_back(member: TestClient, address: Str) -> BrowserTab {
  leave_reading_on(member)
  Voice.say.answer_next(:needs_press)
  tab = member.open_tab(address)
  wait(5s)
  expect tab.is_visible(prompt)
  tab
}

// All that the page asks to have said because of these steps.
fn heard_after(steps: fn()) -> List<Text> {
  earlier = Voice.say.calls.size
  steps()
  wait(5s)
  Voice.say.calls[earlier..].map(call => Text(call.args.text))
}

table Screen | opening: Str {
  first      | "Hello, Edith. 1 question is waiting"
  question   | "Where shall we go? Number 1:"
  visit      | "Where shall we go? Number 1:"
  results    | "Shall we have lunch? No votes were counted."
  refusal    | "Only the secretary can do that."
}

// The presses that leave a member on the same screen.
type Press = blank | space | tab_key | larger | read_again | stop | slow_stop

fn Press.make(self, tab: BrowserTab) {
  match self {
    :blank => tab.click(css("footer p"))
    :space => tab.press("space")
    :tab_key => tab.press("tab")
    :larger => tab.click("Larger text")
    :read_again => tab.click("Read it again")
    :stop => tab.click("Stop reading aloud")
    :slow_stop => {
      tab.hover("Stop reading aloud")
      tab.pointer_down()
      wait(2s)
      tab.pointer_up()
    }
  }
}

test "every screen that's refused asks for a press, and is then read once unless that was Stop"
    with test_tabs, Voice = FakeVoice {} {
  set_time_limit(2m)
  (screen, press) = (each(Screen.all), each(Press.all))
  play(() => {
    (edith, id) = (invited("Edith", :helper).client, opened())
    _ = final_votes(opened(wording: lunch()))
    tab = come_back(edith, match screen {
      :first => "/"
      :question => "/vote/{id}"
      :visit => "/visits/{added("Frank")}/{id}"
      :results => "/results"
      :refusal => "/people"
    })

    heard = heard_after(() => press.make(tab))
    expect heard.size == if press is :stop | :slow_stop { 0 } else { 1 }
    expect heard.all(script => script.starts_with(screen.opening))
    expect not tab.is_visible(prompt) and tab.count(css(".chosen")) == 0
    expect heard_after(() => Press.blank.make(tab)) == []
  })
}

test "a first press that moves on does so, and only the new screen is read"
    with test_tabs, Voice = FakeVoice {} {
  play(() => {
    (edith, id) = (invited("Edith").client, opened())
    by_key = each(false, true)
    tab = come_back(edith, if by_key { "/vote/{id}" } else { "/" })
    heard = heard_after(() => if by_key { tab.press("2") } else { tab.click("Start voting") })
    expect heard.size == 1 and not tab.is_visible(prompt)
    expect heard[0].starts_with(
      if by_key { "This is Edith's vote. You chose: The gardens." } else { "Where shall we go?" }
    )
  })
}

test "a press that the browser doesn't count is asked for again"
    with test_tabs, Voice = FakeVoice {} {
  play(() => {
    tab = come_back(invited("Edith").client, "/")
    Voice.say.answer_next(:needs_press)
    _ = heard_after(() => tab.press("escape"))
    expect tab.is_visible(prompt)
    expect heard_after(() => tab.press("space")).size == 1 and not tab.is_visible(prompt)
  })
}

test "no press is asked for if the browser speaks at once, or if reading aloud is off"
    with test_tabs, Voice = FakeVoice {} {
  is_on = each(true, false)
  play(() => {
    edith = invited("Edith").client
    if is_on { leave_reading_on(edith) }
    tab = edith.open_tab("/")
    expect heard_after(() => wait(1s)).size == if is_on { 1 } else { 0 }
    expect not tab.is_visible(prompt)
    expect heard_after(() => Press.blank.make(tab)) == []
  })
}

test "the words that ask for a press are in sight on a phone, in the largest text"
    with test_tabs, Voice = FakeVoice {} {
  set_time_limit(2m)
  address = each("/", "/results")
  play(() => {
    (edith, _) = (invited("Edith", :helper).client, opened())
    _ = final_votes(opened(wording: lunch()))
    tab = edith.open_tab(address)
    use_largest_text_on_phone(tab)
    tab.click("Read aloud to me")
    wait(1s)
    Voice.say.answer_next(:needs_press)
    tab.visit(address)
    wait(1s)
    box = tab.bounding_box(css(".note", text: prompt))
    expect box.y >= 0.0 and box.y + box.height <= 700.0
    expect not tab.overflows_horizontally(css("html"))
  })
}
