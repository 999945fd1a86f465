// Steps that work the page, and ways to read what it shows and says.
import test_tabs { BrowserTab, css }
import server/scenarios { wait }
import ../../site/src/voice { Voice }

pub fn sign_in_by_form(tab: BrowserTab, name: Str, password: Str) {
  tab.type("Email", "{name}@example.com")
  tab.type("Password", password)
  tab.click("Sign in")
}

// Picks a choice, and agrees when it's read back.
pub fn answer(tab: BrowserTab, label: Str) {
  tab.click(label)
  expect tab.texts(css(".chosen")) == [label]
  wait(1s)
  tab.click("Yes, that's right")
}

// Makes the tab 360 pixels by 700, and goes from the usual size of text to the largest.
pub fn use_largest_text_on_phone(tab: BrowserTab) {
  tab.resize(360, 700)
  for _ in 0..2 { tab.click("Larger text") }
}

// ## The voice

pub data FakeVoice {}

pub FakeVoice is Voice {
  fn say(self, _text: Str) -> Voice.say { :ended }
  fn hush(self) {}
}

pub fn last_said() -> Text {
  wait(1s)
  Voice.say.calls.last()?.args.text else ""
}

// ## Rounds

// Each row of the Rounds screen, as in "Edith | Hugh | Nobody yet".
pub fn rows_shown(tab: BrowserTab) -> List<Text> {
  tab.texts(css("tbody strong, tbody li > span")).chunks(3).map(cells => cells.join(" | "))
}

pub fn loads_shown(tab: BrowserTab) -> List<Text> {
  tab.texts(css(".helpers label, .helpers p")).chunks(2).map(cells => cells.join(": "))
}

// Each heading that has members to visit, and then their names.
pub fn headings_and_names(tab: BrowserTab) -> List<Text> {
  tab.texts(css("section:has(.tiles) h2, .tiles a"))
}
