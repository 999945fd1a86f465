import test_tabs { BrowserTab, css, open_tab }
import server/scenarios { Checkpoint, TestClient, anonymous, as_user, becomes_true, last_as_reply }
import ./main { play }
import ./sign_ins { invited }

// Returns the code in the newest mail to them, which starts with a link that ends in it.
pub fn mailed_code(name: Str, since: Checkpoint) -> Text {
  to_them: Text = "MAIL {name.lower_ascii()}@example.com"
  expect becomes_true(20s, () => not since.outgoing_calls(to_them).is_empty())
  line = copy last_as_reply(since.outgoing_calls(to_them)).body.lines()[0]
  Text(line.cut('#').1 else line)
}

// The settings in `play` add the first secretary, who is `signed_in("secretary")`.
pub fn signed_in(name: Str) -> TestClient {
  signing_in = Server.account.sign_in("{name.lower_ascii()}@example.com", "a-password")
  as_user(name).with_login(anonymous().post_call(signing_in))
}

pub fn sign_in_by_form(tab: BrowserTab, name: Str, password: Str) {
  tab.type("Email", "{name}@example.com")
  tab.type("Password", password)
  tab.click("Sign in")
}

test "signing in takes the right password, which its owner can change" with scenarios, test_tabs {
  play(() => {
    (_, tab) = (invited("ann"), open_tab("/"))
    sign_in_by_form(tab, "ann", "a-wrong-one")
    expect tab.is_visible("Those details don't match an account.")
    sign_in_by_form(tab, "ann", "a-password")
    tab.visit("/account")
    tab.type("Current password", "a-password")
    tab.type("New password", "another-password")
    tab.click("Change password")
    expect tab.is_visible("Your password has been changed.")
  })
}

test "the text size and colors that are chosen before signing in stay afterward"
    with scenarios, test_tabs {
  play(() => {
    tab = open_tab("/")
    tab.click("Larger text")
    tab.click("Larger text")
    expect tab.is_disabled("Larger text")
    tab.click("Colors: change to Light on dark")
    tab.click("Colors: change to Yellow on black")
    sign_in_by_form(tab, "secretary", "a-password")
    expect tab.is_visible("Hello, Secretary")
    expect tab.count(css(".page.size-largest.colors-yellow.dark")) == 1
  })
}

test "a member is still signed in for a vote that's months later" with scenarios {
  play(() => {
    edith = invited("Edith").client
    scenarios.wait(24h * 100)
    expect edith.send(Server.account.me()).name == "Edith"
  })
}
