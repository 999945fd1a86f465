import test_tabs { css, open_tab }
import server/scenarios
import ../site/src/voice { Voice }
import ./main { play }
import ./support/pages { FakeVoice, last_said, sign_in_by_form }
import ./support/setup { invited, opened }

test "signing in takes the right password, which its owner can change" with scenarios, test_tabs {
  play(() => {
    (_, tab) = (invited("ann"), open_tab("/"))
    sign_in_by_form(tab, "ann", "a-wrong-one")
    expect tab.is_visible("Those details don't match an account.")
    sign_in_by_form(tab, "ann", "a-password")
    tab.visit("/account")
    tab.type("Current password", "a-password")
    tab.type("New password", "another-password")
    tab.click("Change password")
    expect tab.is_visible("Your password has been changed.")
  })
}

test "the text size and colors that are chosen before signing in stay afterward"
    with scenarios, test_tabs {
  play(() => {
    tab = open_tab("/")
    tab.click("Larger text")
    tab.click("Larger text")
    expect tab.is_disabled("Larger text")
    tab.click("Colors: change to Light on dark")
    tab.click("Colors: change to Yellow on black")
    sign_in_by_form(tab, "secretary", "a-password")
    expect tab.is_visible("Hello, Secretary")
    expect tab.count(css(".page.size-largest.colors-yellow.dark")) == 1
  })
}

test "signing out keeps the text size and colors, but turns reading aloud off"
    with scenarios, test_tabs, Voice = FakeVoice {} {
  play(() => {
    (tab, _) = (invited("Edith").client.open_tab("/"), opened())
    for label in ["Larger text", "Colors: change to Light on dark", "Read aloud to me"] {
      tab.click(label)
    }

    expect last_said().starts_with("Hello, Edith.")
    tab.click("Your account")  // A fake voice can't be hushed by a page that's being unloaded.
    tab.click("Sign out")
    said_before = Voice.say.calls.size
    sign_in_by_form(tab, "edith", "a-password")
    scenarios.wait(5s)
    expect tab.count(css(".page.size-larger.colors-night.dark")) == 1
    expect Voice.say.calls.size == said_before and tab.is_visible("Read aloud to me")
  })
}

test "a member is still signed in for a vote that's months later" with scenarios {
  play(() => {
    edith = invited("Edith").client
    scenarios.wait(24h * 100)
    expect edith.send(Server.account.me()).name == "Edith"
  })
}
