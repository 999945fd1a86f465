// Reading aloud in a browser that won't speak until the page has been pressed.
import test_tabs { css }
import server/scenarios { TestClient, wait }
import ./main { play }
import ./questions { opened }
import ./sign_ins { invited }

with scenarios

const prompt = "Tap the screen or press the space bar to hear this"

fn leave_reading_on(member: TestClient) {
  tab = member.open_tab("/")
  tab.click("Read aloud to me")
  tab.close()
}

// This has no fake voice, so the refusal is Chromium's own.
test "a member who comes back is asked for a press, which the browser then accepts" with test_tabs {
  set_time_limit(2m)
  by_key = each(false, true)
  play(() => {
    (edith, _) = (invited("Edith").client, opened())
    leave_reading_on(edith)
    tab = edith.open_tab("/")
    wait(1s)
    expect tab.is_visible(prompt)
    if by_key { tab.press("space") } else { tab.click(css("h1")) }
    wait(5s)
    expect not tab.is_visible(prompt) and tab.is_visible("Stop reading aloud")
  })
}
