// What has to be true of every screen.
import test_tabs { css }
import server/scenarios
import ./main { play }
import ./sign_ins { invited }

with scenarios

test "Home leads back to the first screen" with test_tabs {
  play(() => {
    tab = invited("Edith").client.open_tab("/results")
    tab.click("Home")
    expect tab.texts(css("h1")) == ["Hello, Edith"]
  })
}
