// A question that's being put to Edith, by the page or through a helper.
import test_tabs { BrowserTab, css }
import server/scenarios { wait }
import ../question { Wording }
import ../visits
import ./setup { added, final_votes, give_sign_in, invited, opened, outing }

pub const yes = "Yes, that's right"

pub fn four_outings() -> Wording {
  Wording { ..outing(), choices: ["The seaside", "The gardens", "A concert", "The zoo"] }
}

pub type Asker = member | helper

// Opens a tab that asks for Edith's answer, and returns it with the question's id. Hugh has already
// entered "The gardens", so that choice is counted whoever saves it.
pub fn Asker.arrive(self, wording: Wording = four_outings()) -> (BrowserTab, Text) {
  (id, edith) = (opened(wording: wording), added("Edith"))
  invited("Hugh", :helper).client.send(Server.visits.enter(id, edith, 1))
  tab = match self {
    :member => give_sign_in(edith, "Edith").open_tab("/vote/{id}")
    :helper => invited("Ida", :helper).client.open_tab("/visits/{edith}/{id}")
  }

  (tab, id)
}

pub fn expect_saved(tab: BrowserTab, id: Str, is_saved: Bool) {
  wait(5s)
  expect tab.is_visible(css(".saved-mark")) == is_saved
  expect final_votes(id) == [0, if is_saved { 1 } else { 0 }, 0, 0]
}
