// Finding a member in a list, by searching or by the order of the names.
import test_tabs { css }
import server/scenarios
import ./account { signed_in }
import ./main { play }
import ./people { added }
import ./questions { opened }
import ./sign_ins { invited }

with scenarios

fn add_five_members() {
  for name in ["Edith", "Frank", "Gwen", "Ann  Lee", " Zed Young"] { _ = added(name) }
}

const five_members: List<Text> = ["Ann Lee", "Edith", "Frank", "Gwen", "Zed Young"]

test "a space in front of a name doesn't put it first" with test_tabs {
  play(() => {
    (_, ida) = (opened(), invited("Ida", :helper).client)
    add_five_members()
    expect ida.open_tab("/visits").texts(css(".tiles a")) == five_members
    expect signed_in("secretary").open_tab("/follow-up").texts(css(".group strong")) == five_members
  })
}

test "a helper finds a member whatever extra spaces she types, or the name has" with test_tabs {
  play(() => {
    (_, ida) = (opened(), invited("Ida", :helper).client)
    add_five_members()
    (tab, office) = (ida.open_tab("/visits"), signed_in("secretary").open_tab("/people"))
    for search in ["Frank ", " Frank", "frank", "Ann Lee", "Ann  Lee"] {
      name = if search.starts_with("Ann") { "Ann Lee" } else { "Frank" }
      tab.type("Find a member", search)
      office.type("Find someone", search)
      expect tab.texts(css(".tiles a, .empty")) == [name]
      expect office.texts(css(".row-link")) == [name]
    }

    tab.type("Find a member", "   ")
    expect tab.texts(css(".tiles a")) == five_members
    tab.type("Find a member", "Fred")
    expect tab.count(css(".tiles a")) == 0
    expect tab.has_text(css(".empty"), "Nobody of that name is waiting for you.")
  })
}
