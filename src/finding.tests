// Finding a member in a list, by searching or by the order of the names.
import test_tabs { BrowserTab, css }
import server/scenarios
import ./main { play }
import ./rounds
import ./support/sample { Club, sample_club }
import ./support/setup { Someone, added, give_sign_in, invited, opened, signed_in, take_away_vote }
import ./visits

with scenarios

fn add_five_members() {
  for name in ["Edith", "Frank", "Gwen", "Ann  Lee", " Zed Young"] { _ = added(name) }
}

const five_members: List<Text> = ["Ann Lee", "Edith", "Frank", "Gwen", "Zed Young"]

test "a space in front of a name doesn't put it first" with test_tabs {
  play(() => {
    (_, ida) = (opened(), invited("Ida", :helper).client)
    add_five_members()
    expect ida.open_tab("/visits").texts(css(".tiles a")) == five_members
    expect signed_in("secretary").open_tab("/follow-up").texts(css(".group strong")) == five_members
  })
}

test "a helper finds a member whatever extra spaces she types, or the name has" with test_tabs {
  play(() => {
    (_, ida) = (opened(), invited("Ida", :helper).client)
    add_five_members()
    (tab, office) = (ida.open_tab("/visits"), signed_in("secretary").open_tab("/people"))
    for search in ["Frank ", " Frank", "frank", "Ann Lee", "Ann  Lee"] {
      name = if search.starts_with("Ann") { "Ann Lee" } else { "Frank" }
      tab.type("Find a member", search)
      office.type("Find someone", search)
      expect tab.texts(css(".tiles a, .empty")) == [name]
      expect office.texts(css(".row-link")) == [name]
    }

    tab.type("Find a member", "   ")
    expect tab.texts(css(".tiles a")) == five_members
    tab.type("Find a member", "Fred")
    expect tab.count(css(".tiles a")) == 0
    expect tab.has_text(css(".empty"), "Nobody of that name is waiting for you.")
  })
}

// What each list shows for this search: Rounds, the question's screen, People and Ida's list.
fn Club.found_by(self, search: Str) -> List<List<Text>> {
  listings = [Listing.places, Listing.question, Listing.people, Listing.visits]
  listings.map(listing => {
    tab = listing.open(@question_id, @ida)
    tab.type(listing.search, search)
    found = tab.texts(css(listing.cells))
    tab.close()
    found
  })
}

test "a helper's name finds their members in the secretary's tables, but not on a helper's list"
    with test_tabs {
  search = each("MacDonald", "Mac Donald", "Donald Mac")
  play(() => {
    (club, mac_id) = (sample_club(), added("Mac Donald", wants_help: false))
    take_away_vote(mac_id)
    mac = Someone { client: give_sign_in(mac_id, "Mac", :helper), id: mac_id }
    club.give(club.edith_id, [mac])
    mac.client.send(club.gardens_for(club.gwen_id))
    expect club.found_by(search) == [["Edith"], ["Gwen"], ["Mac Donald"], []]
  })
}

test "every search ignores accents and capitals" with test_tabs {
  search = each("renee", "RENÉE")
  play(() => {
    (club, _) = (sample_club(), added("Renée"))
    expect club.found_by(search) == [["Renée"], ["Renée"], ["Renée"], ["Renée"]]
  })
}

test "a space in front of a helper's name doesn't put them first, wherever helpers are named"
    with test_tabs {
  play(() => {
    (club, _, zoe_id) = (sample_club(), invited("Kit", :helper), added(" Zoe", wants_help: false))
    zoe = Someone { client: give_sign_in(zoe_id, "Zoe", :helper), id: zoe_id }
    club.give(club.edith_id, [zoe, club.hugh])
    edith = give_sign_in(club.edith_id, "Edith")
    expect edith.open_tab("/").is_visible("Your helpers are Hugh and Zoe")
    expect club.ida.client.open_tab("/visits").is_visible("Helpers: Hugh and Zoe")

    office = signed_in("secretary").open_tab("/rounds")
    office.click("Choose helper 1 for Frank")
    expect office.texts(css("dialog h2, dialog button")) == [
      "Who will visit Frank?", "Hugh (1 member)", "Ida (0 members)", "Jo (0 members)",
      "Kit (0 members)", "Zoe (1 member)", "Cancel",
    ]
  })
}

// ## Any spacing, on any list

table Gap  | text: Str {
  nothing  | ""
  space    | " "
  two      | "  "
  no_break | "\u{a0}"
  wide     | " \u{3000}"
}

// What's added before, between and after a name's two words.
data Spacing { before: Gap, between: Gap, after: Gap }

fn Spacing.of(self, name: Str, usual: Str = " ") -> Text {
  "{@before.text}{name.replace(" ", "{@between.text}{usual}")}{@after.text}"
}

// In their right order, which is neither the order of their letters alone nor that of being added.
const names: List<Text> = ["Ann Bell", "Ann Lee", "Anna Bird", "Zed Young"]

// Every list that goes by name. `cells` selects its names, and `search` is its search box, if any.
table Listing | cells: Str                    | search: Str {
  visits      | ".tiles a"                    | "Find a member"
  entered     | ".rows strong"                | "Find a member"
  sheet       | ".round-sheet h2"             | ""
  follow_up   | ".group strong"               | ""
  question    | "tbody td:first-child"        | "Find a member"
  people      | ".row-link"                   | "Find someone"
  places      | "tbody td:first-child strong" | "Find someone"
  helpers     | ".helpers label"              | ""
}

// A helper's list is Ida's.
fn Listing.open(self, question_id: Str, ida: Someone) -> BrowserTab {
  secretary = signed_in("secretary")
  match self {
    :visits | :entered => ida.client.open_tab("/visits")
    :sheet => ida.client.open_tab("/rounds/{ida.id}")
    :follow_up => secretary.open_tab("/follow-up")
    :question => secretary.open_tab("/questions/{question_id}")
    :people => secretary.open_tab("/people")
    :places | :helpers => secretary.open_tab("/rounds")
  }
}

// Opens this list, in a club whose members have those names with these spacings.
fn Listing.open_with(self, spacings: [Spacing]) -> BrowserTab {
  (secretary, id, ida) = (signed_in("secretary"), opened(), invited("Ida", :helper))
  for i, name in reverse names {
    member = added(spacings[i].of(name))
    secretary.send(Server.rounds.fill(member, ida.id))
    if self is :entered { ida.client.send(Server.visits.enter(id, member, 0)) }
    if self is :helpers { _ = give_sign_in(member, "helper{i}", :helper) }
  }

  @open(id, ida)
}

// Which of those names it shows, in order.
fn Listing.shown(self, tab: BrowserTab) -> List<Text> {
  tab.texts(css(@cells))
    .filter_map(text => names.first_where(name => text.contains(name.cut(' ').1 else name)))
}

test "extra spaces change no list's order, and hide nobody from its search" (
  listing: Listing,
  spacings: [Spacing; 4],
  typed: Spacing,
) with test_tabs {
  set_time_limit(2m)
  play(() => listing.check(spacings, typed))
}

test "each list keeps its order and finds everyone, with each kind of extra space" with test_tabs {
  set_time_limit(2m)
  (listing, gap) = (each(Listing.all), each(Gap.space, Gap.no_break, Gap.wide))
  (tidy, untidy) = (
    Spacing { before: :nothing, between: :nothing, after: :nothing },
    Spacing { before: gap, between: gap, after: gap },
  )
  play(() => listing.check([tidy, Spacing { ..tidy, between: gap }, tidy, untidy], untidy))
}

fn Listing.check(self, spacings: [Spacing], typed: Spacing) {
  tab = @open_with(spacings)
  expect @shown(tab) == names
  if @search.is_empty() { return }

  // The space between the words is itself an extra one, to someone who types "MacDonald".
  for name in names {
    for search in [typed.of(name), typed.of(name, usual: ""), typed.of("{name[..2]} {name[2..]}")] {
      tab.type(@search, search)
      expect (search, @shown(tab)) == (search, [name])
    }
  }

  tab.type(@search, typed.of(" "))
  expect @shown(tab) == names
}
