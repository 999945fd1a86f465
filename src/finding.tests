// Finding a member in a list, by searching or by the order of the names.
import test_tabs { BrowserTab, css }
import server/scenarios
import ./main { play }
import ./rounds
import ./support/setup { added, give_sign_in, invited, opened, signed_in }
import ./visits

with scenarios

fn add_five_members() {
  for name in ["Edith", "Frank", "Gwen", "Ann  Lee", " Zed Young"] { _ = added(name) }
}

const five_members: List<Text> = ["Ann Lee", "Edith", "Frank", "Gwen", "Zed Young"]

test "a space in front of a name doesn't put it first" with test_tabs {
  play(() => {
    (_, ida) = (opened(), invited("Ida", :helper).client)
    add_five_members()
    expect ida.open_tab("/visits").texts(css(".tiles a")) == five_members
    expect signed_in("secretary").open_tab("/follow-up").texts(css(".group strong")) == five_members
  })
}

test "a helper finds a member whatever extra spaces she types, or the name has" with test_tabs {
  play(() => {
    (_, ida) = (opened(), invited("Ida", :helper).client)
    add_five_members()
    (tab, office) = (ida.open_tab("/visits"), signed_in("secretary").open_tab("/people"))
    for search in ["Frank ", " Frank", "frank", "Ann Lee", "Ann  Lee"] {
      name = if search.starts_with("Ann") { "Ann Lee" } else { "Frank" }
      tab.type("Find a member", search)
      office.type("Find someone", search)
      expect tab.texts(css(".tiles a, .empty")) == [name]
      expect office.texts(css(".row-link")) == [name]
    }

    tab.type("Find a member", "   ")
    expect tab.texts(css(".tiles a")) == five_members
    tab.type("Find a member", "Fred")
    expect tab.count(css(".tiles a")) == 0
    expect tab.has_text(css(".empty"), "Nobody of that name is waiting for you.")
  })
}

// ## Any spacing, on any list

table Gap  | text: Str {
  nothing  | ""
  space    | " "
  two      | "  "
  no_break | "\u{a0}"
  wide     | " \u{3000}"
}

// What's added before, between and after a name's two words.
data Spacing { before: Gap, between: Gap, after: Gap }

fn Spacing.of(self, name: Str, usual: Str = " ") -> Text {
  "{@before.text}{name.replace(" ", "{@between.text}{usual}")}{@after.text}"
}

// In their right order, which is neither the order of their letters alone nor that of being added.
const names: List<Text> = ["Ann Bell", "Ann Lee", "Anna Bird", "Zed Young"]

// Every list that goes by name. `cells` selects its names, and `search` is its search box, if any.
table Listing | cells: Str                    | search: Str {
  visits      | ".tiles a"                    | "Find a member"
  entered     | ".rows strong"                | "Find a member"
  sheet       | ".round-sheet h2"             | ""
  follow_up   | ".group strong"               | ""
  question    | "tbody td:first-child"        | "Find a member"
  people      | ".row-link"                   | "Find someone"
  places      | "tbody td:first-child strong" | "Find someone"
  helpers     | ".helpers label"              | ""
}

// Opens this list, in a club whose members have those names with these spacings.
fn Listing.open(self, spacings: [Spacing]) -> BrowserTab {
  (secretary, id, ida) = (signed_in("secretary"), opened(), invited("Ida", :helper))
  for i, name in reverse names {
    member = added(spacings[i].of(name))
    secretary.send(Server.rounds.fill(member, ida.id))
    if self is :entered { ida.client.send(Server.visits.enter(id, member, 0)) }
    if self is :helpers { _ = give_sign_in(member, "helper{i}", :helper) }
  }

  match self {
    :visits | :entered => ida.client.open_tab("/visits")
    :sheet => ida.client.open_tab("/rounds/{ida.id}")
    :follow_up => secretary.open_tab("/follow-up")
    :question => secretary.open_tab("/questions/{id}")
    :people => secretary.open_tab("/people")
    :places | :helpers => secretary.open_tab("/rounds")
  }
}

// Which of those names it shows, in order.
fn Listing.shown(self, tab: BrowserTab) -> List<Text> {
  tab.texts(css(@cells))
    .filter_map(text => names.first_where(name => text.contains(name.cut(' ').1 else name)))
}

test "extra spaces change no list's order, and hide nobody from its search" (
  listing: Listing,
  spacings: [Spacing; 4],
  typed: Spacing,
) with test_tabs {
  set_time_limit(2m)
  play(() => listing.check(spacings, typed))
}

test "each list keeps its order and finds everyone, with each kind of extra space" with test_tabs {
  set_time_limit(2m)
  (listing, gap) = (each(Listing.all), each(Gap.space, Gap.no_break, Gap.wide))
  (tidy, untidy) = (
    Spacing { before: :nothing, between: :nothing, after: :nothing },
    Spacing { before: gap, between: gap, after: gap },
  )
  play(() => listing.check([tidy, Spacing { ..tidy, between: gap }, tidy, untidy], untidy))
}

fn Listing.check(self, spacings: [Spacing], typed: Spacing) {
  tab = @open(spacings)
  expect @shown(tab) == names
  if @search.is_empty() { return }

  // The space between the words is itself an extra one, to someone who types "MacDonald".
  for name in names {
    for search in [typed.of(name), typed.of(name, usual: ""), typed.of("{name[..2]} {name[2..]}")] {
      tab.type(@search, search)
      expect (search, @shown(tab)) == (search, [name])
    }
  }

  tab.type(@search, typed.of(" "))
  expect @shown(tab) == names
}
