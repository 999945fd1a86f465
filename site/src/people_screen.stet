// The secretary's list of everyone in the club.
import fields
import extra/data_table
import ../../src/people { ListedPerson }
import ./layout { Shell }
import ./names { single_spaced }

// A person as the table shows, sorts and searches them.
data PersonRow {
  id: Text,
  name: Text,
  votes: Text,
  sign_in: Text,
  search_text: Text,  // Never drawn. It lets a search ignore the spaces in the name.
}

PersonRow is fields.Fields

fn PersonRow.new(person: ListedPerson) -> PersonRow {
  votes = match (person.details.has_vote, person.details.wants_help) {
    (false, _) => "No vote"
    (true, true) => "With helpers"
    (true, false) => "By themselves"
  }

  sign_in = match person.account {
    none => "None"
    some(account) if account.is_invited => "{account.role.title}, invited"
    some(account) => "{account.role.title}"
  }

  name = single_spaced(person.details.name)
  PersonRow { id: person.id, name, votes, sign_in, search_text: names.search_text([name]) }
}

view PeopleScreen() at "/people" in Shell {
  live everyone = await Server.people.list()
  live voters = @everyone.count(person => person.details.has_vote)
  live columns = [
    names.name_column("Name"),
    data_table.column("votes", "Votes"),
    data_table.column("sign_in", "Sign-in"),
  ]
  live table = data_table.table(
    @everyone.map(person => PersonRow(person)),
    row => row.id,
    @columns,
    default_sort: "name",
  )

  <title>"People"</title>
  <header>
    <hgroup>
      <h1>"People"</h1>
      <p>"{@everyone.size} on the list, {@voters} with a vote"</p>
    </hgroup>
    <a class="button primary" href="/people/new">"Add someone"</a>
  </header>
  <data_table.Search table={@table} label="Find someone"/>
  <data_table.Table table={@table} label="People">
    view cell(row, field) {
      match field {
        "name" => <a class="row-link" href="/people/{row.id}">{row.name}</a>
        else => "{@table.cell_text(row, field)}"
      }
    }
  </data_table.Table>
  <data_table.Footer table={@table}/>
}
