// Ordering and finding people by name. A name is saved as it was typed, with any extra spaces, so
// every list of names goes through this file.
import locale
import text_search
import extra/data_table
import ../../share/spacing { without_spaces }

// The name as it looks on the screen, which is what a list's order goes by.
pub fn single_spaced(name: Str) -> Text {
  var plain = ""
  for char in name.chars {
    plain.push_char(if char.is_space() { ' ' } else { char })
  }

  plain.words().list().join(" ")
}

expect single_spaced(" Ann \u{a0}Lee\t") == "Ann Lee"

pub fn by_name<T: Copy + Owned>(take items: List<T>, name_of: fn(T) -> Text) -> List<T> {
  claim is_permutation(result, items)

  locale.sort_by(edit items, item => single_spaced(name_of(item)))
  items
}

pub fn is_found_by(name: Str, search: Str) -> Bool {
  text_search.contains(without_spaces(name), without_spaces(search))
}

// ## In a data table
// A table does its own searching, by looking for each word of the search in a row's text. So that
// "MacDonald" finds "Mac Donald", each row also has its names without their spaces, in a field
// that's searched but never drawn.

// The column for a row's `name`. The row needs a field `search_text` too.
pub fn name_column(label: Str, sortable: Bool = true) -> data_table.Column {
  data_table.column("name", label, sortable: sortable, also_shows: ["search_text"])
}

// What goes in that field, given every name that the row shows.
pub fn search_text(names: [Text]) -> Text { names.map(name => without_spaces(name)).join(" ") }
