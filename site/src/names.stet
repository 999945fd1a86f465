// Ordering and finding people by name. A name is saved as it was typed, with any extra spaces.
import text_search
import ../../share/spacing { without_spaces }

// The name as it looks on the screen, which is what a list's order goes by.
pub fn single_spaced(name: Str) -> Text {
  var plain = ""
  for char in name.chars {
    plain.push_char(if char.is_space() { ' ' } else { char })
  }

  plain.words().list().join(" ")
}

expect single_spaced(" Ann \u{a0}Lee\t") == "Ann Lee"

pub fn is_found_by(name: Str, search: Str) -> Bool {
  text_search.contains(without_spaces(name), without_spaces(search))
}

// A table looks for each word of a search in a row's text. With this in the row as well,
// "MacDonald" finds "Mac Donald".
pub fn unspaced(names: [Text]) -> Text { names.map(name => without_spaces(name)).join(" ") }
