// When two names, or two of a question's choices, count as the same.
import unicode
import ../share/spacing { without_spaces }

// The rule: two spellings are the same if they have the same key. On top of all that
// `saved_index_key` ignores, spaces count for nothing, and nor does which apostrophe or hyphen a
// keyboard gave. It's never saved, so this is the one to make stricter.
pub fn comparison_key(text: Str) -> Text {
  var plain = ""
  for char in saved_index_key(without_spaces(text)).chars {
    plain.push_char(match char {
      '‘' | '’' | '‛' | 'ʼ' | 'ʻ' | 'ʽ' | 'ʹ' | '′' | '`' | '´' | 'ꞌ' | '＇' => '\''
      '‐' | '‑' | '‒' | '–' | '—' | '―' | '−' | '﹣' | '－' => '-'
      else => char
    })
  }

  // I is the capital of both i and the Turkish ı, and a Turkish İ has become an i and a dot.
  plain.replace("ı", "i").replace("i\u{307}", "i")
}

pub proof fn spaces_count_for_nothing(one: Text, other: Text) {
  require utf8_chars(one).filter(spacing.shows) == utf8_chars(other).filter(spacing.shows)
  claim comparison_key(one) == comparison_key(other)

  utf8_back(without_spaces(one), without_spaces(other))
}

// What the saved list of people is indexed by. It ignores only capitals, the width of a gap and
// characters that can't be seen. Leave it as it is, since a server won't start if two saved names
// share a key.
pub fn saved_index_key(name: Str) -> Text {
  var visible = ""
  for char in name.chars {
    if not unicode.is_default_ignorable(char) { visible.push_char(char) }
  }

  unicode.words(unicode.name_key(visible)).join(" ")
}

expect saved_index_key(" Edith  PARK ") == saved_index_key("Edith Park")
expect saved_index_key("Ren\u{e9}e") == saved_index_key("Rene\u{301}e")
expect saved_index_key("Edith Park") != saved_index_key("Edith Parks")
