// Spaces are hard to see and easy to add by accident, so they never tell two names apart.

pub fn without_spaces(text: Str) -> Text {
  claim utf8_chars(result) == utf8_chars(text).filter(shows)

  var joined = ""
  for char in text.chars {
    invariant utf8_chars(joined) + utf8_chars(_rest).filter(shows) == utf8_chars(text).filter(shows)

    if not char.is_space() { joined.push_char(char) }
  }

  joined
}

pub spec fn shows(code: Int) -> Bool { Char.of(code) is some(char) and not char.is_space() }
