// Someone on the club's list. Many members have no email address, so a person needn't have a
// sign-in. Ballots and visits go by the person, and not by their account.
import unicode
import server/store
import ../share/spacing { without_spaces }

// A form shows the message that follows each `where`.
pub type Name = Text
  where not it.is_blank() and it.char_count() <= 60, "Enter a name of up to 60 characters."

pub type Contact = Text where it.char_count() <= 200, "Keep this to 200 characters."

// `contact` tells a helper how to reach them.
pub data Person { name: Name, contact: Contact, has_vote: Bool, wants_help: Bool }

pub data PersonIndexes { name: store.Index<Text> }

// Someone who was listed twice would have two votes.
pub PersonIndexes is store.Indexes<Text, Person> {
  fn add_keys(edit self, _id: Text, person: Person) { @name.add_unique(name_key(person.name)) }
}

// Names that differ only in their capitals, the width of a gap or characters that can't be seen
// have the same key. A server won't start if two saved names share one, so add any new rule to
// `likeness`.
pub fn name_key(name: Str) -> Text {
  var visible = ""
  for char in name.chars {
    if not unicode.is_default_ignorable(char) { visible.push_char(char) }
  }

  unicode.words(unicode.name_key(visible)).join(" ")
}

expect name_key(" Edith  PARK ") == name_key("Edith Park")
expect name_key("Ren\u{e9}e") == name_key("Rene\u{301}e")
expect name_key("Edith Park") != name_key("Edith Parks")

// Like `name_key`, but spaces count for nothing, and nor does which apostrophe or hyphen a keyboard
// gave.
pub fn likeness(name: Str) -> Text {
  var plain = ""
  for char in name_key(without_spaces(name)).chars {
    plain.push_char(match char {
      '‘' | '’' | '‛' | 'ʼ' | 'ʻ' | 'ʽ' | 'ʹ' | '′' | '`' | '´' | 'ꞌ' | '＇' => '\''
      '‐' | '‑' | '‒' | '–' | '—' | '―' | '−' | '﹣' | '－' => '-'
      else => char
    })
  }

  // I is the capital of both i and the Turkish ı, and a Turkish İ has become an i and a dot.
  plain.replace("ı", "i").replace("i\u{307}", "i")
}

pub proof fn spaces_count_for_nothing(one: Text, other: Text) {
  require utf8_chars(one).filter(spacing.shows) == utf8_chars(other).filter(spacing.shows)
  claim likeness(one) == likeness(other)

  utf8_back(without_spaces(one), without_spaces(other))
}

// Says whose an account is.
pub data SignIn { person_id: Text }

pub data SignInIndexes { person: store.Index<Text> }

pub SignInIndexes is store.Indexes<Text, SignIn> {
  fn add_keys(edit self, _account_id: Text, sign_in: SignIn) {
    @person.add_unique(sign_in.person_id)
  }
}
