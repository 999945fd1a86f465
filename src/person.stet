// Someone on the club's list. Many members have no email address, so a person needn't have a
// sign-in. Ballots and visits go by the person, and not by their account.
import server/store
import ./spelling

// A form shows the message that follows each `where`.
pub type Name = Text
  where not it.is_blank() and it.char_count() <= 60, "Enter a name of up to 60 characters."

pub type Contact = Text where it.char_count() <= 200, "Keep this to 200 characters."

// `contact` tells a helper how to reach them.
pub data Person { name: Name, contact: Contact, has_vote: Bool, wants_help: Bool }

pub data PersonIndexes { name: store.Index<Text> }

// Someone who was listed twice would have two votes.
pub PersonIndexes is store.Indexes<Text, Person> {
  fn add_keys(edit self, _id: Text, person: Person) {
    @name.add_unique(spelling.saved_index_key(person.name))
  }
}

// Says whose an account is.
pub data SignIn { person_id: Text }

pub data SignInIndexes { person: store.Index<Text> }

pub SignInIndexes is store.Indexes<Text, SignIn> {
  fn add_keys(edit self, _account_id: Text, sign_in: SignIn) {
    @person.add_unique(sign_in.person_id)
  }
}
