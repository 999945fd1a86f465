// The secretary's list of everyone in the club.
import calls { Edit }
import server/backend { Tx, User }
import ../share/roles { Role }
import ./access
import ./person { Contact, Name, Person }
import ./spelling
import ./state { database, State }

// What the secretary types about someone.
pub data Details { name: Name, contact: Contact, has_vote: Bool, wants_help: Bool }

fn Details.new(saved: Person) -> Details {
  Person { name, contact, has_vote, wants_help } = saved
  Details { name, contact, has_vote, wants_help }
}

fn Details.to_person(self) -> Person {
  Person { name: @name, contact: @contact, has_vote: @has_vote, wants_help: @wants_help }
}

pub data Account { id: Text, email: Text, role: Role, is_invited: Bool }

pub data ListedPerson { key id: Text, details: Details, account: Account? }

export query list(user: User) -> List<ListedPerson> {
  db = database.state()
  access.everyone(db, access.viewer(db, user)).map(((id, saved)) => listed(db, id, saved))
}

export query one(user: User, id: Text) -> ListedPerson {
  db = database.state()
  listed(db, id, access.person_to_manage(db, user, id))
}

fn listed(db: State, id: Str, saved: Person) -> ListedPerson {
  ListedPerson { id, details: Details(saved), account: account_of(db, id) }
}

fn account_of(db: State, person_id: Str) -> Account? {
  (account_id, _) = try db.sign_ins.find(it => it.person, person_id)
  member = try database.members().get(account_id)
  Account {
    id: member.id,
    email: member.name,
    role: roles.with_rank(member.role),
    is_invited: member.invited,
  }
}

// Returns their id.
export mutation add(user: User, edit db: State, edit tx: Tx, details: Details) -> Text {
  _ = access.permit(db, user, :organize)
  id = tx.new_id()
  check_name_is_free(db, id, details.name)
  db.people.insert(id, details.to_person())
  id
}

export mutation update(user: User, edit db: State, id: Text, change: Edit<Details>) -> Details {
  details = change.over(Details(access.person_to_manage(db, user, id)))
  check_name_is_free(db, id, details.name)
  db.people.put(id, details.to_person())
  details
}

// Someone who keeps their name can always be edited, even if an earlier release let in one like it.
fn check_name_is_free(db: State, id: Str, name: Str) {
  if db.people.get(id)?.name == name { return }
  other = namesake(db, name, apart_from: id) else return
  fail calls.invalid(
    "{other.name} is already on the list. If this is someone else, add something to tell them apart.",
    field: "name",
  )
}

// Anyone on the list whose name is like this one. Asking the index first shows the prover that it
// has room for the name too.
pub fn namesake(db: State, name: Str, apart_from: Str? = none) -> Person? {
  if db.people.find(it => it.name, spelling.saved_index_key(name)) is some((other_id, other))
      and apart_from != other_id {
    return other
  }

  key = spelling.comparison_key(name)
  everyone = db.people.all().to_list()
  everyone.first_where(it => apart_from != it.0 and spelling.comparison_key(it.1.name) == key)?.1
}
