// How the plan of visits may change, and by whom. `State.rules` holds every mutation to these.
// They're written apart from the code that changes it, so that one slip can't change both.
import server/members { Members }
import ../share/roles
import ./ballot_rules { Author }
import ./places { Places }
import ./state { State }
import ./terms

// The helpers who are in `places` and not in `others`. A row that isn't saved has nobody.
pub fn only_in(places: Places?, others: Places?) -> List<Text> {
  (ids, other_ids) = (places?.helper_ids else [], others?.helper_ids else [])
  ids.filter(id => not other_ids.has(id))
}

pub fn moves_only_own_place(author: Author, earlier: Places?, later: Places?) -> Bool {
  is_own = only_in(later, earlier).all(id => author.person_id == id)
    and only_in(earlier, later).all(id => author.person_id == id)
  author.role is :secretary or (author.role is :helper and is_own)
}

pub fn is_helper(db: State, accounts: Members, person_id: Str) -> Bool {
  (account_id, _) = db.sign_ins.find(it => it.person, person_id) else return false
  db.people.has(person_id)
    and accounts.get(account_id) is some(account)
    and roles.with_rank(account.role) is :helper
}

pub fn has_no_place(db: State, person_id: Str) -> Bool {
  claim result == terms.has_no_place(db, person_id)

  db.places.all().keys().all(id => not (db.places.get(id)?.helper_ids else []).has(person_id))
}
