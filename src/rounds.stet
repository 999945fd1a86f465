// The Rounds list, and the requests that change who has a member's places. Nothing here changes a
// ballot, or is given a saved choice.
import calls
import server/backend { Now, Tx, User }
import ./access { Viewer }
import ./ballot_box
import ./person { Person }
import ./places { PlaceTable, after_hand_over, is_shared_out, places_of }
import ./plan { Helper, Plan }
import ./plan_rules
import ./question { Question }
import ./state { database, State }
import ./terms

// These are parts, so that their requests are under /_calls/rounds too.
part handing_over, sharing_out

// ## The list

pub data ListedMember { key id: Text, name: Text, plan: Plan }

export query list(user: User, db: State, now: Now) -> List<ListedMember> {
  claim succeeds == terms.is_secretary(db, user)
  claim if succeeds { is_right_list(result, db, now) }

  members_to_cover(db, access.permit(db, user, :organize), now)
    .map(((id, member)) => ListedMember { id, name: member.name, plan: Plan(db, id, now) })
}

// Whether the list has everyone who needs helpers, once each, and nobody else.
pub spec fn is_right_list(list: [ListedMember], db: State, now: Moment) -> Bool {
  members = db.people.entries().filter(((id, _)) => terms.needs_helpers(db, now, id))
  list.map(shown => (shown.id, shown.name)) == members.map(((id, member)) => (id, member.name))
    and every shown in list { plan.is_true_plan(shown.plan, db, shown.id, now) }
}

// Each voter who wants help, or still needs a second visit.
fn members_to_cover(db: State, secretary: Viewer, now: Moment) -> List<(Text, Person)> {
  claim succeeds == (secretary.role is :secretary)
  claim if succeeds {
    identical(result, db.people.entries().filter(((id, _)) => terms.needs_helpers(db, now, id)))
  }

  open = access.open_questions(db, secretary, now)
  everyone = access.everyone(db, secretary)
  listed = everyone.filter(((id, member)) => needs_helpers(db, secretary, now, open, id, member))
  prove identical(listed, everyone.filter(((id, _)) => terms.needs_helpers(db, now, id)))
  listed
}

fn needs_helpers(
  db: State,
  planner: Viewer,
  now: Moment,
  open: [(Text, Question)],
  id: Str,
  member: Person,
) -> Bool {
  proved require planner.role is not :member and db.people.row(id) == member
  proved require every (question_id, _) in open { terms.is_open(db, question_id, now) }
  proved require every question_id: Text {
    if terms.is_open(db, question_id, now) {
      any (listed, _) in open { listed == question_id }
    }
  }

  claim succeeds and result == terms.needs_helpers(db, now, id)

  member.has_vote
    and (member.wants_help
      or open.any(
        ((question_id, _)) => ballot_box.awaits_second_visit(db, planner, question_id, id)
      ))
}

// Everyone who could be given a place.
export query helpers(user: User) -> List<Helper> {
  db = database.state()
  access.everyone(db, access.viewer(db, user))
    .filter(((id, _)) => access.is_helper(db, database.members(), id))
    .map(((id, helper)) => Helper { id, name: helper.name })
}

// ## Filling and freeing a place

export mutation fill(user: User, edit db: State, edit tx: Tx, member_id: Text, helper_id: Text) {
  claim succeeds
    == (terms.may_plan_for(old db, user, helper_id)
      and plan_rules.is_helper(old db, old tx.members, helper_id)
      and terms.can_have_place(old db, old tx.now, member_id, helper_id))
  claim if succeeds {
    terms.helper_ids_of(db, member_id) == terms.helper_ids_of(old db, member_id) + [helper_id]
  }

  claim terms.changes_only_places(db, old db)
    and db.places.differs_only_at(old db.places, member_id)
  claim if fails { identical(db, old db) }

  planner = access.viewer(db, user)
  planner.check_may_plan_for(helper_id)
  if not access.is_helper(db, tx.members, helper_id) { fail not_a_helper() }
  if helper_id == member_id { fail calls.invalid("Nobody can be their own helper.") }
  open = access.open_questions(db, planner, tx.now)
  member = db.people.get(member_id) else fail needs_no_helper()
  if not needs_helpers(db, planner, tx.now, open, member_id, member) { fail needs_no_helper() }

  var places = places_of(db.places, member_id)
  if places.has(helper_id) {
    fail calls.invalid("{member.name} is already on {Helper(db, helper_id).name}'s round.")
  }

  if places.is_full() {
    fail calls.invalid("That place is taken. {member.name} already has two helpers.")
  }

  places.add(helper_id)
  db.places.put(member_id, places)
}

fn not_a_helper() -> calls.CallError { calls.invalid("Only a helper can have a place.") }

fn needs_no_helper() -> calls.CallError { calls.not_found("They don't need a helper just now.") }

// It names the helper, so an old screen can't free a place that someone else has since been given.
export mutation free(user: User, edit db: State, member_id: Text, helper_id: Text) {
  claim succeeds == terms.may_plan_for(old db, user, helper_id)
  claim if succeeds {
    terms.helper_ids_of(db, member_id)
      == terms.helper_ids_of(old db, member_id).filter(id => id != helper_id)
  }

  claim terms.changes_only_places(db, old db)
    and db.places.differs_only_at(old db.places, member_id)

  access.viewer(db, user).check_may_plan_for(helper_id)
  places = places_of(db.places, member_id)
  if places.has(helper_id) { db.places.put(member_id, places.without(helper_id)) }
}

// For someone who is no longer a helper.
pub fn free_every_place(edit db: State, helper_id: Str) {
  claim terms.changes_only_places(db, old db)
  claim every member_id: Text {
    terms.helper_ids_of(db, member_id)
      == terms.helper_ids_of(old db, member_id).filter(id => id != helper_id)
  }

  member_ids = db.places.all().keys()
  for done, member_id in member_ids {
    invariant terms.changes_only_places(db, old db)
    invariant every id: Text {
      if member_ids[..done].has(id) {
        terms.helper_ids_of(db, id) == terms.helper_ids_of(old db, id).filter(it => it != helper_id)
      } else {
        db.places.row(id) == (old db).places.row(id)
      }
    }

    places = places_of(db.places, member_id)
    if places.has(helper_id) { db.places.put(member_id, places.without(helper_id)) }
  }
}
