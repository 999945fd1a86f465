// Which helpers call on which members. Nothing here changes a ballot, or is given a saved choice.
import calls
import server/backend { Now, Tx, User }
import server/jobs
import server/store
import ./access { Viewer }
import ./ballot_box
import ./person { Person }
import ./plan { Places }
import ./question { Question }
import ./state { database, State }

pub data Helper { key id: Text, name: Text }

fn Helper.new(db: State, id: Str) -> Helper {
  Helper { id, name: db.people.get(id)?.name else panic("nobody is deleted") }
}

pub data NotAtHome { caller: Text, at: Moment }

// Who is to call on one member, and who last tried in vain.
pub data Plan { helpers: List<Helper>, not_at_home: NotAtHome? }

pub fn Plan.new(db: State, member_id: Str, now: Moment) -> Plan {
  Plan { helpers: helpers_of(db, member_id), not_at_home: last_missed(db, member_id, now) }
}

pub fn helpers_of(db: State, member_id: Str) -> List<Helper> {
  places_of(db.places, member_id).helper_ids.map(id => Helper(db, id))
}

fn last_missed(db: State, member_id: Str, now: Moment) -> NotAtHome? {
  call = try db.missed_calls.get(member_id)
  if now >= call.lapses_at() { return none }
  NotAtHome { caller: Helper(db, call.helper_id).name, at: call.at }
}

// Runs until the server stops. Removing a call that has lapsed takes it off screens that are open.
pub fn forget_missed_calls_when_due() {
  jobs.when_due(database, db => db.missed_calls.times(it => it.lapses), forget_missed_call)
}

fn forget_missed_call(edit db: State, edit _tx: Tx, member_id: Text) {
  db.missed_calls.remove(member_id)
}

type PlaceTable = store.Table<Text, Places>

fn places_of(table: PlaceTable, member_id: Str) -> Places { table.get(member_id) else Places {} }

pub data ListedMember { key id: Text, name: Text, plan: Plan }

export query list(user: User, db: State, now: Now) -> List<ListedMember> {
  members_to_cover(db, access.permit(db, user, :organize), now)
    .map(((id, member)) => ListedMember { id, name: member.name, plan: Plan(db, id, now) })
}

// Each voter who wants help, or still needs a second visit.
fn members_to_cover(db: State, secretary: Viewer, now: Moment) -> List<(Text, Person)> {
  open = access.open_questions(db, secretary, now)
  access.everyone(db, secretary)
    .filter(((id, member)) => needs_helpers(db, secretary, open, id, member))
}

fn needs_helpers(
  db: State,
  planner: Viewer,
  open: [(Text, Question)],
  id: Str,
  member: Person,
) -> Bool {
  member.has_vote
    and (member.wants_help
      or open.any(
        ((question_id, _)) => ballot_box.awaits_second_visit(db, planner, question_id, id)
      ))
}

// Everyone who could be given a place.
export query helpers(user: User) -> List<Helper> {
  db = database.state()
  access.everyone(db, access.viewer(db, user))
    .filter(((id, _)) => access.is_helper(db, database.members(), id))
    .map(((id, helper)) => Helper { id, name: helper.name })
}

export mutation fill(user: User, edit db: State, edit tx: Tx, member_id: Text, helper_id: Text) {
  planner = access.viewer(db, user)
  planner.check_may_plan_for(helper_id)
  if not access.is_helper(db, tx.members, helper_id) { fail not_a_helper() }
  if helper_id == member_id { fail calls.invalid("Nobody can be their own helper.") }
  open = access.open_questions(db, planner, tx.now)
  member = db.people.get(member_id) else fail needs_no_helper()
  if not needs_helpers(db, planner, open, member_id, member) { fail needs_no_helper() }

  var places = places_of(db.places, member_id)
  if places.has(helper_id) {
    fail calls.invalid("{member.name} is already on {Helper(db, helper_id).name}'s round.")
  }

  if places.is_full() {
    fail calls.invalid("That place is taken. {member.name} already has two helpers.")
  }

  places.add(helper_id)
  db.places.put(member_id, places)
}

fn not_a_helper() -> calls.CallError { calls.invalid("Only a helper can have a place.") }

fn needs_no_helper() -> calls.CallError { calls.not_found("They don't need a helper just now.") }

// It names the helper, so an old screen can't free a place that someone else has since been given.
export mutation free(user: User, edit db: State, member_id: Text, helper_id: Text) {
  access.viewer(db, user).check_may_plan_for(helper_id)
  places = places_of(db.places, member_id)
  if places.has(helper_id) { db.places.put(member_id, places.without(helper_id)) }
}

// Fills the free places from these helpers. Returns the number of members who still have one.
export mutation share_out(user: User, edit db: State, edit tx: Tx, helper_ids: List<Text>) -> Int {
  secretary = access.permit(db, user, :organize)
  if helper_ids.is_empty() {
    fail calls.invalid("First tick the helpers to share out among.")
  }

  if not helper_ids.all(id => access.is_helper(db, tx.members, id)) { fail not_a_helper() }

  member_ids = members_to_cover(db, secretary, tx.now).map(((id, _)) => id)
  fill_free_places(edit db.places, member_ids, helper_ids)
}

fn fill_free_places(edit table: PlaceTable, member_ids: [Text], helper_ids: [Text]) -> Int {
  // Ids sort in the order that people were added, so the order of the ticks makes no difference.
  var loads = Map.of(helper_ids.sorted(), id => (id, 0))
  for member_id in member_ids {
    for id in places_of(table, member_id).helper_ids {
      if edit loads.get(id) is some(load) { load += 1 }
    }
  }

  for member_id in member_ids {
    var places = places_of(table, member_id)
    places.share_out(member_id, edit loads)
    if places != places_of(table, member_id) { table.put(member_id, places) }
  }

  member_ids.count(id => not places_of(table, id).is_full())
}

// For someone who is no longer a helper.
pub fn free_every_place(edit db: State, helper_id: Str) {
  for (member_id, places) in db.places.all().to_list() {
    if places.has(helper_id) { db.places.put(member_id, places.without(helper_id)) }
  }
}
