// Which helpers call on which members.
import ./state { State }

// For someone who is no longer a helper.
pub fn free_every_place(edit db: State, helper_id: Str) {
  for (member_id, places) in db.places.all().to_list() {
    if places.has(helper_id) { db.places.put(member_id, places.without(helper_id)) }
  }
}
