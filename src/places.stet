// A member's two places, as they're saved. They're only a plan, so no ballot goes by them.
import server/store
import ../share/limits { places_each }

// The helpers who have a member on their round. Either may go first.
pub data Places { helper_ids: List<Text> = [] }
  where helper_ids.size <= places_each and (helper_ids.size < 2 or helper_ids[0] != helper_ids[1])

pub fn Places.has(self, helper_id: Str) -> Bool { @helper_ids.any(id => id == helper_id) }

pub fn Places.is_full(self) -> Bool { @helper_ids.size == places_each }

pub fn Places.add(edit self, helper_id: Str) {
  proved require not @is_full() and not @has(helper_id)

  @helper_ids.push(helper_id)
}

pub fn Places.without(self, helper_id: Str) -> Places {
  Places { helper_ids: @helper_ids.filter(id => id != helper_id) }
}

pub type PlaceTable = store.Table<Text, Places>  // by member

pub fn places_of(table: PlaceTable, member_id: Str) -> Places {
  table.get(member_id) else Places {}
}

// ## Handing over

// The place is left free if the new helper is this member, or already has their other place.
pub fn Places.handed_over(self, member_id: Str, from_id: Str, to_id: Str) -> Places {
  proved require @has(from_id)
  claim result.helper_ids == after_hand_over(@helper_ids, member_id, from_id, to_id)

  var places = @without(from_id)
  if to_id != member_id and not @has(to_id) { places.add(to_id) }
  places
}

// Who a member's helpers are to be, once one helper's round has gone to another.
pub spec fn after_hand_over(ids: [Text], member_id: Text, from_id: Text, to_id: Text) -> [Text] {
  if not ids.has(from_id) { return ids }
  others = ids.filter(id => id != from_id)
  if to_id == member_id or ids.has(to_id) { others } else { others + [to_id] }
}

// ## Sharing out

// `loads` has the helpers to share among, each with the number of members that they have.
pub fn Places.share_out(edit self, member_id: Str, edit loads: Map<Text, Int>) {
  claim is_shared_out(self, old self, member_id, (old loads).keys())
  claim loads.keys() == (old loads).keys()

  while not @is_full() {
    helper_id = @least_busy(member_id, loads) else return
    @add(helper_id)
    loads[helper_id] += 1
  }
}

// Whether nobody has moved, anyone new is one of `ticked`, and none of those could have another
// place here.
pub spec fn is_shared_out(later: Places, earlier: Places, member_id: Text, ticked: [Text]) -> Bool {
  (every id in earlier.helper_ids { later.helper_ids.has(id) })
    and (every id in later.helper_ids {
      earlier.helper_ids.has(id) or (ticked.has(id) and id != member_id)
    })
    and (later.helper_ids.size == 2
      or every id in ticked { id == member_id or later.helper_ids.has(id) })
}

// Returns none if no helper may have a place here. A tie goes to the first.
fn Places.least_busy(self, member_id: Str, loads: Map<Text, Int>) -> Text? {
  spec is_free = every id, _ in loads { id == member_id or @has(id) }
  claim (result is none) == is_free
  claim if result is some(chosen) {
    loads.has(chosen)
      and chosen != member_id
      and not @has(chosen)
      and every id, load in loads { id == member_id or @has(id) or loads[chosen] <= load }
  }

  loads.keys().filter(id => id != member_id and not @has(id)).min_by(id => loads[id])
}
