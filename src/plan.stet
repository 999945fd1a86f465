// Who is to call on a member, as the screens are sent it. It's drawn from places.stet and
// missed_calls.stet.
import ./missed_calls { NotAtHome }
import ./places { places_of }
import ./state { State }
import ./terms

pub data Helper { key id: Text, name: Text }

pub fn Helper.new(db: State, id: Str) -> Helper {
  Helper { id, name: db.people.get(id)?.name else panic("nobody is deleted") }
}

// Who is to call on one member, and who last tried in vain.
pub data Plan { helpers: List<Helper>, not_at_home: NotAtHome? }

pub fn Plan.new(db: State, member_id: Str, now: Moment) -> Plan {
  claim is_true_plan(result, db, member_id, now)

  Plan { helpers: helpers_of(db, member_id), not_at_home: missed_calls.latest(db, member_id, now) }
}

pub fn helpers_of(db: State, member_id: Str) -> List<Helper> {
  places_of(db.places, member_id).helper_ids.map(id => Helper(db, id))
}

// ## What's claimed of a plan

// Whether this names the member's helpers, and has any missed call from the last seven days.
pub spec fn is_true_plan(shown: Plan, db: State, member_id: Text, now: Moment) -> Bool {
  are_helpers_of(shown.helpers, db, member_id) and match db.missed_calls.row(member_id) {
    some(call) if now < call.at + 168h => shown.not_at_home is some(note)
      and note.at == call.at
      and db.people.row(call.helper_id)?.name == note.caller
    else => shown.not_at_home is none
  }
}

pub spec fn are_helpers_of(shown: [Helper], db: State, member_id: Text) -> Bool {
  ids = terms.helper_ids_of(db, member_id)
  shown.size == ids.size and every i, helper in shown {
    helper.id == ids[i] and db.people.row(helper.id)?.name == helper.name
  }
}
