// "Not at home": what's saved, what's shown, and when it lapses. A helper's requests are all in
// visits.stet, where `not_at_home` saves a call and `enter` clears it.
import server/backend { Tx }
import server/jobs
import server/store
import ./state { database, State }

// A call that found nobody at home. It isn't a visit.
pub data MissedCall { helper_id: Text, at: Moment }

pub fn MissedCall.lapses_at(self) -> Moment { @at + 24h * 7 }

pub data MissedCallIndexes { lapses: store.Due }

pub MissedCallIndexes is store.Indexes<Text, MissedCall> {
  fn add_keys(edit self, _member_id: Text, call: MissedCall) { @lapses.add(call.lapses_at()) }
}

// A missed call as a screen shows it, with its helper's name.
pub data NotAtHome { caller: Text, at: Moment }

// Returns none once the call has lapsed, even if it hasn't been removed yet.
pub fn latest(db: State, member_id: Str, now: Moment) -> NotAtHome? {
  call = try db.missed_calls.get(member_id)
  if now >= call.lapses_at() { return none }
  caller = db.people.get(call.helper_id)?.name else panic("nobody is deleted")
  NotAtHome { caller, at: call.at }
}

// Runs until the server stops. Removing a call that has lapsed takes it off screens that are open.
pub fn forget_when_due() {
  jobs.when_due(database, db => db.missed_calls.times(it => it.lapses), forget)
}

fn forget(edit db: State, edit _tx: Tx, member_id: Text) { db.missed_calls.remove(member_id) }
