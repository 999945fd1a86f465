// Giving one helper's whole round to another.
part of rounds

// Of a round's members on the list, how many the new helper has gained, and how many they couldn't.
pub data HandedOver { gained: Int, left_free: Int }

// Moves every place that one helper has to another, even for members who are off the list.
export mutation hand_over(
  user: User,
  edit db: State,
  edit tx: Tx,
  from_id: Text,
  to_id: Text,
) -> HandedOver {
  claim succeeds
    == (terms.is_secretary(old db, user)
      and plan_rules.is_helper(old db, old tx.members, to_id)
      and terms.can_hand_over(old db, old tx.now, from_id, to_id))
  claim terms.changes_only_places(db, old db)
  claim if fails { identical(db, old db) }
  claim if succeeds {
    every id: Text {
      terms.helper_ids_of(db, id)
        == after_hand_over(terms.helper_ids_of(old db, id), id, from_id, to_id)
    }
  }

  // Nobody else loses or gains a place, and no member is left waiting for the helper who has gone.
  claim every member_id: Text {
    (every id in terms.helper_ids_of(old db, member_id) {
      id == from_id or terms.helper_ids_of(db, member_id).has(id)
    })
      and every id in terms.helper_ids_of(db, member_id) {
        id == to_id or terms.helper_ids_of(old db, member_id).has(id)
      }
  }

  claim if succeeds { terms.has_no_place(db, from_id) }

  spec handed = terms.round_of(old db, old tx.now, from_id)
  claim if succeeds {
    result.gained + result.left_free == handed.size
      and result.gained == handed.count(
        id => terms.helper_ids_of(db, id).has(to_id)
          and not terms.helper_ids_of(old db, id).has(to_id)
      )
  }

  secretary = access.permit(db, user, :organize)
  giver = access.person_to_manage(db, user, from_id)
  taker = access.person_to_manage(db, user, to_id)
  if to_id == from_id { fail calls.invalid("Choose another helper to take over.") }
  if not access.is_helper(db, tx.members, to_id) {
    fail calls.invalid("{taker.name} is no longer a helper.")
  }

  round = round_of(db, secretary, tx.now, from_id)
  if round.is_empty() {
    fail calls.invalid("{giver.name} has no members to hand over.")
  }

  gained = round.count(id => id != to_id and not places_of(db.places, id).has(to_id))
  move_places(edit db.places, from_id, to_id)
  prove every id in round {
    terms.helper_ids_of(db, id).has(to_id)
      == (id != to_id or terms.helper_ids_of(old db, id).has(to_id))
  }

  HandedOver { gained, left_free: round.size - gained }
}

fn round_of(db: State, secretary: Viewer, now: Moment, helper_id: Str) -> List<Text> {
  claim succeeds == (secretary.role is :secretary)
  claim if succeeds { identical(result, terms.round_of(db, now, helper_id)) }

  member_ids = members_to_cover(db, secretary, now).map(((id, _)) => id)
  proof filter_same(
    member_ids,
    id => places_of(db.places, id).has(helper_id),
    id => terms.helper_ids_of(db, id).has(helper_id),
  )
  member_ids.filter(id => places_of(db.places, id).has(helper_id))
}

fn move_places(edit table: PlaceTable, from_id: Str, to_id: Str) {
  claim every id: Text {
    places_of(table, id).helper_ids
      == after_hand_over(places_of(old table, id).helper_ids, id, from_id, to_id)
  }

  member_ids = table.all().keys()
  for done, member_id in member_ids {
    invariant every id: Text {
      if member_ids[..done].has(id) {
        places_of(table, id).helper_ids
          == after_hand_over(places_of(old table, id).helper_ids, id, from_id, to_id)
      } else {
        table.row(id) == (old table).row(id)
      }
    }

    places = places_of(table, member_id)
    if places.has(from_id) {
      table.put(member_id, places.handed_over(member_id, from_id, to_id))
    }
  }
}
