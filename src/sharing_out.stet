// Filling the free places all at once.
part of rounds

// Fills the free places from these helpers. Returns the number of members who still have one.
export mutation share_out(user: User, edit db: State, edit tx: Tx, helper_ids: List<Text>) -> Int {
  claim succeeds
    == (terms.is_secretary(old db, user)
      and helper_ids.size > 0
      and every id in helper_ids { plan_rules.is_helper(old db, old tx.members, id) })
  claim terms.changes_only_places(db, old db)

  // Nobody moves, only these helpers gain a place, and none is left that one of them could have.
  claim if succeeds {
    every member_id: Text {
      if terms.needs_helpers(old db, old tx.now, member_id) {
        is_shared_out(
          places_of(db.places, member_id),
          places_of(old db.places, member_id),
          member_id,
          helper_ids,
        )
      } else {
        db.places.row(member_id) == (old db).places.row(member_id)
      }
    }
  }

  claim if succeeds {
    result == db.people.entries().count(
      ((id, _)) => terms.needs_helpers(old db, old tx.now, id)
        and terms.helper_ids_of(db, id).size < 2
    )
  }

  secretary = access.permit(db, user, :organize)
  if helper_ids.is_empty() {
    fail calls.invalid("First tick the helpers to share out among.")
  }

  if not helper_ids.all(id => access.is_helper(db, tx.members, id)) { fail not_a_helper() }

  member_ids = members_to_cover(db, secretary, tx.now).map(((id, _)) => id)
  spec was = db
  still_in_need = fill_free_places(edit db.places, member_ids, helper_ids)
  prove every member_id: Text {
    every id in plan_rules.only_in(db.places.row(member_id), was.places.row(member_id)) {
      id != member_id and helper_ids.has(id)
    }
  }

  prove every id in helper_ids { plan_rules.is_helper(db, tx.members, id) }
  still_in_need
}

fn fill_free_places(edit table: PlaceTable, member_ids: [Text], helper_ids: [Text]) -> Int {
  claim every id: Text {
    if member_ids.has(id) {
      is_shared_out(places_of(table, id), places_of(old table, id), id, helper_ids)
    } else {
      table.row(id) == (old table).row(id)
    }
  }

  claim result == member_ids.count(id => not places_of(table, id).is_full())

  // Ids sort in the order that people were added, so the order of the ticks makes no difference.
  var loads = Map.of(helper_ids.sorted(), id => (id, 0))
  for member_id in member_ids {
    for id in places_of(table, member_id).helper_ids {
      if edit loads.get(id) is some(load) { load += 1 }
    }
  }

  for done, member_id in member_ids {
    invariant every id in loads.keys() { helper_ids.has(id) }
    invariant every id in helper_ids { loads.keys().has(id) }
    invariant every id: Text {
      if member_ids[..done].has(id) {
        is_shared_out(places_of(table, id), places_of(old table, id), id, helper_ids)
      } else {
        table.row(id) == (old table).row(id)
      }
    }

    var places = places_of(table, member_id)
    places.share_out(member_id, edit loads)
    if places != places_of(table, member_id) { table.put(member_id, places) }
  }

  member_ids.count(id => not places_of(table, id).is_full())
}
