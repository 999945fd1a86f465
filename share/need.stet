// What a ballot needs from one helper. This is all that a helper is told about it.
pub type Need =
  | first_visit
  | second_visit
  | another_helper  // This helper made the first visit.
  | had_both_visits
  | voted_themselves

// Whether a visit is due from this helper.
pub fn Need.is_due(self) -> Bool { self is :first_visit | :second_visit }
