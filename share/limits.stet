// Limits that both the page and the server go by.

// More choices than this are hard to hold in mind while they're read aloud.
pub const max_choices = 6

// A member has a place for each of the two helpers who have to ask them.
pub const places_each = 2
