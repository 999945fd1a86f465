// Limits that both the page and the server go by.

// More choices than this are hard to hold in mind while they're read aloud.
pub const max_choices = 6
