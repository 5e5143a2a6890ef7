// The numbers that both the server and the page go by.

pub const highest_limit = 20

// How many open questions someone will hold.
pub type Limit = Int where 0 <= it <= highest_limit, "Choose a limit from 0 to 20."
