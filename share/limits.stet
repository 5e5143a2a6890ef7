// The limits that both the server and the page go by.

// How many people a question goes to at a time.
pub const circle_size = 3

// Running out sends a question no further than this, so that it doesn't tour the company.
pub const last_unattended_circle = 6

pub const highest_limit = 20

// How many open questions someone will hold.
pub type Limit = Int where 0 <= it <= highest_limit, "Choose a limit from 0 to 20."

// A press of − or +.
pub type LimitStep = down | up

// A step past either end leaves the limit as it is.
pub fn after_step(limit: Limit, step: LimitStep) -> Limit {
  Limit.of(if step is :up { limit + 1 } else { limit - 1 }) else limit
}

// The code of the refusal for someone who has asked, sent on or moved as often as they may.
pub const no_uses_left = "no-uses-left"
