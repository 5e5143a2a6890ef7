// A person as someone who can be asked. Everyone who has joined has one of these.
import ../../share/limits { Limit }

// What a helper decides for themselves.
pub data Choices { limit: Limit = 3, muted_topics: List<Text> = [], wants_mail: Bool = true }

pub data Helper {
  choices: Choices = Choices {},
  is_disabled: Bool = false,

  // Handoffs are numbered from 1, and this is the number of their latest. Unlike a time, it has no
  // ties, and doesn't depend on the clock.
  last_turn: Int = 0,
}
