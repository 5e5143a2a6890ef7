// A person as someone who can be asked. Everyone who has joined has one of these.
import ../../share/limits { Limit }

// What a helper decides for themselves.
pub data Choices { limit: Limit = 3, muted_topics: List<Text> = [] }

pub data Helper { choices: Choices = Choices {}, is_disabled: Bool = false }
