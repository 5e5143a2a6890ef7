// A person as someone who can be asked. Everyone who has joined has one of these.
import time
import server/store
import ../../share/limits { Limit }

// What a helper decides for themselves.
pub data Choices { limit: Limit = 3, muted_topics: List<Text> = [], wants_mail: Bool = true }

// `back_at` is when that day starts, in the time zone where they chose it.
pub type Away = until(day: time.Date, back_at: Moment) | after_two_misses

pub data Helper {
  choices: Choices = Choices {},
  is_disabled: Bool = false,
  away: Away? = none,
  has_missed_one: Bool = false,  // since they last answered, passed or came back

  // Handoffs are numbered from 1, and this is the number of their latest. Unlike a time, it has no
  // ties, and doesn't depend on the clock.
  last_turn: Int = 0,
}

pub data HelperIndexes { returns: store.Due }

pub HelperIndexes is store.Indexes<Text, Helper> {
  fn add_keys(edit self, _id: Text, helper: Helper) {
    if helper.away is some(:until(_, back_at)) { @returns.add(back_at) }
  }
}
